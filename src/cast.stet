// Who and what is in every farmyard. A seed only changes how they're arranged.

// `flaps` is how many feet a hen can get up with no help.
pub table Hen | title: Str | flaps: Int {
  maureen     | "Maureen"  | 3
  augusta     | "Augusta"  | 8
  denise      | "Denise"   | 5
  prudence    | "Prudence" | 8
  philippa    | "Philippa" | 12
}

// `nose` is how many steps a creature will go out of its way for corn.
pub table Creature | title: Str    | nose: Int? {
  maureen          | "Maureen"     | 1
  augusta          | "Augusta"     | 0
  denise           | "Denise"      | 2
  prudence         | "Prudence"    | 1
  philippa         | "Philippa"    | 1
  rooster          | "the rooster" | 0
  goat             | "the goat"    | 1
  astronomer       | "Dr Pell"     | none
}

pub const creature_count = 8
pub const rivals: List<Creature> = [:augusta, :denise, :prudence, :philippa]

pub table Hen.creature(self) -> Creature {
  :maureen  => :maureen
  :augusta  => :augusta
  :denise   => :denise
  :prudence => :prudence
  :philippa => :philippa
}

pub fn Creature.hen(self) -> Hen? { Hen.all.first_where(hen => hen.creature() == self) }

// Each perch holds one hen, and no two are equally high.
pub table Perch | title: Str            | feet: Int {
  bucket        | "the upturned bucket" | 1
  boat          | "the rowing boat"     | 2
  churn         | "the milk churn"      | 3
  gatepost      | "the gatepost"        | 4
  scarecrow     | "the scarecrow"       | 5
  hat           | "Dr Pell's hat"       | 6
  tractor       | "the tractor's cab"   | 7
  top_perch     | "the top perch"       | 8
  pear_tree     | "the pear tree"       | 12
  weathervane   | "the weathervane"     | 30
}

// Each place has one perch. The hat goes wherever the astronomer does.
pub table Place | title: Str | perch: Perch {
  yard          | "Yard"     | :bucket
  pond          | "Pond"     | :boat
  dairy         | "Dairy"    | :churn
  paddock       | "Paddock"  | :gatepost
  garden        | "Garden"   | :scarecrow
  shed          | "Shed"     | :tractor
  henhouse      | "Henhouse" | :top_perch
  orchard       | "Orchard"  | :pear_tree
  barn          | "Barn"     | :weathervane
}

claim every a: Perch, b: Perch { a == b or a.feet != b.feet }
claim every perch: Perch { 0 < perch.feet <= Perch.weathervane.feet }

expect Hen.all.all(hen => hen.creature().hen() == hen and hen.creature().title == hen.title)
expect Creature.goat.hen() is none and Creature.all.size == creature_count
