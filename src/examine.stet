// Closer looks at things, and the map. None of them takes any time.
import ./cast { Creature, Hen, Place }
import ./command { Thing }
import ./farm { Farm }
import ./grid { Square }
import ./morning { Morning }
import ./narrator { named }
import ./notebook { Notebook }
import ./page { Page, capitalized, in_words }

pub fn describe(farm: Farm, now: Morning, notebook: Notebook, thing: Thing) -> Text {
  match thing {
    :creature(who) => creature(farm, now, notebook, who)
    :place(place) => "The {place.title}. {narrator.scenery(place)} {climbers(place)}"
    :ladder => "Thirty feet long, with rungs that a hen can manage. {ladder(farm, now)}"
    :corn => "The only argument that everyone here accepts. You have {narrator.handfuls(now)}."
    :sky if now.is_over() => "That has been covered."
    :sky => "The narrator has one sentence for that, and is saving it."
    :yourself => "A kingmaker, in wellingtons."
  }
}

fn creature(farm: Farm, now: Morning, notebook: Notebook, who: Creature) -> Text {
  var sentences: List<Text> = ["{character(who)}"]
  if who.hen() is some(hen) {
    rank = farm.pecking_order.find(hen) else panic("every hen is in the pecking order")
    sentences.push("She woke {ordinals[rank]} on Tuesday, and can fly {hen.flaps} feet.")
  }

  at = now.yard.at(who)
  if now.sees(at) and not now.is_over() {
    next = now.yard.next_square(farm, who)
    plan = if next == at { "staying there" } else { "making for {named(farm, next)}" }
    sentences.push("{capitalized(who.title)} is in {named(farm, at)}, and looks like {plan}.")
    if morning.berths(farm, now.yard).first_where(each => each.hen == who.hen()) is some(berth) {
      sentences.push("If it went dark now, she'd sleep on {berth.title()}.")
    }
  }

  sentences.push("Round: {notebook.round(farm, who)}.")
  sentences.join(" ")
}

const ordinals: List<Text> = ["first", "second", "third", "fourth", "last"]

fn character(who: Creature) -> Str {
  match who {
    :maureen => """
      A small brown hen, worn smooth on one side from being shoved. She'll go next door for corn,
      but not if another hen is standing on it.
      """
    :augusta => """
      A large black hen with the bearing of a ship being launched. She doesn't go to corn. Corn is
      brought to her.
      """
    :denise => "A buff hen, about as wide as she is long. She can smell corn two places away."
    :prudence => """
      A thin speckled hen who expects the sky to do something one of these days. She'll go next door
      for corn, but never into a place where Dr Pell has been asked to stand and has set up his
      telescope. By bedtime she has worse things to fear, and will go anywhere.
      """
    :philippa => """
      A white bantam, mostly wing. She goes wherever the rooster has just been, unless there's corn
      next door.
      """
    :rooster => """
      He is head of state, and so has no power. He patrols the fence, and stops only for corn at his
      feet. He sleeps standing up, on duty, and needs no perch.
      """
    :goat => """
      He keeps a round like anyone else, but will go next door for corn or a raised ladder. He has
      never seen anything arranged that he didn't think he could improve.
      """
    :astronomer => """
      He has come four hundred miles for four minutes, and can't decide where to stand. He takes
      down ladders, and takes advice. His hat is 6 feet up, and any hen can walk up him to it.
      """
  }
}

fn climbers(place: Place) -> Text {
  able = Hen.all.filter(hen => hen.flaps >= place.perch.feet)
  if able.size == Hen.all.size { return "Any hen can get onto it." }
  if able.is_empty() { return "No hen can get onto it without the ladder." }
  "Without the ladder, only {in_words(able.map(hen => "{hen.title}"))} can get onto it."
}

fn ladder(farm: Farm, now: Morning) -> Text {
  match now.yard.ladder {
    :carried => "You are carrying the ladder."
    :lying(at) => "The ladder is lying in {named(farm, at)}."
    :standing(at) => "The ladder is up in {named(farm, at)}."
  }
}

pub fn inventory(farm: Farm, now: Morning) -> Text {
  "You have {narrator.handfuls(now)} of corn. {ladder(farm, now)}"
}

pub fn map(edit page: Page, farm: Farm, now: Morning) {
  border = "  +{"{"-".repeat(23)}+".repeat(3)}"
  var rows: List<Text> = [border]
  for west in 0..grid.square_count by 3 {
    boxes = List.filled_by(3, column => box(farm, now, west + column))
    for line in 0..3 {
      rows.push("  |{boxes.map(each => " {each[line].pad_end(22)}|").join("")}")
    }

    rows.push(border)
  }

  page.show(rows)
  flights = farm.pecking_order.map(hen => "{hen.title} {hen.flaps}")
  page.say("North is up. Tuesday's order, with the feet that each can fly: {in_words(flights)}.")
}

fn box(farm: Farm, now: Morning, square: Square) -> [Text; 3] {
  place = farm.place(square)
  var marks = List<Text>()
  if now.you == square { marks.push("YOU") }
  if now.yard.ladder == :standing(square) {
    marks.push("ladder (up)")
  } else if now.ladder_square() == square {
    marks.push("ladder")
  }

  perch = "{place.perch.title.trim_prefix("the ")}, {place.perch.feet} ft"
  [place.title.upper_ascii(), perch, marks.join(", ")]
}

pub table small_talk(who: Creature) -> Str {
  :maureen    => "Maureen looks behind her to see who you're talking to."
  :augusta    => "Augusta isn't taking petitions."
  :denise     => "Denise watches your mouth, in case anything falls out of it."
  :prudence   => "Prudence takes it as confirmation."
  :philippa   => "Philippa wants to know whether he said anything about her."
  :rooster    => "The rooster only does announcements."
  :goat       => "The goat hears you out, and learns what would upset you most."
  :astronomer => "Dr Pell isn't sure about this spot. You might ASK PELL TO STAND IN somewhere."
}

pub fn hands_off(who: Creature) -> Str {
  match who {
    :maureen => "A hen who is put somewhere has only been put there. She has to go by herself."
    :goat => "The goat has been hoping that you'd try. You don't."
    :astronomer => "He is a guest. He can be ASKed to stand somewhere."
    :augusta | :denise | :prudence | :philippa | :rooster =>
      "That would be a coup. This is to be done constitutionally, with corn."
  }
}
