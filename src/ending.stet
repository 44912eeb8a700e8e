// The eclipse, the new order and the first decrees.
import ./cast { Hen }
import ./farm { Farm }
import ./morning { Morning }
import ./narrator { named }
import ./page { Page }
import ./roost { Berth }
import ./yard { Yard }

pub const heavens = """
  The moon closes over the sun, and there hangs in the sudden stars a ring of white fire so still
  and so perfect that no one who sees it is ever quite the same.
  """

// `outrages` is how many times the goat undid the player's work.
pub fn tell(edit page: Page, farm: Farm, now: Morning, outrages: Int) {
  require now.is_over()

  berths = morning.berths(farm, now.yard)
  order = roost.new_order(berths)
  page.say(heavens)
  page.say("Anyway, the hens.")
  for berth in berths { page.say(bedtime(farm, now.yard, berth)) }
  page.say("""
    Four minutes later it gets light. The rooster, who has never known a night go so quickly but is
    not a bird to admit it, announces Wednesday. The hens wake, look up, look down, and the new
    government takes effect.
    """)
  page.list(List.filled_by(order.size, i => ("{i + 1}. {order[i].hen.title}", address(order[i]))))

  ruler = morning.ruler(farm, now.yard)
  if ruler.hen == :maureen {
    victory(edit page, farm, order, outrages)
  } else {
    page.say("{programme(ruler.hen)} {consolation(order)} {post_mortem(farm, now.yard)}")
    page.show(["*** {ruler.hen.title} is in charge. You have lost. ***"])
  }
}

fn address(berth: Berth) -> Text {
  if berth.perch is none { return "the ground" }
  "{berth.title()}, {berth.feet().with_noun("foot", "feet")}"
}

fn bedtime(farm: Farm, yard: Yard, berth: Berth) -> Text {
  at = yard.at(berth.hen.creature())
  start = "{berth.hen.title}, in {named(farm, at)}, {panic_of(berth.hen)}"
  perch = berth.perch else return "{start}, finds everything taken or too high, and sits down."
  offers = morning.offers(farm, yard)
  bed = offers.first_where(offer => offer.perch == perch)?.at
    else panic("a bed is one of the perches on offer")
  run = if bed == at { "" } else { ", runs to {named(farm, bed)}" }
  climb = if perch == :hat {
    "walks up Dr Pell to his hat"
  } else if yard.ladder == :standing(bed) {
    "goes up the ladder to {perch.title}"
  } else {
    "goes to bed on {perch.title}"
  }

  "{start}{run} and {climb}."
}

table panic_of(hen: Hen) -> Str {
  :maureen  => "says sorry"
  :augusta  => "panics with dignity"
  :denise   => "cries out for her lost lunch"
  :prudence => "feels vindicated"
  :philippa => "loses sight of the rooster"
}

fn victory(edit page: Page, farm: Farm, order: [Berth], outrages: Int) {
  perch = order[0].perch
  page.say(
    if perch == :weathervane {
      """
        Maureen has never seen the tops of things before. The wind turns her slowly to face each of her
        subjects in turn. She waits for someone to shove her, and then, as nobody can, issues her first
        decrees.
        """
    } else {
      """
        It isn't the weathervane, but the constitution only asks that it be higher than everyone else.
        Maureen checks twice that she isn't in anyone's way, and issues her first decrees.
        """
    }
  )

  goat = if outrages == 0 {
    "The goat, against whom nothing can be proved, is to be watched."
  } else {
    "The goat, convicted on {outrages.with_noun("count", "counts")}, is made Minister of Works, "
      + "where he can do no more harm than is usual."
  }

  guest = if perch == :hat {
    "Dr Pell is now a government building, and may not leave."
  } else {
    "Dr Pell is thanked for the night, and asked to do another on Friday."
  }

  last = order[order.size - 1].hen
  page.list([
    ("I.", "Shoving is abolished."),
    ("II.", "{sentence_on(farm.pecking_order[0])}"),
    ("III.", goat),
    ("IV.", "{guest}"),
    ("V.", "Whoever is last gets first go at the corn. (\"Oh,\" says {last.title}.)"),
    ("VI.", "There will be no further dusks."),
  ])
  page.show(["*** Maureen is in charge. You have won. ***"])
}

// What becomes of the hen who was deposed.
table sentence_on(hen: Hen) -> Str {
  :augusta  => "Augusta will say \"after you\" once a day until it sounds natural."
  :denise   => "Denise will chew."
  :prudence => "Prudence, who always said that this would happen, may say so once."
  :philippa => "Philippa is to be introduced to the rooster, so that she can get over him."
  :maureen  => panic("Maureen begins last")
}

table programme(hen: Hen) -> Str {
  :augusta  => "Augusta decrees that the sun went out at her request, and may again."
  :denise   => "Denise decrees that a new day means a new breakfast."
  :prudence => "Prudence declares an emergency, and looks happy for the first time in years."
  :philippa => "Philippa decrees that the rooster is to walk more slowly."
  :maureen  => panic("if Maureen rules, she has won")
}

fn consolation(order: [Berth]) -> Str {
  if order.last()?.hen == :maureen {
    "Maureen is last. She says it's nice to have had the extra day."
  } else {
    "Maureen is no longer last, and keeps looking behind her to see who that is."
  }
}

// What stood between Maureen and the weathervane.
fn post_mortem(farm: Farm, yard: Yard) -> Str {
  barn = farm.square(:barn)
  match (yard.ladder == :standing(barn), yard.at(:maureen) == barn) {
    (true, true) => "She had the place and the ladder, but she didn't have them to herself."
    (true, false) => "The ladder was up at the Barn, but she was somewhere else."
    (false, true) => "She was right under the weathervane, with no ladder up."
    (false, false) => "The weathervane wanted a ladder up at the Barn, and her at the foot of it."
  }
}
