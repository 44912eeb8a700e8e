import ./cast { Creature, Hen }
import ./farm { Farm }
import ./fixtures { drawn, text_of }
import ./yard { Yard }

fn rules_text() -> Text {
  var page = Page.new()
  rules(edit page)
  text_of(page)
}

// If one of these changes, so must `habits` or `bedtime`, which the game is proved to follow.
test "RULES gives the rules that are played" {
  expect rules_text().contains(
    each(
      "Everyone moves every five minutes, whether you're looking or not",
      "a hen who is held up stays late all morning",
      "goes east or west before north or south",
      "Most hens will go next door for it",
      "He goes next door for corn or a raised ladder.",
      "He can't fell the ladder in a turn when you HOLD LADDER, but he stays by it.",
      "Dr Pell still takes it down.",
      "He takes down any ladder that he comes to. Any hen can walk up him to his hat.",
      "the nearest free perch that she can get onto, or the highest if several are as near",
      "The nearer hen gets there first, and a dead heat goes to the senior.",
      "Whoever wakes up highest is in charge",
    )
  )
}

// Whether the hen is out of step at 11:30, after a handful at someone's feet at nine.
fn is_made_late(farm: Farm, hen: Hen, fed: Creature) -> Bool {
  var idle = Yard.new(farm), held = Yard.new(farm)
  held.corn[held.at(fed)] = true
  for _ in 0..30 {
    _ = idle.tick(farm)
    _ = held.tick(farm)
  }

  held.at(hen.creature()) != idle.at(hen.creature())
}

test "a hen who is held up stays late, unless RULES names her" (seed: Int) {
  farm = drawn(seed)
  start = Yard.new(farm)
  for hen in Hen.all {
    // Maureen isn't held up by corn that another hen is standing on.
    is_shy = hen == :maureen and cast.rivals.any(rival => start.at(rival) == start.at(:maureen))
    expect is_made_late(farm, hen, fed: hen.creature())
      == not (is_shy or rules_text().contains("except {hen.title}"))
  }

  expect is_made_late(farm, :philippa, fed: :rooster)
}
