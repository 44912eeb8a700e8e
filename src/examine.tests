import ./cast { Perch }
import ./fixtures { drawn, sample_farm }
import ./game { farm_of, morning_of }
import ./morning { Action }
import ./player { clock_of, new_game, replies, reply }

fn at_nine(thing: Thing) -> Text {
  describe(sample_farm(), Morning.new(sample_farm()), Notebook.new(), thing)
}

test "a hen in sight gives away her plans, and one out of sight doesn't" {
  expect at_nine(:creature(:maureen)).contains("in the Yard, and looks like making for the Garden")
  expect at_nine(:creature(:maureen)).contains("she'd sleep on the upturned bucket")
  expect at_nine(:creature(:denise))
    .ends_with("She woke second on Tuesday, and can fly 5 feet. Round: not seen yet.")
}

test "a place says who can get onto its perch" {
  expect at_nine(:place(:dairy)).ends_with("3 feet up. Any hen can get onto it.")
  expect at_nine(:place(:garden))
    .ends_with("only Augusta, Denise, Prudence and Philippa can get onto it.")
  expect at_nine(:place(:henhouse))
    .ends_with("only Augusta, Prudence and Philippa can get onto it.")
  expect at_nine(:place(:orchard)).ends_with("only Philippa can get onto it.")
  expect at_nine(:place(:barn)).ends_with("No hen can get onto it without the ladder.")
}

test "the map shows the places, their perches, you and the ladder" {
  var page = Page.new()
  map(edit page, sample_farm(), Morning.new(sample_farm()))
  expect page.lines[4..9] == [
    "  +-----------------------+-----------------------+-----------------------+",
    "  | DAIRY                 | YARD                  | GARDEN                |",
    "  | milk churn, 3 ft      | upturned bucket, 1 ft | scarecrow, 5 ft       |",
    "  |                       | YOU                   | ladder                |",
    "  +-----------------------+-----------------------+-----------------------+",
  ]
}

// If one of these changes, so must `habits`, which the yard is proved to follow.
test "each creature is described with the habits that it has" {
  (who, habit) = each(
    (Creature.maureen, "go next door for corn, but not if another hen is standing on it"),
    (:augusta, "She doesn't go to corn."),
    (:denise, "She can smell corn two places away."),
    (:prudence, "go next door for corn, but never into a place where Dr Pell has been asked"),
    (:philippa, "wherever the rooster has just been, unless there's corn next door"),
    (:rooster, "stops only for corn at his feet"),
    (:goat, "will go next door for corn or a raised ladder"),
    (:astronomer, "He takes down ladders, and takes advice."),
  )
  expect at_nine(:creature(who)).replace("\n", " ").contains(habit)
}

// The opening and EXAMINE spell some of these out in words, and `bedtime` relies on them.
test "the heights and the flights are the ones that the game gives" {
  var page = Page.new()
  map(edit page, sample_farm(), Morning.new(sample_farm()))
  text = page.lines.join(" ")
  expect text.contains("Augusta 8, Denise 5, Prudence 8, Philippa 12 and Maureen 3.")
  expect text.contains(
    each(
      "upturned bucket, 1 ft",
      "rowing boat, 2 ft",
      "milk churn, 3 ft",
      "gatepost, 4 ft",
      "scarecrow, 5 ft",
      "tractor's cab, 7 ft",
      "top perch, 8 ft",
      "pear tree, 12 ft",
      "weathervane, 30 ft",
    )
  )
  expect at_nine(:creature(:astronomer)).contains("His hat is {cast.Perch.hat.feet} feet up")
}

test "only a creature in sight gives away where it is, or where she'd sleep" (
  seed: Int,
  now: Morning,
) {
  farm = drawn(seed)
  for who in Creature.all {
    text = describe(farm, now, Notebook.new(), :creature(who))
    is_seen = grid.distance(now.you, now.yard.at(who)) <= 1 and not now.is_over()
    expect text.contains(" is in the ") == is_seen
    expect text.contains("she'd sleep on") == (is_seen and who.hen() is not none)
  }
}

test "a creature goes where it looks like going, if you leave it to" (seed: Int, start: Morning) {
  farm = drawn(seed)
  var now = start
  _ = now.act(farm, :wait) catch :too_late { return }
  for who in Creature.all.filter(who => start.sees(start.yard.at(who))) {
    (from, to) = (start.yard.at(who), now.yard.at(who))
    plan = if to == from { "staying there" } else { "making for the {farm.place(to).title}" }
    expect describe(farm, start, Notebook.new(), :creature(who))
      .contains("is in the {farm.place(from).title}, and looks like {plan}.")
  }
}

test "each hen's place in Tuesday's order is given" {
  (who, rank) = each(
    (Creature.augusta, "first"),
    (:denise, "second"),
    (:prudence, "third"),
    (:philippa, "fourth"),
    (:maureen, "last"),
  )
  expect at_nine(:creature(who)).contains("She woke {rank} on Tuesday")
}

test "the inventory and the map follow the ladder" {
  farm = sample_farm()
  var now = Morning.new(farm)
  for (action, sentence, marks) in [
    (Action.walk(:east), "The ladder is lying in the Garden.", "YOU, ladder"),
    (:take_ladder, "You are carrying the ladder.", "YOU, ladder"),
    (:walk(:north), "You are carrying the ladder.", "YOU, ladder"),
    (:raise_ladder, "The ladder is up in the Orchard.", "YOU, ladder (up)"),
  ] {
    _ = now.act(farm, action)
    expect inventory(farm, now) == "You have 6 handfuls of corn. {sentence}"
    expect box(farm, now, now.you)[2] == marks and box(farm, now, 4)[2] == ""
  }
}

test "you, the corn and the ladder can be examined" {
  set_time_limit(120s)
  var game = new_game(1)
  expect reply(edit game, "X ME") == "A kingmaker, in wellingtons."
  expect reply(edit game, "X CORN").ends_with("You have 6 handfuls.")
  expect reply(edit game, "X LADDER").ends_with("The ladder is lying in the Dairy.")
}

test "Dr Pell's hat can be examined" {
  var game = new_game()
  expect reply(edit game, "examine Dr Pell's hat").contains("6 feet up")
}

test "every perch can be examined by the name that the game gives it" {
  perch = each(Perch.all)
  var game = new_game()
  expect reply(edit game, "examine {perch.title}")
    .contains("{perch.feet.with_noun("foot", "feet")} up")
}

test "EXAMINE owns up that Prudence forgets the telescope at bedtime" {
  set_time_limit(120s)
  var game = new_game(13)
  _ = reply(edit game, "ask pell to stand in the paddock")
  expect reply(edit game, "wait until 11:30")
    .contains("feels vindicated, runs to the Paddock and walks up Dr Pell to his hat.")
  expect morning_of(game).yard.has_telescope_at(farm_of(game).square(:paddock))
  expect reply(edit game, "examine prudence").contains("bedtime")
}

test "a hen can be talked to but not handled, and neither takes any time" {
  set_time_limit(120s)
  var game = new_game(1)
  expect replies(edit game, ["TALK TO MAUREEN", "TAKE MAUREEN", "SHOVE DENISE"]) == [
    "Maureen looks behind her to see who you're talking to.",
    "A hen who is put somewhere has only been put there. She has to go by herself.",
    "That would be a coup. This is to be done constitutionally, with corn.",
  ]
  expect clock_of(game) == "9:00"
}
