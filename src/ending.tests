import ./cast { Creature, Perch }
import ./errand { Errand }
import ./fixtures { drawn, farm_won_on_the_hat, sample_farm, text_of }
import ./player { eaters, new_game, reply, solve }
import ./puzzle { Puzzle }
import ./yard { Ladder }

fn ending_of(farm: Farm, plan: [Errand], outrages: Int = 0) -> Text {
  var now = Morning.new(farm), page = Page.new()
  for errand in plan { errand.run(farm, edit now) }
  tell(edit page, farm, now, outrages)
  text_of(page)
}

test "the heavens get one sentence, and then it's back to the poultry" {
  expect heavens.count(".") == 1 and heavens.ends_with(".")
  expect not heavens.has('!') and not heavens.has('?')
  expect ending_of(sample_farm(), [:wait_until(30)])
    .starts_with("{heavens.replace("\n", " ")} Anyway, the hens.")
}

test "a loss gives the new order, and says what was missing" {
  // At 11:30 Denise is under the pear tree, which is too high for her, and the rest are spread out.
  text = ending_of(sample_farm(), [:wait_until(30)])
  expect text.contains("announces Wednesday")
  expect text.contains(
    "1. Augusta the tractor's cab, 7 feet 2. Denise the scarecrow, 5 feet "
      + "3. Prudence the gatepost, 4 feet 4. Philippa the milk churn, 3 feet "
      + "5. Maureen the upturned bucket, 1 foot"
  )
  expect text.contains("Maureen is last") and text.contains("wanted a ladder")
  expect text.ends_with("*** Augusta is in charge. You have lost. ***")
}

test "a win has decrees, which remember the old ruler and the goat" {
  puzzle = Puzzle.for_seed(98)
  text = ending_of(puzzle.farm, puzzle.plan, outrages: 2)
  expect text.contains("1. Maureen the weathervane, 30 feet")
  expect text.contains("II. {puzzle.farm.pecking_order[0].title}")
  expect text.contains("convicted on 2 counts")
  expect text.ends_with("You have won. ***")
}

test "waking highest wins, even on a hat" {
  text = ending_of(farm_won_on_the_hat(), [:wait_until(30)])
  expect text.contains("walks up Dr Pell to his hat") and text.contains("It isn't the weathervane")
  expect text.contains("1. Maureen Dr Pell's hat, 6 feet 2. Denise the scarecrow, 5 feet")
  expect text.contains("5. Philippa") and text.contains("says Philippa.)")
  expect text.contains("government building") and text.ends_with("You have won. ***")
}

test "wherever the hens end up, the verdict is the one at the top of the list" (
  seed: Int,
  errands: [Errand],
) {
  farm = drawn(seed)
  var now = Morning.new(farm), page = Page.new()
  for errand in errands + [:wait_until(30)] {
    errand.run(farm, edit now) catch _ {}
  }

  tell(edit page, farm, now, 0)
  text = page.lines.join("\n")
  highest = morning.berths(farm, now.yard).max_by(berth => berth.feet())?.hen else panic("no hens")
  expect text.contains("1. {highest.title}") and text.contains("*** {highest.title} is in charge.")
  expect text.contains("You have won.") == (highest == :maureen)
}

test "from any yard, the hens are listed by height, and Maureen wins just if she's above them all" (
  seed: Int,
  start: Morning,
) {
  farm = drawn(seed)
  var now = start, page = Page.new()
  while not now.is_over() { _ = now.act(farm, :wait) }
  tell(edit page, farm, now, 0)
  text = text_of(page)
  berths = morning.berths(farm, now.yard)
  for berth in berths {
    rank = 1 + berths.count(other => other.feet() > berth.feet())
    expect text.contains("{rank}. {berth.hen.title} {berth.title()}")
    if berth.hen != :maureen { expect text.contains(programme(berth.hen)) == (rank == 1) }
    expect text.contains("{berth.hen.title}, in {named(farm, now.yard.at(berth.hen.creature()))},")
    if berth.hen == :maureen {
      expect text.contains("You have won.") == (rank == 1)
      expect text.contains("You have lost.") == (rank > 1)
      expect text.contains("Maureen is last.") == (rank == 5)
    }
  }
}

test "a hen's bedtime says where she ran, and how she got up" {
  // Maureen is in the Yard, and Dr Pell at the Barn.
  yard = Yard { ..Yard.new(sample_farm()), ladder: :standing(0) }
  (perch, deed): (Perch?, Str) = each(
    (Perch.bucket, " and goes to bed on the upturned bucket."),
    (:boat, ", runs to the Pond and goes to bed on the rowing boat."),
    (:weathervane, ", runs to the Barn and goes up the ladder to the weathervane."),
    (:hat, ", runs to the Barn and walks up Dr Pell to his hat."),
    (none, ", finds everything taken or too high, and sits down."),
  )
  expect bedtime(sample_farm(), yard, Berth { hen: :maureen, perch })
    == "Maureen, in the Yard, says sorry{deed}"
}

test "a loss says whether it was the ladder or Maureen that was missing from the Barn" {
  (ladder, maureen, reason) = each(
    (Ladder.standing(0), 0, "She had the place and the ladder"),
    (:standing(0), 1, "she was somewhere else"),
    (:lying(0), 0, "with no ladder up"),
    (:standing(1), 1, "wanted a ladder up at the Barn"),
  )
  var yard = Yard { ..Yard.new(sample_farm()), ladder }
  yard.walkers[Int(Creature.maureen)].at = maureen
  expect post_mortem(sample_farm(), yard).contains(reason)
}

test "the heavens are kept for their one sentence, even if you ask" {
  var game = new_game()
  expect reply(edit game, "x sun") == "The narrator has one sentence for that, and is saving it."
  text = reply(edit game, "wait until 11:30")
  (before, some(after)) = text.cut_text(heavens.replace("\n", " ")) else panic("no eclipse")
  expect ["sun", "moon", "star", "sky"].all(word => not before.contains(word))
  expect after.starts_with(" Anyway, the hens.") and not after.contains("moon")
  expect reply(edit game, "x sun") == "That has been covered."
}

test "the goat is convicted for his own meals, and not for the hens'" {
  var game = new_game(146)
  expect solve(edit game).contains("The goat, convicted on 2 counts,")
  expect eaters(game) == [:denise, :maureen, :goat, :goat]
}

test "the goat isn't convicted for what was taken back" {
  var game = new_game()
  for _ in 0..6 { _ = reply(edit game, "scatter corn") }
  expect eaters(game).has(:goat)
  _ = reply(edit game, "again")
  expect solve(edit game).contains("The goat, against whom nothing can be proved,")
  expect not eaters(game).is_empty()
}
