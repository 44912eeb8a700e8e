import ./errand { Errand }
import ./fixtures { drawn, farm_won_on_the_hat, sample_farm }
import ./puzzle { Puzzle }

fn ending_of(farm: Farm, plan: [Errand], outrages: Int = 0) -> Text {
  var now = Morning.new(farm), page = Page.new()
  for errand in plan { errand.run(farm, edit now) }
  tell(edit page, farm, now, outrages)
  page.lines.join(" ").words().list().join(" ")
}

test "the heavens get one sentence, and then it's back to the poultry" {
  expect heavens.count(".") == 1 and heavens.ends_with(".")
  expect ending_of(sample_farm(), [:wait_until(30)])
    .starts_with("{heavens.replace("\n", " ")} Anyway, the hens.")
}

test "a loss gives the new order, and says what was missing" {
  // At 11:30 Denise is under the pear tree, which is too high for her, and the rest are spread out.
  text = ending_of(sample_farm(), [:wait_until(30)])
  expect text.contains("announces Wednesday")
  expect text.contains(
    "1. Augusta the tractor's cab, 7 feet 2. Denise the scarecrow, 5 feet "
      + "3. Prudence the gatepost, 4 feet 4. Philippa the milk churn, 3 feet "
      + "5. Maureen the upturned bucket, 1 foot"
  )
  expect text.contains("Maureen is last") and text.contains("wanted a ladder")
  expect text.ends_with("*** Augusta is in charge. You have lost. ***")
}

test "a win has decrees, which remember the old ruler and the goat" {
  puzzle = Puzzle.for_seed(98)
  text = ending_of(puzzle.farm, puzzle.plan, outrages: 2)
  expect text.contains("1. Maureen the weathervane, 30 feet")
  expect text.contains("II. {puzzle.farm.pecking_order[0].title}")
  expect text.contains("convicted on 2 counts")
  expect text.ends_with("You have won. ***")
}

test "waking highest wins, even on a hat" {
  text = ending_of(farm_won_on_the_hat(), [:wait_until(30)])
  expect text.contains("walks up Dr Pell to his hat") and text.contains("It isn't the weathervane")
  expect text.contains("1. Maureen Dr Pell's hat, 6 feet 2. Denise the scarecrow, 5 feet")
  expect text.contains("government building") and text.ends_with("You have won. ***")
}

test "wherever the hens end up, the verdict is the one at the top of the list" (
  seed: Int,
  errands: [Errand],
) {
  farm = drawn(seed)
  var now = Morning.new(farm), page = Page.new()
  for errand in errands + [:wait_until(30)] {
    errand.run(farm, edit now) catch _ {}
  }

  tell(edit page, farm, now, 0)
  text = page.lines.join("\n")
  highest = morning.berths(farm, now.yard).max_by(berth => berth.feet())?.hen else panic("no hens")
  expect text.contains("1. {highest.title}") and text.contains("*** {highest.title} is in charge.")
  expect text.contains("You have won.") == (highest == :maureen)
}
