import ./fixtures { sample_farm }

test "a seed's farm is won by its plan, and lost by waiting" (seed: Int) {
  set_time_limit(120s)
  puzzle = Puzzle.for_seed(seed)
  var planner = Morning.new(puzzle.farm), idler = Morning.new(puzzle.farm)
  for errand in puzzle.plan { errand.run(puzzle.farm, edit planner) }
  expect planner.turn == 30
  expect morning.berths(puzzle.farm, planner.yard).last()?.perch == :weathervane
  expect planner.yard.at(:maureen) == puzzle.farm.square(:barn)

  Errand.wait_until(30).run(puzzle.farm, edit idler)
  expect morning.ruler(puzzle.farm, idler.yard).hen != :maureen
}

test "the reserve is as good as any other" {
  expect wins(reserve.farm, reserve.plan) and not is_too_easy(reserve.farm)
}

test "the check rejects a plan that's unfinished, refused or beaten" {
  plan = reserve.plan
  expect not wins(reserve.farm, [])
  expect not wins(reserve.farm, plan[..plan.size - 1])
  expect not wins(reserve.farm, plan + [:once(:wait)])
  expect not wins(reserve.farm, [:wait_until(30)])
  expect not wins(reserve.farm, plan.map(errand => {
    if errand is :once(:persuade(_)) { Errand.once(:wait) } else { errand }
  }))
}

test "a farm where Maureen walks up to the ladder by herself is too easy" {
  var farm = sample_farm()
  farm.rounds[Int(Creature.maureen)] = [2, 1]
  farm.rounds[Int(Creature.denise)] = [6, 7]
  farm.rounds[Int(Creature.goat)] = [6, 7]
  expect is_too_easy(farm)
}

test "a seed repeats its puzzle" {
  expect Puzzle.for_seed(98) == Puzzle.for_seed(98)
  expect Puzzle.for_seed(98).farm != Puzzle.for_seed(146).farm
}
