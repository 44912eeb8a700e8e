import ./fixtures { sample_farm }

test "waits in a row are one command, and a step names where it leads" {
  actions: List<Action> = [
    :wait,
    :wait,
    :walk(:north),
    :wait,
    :strew(:east),
    :scatter,
    :persuade(3),
    :wait,
  ]
  expect as_errands(Morning.new(sample_farm()), actions) == [
    :wait_until(2),
    :go(1),
    :wait_until(4),
    :lay_trail(2),
    :once(:scatter),
    :once(:persuade(3)),
    :wait_until(8),
  ]
}

test "a way is seen at every turn of the solution, even halfway through a command" {
  set_time_limit(120s)

  // These plans have no, one and two handfuls before the ladder.
  puzzle = Puzzle.for_seed(each(98, 141, 304))
  var search = Search.new(puzzle.farm), now = Morning.new(puzzle.farm)
  for errand in puzzle.plan {
    for action in errand.actions(now) {
      expect way_from(edit search, puzzle.plan, now)?.perch == :weathervane
      _ = now.act(puzzle.farm, action)
    }
  }
}

test "off the solution's course, the way waits until 11:00 and is then the best from there" {
  set_time_limit(120s)
  puzzle = Puzzle.for_seed(98)
  var search = Search.new(puzzle.farm), now = Morning.new(puzzle.farm)
  for _ in 0..3 { _ = now.act(puzzle.farm, :scatter) }
  var later = copy now
  Errand.wait_until(24).run(puzzle.farm, edit later)
  best = search.best_actions(later) else panic("three handfuls are enough here")
  while now.turn < 24 {
    expect way_from(edit search, puzzle.plan, now)?.plan
      == as_errands(now, List.filled(24 - now.turn, Action.wait) + best)
    _ = now.act(puzzle.farm, :wait)
  }
}
