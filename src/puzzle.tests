import ./morning { Action }
import ./fixtures { drawn, farm_won_on_the_hat, sample_farm }

test "a seed's farm is won by its plan, and lost by waiting" (seed: Int) {
  set_time_limit(120s)
  puzzle = Puzzle.for_seed(seed)
  var planner = Morning.new(puzzle.farm), idler = Morning.new(puzzle.farm)
  for errand in puzzle.plan { errand.run(puzzle.farm, edit planner) }
  expect planner.turn == 30
  expect morning.berths(puzzle.farm, planner.yard).last()?.perch == :weathervane
  expect planner.yard.at(:maureen) == puzzle.farm.square(:barn)

  Errand.wait_until(30).run(puzzle.farm, edit idler)
  expect morning.ruler(puzzle.farm, idler.yard).hen != :maureen
  expect winning_setups(puzzle.farm).is_empty() and winning_last_actions(puzzle.farm).is_empty()
}

test "the reserve is as good as any other" {
  expect wins(reserve.farm, reserve.plan) and not is_won_by_any(reserve.farm, setups)
}

test "a win on a lower perch isn't good enough for a plan" {
  expect not wins(farm_won_on_the_hat(), [:wait_until(30)])
}

test "being on the way to a win isn't a win until the eclipse" {
  var farm = sample_farm()
  farm.ladder = 3
  farm.rounds[Int(Creature.maureen)] = [0, 1]
  farm.rounds[Int(Creature.astronomer)] = [8, 7]
  plan: List<Errand> = [:go(3), :move_ladder(0)]
  var now = Morning.new(farm)
  for errand in plan { errand.run(farm, edit now) }
  expect morning.ruler(farm, now.yard) == Berth { hen: :maureen, perch: :weathervane }
  expect not wins(farm, plan)
}

test "the check rejects a plan that's unfinished, refused or beaten" {
  plan = reserve.plan
  expect not wins(reserve.farm, [])
  expect not wins(reserve.farm, plan[..plan.size - 1])
  expect not wins(reserve.farm, plan + [:once(:wait)])
  expect not wins(reserve.farm, [:wait_until(30)])
  expect not wins(reserve.farm, plan.map(errand => {
    if errand is :once(:persuade(_)) { Errand.once(:wait) } else { errand }
  }))
}

test "a farm where Maureen walks up to the ladder by herself is won by a setup" {
  var farm = sample_farm()
  farm.rounds[Int(Creature.maureen)] = [2, 1]
  farm.rounds[Int(Creature.denise)] = [6, 7]
  farm.rounds[Int(Creature.goat)] = [6, 7]
  expect is_won_by_any(farm, setups)
}

test "a seed repeats its puzzle" {
  expect Puzzle.for_seed(98) == Puzzle.for_seed(98)
  expect Puzzle.for_seed(98).farm != Puzzle.for_seed(146).farm
}

// A plain model of the setups, which shares no code with `Shortcut`.
type Setup = ladder | ladder_and_corn | astronomer

// The setups that would win in some square, after the game's own morning is waited through.
fn winning_setups(farm: Farm) -> List<Setup> {
  var idler = Morning.new(farm)
  Errand.wait_until(29).run(farm, edit idler)
  var winners = List<Setup>()
  for setup in Setup.all {
    for square in 0..grid.square_count {
      var yard = copy idler.yard
      if setup is :ladder | :ladder_and_corn { yard.ladder = :standing(square) }
      if setup is :ladder_and_corn { yard.corn[square] = true }
      if setup is :astronomer {
        yard.post = square
        yard.walkers[Int(Creature.astronomer)].at = square
      }

      _ = yard.tick(farm)
      if morning.ruler(farm, yard).hen == :maureen { winners.push_unique(setup) }
    }
  }

  winners
}

test "a farm is won by a setup exactly when a plain model says so" (seed: Int) {
  expect is_won_by_any(drawn(seed), setups) == not winning_setups(drawn(seed)).is_empty()
}

test "each kind of setup by itself can rule a farm out" {
  (seed, setup) = each((10, Setup.ladder), (1, :ladder_and_corn), (20, :astronomer))
  farm = drawn(seed)
  expect winning_setups(farm) == [setup] and not is_won_by_any(farm, [:wait])
  expect is_won_by_any(farm, setups)
}

test "a farm is won by waiting exactly when the game's own idle morning wins it" (seed: Int) {
  // Few drawn farms are, so the other one is Maureen's win on the hat.
  farm = each(drawn(seed), farm_won_on_the_hat())
  var idler = Morning.new(farm)
  Errand.wait_until(30).run(farm, edit idler)
  expect is_won_by_any(farm, [:wait]) == (morning.ruler(farm, idler.yard).hen == :maureen)
}

// The actions that win at 11:25, for a player who has only carried the ladder about.
fn winning_last_actions(farm: Farm) -> List<Action> {
  actions = [Action.wait, :scatter, :drop_ladder, :raise_ladder]
    + List.filled_by(grid.square_count, square => Action.persuade(square))
  var winners = List<Action>()
  for square in 0..grid.square_count {
    var draft = Draft { now: Morning.new(farm) }
    for errand in [Errand.go(farm.ladder), :once(:take_ladder), :go(square), :wait_until(29)] {
      draft.add(farm, errand)
    }

    for action in actions {
      var now = copy draft.now
      _ = now.act(farm, action) catch _ { continue }
      if morning.ruler(farm, now.yard).hen == :maureen { winners.push_unique(action) }
    }
  }

  winners
}

test "one handful, or one word with the astronomer, is a nudge" {
  (seed, action) = each((2081, Action.scatter), (33, :persuade(1)))
  expect winning_last_actions(drawn(seed)) == [action] and is_won_by_any(drawn(seed), nudges)
}

// But for the check on nudges, a handful in the Orchard at 11:25 would win these.
test "no last action wins farmyard 406 or 1483" {
  set_time_limit(120s)
  expect winning_last_actions(Puzzle.for_seed(each(406, 1483)).farm).is_empty()
}
