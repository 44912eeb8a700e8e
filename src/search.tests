import random
import ./fixtures { drawn, farm_won_on_the_hat }
import ./grid { Direction }

// How a win ranks: the weathervane first, and then the fewest turns of work. Less is better.
data Merit { is_off_the_weathervane: Bool, turns_of_work: Int }
Merit is Ordered

fn merit_of(farm: Farm, start: Morning, actions: [Action]) -> Merit? {
  var now = start
  for action in actions { _ = now.act(farm, action) }
  expect now.is_over()
  ruler = morning.ruler(farm, now.yard)
  if ruler.hen != :maureen { return none }
  Merit {
    is_off_the_weathervane: ruler.perch != :weathervane,
    turns_of_work: actions.count(action => action != :wait),
  }
}

// A plain model, which plays every action by the real rules, and remembers nothing.
fn best_merit(farm: Farm, now: Morning) -> Merit? {
  if now.is_over() { return merit_of(farm, now, []) }
  var actions: List<Action> = [
    :wait,
    :scatter,
    :take_ladder,
    :drop_ladder,
    :raise_ladder,
    :hold_ladder,
  ]
  for direction in Direction.all { actions.append([:walk(direction), :strew(direction)]) }
  for square in 0..9 { actions.push(:persuade(square)) }

  var merits = List<Merit>()
  for action in actions {
    var next = now
    _ = next.act(farm, action) catch _ { continue }
    var merit = best_merit(farm, next) else continue
    if action != :wait { merit.turns_of_work += 1 }
    merits.push(merit)
  }

  merits.min()
}

// A morning in which the ladder was fetched, and then odd things were done now and then.
fn meddled_with(farm: Farm, edit rng: random.Rng, until: Int) -> Morning {
  var now = Morning.new(farm)
  for direction in grid.route(now.you, farm.ladder) { _ = now.act(farm, :walk(direction)) }
  _ = now.act(farm, :take_ladder)
  while now.turn < until {
    action = morning.all_actions[rng.below(morning.all_actions.size)]
    _ = now.act(farm, if rng.below(3) == 0 { action } else { :wait }) catch _ { continue }
  }

  now
}

fn check_against_model(seed: Int, turns: [Int]) -> List<Merit?> {
  farm = drawn(seed)
  var rng = random.new(seed), search = Search.new(farm), merits = List<Merit?>()
  for turn in turns {
    now = meddled_with(farm, edit rng, until: turn)
    best = best_merit(farm, now)
    found = search.best_actions(now)
    expect (found is none) == (best is none)
    if found is some(actions) { expect merit_of(farm, now, actions) == best }
    expect found == Search.new(farm).best_actions(now)
    merits.push(best)
  }

  merits
}

test "the search finds as good a way as a plain model, whatever it was asked before" (seed: Int) {
  set_time_limit(120s)
  _ = check_against_model(seed, [30, 29, 29, 28, 28, 27])
}

test "the model is tried on losses, on the weathervane and on lower perches" {
  set_time_limit(120s)
  var merits = List<Merit?>()
  for seed in 0..30 { merits.append(check_against_model(seed, [29, 28, 27])) }
  expect merits.has(none)
  for is_off in [false, true] {
    expect merits.any(merit => merit?.is_off_the_weathervane == is_off)
  }
}

test "a morning that would be won anyway is waited out" {
  farm = farm_won_on_the_hat()
  var now = Morning.new(farm)
  for _ in 0..28 { _ = now.act(farm, :wait) }
  expect Search.new(farm).best_actions(now) == [:wait, :wait]
}
