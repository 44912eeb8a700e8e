// Why the search misses nothing. Nothing here runs.
part of search

// Whether every way to play on from here costs this much or more.
spec fn costs_at_least(farm: Farm, rounds: Rounds, now: Sketch, cost: Int) -> Bool {
  decreases 30 - now.turn

  if now.is_over() {
    return cost <= cost_of_bedtime(farm, sketch.yard_for(now.bedtime_key()))
  }

  every action: Action {
    if now.then(rounds, action) is some(next) {
      costs_at_least(farm, rounds, next, cost - cost_of_action(action))
    }
  }
}

// The same, for the ways that start with this action.
spec fn starts_at_least(
  farm: Farm,
  rounds: Rounds,
  now: Sketch,
  action: Action,
  cost: Int,
) -> Bool {
  if now.then(rounds, action) is some(next) {
    costs_at_least(farm, rounds, next, cost - cost_of_action(action))
  } else {
    true
  }
}

proof fn less_is_a_floor_too(farm: Farm, rounds: Rounds, now: Sketch, cost: Int, less: Int) {
  about costs_at_least(farm, rounds, now, cost), costs_at_least(farm, rounds, now, less)
  claim if less <= cost and costs_at_least(farm, rounds, now, cost) {
    costs_at_least(farm, rounds, now, less)
  }
}

proof fn enough_was_tried(farm: Farm, rounds: Rounds, now: Sketch, cost: Int) {
  require not now.is_over()
  require every action in morning.all_actions {
    now.is_needless(action) or starts_at_least(farm, rounds, now, action, cost)
  }

  claim costs_at_least(farm, rounds, now, cost)

  prove every action: Action {
    if now.is_needless(action) { starts_at_least(farm, rounds, now, action, cost) }
  } by {
    sketch.needless_ends_alike(rounds, now, action)
  }
}

// What's true of the sketch is true of the real morning.
proof fn no_win_is_cheaper(farm: Farm, rounds: Rounds, start: Sketch, now: Morning, cost: Int) {
  require rounds.are_those_of(farm) and start.stands_for(farm, now)
  require costs_at_least(farm, rounds, start, cost)
  claim every actions: [Action] {
    if now.played(farm, actions) is some(end) and end.turn == 30 {
      work(actions) <= 30 and cost <= work(actions) + cost_of_bedtime(farm, end.yard)
    }
  }

  prove every actions: [Action] {
    if now.played(farm, actions) is some(end) and end.turn == 30 {
      work(actions) <= 30 and cost <= work(actions) + cost_of_bedtime(farm, end.yard)
    }
  } by {
    floor_carries_on(farm, rounds, start, now, cost, actions)
    if sketched(rounds, start, actions) is some(at) and now.played(farm, actions) is some(end) {
      sketch.ends_alike(farm, at, end)
    }
  }
}

spec fn sketched(rounds: Rounds, start: Sketch, actions: [Action]) -> Sketch? {
  last = actions.last() else return start
  (try sketched(rounds, start, actions[..actions.size - 1])).then(rounds, last)
}

proof fn floor_carries_on(
  farm: Farm,
  rounds: Rounds,
  start: Sketch,
  now: Morning,
  cost: Int,
  actions: [Action],
) {
  require rounds.are_those_of(farm) and start.stands_for(farm, now)
  require costs_at_least(farm, rounds, start, cost)
  claim if now.played(farm, actions) is some(end) {
    sketched(rounds, start, actions) is some(at)
      and at.stands_for(farm, end)
      and work(actions) <= at.turn
      and costs_at_least(farm, rounds, at, cost - work(actions))
  }

  last = actions.last() else return
  before = actions[..actions.size - 1]
  floor_carries_on(farm, rounds, start, now, cost, before)
  if now.played(farm, before) is some(then) and sketched(rounds, start, before) is some(at) {
    sketch.plays_alike(farm, rounds, at, then, last)
  }
}

proof fn plays_on_alike(
  farm: Farm,
  rounds: Rounds,
  now: Morning,
  actions: [Action],
  at: Sketch,
  action: Action,
) {
  require rounds.are_those_of(farm)
  require if now.played(farm, actions) is some(then) { at.stands_for(farm, then) }
  claim if now.played(farm, actions + [action]) is some(later) {
    at.then(rounds, action) is some(next) and next.stands_for(farm, later)
  }

  if now.played(farm, actions) is some(then) { sketch.plays_alike(farm, rounds, at, then, action) }
}
