// Tries everything that could be done with the rest of a morning, to find the best way to win it.
//
// Each turn multiplies the work by about seven, so this is only quick enough for the last few.
part search_proofs

import ./farm { Farm }
import ./morning { Action, Morning }
import ./sketch { BedtimeKey, Rounds, Sketch }
import ./yard { Yard }

// What's wrong with a way to play on: one for each turn that isn't a wait, and more than all of
// those if Maureen wins on a lower perch than the weathervane. Every loss is as bad as any other.
type Cost = u8 where it <= lost
const lower_perch = 100
const lost = 200

fn cost_of_action(action: Action) -> Cost {
  if action == :wait { 0 } else { 1 }
}

fn cost_of_bedtime(farm: Farm, yard: Yard) -> Cost {
  ruler = morning.ruler(farm, yard)
  if ruler.hen != :maureen { lost } else if ruler.perch == :weathervane { 0 } else { lower_perch }
}

// What has been worked out about one farm. It makes later questions quicker, and changes no answer.
pub type Search {
  pub readonly farm: Farm,
  rounds: Rounds,
  mornings: Map<Sketch, Cost> = Map(),
  bedtimes: Map<BedtimeKey, Cost> = Map(),
}
  claim @rounds.are_those_of(@farm)
  claim every now, cost in @mornings { costs_at_least(@farm, @rounds, now, cost) }
  claim every key, cost in @bedtimes { cost == cost_of_bedtime(@farm, sketch.yard_for(key)) }

pub fn Search.new(farm: Farm) -> Search { Search { farm, rounds: Rounds.of(farm) } }

// An action for each turn that's left, or none if nothing would win. Ties are settled by the order
// of `morning.all_actions`.
pub fn Search.best_actions(edit self, now: Morning) -> List<Action>? {
  claim identical(@farm, old @farm)

  // It never gives up on a morning that can be won.
  claim if result is none { not now.can_be_won(@farm) }

  // Its way wins, and no other win is better.
  claim if result is some(actions) and now.played(@farm, actions) is some(end) {
    end.is_won(@farm) and every other: [Action] {
      if now.played(@farm, other) is some(others_end) and others_end.is_won(@farm) {
        rank(@farm, actions, end) <= rank(@farm, other, others_end)
      }
    }
  }

  start = Sketch.of(@farm, now)
  least = @least_cost(start)
  proof no_win_is_cheaper(@farm, @rounds, start, now, least)
  if least == lost { return none }

  var actions = List<Action>(), at = start, left = least
  while not at.is_over() {
    // The sketch keeps in step with the real morning, and the way is on course to cost `least`.
    invariant if now.played(@farm, actions) is some(then) { at.stands_for(@farm, then) }
    invariant work(actions) + left == least and work(actions) <= at.turn
    invariant if at.is_over() {
      left == cost_of_bedtime(@farm, sketch.yard_for(at.bedtime_key()))
    }

    (action, next) = @best_turn(at, left)
    proof plays_on_alike(@farm, @rounds, now, actions, at, action)
    actions.push(action)
    at = next
    left -= cost_of_action(action)
  }

  prove every end: Morning {
    if now.played(@farm, actions) == end { left == cost_of_bedtime(@farm, end.yard) }
  } by {
    sketch.ends_alike(@farm, at, end)
  }

  actions
}

// Less is better: the weathervane comes first, and then the fewest turns that aren't waits.
spec fn rank(farm: Farm, actions: [Action], end: Morning) -> (Bool, Int) {
  (morning.ruler(farm, end.yard).perch != :weathervane, work(actions))
}

spec fn work(actions: [Action]) -> Int { actions.count(action => action != :wait) }

// The first turn of a way that costs `least`.
fn Search.best_turn(edit self, now: Sketch, least: Cost) -> (Action, Sketch) {
  claim identical(@farm, old @farm) and identical(@rounds, old @rounds)
  claim now.then(@rounds, result.0) == result.1 and cost_of_action(result.0) <= least
  claim if result.1.is_over() {
    least
      == cost_of_action(result.0) + cost_of_bedtime(@farm, sketch.yard_for(result.1.bedtime_key()))
  }

  for action in morning.all_actions {
    next = now.then(@rounds, action) else continue
    if cost_of_action(action) + @least_cost(next) == least { return (action, next) }
  }

  panic("the least cost is that of some action")
}

inline fn Search.least_cost(edit self, now: Sketch) -> Cost {
  claim identical(@farm, old @farm) and identical(@rounds, old @rounds)
  claim costs_at_least(@farm, @rounds, now, result)
  claim if now.is_over() {
    result == cost_of_bedtime(@farm, sketch.yard_for(now.bedtime_key()))
  }

  if not now.is_over() { return @least_cost_of_playing_on(now) }
  key = now.bedtime_key()
  if @bedtimes.get(key) is some(known) { return known }
  cost = cost_of_bedtime(@farm, sketch.yard_for(key))
  @bedtimes[key] = cost
  cost
}

fn Search.least_cost_of_playing_on(edit self, now: Sketch) -> Cost {
  require not now.is_over()
  claim identical(@farm, old @farm) and identical(@rounds, old @rounds)
  claim costs_at_least(@farm, @rounds, now, result)

  if @mornings.get(now) is some(known) { return known }
  var least: Cost = lost
  for i, action in morning.all_actions {
    // No way that starts with an action that has been tried is any cheaper.
    invariant every tried in morning.all_actions[..i] {
      now.is_needless(tried) or starts_at_least(@farm, @rounds, now, tried, least)
    }

    if now.is_needless(action) { continue }
    next = now.then(@rounds, action) else continue
    least = min(least, cost_of_action(action) + @least_cost(next))
  }

  proof enough_was_tried(@farm, @rounds, now, least)
  @mornings[now] = least
  least
}
