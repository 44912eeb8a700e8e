// Tries everything that could be done with the rest of a morning, to find the best way to win it.
//
// Each turn multiplies the work by about seven, so this is only quick enough for the last few.
import ./farm { Farm }
import ./morning { Action, Morning }
import ./sketch { Ending, Rounds, Sketch }
import ./yard { Yard }

// What's wrong with a way to play on: one for each turn that isn't a wait, and more than all of
// those if Maureen wins on a lower perch than the weathervane. Every loss is as bad as any other.
type Cost = u8 where it <= lost
const lower_perch = 100
const lost = 200

fn cost_of_action(action: Action) -> Cost {
  if action == :wait { 0 } else { 1 }
}

fn cost_of_bedtime(farm: Farm, yard: Yard) -> Cost {
  ruler = morning.ruler(farm, yard)
  if ruler.hen != :maureen { lost } else if ruler.perch == :weathervane { 0 } else { lower_perch }
}

// What has been worked out about one farm. It makes later questions quicker, and changes no answer.
pub type Search {
  pub readonly farm: Farm,
  rounds: Rounds,
  mornings: Map<Sketch, Cost> = Map(),
  endings: Map<Ending, Cost> = Map(),
}

pub fn Search.new(farm: Farm) -> Search { Search { farm, rounds: Rounds.of(farm) } }

// An action for each turn that's left, or none if nothing would win. Of equally good ways, it's the
// one that waits first.
pub fn Search.best_way(edit self, now: Morning) -> List<Action>? {
  var way = List<Action>(), at = Sketch.of(@farm, now)
  if @least_cost(at) == lost { return none }
  while not at.is_over() {
    (action, next) = @best_turn(at)
    way.push(action)
    at = next
  }

  way
}

fn Search.best_turn(edit self, now: Sketch) -> (Action, Sketch) {
  least = @least_cost(now)
  for action in morning.all_actions {
    next = now.then(@rounds, action) else continue
    if cost_of_action(action) + @least_cost(next) == least { return (action, next) }
  }

  panic("the least cost is that of some action")
}

inline fn Search.least_cost(edit self, now: Sketch) -> Cost {
  if not now.is_over() { return @least_cost_of_playing_on(now) }
  ending = now.ending()
  if @endings.get(ending) is some(known) { return known }
  cost = cost_of_bedtime(@farm, sketch.yard_for(ending))
  @endings[ending] = cost
  cost
}

fn Search.least_cost_of_playing_on(edit self, now: Sketch) -> Cost {
  if @mornings.get(now) is some(known) { return known }
  var least: Cost = lost
  for action in morning.all_actions {
    if now.is_needless(action) { continue }
    next = now.then(@rounds, action) else continue
    least = min(least, cost_of_action(action) + @least_cost(next))
  }

  @mornings[now] = least
  least
}
