// What one typed command asks for, which may take several turns.
import ./farm { Farm }
import ./grid { Square }
import ./morning { Action, Morning, Refusal, Turn }
import ./roost { Berth }

pub type Errand =
  | once(Action)
  | go(Square)
  | scatter_at(Square)
  | lay_trail(Square)
  | move_ladder(Square)
  | wait_until(Turn)

// The errand's actions, a turn each. An errand that can't be done is refused whole, so that nobody
// is left holding half a trail. The eclipse may still cut it short.
pub fn Errand.actions(self, now: Morning) -> List<Action> {
  if now.is_over() { fail Refusal.too_late }
  var actions = List<Action>()
  match self {
    :once(action) => actions.push(action)
    :go(to) => for direction in grid.route(now.you, to) { actions.push(:walk(direction)) }
    :scatter_at(to) => {
      if now.handfuls == 0 { fail Refusal.no_corn }
      var directions = grid.route(now.you, to)
      last: Action = if directions.pop() is some(direction) { :strew(direction) } else { :scatter }
      for direction in directions { actions.push(:walk(direction)) }
      actions.push(last)
    }
    :lay_trail(to) => {
      if grid.distance(now.you, to) > now.handfuls { fail Refusal.no_corn }
      for direction in grid.route(now.you, to) { actions.push(:strew(direction)) }
    }
    :move_ladder(to) => if now.yard.ladder != :standing(to) {
      if to != now.you and now.yard.ladder != :carried { actions.push(:take_ladder) }
      for direction in grid.route(now.you, to) { actions.push(:walk(direction)) }
      actions.push(:raise_ladder)
    }
    :wait_until(turn) => for _ in now.turn..turn { actions.push(:wait) }
  }

  first = actions.first() else fail Refusal.nothing_to_do
  if now.refusal(first) is some(reason) { fail reason }
  actions.truncate(morning.eclipse_turn - now.turn)
  actions
}

pub fn Errand.run(self, farm: Farm, edit now: Morning) {
  for action in @actions(now) { _ = now.act(farm, action) }
}

// Who wakes in charge after the plan, and where. It's none if the plan is refused, or stops short.
pub fn outcome(farm: Farm, start: Morning, plan: [Errand]) -> Berth? {
  var now = start
  for errand in plan {
    errand.run(farm, edit now) catch _ { return none }
  }

  if now.is_over() { morning.ruler(farm, now.yard) } else { none }
}
