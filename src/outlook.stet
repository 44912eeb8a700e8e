// How a morning can still be won, as far as the narrator can see.
import ./cast { Perch }
import ./errand { Errand }
import ./farm { Farm }
import ./grid
import ./morning { Action, Morning, Turn }
import ./puzzle { Puzzle }
import ./roost { Berth }
import ./search { Search }

// From 11:00, there are few enough turns left to try everything.
const first_searched_turn = 24

// The commands from now to the eclipse, and where Maureen wakes.
pub data Way { plan: List<Errand>, perch: Perch }

spec fn Way.wins(self, farm: Farm, now: Morning) -> Bool {
  errand.outcome(farm, now, @plan) == Berth { hen: :maureen, perch: @perch }
}

// The latest point in the morning from which a way can be seen.
pub data Retreat { undos: Size, turn: Turn }

pub type Outlook =
  | won
  | winnable(Way)
  | unclear(Retreat)  // It's too early to be sure.
  | lost(Retreat)

// `earlier` is where each UNDO in turn would go, as far back as nine.
pub fn Outlook.of(puzzle: Puzzle, now: Morning, earlier: [Morning]) -> Outlook {
  // If I'm told that I can win, then the plan is accepted to the end, and wins on that perch.
  claim if result is :winnable(way) { way.wins(puzzle.farm, now) }

  // I'm never told that a morning is lost while anything could still win it, or before 11:00.
  claim if result is :lost(_) { now.turn >= 24 and not now.can_be_won(puzzle.farm) }

  // From 11:00, the answer is never in doubt.
  claim if result is :unclear(_) { now.turn < 24 }
  claim (result is :won) == now.is_won(puzzle.farm)

  // The UNDOs lead to a point that has a way, and pass none from 11:00 on that could be won.
  claim if result is :lost(retreat) | :unclear(retreat) {
    1 <= retreat.undos <= earlier.size
      and retreat.turn == earlier[retreat.undos - 1].turn
      and (any way: Way { way.wins(puzzle.farm, earlier[retreat.undos - 1]) })
      and every passed in earlier[..retreat.undos - 1] {
        passed.turn < 24 or not passed.can_be_won(puzzle.farm)
      }
  }

  if now.is_over() and morning.ruler(puzzle.farm, now.yard).hen == :maureen { return :won }
  var search = Search.new(puzzle.farm)
  if way_from(edit search, puzzle.plan, now) is some(way) { return :winnable(way) }

  for i, then in earlier {
    // From 11:00 on, a point is only passed over if nothing could win it.
    invariant every passed in earlier[..i] {
      passed.turn < 24 or not passed.can_be_won(puzzle.farm)
    }

    if way_from(edit search, puzzle.plan, then) is none { continue }
    retreat = Retreat { undos: i + 1, turn: then.turn }
    return if now.turn < first_searched_turn { :unclear(retreat) } else { :lost(retreat) }
  }

  panic("the solution is a way from nine")
}

// `solution` wins the search's farm from nine.
fn way_from(edit search: Search, solution: [Errand], now: Morning) -> Way? {
  claim identical(search.farm, old search.farm)
  claim if result is some(way) { way.wins(search.farm, now) }
  claim if result is none and now.turn >= 24 { not now.can_be_won(search.farm) }

  actions = if now.turn >= first_searched_turn {
    try search.best_actions(now)
  } else {
    rest_of(search.farm, solution, now) else try best_after_waiting(edit search, now)
  }

  plan = as_errands(now, actions)
  some(Berth { hen: :maureen, perch: some(perch) }) =
    errand.outcome(search.farm, now, plan) else panic("a way that's found wins by the real rules")
  Way { plan, perch }
}

// What the solution does next, if it ever has the morning standing just like this.
fn rest_of(farm: Farm, solution: [Errand], now: Morning) -> List<Action>? {
  var then = Morning.new(farm), actions = List<Action>(), is_on_course = false
  {
    for errand in solution {
      for action in errand.actions(then) {
        if then == now { is_on_course = true }
        if is_on_course { actions.push(action) }
        _ = then.act(farm, action)
      }
    }
  } catch _ {
    panic("a puzzle's plan is never refused")
  }

  if is_on_course { actions } else { none }
}

fn best_after_waiting(edit search: Search, now: Morning) -> List<Action>? {
  var later = now
  Errand.wait_until(first_searched_turn).run(search.farm, edit later) catch _ {
    panic("a wait for a later time is never refused")
  }

  List.filled(later.turn - now.turn, Action.wait) + try search.best_actions(later)
}

// An errand for each action, except that waits in a row are one. A step names the place that it
// leads to, as the solution's do.
fn as_errands(start: Morning, actions: [Action]) -> List<Errand> {
  var plan = List<Errand>(), you = start.you
  for i, action in actions {
    if action is :walk(direction) | :strew(direction) {
      you = grid.neighbor(you, direction) else panic("a step into the fence is refused")
    }

    if action == :wait and plan.last() is some(:wait_until(_)) { _ = plan.pop() }
    plan.push(match action {
      :wait => :wait_until(start.turn + i + 1)
      :walk(_) => :go(you)
      :strew(_) => :lay_trail(you)
      else => :once(action)
    })
  }

  plan
}
