// Why a sketch can stand in for a morning. Nothing here runs in the game.
part of sketch

// Whatever the real rules accept, a sketch accepts, and it then stands for the same morning.
pub proof fn plays_alike(farm: Farm, rounds: Rounds, sketch: Sketch, now: Morning, action: Action) {
  require rounds.are_those_of(farm) and sketch.stands_for(farm, now)
  claim if now.then(farm, action) is some(later) {
    sketch.then(rounds, action) is some(next) and next.stands_for(farm, later)
  }

  if now.then(farm, action) is some(later) {
    acts_alike(farm, sketch, now, action)
    if sketch.after(action) is some(half) {
      ticks_alike(farm, rounds, half, now.after(action).yard, later.yard, action == :hold_ladder)
    }
  }
}

proof fn acts_alike(farm: Farm, sketch: Sketch, now: Morning, action: Action) {
  require sketch.stands_for(farm, now) and now.refusal(action) is none
  claim sketch.after(action) is some(half) and half.stands_for(farm, now.after(action))

  tables_are_right(now.you, now.yard.at(:astronomer))
}

proof fn ticks_alike(
  farm: Farm,
  rounds: Rounds,
  sketch: Sketch,
  before: Yard,
  after: Yard,
  is_ladder_held: Bool,
) {
  require rounds.are_those_of(farm) and sketch.shows(farm, before) and sketch.turn < 30
  require every who: Creature { sketch.stop[Int(who)] < 30 }
  require every who: Creature { after.at(who) == before.next_square(farm, who) }
  require every who: Creature {
    after.walkers[Int(who)].stops_made
      == before.walkers[Int(who)].stops_made
        + if after.at(who) == habits.due_at(farm, before, who) { 1 } else { 0 }
  }

  require habits.is_undone(farm, before, after, is_ladder_held)
  claim sketch.tick(rounds, is_ladder_held).shows(farm, after)

  prove every who: Creature {
    due = rounds.due[Int(who)][sketch.stop[Int(who)]]
    due.at == habits.due_at(farm, before, who)
      and due.stop == (before.walkers[Int(who)].stops_made + 1) % farm.round(who).size
  } by {
    // The sketch keeps a position in the round, where the yard counts every stop since nine.
    goes_round(before.walkers[Int(who)].stops_made, farm.round(who).size)
  }

  prove every who: Creature {
    sketch.next_spot(who, rounds.due[Int(who)][sketch.stop[Int(who)]].at) == after.at(who)
  } by {
    steps_alike(farm, sketch, before, who, rounds.due[Int(who)][sketch.stop[Int(who)]].at)
  }

  prove every square: Square {
    habits.has_diner_in(farm, after, square)
      == any who: Creature { who != :astronomer and after.at(who) == square }
  } by {
    prove every hen: Hen { farm.pecking_order.has(hen) }
  }
}

proof fn goes_round(count: Int, size: Int) {
  require count >= 0 and size > 0
  claim (count % size + 1) % size == (count + 1) % size
}

proof fn steps_alike(farm: Farm, sketch: Sketch, yard: Yard, who: Creature, due: Spot) {
  require sketch.shows(farm, yard) and due == habits.due_at(farm, yard, who)
  claim sketch.next_spot(who, due) == yard.next_square(farm, who)

  lures_alike(farm, sketch, yard, who)
  nearest_is_right(nearest, sketch.lures(who), sketch.spot(who))
  tables_are_right(yard.at(who), yard.goal(farm, who))
}

proof fn lures_alike(farm: Farm, sketch: Sketch, yard: Yard, who: Creature) {
  require sketch.shows(farm, yard)
  claim every square: Square {
    habits.is_drawn_to(yard, who, square)
      == (who.nose is some(nose)
        and grid.distance(yard.at(who), square) <= nose
        and has(sketch.lures(who), square))
  }
}

proof fn tables_are_right(from: Square, to: Square) {
  claim distances[from][to] == grid.distance(from, to)
  claim steps_toward[from][to] == grid.step_toward(from, to)
}

proof fn nearest_is_right(table: Nearest, spots: Spots, from: Square) {
  claim is_nearest(spots, from, table.lures[spots][from])
}

// What can be done instead of a needless action.
pub spec fn Sketch.instead_of(self, action: Action) -> Action {
  if action is :persuade(square) {
    :persuade(grid.step_toward(@spot(:astronomer), square))
  } else {
    :wait
  }
}

pub proof fn needless_ends_alike(rounds: Rounds, sketch: Sketch, action: Action) {
  require sketch.is_needless(action)
  claim action != :wait and not sketch.is_needless(sketch.instead_of(action))
  claim if sketch.then(rounds, action) is some(next) {
    sketch.then(rounds, sketch.instead_of(action)) is some(other)
      and next.is_over()
      and other.is_over()
      and next.bedtime_key() == other.bedtime_key()
  }

  if action is :persuade(square) {
    spec him = Square(sketch.spot(:astronomer))
    tables_are_right(him, square)
    tables_are_right(him, grid.step_toward(him, square))
  }
}

// Bedtime depends on nothing that its key leaves out.
pub proof fn ends_alike(farm: Farm, sketch: Sketch, now: Morning) {
  require sketch.stands_for(farm, now)
  claim morning.ruler(farm, yard_for(sketch.bedtime_key())) == morning.ruler(farm, now.yard)

  beds_alike(farm, yard_for(sketch.bedtime_key()), now.yard)
}

proof fn beds_alike(farm: Farm, one: Yard, other: Yard) {
  require every who: Creature { who is :rooster | :goat or one.at(who) == other.at(who) }
  require every square: Square {
    (one.ladder == :standing(square)) == (other.ladder == :standing(square))
  }

  claim morning.ruler(farm, one) == morning.ruler(farm, other)

  prove morning.offers(farm, one) == morning.offers(farm, other)
  prove morning.berths(farm, one) == morning.berths(farm, other)
}
