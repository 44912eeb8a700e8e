// The creatures and their habits. The player isn't in here, so being watched can't change them.
import ./cast { Creature }
import ./farm { Farm }
import ./grid { Square }
import ./habits

pub type Ladder = lying(Square) | standing(Square) | carried

// `stops_made` counts the stops that it has reached, and so says which one it's due at next.
pub data Walker { at: Square, stops_made: Size = 0 }

pub data Yard {
  walkers: [Walker; cast.creature_count],
  ladder: Ladder,
  corn: [Bool; grid.square_count] = [false; grid.square_count],
  post: Square? = none,  // where the astronomer has agreed to stand
}

// What the creatures did in a turn, besides walking.
pub type Event =
  | ate(who: Creature, at: Square)
  | felled_ladder(who: Creature, at: Square)
  | tried_ladder  // the goat, in vain, where the player is holding it
  | ate_chart(at: Square)

pub fn Yard.new(farm: Farm) -> Yard {
  claim habits.is_left_alone(result)
  claim every who: Creature { result.at(who) != habits.due_at(farm, result, who) }

  var walkers = [Walker { at: 0 }; cast.creature_count]
  for who in Creature.all { walkers[Int(who)].at = farm.round(who)[0] }
  Yard { walkers, ladder: :lying(farm.ladder) }
}

pub fn Yard.at(self, who: Creature) -> Square { @walkers[Int(who)].at }

pub fn Yard.creatures_at(self, square: Square) -> List<Creature> {
  Creature.all.filter(who => @at(who) == square)
}

// The astronomer sets up his telescope once he has reached the place that he agreed to.
pub fn Yard.has_telescope_at(self, square: Square) -> Bool {
  @post == square and @at(:astronomer) == square
}

pub fn Yard.next_stop(self, farm: Farm, who: Creature) -> Square {
  round = farm.round(who)
  round[(@walkers[Int(who)].stops_made + 1) % round.size]
}

// Maureen has learned not to bother with corn that another hen is standing on.
fn Yard.is_tempting(self, who: Creature, square: Square) -> Bool {
  match who {
    :goat => @corn[square] or @ladder == :standing(square)
    :maureen => @corn[square] and not cast.rivals.any(rival => @at(rival) == square)
    else => @corn[square]
  }
}

// The nearest thing worth leaving the round for. Of two as near, it's the first in reading order.
fn Yard.temptation(self, who: Creature) -> Square? {
  claim if result is some(square) { habits.is_most_drawn_to(self, who, square) }
  claim if result is none { not habits.is_tempted(self, who) }

  for steps in 0..=(try who.nose) {
    for square in 0..grid.square_count {
      if @is_tempting(who, square) and grid.distance(@at(who), square) == steps { return square }
    }
  }

  none
}

pub fn Yard.goal(self, farm: Farm, who: Creature) -> Square {
  claim habits.is_making_for(farm, self, who, result)

  if @temptation(who) is some(square) { return square }
  if who == :astronomer and @post is some(post) { return post }
  if who == :philippa { return @at(:rooster) }
  @next_stop(farm, who)
}

// Where a creature's habits take it this turn.
pub fn Yard.next_square(self, farm: Farm, who: Creature) -> Square {
  claim result == habits.step_for(self, who, @goal(farm, who))

  // Nobody moves more than one place, and only fright or being there already stops anyone.
  claim grid.distance(@at(who), result) <= 1
  claim if result == @at(who) { who == :prudence or @goal(farm, who) == @at(who) }

  // Left alone, nobody stands still who has somewhere to be.
  claim if habits.is_left_alone(self) and result == @at(who) {
    result == if who == :philippa { @at(:rooster) } else { habits.due_at(farm, self, who) }
  }

  step = grid.step_toward(@at(who), @goal(farm, who))
  if who == :prudence and @has_telescope_at(step) { @at(who) } else { step }
}

// One turn. Everyone decides from how things stood before it, so the order doesn't matter.
pub fn Yard.tick(edit self, farm: Farm, is_ladder_held: Bool = false) -> List<Event> {
  // Every creature goes where its habits say.
  claim every who: Creature { @at(who) == (old self).next_square(farm, who) }

  // A stop only counts once it's reached, so nobody skips one, and whoever is held up stays late.
  claim every who: Creature {
    @walkers[Int(who)].stops_made
      == (old self).walkers[Int(who)].stops_made
        + if @at(who) == habits.due_at(farm, old self, who) { 1 } else { 0 }
  }

  // Everyone always has somewhere else to be.
  claim every who: Creature { @at(who) != habits.due_at(farm, self, who) }

  // Then they deal with what they've come to, and each event names whoever did it.
  claim habits.is_undone(farm, old self, self, is_ladder_held)
  claim every event in result {
    habits.has_happened(farm, old self, self, is_ladder_held, event)
  }

  var walkers = @walkers
  for who in Creature.all {
    edit walker = walkers[Int(who)]
    walker.at = @next_square(farm, who)
    if walker.at == @next_stop(farm, who) { walker.stops_made += 1 }
  }

  @walkers = walkers
  @interfere(farm, is_ladder_held)
}

// Whoever has arrived at the player's work undoes it.
fn Yard.interfere(edit self, farm: Farm, is_ladder_held: Bool = false) -> List<Event> {
  claim @walkers == old @walkers
  claim habits.is_undone(farm, old self, self, is_ladder_held)
  claim every event in result {
    habits.has_happened(farm, old self, self, is_ladder_held, event)
  }

  var events = List<Event>()
  for square in 0..grid.square_count {
    if @corn[square] and @eater(farm, square) is some(who) {
      @corn[square] = false
      events.push(:ate(who, square))
    }
  }

  for who in [Creature.goat, :astronomer] {
    if @ladder != :standing(@at(who)) { continue }
    if who == :goat and is_ladder_held {
      events.push(:tried_ladder)
    } else {
      @ladder = :lying(@at(who))
      events.push(:felled_ladder(who, @at(who)))
    }
  }

  if @has_telescope_at(@at(:goat)) {
    @post = none
    events.push(:ate_chart(@at(:goat)))
  }

  events
}

// The goat eats first, then the hens in their order, and the rooster only if he's alone.
fn Yard.eater(self, farm: Farm, square: Square) -> Creature? {
  claim (result is not none) == habits.has_diner_in(farm, self, square)
  claim if result is some(who) { habits.eats_first(farm, self, square, who) }

  if @at(:goat) == square { return :goat }
  for hen in farm.pecking_order {
    if @at(hen.creature()) == square { return hen.creature() }
  }

  if @at(:rooster) == square { :rooster } else { none }
}
