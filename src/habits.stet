// The habits as RULES and EXAMINE tell them, for the claims in `yard`. Nothing here runs.
//
// It repeats the code on purpose. It mustn't read the noses in `cast`, or call the code that it
// judges, or else one slip would change both.
import ./cast { Creature }
import ./farm { Farm }
import ./grid { Square, column, row }
import ./yard { Event, Ladder, Yard }

// Whether there's something in this square that the creature would leave its round for.
pub spec fn is_drawn_to(yard: Yard, who: Creature, square: Square) -> Bool {
  steps = grid.distance(yard.at(who), square)
  has_corn = yard.corn[square]
  match who {
    :maureen => has_corn and steps <= 1 and not has_rival_in(yard, square)
    :prudence | :philippa => has_corn and steps <= 1
    :denise => has_corn and steps <= 2
    :augusta | :rooster => has_corn and steps == 0
    :goat => (has_corn or yard.ladder == :standing(square)) and steps <= 1
    :astronomer => false
  }
}

spec fn has_rival_in(yard: Yard, square: Square) -> Bool {
  yard.at(:augusta) == square
    or yard.at(:denise) == square
    or yard.at(:prudence) == square
    or yard.at(:philippa) == square
}

// The nearest temptation. Of two as near, it's the more northerly, and then the more westerly.
pub spec fn is_most_drawn_to(yard: Yard, who: Creature, square: Square) -> Bool {
  is_drawn_to(yard, who, square) and every other: Square {
    if is_drawn_to(yard, who, other) {
      (grid.distance(yard.at(who), square), row(square), column(square))
        <= (grid.distance(yard.at(who), other), row(other), column(other))
    }
  }
}

pub spec fn is_tempted(yard: Yard, who: Creature) -> Bool {
  any square: Square { is_drawn_to(yard, who, square) }
}

// The stop on its round that comes after the last one that it reached.
pub spec fn due_at(farm: Farm, yard: Yard, who: Creature) -> Square {
  round = farm.rounds[Int(who)]
  round[(yard.walkers[Int(who)].stops_made + 1) % round.size]
}

pub spec fn is_making_for(farm: Farm, yard: Yard, who: Creature, goal: Square) -> Bool {
  if is_tempted(yard, who) { return is_most_drawn_to(yard, who, goal) }
  match who {
    :philippa => goal == yard.at(:rooster)
    :astronomer => goal == (yard.post else due_at(farm, yard, who))
    else => goal == due_at(farm, yard, who)
  }
}

pub spec fn has_telescope(yard: Yard, square: Square) -> Bool {
  yard.post == square and yard.at(:astronomer) == square
}

// Everyone takes a step toward their goal, except Prudence if the telescope is on that step.
pub spec fn step_for(yard: Yard, who: Creature, goal: Square) -> Square {
  step = grid.step_toward(yard.at(who), goal)
  if who == :prudence and has_telescope(yard, step) { yard.at(who) } else { step }
}

// Whether the player has left anything about that could hold a creature up.
pub spec fn is_left_alone(yard: Yard) -> Bool {
  yard.post is none
    and yard.ladder is not :standing(_)
    and every square: Square { not yard.corn[square] }
}

// The goat eats, or else the senior hen, or else the rooster.
pub spec fn eats_first(farm: Farm, yard: Yard, square: Square, who: Creature) -> Bool {
  yard.at(who) == square and match who {
    :goat => true
    :astronomer => false
    else => yard.at(:goat) != square and every rank, hen in farm.pecking_order {
      if yard.at(hen.creature()) == square {
        any senior in 0..=rank { farm.pecking_order[senior].creature() == who }
      }
    }
  }
}

pub spec fn has_diner_in(farm: Farm, yard: Yard, square: Square) -> Bool {
  yard.at(:goat) == square
    or yard.at(:rooster) == square
    or any hen in farm.pecking_order { yard.at(hen.creature()) == square }
}

// What's left of the player's work in `before`, once the creatures have come to where they are
// in `after`. Nothing else touches it.
pub spec fn is_undone(farm: Farm, before: Yard, after: Yard, is_ladder_held: Bool) -> Bool {
  goat = after.at(:goat)
  astronomer = after.at(:astronomer)
  ladder: Ladder = match before.ladder {
    :standing(square) if (square == goat and not is_ladder_held) or square == astronomer =>
      :lying(square)
    else => before.ladder
  }

  after.ladder == ladder
    and after.post
      == (if before.post == astronomer and goat == astronomer { none } else { before.post })
    and every square: Square {
      after.corn[square] == (before.corn[square] and not has_diner_in(farm, after, square))
    }
}

// Whether this is what happened between the two, so that nobody is blamed for another's deed.
pub spec fn has_happened(
  farm: Farm,
  before: Yard,
  after: Yard,
  is_ladder_held: Bool,
  event: Event,
) -> Bool {
  match event {
    :ate(who, square) => before.corn[square] and eats_first(farm, after, square, who)
    :felled_ladder(who, square) => before.ladder == :standing(square)
      and after.at(who) == square
      and who
        == if after.at(:goat) == square and not is_ladder_held {
          Creature.goat
        } else {
          :astronomer
        }
    :tried_ladder => is_ladder_held and before.ladder == :standing(after.at(:goat))
    :ate_chart(square) =>
      before.post == square and after.at(:astronomer) == square and after.at(:goat) == square
  }
}
