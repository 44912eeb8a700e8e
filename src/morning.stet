// A game in progress: the clock, what the player can do in a turn, and how it comes out.
import ./bedtime
import ./cast { Creature, Perch }
import ./farm { Farm }
import ./grid { Direction, Square }
import ./habits
import ./roost { Berth, Offer, Sleeper }
import ./yard { Event, Yard }

// A turn is five minutes, and the first begins at nine.
pub const minutes_per_turn = 5
pub const first_minute = 9 * 60
pub const eclipse_turn = 30
pub const handfuls_at_first = 6

pub type Turn = Int where 0 <= it <= eclipse_turn
pub type Handfuls = Int where 0 <= it <= handfuls_at_first

pub fn clock(turn: Turn) -> Text {
  minute = first_minute + turn * minutes_per_turn
  "{minute / 60}:{(minute % 60).zero_pad(2)}"
}

// Each of these takes one turn.
pub type Action =
  | wait
  | walk(Direction)
  | strew(Direction)  // walk, and drop a handful on arrival
  | scatter
  | take_ladder
  | drop_ladder
  | raise_ladder
  | hold_ladder
  | persuade(Square)

// This order settles PLAN's ties, so changing it changes the game's answers. In each turn, the
// search takes the first of these that's as good as any. Waiting is first, so that work is put off.
// Holding is last, so that it's only advised in a turn when nothing else would do as well.
pub const all_actions: List<Action> = [Action.wait]
  + Direction.all.map(direction => Action.walk(direction))
  + Direction.all.map(direction => Action.strew(direction))
  + [Action.scatter, :take_ladder, :drop_ladder, :raise_ladder]
  + List.filled_by(grid.square_count, square => Action.persuade(square))
  + [Action.hold_ladder]

pub type Refusal =
  | too_late
  | fence
  | no_corn
  | ladder_elsewhere
  | ladder_in_hand
  | ladder_already_down
  | ladder_already_up
  | ladder_not_up
  | out_of_earshot
  | out_of_sight
  | time_has_passed
  | nothing_to_do

pub type Morning {
  pub readonly turn: Turn,
  pub readonly you: Square,
  pub readonly handfuls: Handfuls,
  pub readonly yard: Yard,
}
  // Nobody gets ahead of the clock.
  claim every walker in @yard.walkers { walker.stops_made <= @turn }

pub fn Morning.new(farm: Farm) -> Morning {
  claim result.turn == 0
  claim habits.is_left_alone(result.yard)
  claim every who: Creature { result.yard.at(who) != habits.due_at(farm, result.yard, who) }

  Morning { turn: 0, you: grid.middle, handfuls: handfuls_at_first, yard: Yard.new(farm) }
}

pub fn Morning.is_over(self) -> Bool { @turn == eclipse_turn }

pub fn Morning.sees(self, square: Square) -> Bool { grid.is_in_sight(@you, square) }

// Where the ladder is, even if it's being carried.
pub fn Morning.ladder_square(self) -> Square {
  match @yard.ladder {
    :lying(square) | :standing(square) => square
    :carried => @you
  }
}

pub fn Morning.refusal(self, action: Action) -> Refusal? {
  // An action is accepted exactly when there's time for it, and what it needs is at hand.
  claim (result is none)
    == (@turn < 30 and match action {
      :wait => true
      :walk(direction) => grid.neighbor(@you, direction) is not none
      :strew(direction) => grid.neighbor(@you, direction) is not none and @handfuls > 0
      :scatter => @handfuls > 0
      :take_ladder => @yard.ladder == :lying(@you) or @yard.ladder == :standing(@you)
      :drop_ladder => @yard.ladder == :carried or @yard.ladder == :standing(@you)
      :raise_ladder => @yard.ladder == :carried or @yard.ladder == :lying(@you)
      :hold_ladder => @yard.ladder == :standing(@you)
      :persuade(_) => grid.distance(@you, @yard.at(:astronomer)) <= 1
    })

  if @is_over() { return :too_late }
  match action {
    :walk(direction) | :strew(direction) if grid.neighbor(@you, direction) is none => :fence
    :strew(_) | :scatter if @handfuls == 0 => :no_corn
    :take_ladder | :drop_ladder | :raise_ladder | :hold_ladder if @ladder_square() != @you =>
      :ladder_elsewhere
    :take_ladder if @yard.ladder == :carried => :ladder_in_hand
    :drop_ladder if @yard.ladder == :lying(@you) => :ladder_already_down
    :raise_ladder if @yard.ladder == :standing(@you) => :ladder_already_up
    :hold_ladder if @yard.ladder != :standing(@you) => :ladder_not_up
    :persuade(_) if not @sees(@yard.at(:astronomer)) => :out_of_earshot
    else => none
  }
}

// Plays one turn: first the player, and then every creature.
pub fn Morning.act(edit self, farm: Farm, action: Action) -> List<Event> {
  // Nothing hurries the eclipse or puts it off, and a refusal costs nothing.
  claim if succeeds { @turn == old @turn + 1 } else { identical(self, old self) }
  claim if old @turn == 30 { fails } else if action == :wait { succeeds }
  claim fails == ((old self).refusal(action) is not none)

  // Wherever the player is, every creature follows its habits in the yard as the action left it.
  claim if succeeds {
    every who: Creature {
      @yard.at(who) == (old self).after(action).yard.next_square(farm, who)
    }
  }

  // Nobody skips a stop, and everyone has somewhere else to be next.
  claim if succeeds {
    every who: Creature {
      @yard.at(who) != habits.due_at(farm, @yard, who)
        and @yard.walkers[Int(who)].stops_made
          == (old @yard).walkers[Int(who)].stops_made
            + if @yard.at(who) == habits.due_at(farm, old @yard, who) { 1 } else { 0 }
    }
  }

  // The player's own deed stands, except for what the creatures then undo.
  claim if succeeds {
    @you == (old self).after(action).you
      and @handfuls == (old self).after(action).handfuls
      and habits.is_undone(farm, (old self).after(action).yard, @yard, action == :hold_ladder)
      and every event in result {
        habits.has_happened(
          farm,
          (old self).after(action).yard,
          @yard,
          action == :hold_ladder,
          event,
        )
      }
  }

  // The goat never fells a ladder that's being held. It's still up unless Dr Pell has come.
  claim if succeeds and action == :hold_ladder {
    (every event in result { event is not :felled_ladder(:goat, _) })
      and (@yard.ladder == :standing(@you)) == (@yard.at(:astronomer) != @you)
  }

  // In any other turn, even straight after a hold, no ladder is left up where the goat is.
  claim if succeeds and action != :hold_ladder {
    @yard.ladder != :standing(@yard.at(:goat)) and not result.has(:tried_ladder)
  }

  // He's only said to try it where the player can see him.
  claim if succeeds and result.has(:tried_ladder) { @yard.at(:goat) == @you }

  if @refusal(action) is some(reason) { fail reason }
  self = @after(action)
  @turn += 1
  @yard.tick(farm, is_ladder_held: action == :hold_ladder)
}

// The morning a turn later, or none if the action is refused.
pub fn Morning.then(self, farm: Farm, action: Action) -> Morning? {
  var next = self
  _ = next.act(farm, action) catch _ { return none }
  next
}

// The morning after all of the actions, or none if one of them is refused.
pub spec fn Morning.played(self, farm: Farm, actions: [Action]) -> Morning? {
  last = actions.last() else return self
  (try @played(farm, actions[..actions.size - 1])).then(farm, last)
}

// Whether the eclipse has come, and Maureen is in charge.
pub spec fn Morning.is_won(self, farm: Farm) -> Bool {
  @turn == 30 and ruler(farm, @yard).hen == :maureen
}

// Whether there's anything at all that the player could do from here to win.
pub spec fn Morning.can_be_won(self, farm: Farm) -> Bool {
  any actions: [Action] { @played(farm, actions) is some(end) and end.is_won(farm) }
}

// The player's half of a turn, for an action that isn't refused.
pub fn Morning.after(self, action: Action) -> Morning {
  // The player never moves a creature by hand.
  claim result.yard.walkers == @yard.walkers

  // Each action does its own job, and nothing else.
  claim match action {
    :walk(direction) | :strew(direction) => grid.is_one_step(@you, direction, result.you)
    else => result.you == @you
  }

  claim result.handfuls == @handfuls - if action is :scatter | :strew(_) { 1 } else { 0 }
  claim every square: Square {
    result.yard.corn[square]
      == (@yard.corn[square] or (action is :scatter | :strew(_) and square == result.you))
  }

  claim result.yard.post == if action is :persuade(square) { square } else { @yard.post }
  claim match action {
    :take_ladder => result.yard.ladder == :carried
    :drop_ladder => result.yard.ladder == :lying(@you)
    :raise_ladder => result.yard.ladder == :standing(@you)
    else => result.yard.ladder == @yard.ladder
  }

  var next = self
  if action is :walk(direction) | :strew(direction) {
    next.you = grid.neighbor(@you, direction) else panic("walking into the fence is refused")
  }

  match action {
    :wait | :walk(_) | :hold_ladder => {}
    :strew(_) | :scatter => {
      next.handfuls -= 1
      next.yard.corn[next.you] = true
    }
    :take_ladder => next.yard.ladder = :carried
    :drop_ladder => next.yard.ladder = :lying(@you)
    :raise_ladder => next.yard.ladder = :standing(@you)
    :persuade(square) => next.yard.post = square
  }

  next
}

// Every perch in the yard as it stands. Any hen can walk up the astronomer to his hat.
pub fn offers(farm: Farm, yard: Yard) -> List<Offer> {
  // Each perch is there once.
  claim result.size == 10
    and every bed, offer in result { offer_of(farm, yard, offer.perch) == bed }
  claim every perch: Perch { result[offer_of(farm, yard, perch)].perch == perch }
  claim every offer in result {
    offer.at == bedtime.square_of(farm, yard, offer.perch)
      and offer.has_ramp == (offer.perch == :hat or yard.ladder == :standing(offer.at))
  }

  var found: List<Offer> = [Offer { perch: :hat, at: yard.at(:astronomer), has_ramp: true }]
  for at in 0..grid.square_count {
    found.push(Offer { perch: farm.place(at).perch, at, has_ramp: yard.ladder == :standing(at) })
  }

  found
}

spec fn offer_of(farm: Farm, yard: Yard, perch: Perch) -> Int {
  if perch == :hat { 0 } else { bedtime.square_of(farm, yard, perch) + 1 }
}

// Where the hens would sleep if the light went now, in the old order.
pub fn berths(farm: Farm, yard: Yard) -> List<Berth> {
  // Every hen is there, nobody is on a perch that she couldn't get onto, and nobody shares.
  claim result.size == 5 and every rank in 0..5 { result[rank].hen == farm.pecking_order[rank] }
  claim every berth in result {
    if berth.perch is some(perch) { bedtime.can_get_onto(farm, yard, berth.hen, perch) }
  }

  claim every a in 0..5 {
    every b in 0..a {
      result[a].perch is none or result[a].perch != result[b].perch
    }
  }

  // A hen only misses a handier perch if another hen got there first.
  claim every rank in 0..5 {
    every perch: Perch {
      if bedtime.would_prefer(farm, yard, result[rank], perch) {
        bedtime.was_taken_first(farm, yard, result, rank, perch)
      }
    }
  }

  perches = offers(farm, yard)
  sleepers = farm.pecking_order.map(hen => Sleeper { hen, at: yard.at(hen.creature()) })
  beds = roost.settle(sleepers, perches)
  slept = List.filled_by(sleepers.size, i => Berth {
    hen: sleepers[i].hen,
    perch: beds[i].map(bed => perches[bed].perch),
  })

  // What `roost` says of each offer holds of its perch.
  prove every rank in 0..5 {
    every perch: Perch {
      if bedtime.would_prefer(farm, yard, slept[rank], perch) {
        bedtime.was_taken_first(farm, yard, slept, rank, perch)
      }
    }
  } by {
    spec bed = offer_of(farm, yard, perch)
    bedtime.race_carries_over(farm, yard, sleepers, perches, beds, slept, rank, bed)
  }

  slept
}

// Who would be in charge if the light went now, and where she would wake.
pub fn ruler(farm: Farm, yard: Yard) -> Berth {
  // Nobody sleeps higher than she does.
  claim berths(farm, yard).has(result)
  claim every other in berths(farm, yard) { other.feet() <= result.feet() }

  // There's never a tie for the top, so Maureen rules exactly when she slept highest.
  claim every other in berths(farm, yard) {
    other.hen == result.hen or other.feet() < result.feet()
  }

  // Nobody wakes on the weathervane without the ladder.
  claim if result.perch == :weathervane { yard.ladder == :standing(farm.square(:barn)) }

  roost.new_order(berths(farm, yard)).first() else panic("a farm has hens")
}
