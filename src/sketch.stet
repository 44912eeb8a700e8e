// A morning in shorthand, for `search`, which may play ten million turns for one reply.
//
// These are the rules of `morning` and `yard` again, in bytes and tables, and with no events. A
// turn here is several times as quick, and `sketch_proofs` shows that it comes out the same.
part sketch_proofs

import ./cast { Creature, Hen }
import ./farm { Farm }
import ./grid { Square }
import ./habits
import ./morning { Action, Morning }
import ./yard { Walker, Yard }

type Spot = u8 where it <= 8     // a square
type Spots = u16 where it < 512  // a bit for each square
type Count = u8 where it <= morning.eclipse_turn

pub data Sketch {
  turn: Count,
  you: Spot,
  handfuls: Count,
  at: [Spot; cast.creature_count],
  stop: [Count; cast.creature_count],  // the last that each one reached, as a position in its round
  corn: Spots,
  ladder: Spot?,  // none while it's carried
  is_ladder_up: Bool,
  post: Spot?,
}

pub spec fn Sketch.stands_for(self, farm: Farm, now: Morning) -> Bool {
  @turn == now.turn and @you == now.you and @handfuls == now.handfuls and @shows(farm, now.yard)
}

spec fn Sketch.shows(self, farm: Farm, yard: Yard) -> Bool {
  (every who: Creature { @spot(who) == yard.at(who) })
    and (every who: Creature {
      @stop[Int(who)] == yard.walkers[Int(who)].stops_made % farm.round(who).size
    })
    and (every square: Square { has(@corn, square) == yard.corn[square] })
    and (if @post is some(spot) { yard.post == Square(spot) } else { yard.post is none })
    and match yard.ladder {
      :lying(square) => @ladder == Spot(square) and not @is_ladder_up
      :standing(square) => @ladder == Spot(square) and @is_ladder_up
      :carried => @ladder is none and not @is_ladder_up
    }
}

spec fn has(spots: Spots, square: Square) -> Bool { spots & only(Spot(square)) != 0 }

pub fn Sketch.of(farm: Farm, now: Morning) -> Sketch {
  claim result.stands_for(farm, now)

  var at = [Spot(0); cast.creature_count], stop = [Count(0); cast.creature_count], corn: Spots = 0
  for who in Creature.all {
    at[Int(who)] = Spot(now.yard.at(who))
    stop[Int(who)] = Count(now.yard.walkers[Int(who)].stops_made % farm.round(who).size)
  }

  for square in 0..grid.square_count {
    invariant every other: Square {
      has(corn, other) == (other < square and now.yard.corn[other])
    }

    if now.yard.corn[square] { corn |= only(Spot(square)) }
  }

  Sketch {
    turn: Count(now.turn),
    you: Spot(now.you),
    handfuls: Count(now.handfuls),
    at,
    stop,
    corn,
    ladder: if now.yard.ladder == :carried { none } else { Spot(now.ladder_square()) },
    is_ladder_up: now.yard.ladder is :standing(_),
    post: now.yard.post.map(square => Spot(square)),
  }
}

pub fn Sketch.is_over(self) -> Bool { @turn == morning.eclipse_turn }

// One turn, or none if the action is refused.
pub inline fn Sketch.then(self, rounds: Rounds, action: Action) -> Sketch? {
  claim if result is some(next) { next.turn == @turn + 1 }

  if @is_over() { return none }
  (try @after(action)).tick(rounds, is_ladder_held: action == :hold_ladder)
}

// The player's half of a turn.
inline fn Sketch.after(self, action: Action) -> Sketch? {
  var next = self
  if action is :walk(direction) | :strew(direction) {
    next.you = Spot(try grid.neighbor(@you, direction))
  }

  is_carried = @ladder is none
  is_here = @ladder == @you
  match action {
    :wait | :walk(_) => {}
    :strew(_) | :scatter if @handfuls > 0 => {
      next.handfuls -= 1
      next.corn |= only(next.you)
    }
    :take_ladder if is_here => (next.ladder, next.is_ladder_up) = (none, false)
    :drop_ladder if is_carried or (is_here and @is_ladder_up) =>
      (next.ladder, next.is_ladder_up) = (@you, false)
    :raise_ladder if is_carried or (is_here and not @is_ladder_up) =>
      (next.ladder, next.is_ladder_up) = (@you, true)
    :hold_ladder if is_here and @is_ladder_up => {}
    :persuade(square) if distances[@you][@spot(:astronomer)] <= 1 => next.post = Spot(square)
    else => return none
  }

  next
}

// The creatures' half of a turn.
inline fn Sketch.tick(self, rounds: Rounds, is_ladder_held: Bool) -> Sketch {
  var next = self
  for who in Creature.all {
    due = rounds.due[Int(who)][@stop[Int(who)]]
    to = @next_spot(who, due.at)
    next.at[Int(who)] = to
    next.stop[Int(who)] = if to == due.at { due.stop } else { @stop[Int(who)] }
    if who != :astronomer { next.corn &= ~only(to) }
  }

  goat = next.spot(:goat)
  astronomer = next.spot(:astronomer)
  if (@ladder == goat and not is_ladder_held) or @ladder == astronomer { next.is_ladder_up = false }
  if @post == astronomer and goat == astronomer { next.post = none }
  next.turn += 1
  next
}

inline fn Sketch.next_spot(self, who: Creature, due: Spot) -> Spot {
  from = @spot(who)
  var goal = match who {
    :philippa => @spot(:rooster)
    :astronomer => @post else due
    else => due
  }

  if who.nose is some(nose) {
    lure = nearest.lures[@lures(who)][from]
    goal = if lure.steps <= nose { lure.at } else { goal }
  }

  step = steps_toward[from][goal]
  if who == :prudence and @post == step and @spot(:astronomer) == step { from } else { step }
}

// The squares that would tempt this creature, if they were near enough.
inline fn Sketch.lures(self, who: Creature) -> Spots {
  match who {
    :goat if @is_ladder_up and @ladder is some(spot) => @corn | only(spot)
    :maureen => {
      rivals = only(@spot(:augusta)) | only(@spot(:denise)) | only(@spot(:prudence))
      @corn & ~(rivals | only(@spot(:philippa)))
    }
    else => @corn
  }
}

fn Sketch.spot(self, who: Creature) -> Spot { @at[Int(who)] }

fn only(spot: Spot) -> Spots { u16(1) << spot }

// Whether another action, that's no more work, is sure to end the morning in the same way. On the
// last turn, walking is as good as waiting, and Dr Pell only has time for one step.
pub inline fn Sketch.is_needless(self, action: Action) -> Bool {
  @turn == morning.eclipse_turn - 1 and match action {
    :walk(_) => true
    :persuade(square) => distances[@spot(:astronomer)][square] > 1
    else => false
  }
}

// All that bedtime depends on, as a key that's quick to look up. It's the square where the ladder
// is up, followed by a digit in base nine each for Dr Pell and the hens.
pub type BedtimeKey = u32
const no_ramp = 9

pub inline fn Sketch.bedtime_key(self) -> BedtimeKey {
  var key: BedtimeKey = if @is_ladder_up and @ladder is some(spot) { spot } else { no_ramp }
  for who in [Creature.astronomer, :philippa, :prudence, :denise, :augusta, :maureen] {
    key = key * grid.square_count + @spot(who)
  }

  key
}

// A yard whose hens go to bed as they do in any morning with that key.
pub fn yard_for(key: BedtimeKey) -> Yard {
  var walkers = [Walker { at: 0 }; cast.creature_count], rest = key
  for who in [Creature.maureen, :augusta, :denise, :prudence, :philippa, :astronomer] {
    walkers[Int(who)].at = rest % grid.square_count
    rest /= grid.square_count
  }

  Yard {
    walkers,
    ladder: if Square.of(rest) is some(square) { :standing(square) } else { :carried },
  }
}

// For each creature and each stop on its round, the stop that comes next.
pub type Rounds { due: [[Due; morning.eclipse_turn + 1]; cast.creature_count] }
data Due { stop: Count, at: Spot }

pub spec fn Rounds.are_those_of(self, farm: Farm) -> Bool {
  every who: Creature {
    every last in 0..morning.eclipse_turn {
      stop = (last + 1) % farm.round(who).size
      @due[Int(who)][last].stop == stop and @due[Int(who)][last].at == farm.round(who)[stop]
    }
  }
}

pub fn Rounds.of(farm: Farm) -> Rounds {
  claim result.are_those_of(farm)

  var due = [[Due { stop: 0, at: 0 }; morning.eclipse_turn + 1]; cast.creature_count]
  for who in Creature.all {
    round = farm.round(who)
    for last in 0..morning.eclipse_turn {
      stop = (last + 1) % round.size
      due[Int(who)][last] = Due { stop: Count(stop), at: Spot(round[stop]) }
    }
  }

  Rounds { due }
}

const distances = for_each_pair((from, to) => grid.distance(from, to))
const steps_toward = for_each_pair((from, to) => grid.step_toward(from, to))

fn for_each_pair(answer: fn(Square, Square) -> Square) -> [[Spot; 9]; 9] {
  var answers = [[Spot(0); 9]; 9]
  for from in 0..grid.square_count {
    for to in 0..grid.square_count { answers[from][to] = Spot(answer(from, to)) }
  }

  answers
}

const nearest = Nearest.new()

// For each set of squares, the one that's nearest to each square.
type Nearest { lures: [[Lure; 9]; 512] }
  claim every spots: Spots, from: Square { is_nearest(spots, from, @lures[spots][from]) }

fn Nearest.new() -> Nearest {
  var lures = [[Lure { at: 0, steps: 0 }; 9]; 512]
  for spots in 0..512 {
    invariant every done: Spots, from: Square {
      if done < spots { is_nearest(done, from, lures[done][from]) }
    }

    var row = [Lure { at: 0, steps: 0 }; 9]
    for from in 0..grid.square_count { row[from] = nearest_of(Spots(spots), from) }
    lures[spots] = row
  }

  Nearest { lures }
}

data Lure { at: Spot, steps: u8 }

// Of two as near, it's the first in reading order. With none, it's farther than anyone can smell.
fn nearest_of(spots: Spots, from: Square) -> Lure {
  claim is_nearest(spots, from, result)

  var best = Lure { at: 0, steps: u8.max_value() }
  for square in 0..grid.square_count {
    steps = u8(grid.distance(from, square))
    if spots & only(Spot(square)) != 0 and steps < best.steps {
      best = Lure { at: Spot(square), steps }
    }
  }

  best
}

spec fn is_nearest(spots: Spots, from: Square, lure: Lure) -> Bool {
  (lure.steps == 255 or (has(spots, lure.at) and lure.steps == grid.distance(from, lure.at)))
    and every other: Square {
      if has(spots, other) {
        (Int(lure.steps), Int(lure.at)) <= (grid.distance(from, other), other)
      }
    }
}
