// Turns what the player ordered into an errand, by settling its squares and its turns.
import ./command { Order, Target }
import ./errand { Errand }
import ./farm { Farm }
import ./grid { Square }
import ./morning { Morning, Refusal, Turn }

pub fn errand_for(farm: Farm, now: Morning, order: Order) -> Errand {
  // A direction for the astronomer is taken from where he is, and he goes if he can hear and
  // there's no fence. "Here" is where the player is.
  claim if order is :persuade(:direction(direction))
      and not now.is_over()
      and now.sees(now.yard.at(:astronomer)) {
    if grid.neighbor(now.yard.at(:astronomer), direction) is some(post) {
      succeeds and result == :once(:persuade(post))
    } else {
      fails
    }
  }

  claim if succeeds and order == :persuade(:here) { result == :once(:persuade(now.you)) }
  claim if order is :persuade(:place(place)) and not now.is_over() {
    if grid.distance(now.you, now.yard.at(:astronomer)) <= 1 {
      succeeds and result == :once(:persuade(farm.square(place)))
    } else {
      fails
    }
  }

  // Anyone in sight can be followed, and that ends the turn with them in sight.
  claim if order is :follow(who) and not now.is_over() {
    succeeds == (grid.distance(now.you, now.yard.at(who)) <= 1)
  }

  claim if succeeds and order is :follow(who) {
    result is :once(action)
      and action is :wait | :walk(_)
      and now.after(action).sees(now.yard.next_square(farm, who))
  }

  // A wait is rounded up to a turn, and ends at the eclipse.
  claim if order is :wait(minutes) and not now.is_over() {
    succeeds and result is :wait_until(turn) and is_first_turn_from(turn, now.turn * 5 + minutes)
  }

  claim if succeeds and order is :wait_until(minute) {
    result is :wait_until(turn) and is_first_turn_from(turn, minute - 9 * 60)
  }

  claim if order == :wait_for_eclipse and not now.is_over() {
    succeeds and result == :wait_until(30)
  }

  // A wait until a time is refused exactly when the clock is past it.
  claim if order is :wait_until(minute) and not now.is_over() {
    fails == (minute < 9 * 60 + now.turn * 5)
  }

  if now.is_over() { fail Refusal.too_late }
  match order {
    :go(target) => :go(square_of(farm, now, target, from: now.you))
    :follow(who) => {
      if not now.sees(now.yard.at(who)) { fail Refusal.out_of_sight }
      step = grid.heading(now.you, now.yard.next_square(farm, who))
      :once(if step is some(direction) { :walk(direction) } else { :wait })
    }
    :take_ladder => :once(:take_ladder)
    :drop_ladder => :once(:drop_ladder)
    :raise_ladder => :once(:raise_ladder)
    :hold_ladder => :once(:hold_ladder)
    :move_ladder(target) => :move_ladder(square_of(farm, now, target, from: now.you))
    :scatter => :once(:scatter)
    :scatter_at(target) => :scatter_at(square_of(farm, now, target, from: now.you))
    :lay_trail(target) => {
      to = square_of(farm, now, target, from: now.you)
      if to == now.you { :once(:scatter) } else { :lay_trail(to) }
    }
    :persuade(target) => {
      him = now.yard.at(:astronomer)
      if not now.sees(him) { fail Refusal.out_of_earshot }
      :once(:persuade(square_of(farm, now, target, from: him)))
    }
    :wait(minutes) => :wait_until(turn_at(now.turn * morning.minutes_per_turn + minutes))
    :wait_until(minute) => {
      minutes = minute - morning.first_minute
      if minutes < now.turn * morning.minutes_per_turn { fail Refusal.time_has_passed }
      :wait_until(turn_at(minutes))
    }
    :wait_for_eclipse => :wait_until(morning.eclipse_turn)
  }
}

// Whether the turn is the first that's at least this many minutes after nine, or else the last.
spec fn is_first_turn_from(turn: Int, minutes: Int) -> Bool {
  (turn - 1) * 5 < minutes and (minutes <= turn * 5 or turn == 30)
}

// A direction is taken from wherever `from` is.
fn square_of(farm: Farm, now: Morning, target: Target, from: Square) -> Square {
  match target {
    :place(place) => farm.square(place)
    :direction(direction) => grid.neighbor(from, direction) else fail Refusal.fence
    :here => now.you
  }
}

// The first turn that's at least this many minutes after nine. No wait outlasts the eclipse.
fn turn_at(minutes: Int) -> Turn {
  require minutes >= 0

  min(minutes.ceil_div(morning.minutes_per_turn), morning.eclipse_turn)
}
