import random
import ./cast { Hen }
import ./fixtures { drawn, sample_farm }

fn played(actions: [Action]) -> Morning {
  var morning = Morning.new(sample_farm())
  for action in actions { _ = morning.act(sample_farm(), action) }
  morning
}

expect clock(0) == "9:00" and clock(13) == "10:05" and clock(eclipse_turn) == "11:30"

test "the ladder is fetched, carried and raised" {
  expect played([:walk(:east), :take_ladder, :walk(:north)]).ladder_square() == 2
  expect played([:walk(:east), :raise_ladder]).yard.ladder == :standing(5)
  expect played([:walk(:east), :raise_ladder, :drop_ladder]).yard.ladder == :lying(5)
  expect played([:walk(:east), :take_ladder, :walk(:north), :drop_ladder]).yard.ladder == :lying(2)
}

test "what can't be done is refused" {
  expect played([:walk(:east), :walk(:east)]) fails :fence
  expect played([:walk(:east), :strew(:east)]) fails :fence
  expect played([:take_ladder]) fails :ladder_elsewhere
  expect played([:raise_ladder]) fails :ladder_elsewhere
  expect played([:drop_ladder]) fails :ladder_elsewhere
  expect played([:walk(:east), :drop_ladder]) fails :ladder_already_down
  expect played([:walk(:east), :take_ladder, :take_ladder]) fails :ladder_in_hand
  expect played([:walk(:east), :raise_ladder, :raise_ladder]) fails :ladder_already_up
  expect played([:hold_ladder]) fails :ladder_elsewhere
  expect played([:walk(:east), :raise_ladder, :walk(:north), :hold_ladder]) fails :ladder_elsewhere
  expect played([:walk(:east), :hold_ladder]) fails :ladder_not_up
  expect played([:walk(:east), :take_ladder, :hold_ladder]) fails :ladder_not_up
  expect played([:persuade(8)]) fails :out_of_earshot
  expect played(List.filled(7, Action.scatter)) fails :no_corn
  expect played(List.filled(31, Action.wait)) fails :too_late
}

test "Maureen follows a trail at your heels" {
  led = played([:wait, :wait, :wait, :wait, :strew(:north), :strew(:west)])
  expect led.yard.at(:maureen) == 0 and led.handfuls == 4
}

test "the creatures do the same whether or not you're there to see" (
  seed: Int,
  directions: [Direction],
) {
  farm = drawn(seed)
  var walker = Morning.new(farm), sitter = Morning.new(farm)
  for direction in directions {
    if walker.refusal(:walk(direction)) is not none { continue }
    expect walker.act(farm, :walk(direction)) == sitter.act(farm, :wait)
    expect walker.yard == sitter.yard
  }
}

// Bedtime as the help tells it: a ring at a time, and in each ring by seniority.
fn model_berths(farm: Farm, yard: Yard) -> List<Berth> {
  var taken = Map<Hen, Perch>()
  for ring in 0..=4 {
    for hen in farm.pecking_order {
      from = yard.at(hen.creature())
      for perch in Perch.all.reversed() {
        at = farm.places.find_where(place => place.perch == perch) else yard.at(:astronomer)
        steps = (at / 3 - from / 3).abs() + (at % 3 - from % 3).abs()
        can_get_up = perch == :hat or perch.feet <= hen.flaps or yard.ladder == :standing(at)
        is_free = not taken.values().has(perch)
        if steps == ring and can_get_up and is_free and not taken.has(hen) { taken[hen] = perch }
      }
    }
  }

  farm.pecking_order.map(hen => Berth { hen, perch: taken.get(hen) })
}

test "bedtime agrees with a plain model, wherever everything is" (seed: Int, yard: Yard) {
  farm = drawn(seed)
  expected = model_berths(farm, yard)
  expect berths(farm, yard) == expected
  expect ruler(farm, yard) == expected.max_by(berth => berth.feet())
}

// A number that stands for where everyone went and what they did, in a morning of random meddling
// with the ladder, the corn and Dr Pell.
fn fingerprint(seed: Int) -> Int {
  farm = drawn(seed)
  var rng = random.new(seed), now = Morning.new(farm), print = 0
  for direction in grid.route(now.you, farm.ladder) { _ = now.act(farm, :walk(direction)) }
  while not now.is_over() {
    direction = Direction.all[rng.below(4)]
    actions: List<Action> = [
      :wait,
      :walk(direction),
      :strew(direction),
      :scatter,
      :take_ladder,
      :drop_ladder,
      :raise_ladder,
      :persuade(rng.below(grid.square_count)),
    ]
    events = now.act(farm, actions[rng.below(actions.size)]) catch _ { continue }
    for byte in "{now.yard} {events}".bytes { print = (print * 257 + byte) % 1_000_000_007 }
  }

  print
}

// A change to the habits would change what seeds deal, even if `habits` and the sketch were changed
// to match. The sum covers how a Yard and an Event print, too. No morning here holds the ladder.
test "no creature's move or deed has changed, in 200 recorded mornings" {
  set_time_limit(120s)
  expect List.filled_by(200, seed => fingerprint(seed)).sum() == 95_950_833_774
}
