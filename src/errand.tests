import ./fixtures { drawn, sample_farm }

fn after(errands: [Errand]) -> Morning {
  var now = Morning.new(sample_farm())
  for errand in errands { errand.run(sample_farm(), edit now) }
  now
}

test "moving the ladder is taking it, walking and raising it" {
  expect Errand.move_ladder(1).actions(after([:go(5)]))
    == [:take_ladder, :walk(:west), :walk(:north), :raise_ladder]
  expect Errand.move_ladder(5).actions(after([:go(5), :once(:take_ladder)])) == [:raise_ladder]
  expect after([:move_ladder(0)]) fails :ladder_elsewhere
}

test "a trail takes a handful for each place entered, and isn't begun without enough" {
  expect after([:lay_trail(0)]).handfuls == 4
  expect after([:lay_trail(0), :lay_trail(8)]).handfuls == 0
  expect after([:lay_trail(1), :lay_trail(7), :once(:scatter), :lay_trail(0)]) fails :no_corn
}

test "a trail that's too long isn't begun" {
  now = after([:lay_trail(0), :lay_trail(2), :once(:scatter)])
  expect now.handfuls == 1 and Errand.lay_trail(5).actions(now) == [:strew(:south)]
  expect Errand.lay_trail(8).actions(now) fails :no_corn
}

test "an errand that's done already is refused" {
  expect after([:go(4)]) fails :nothing_to_do
  expect after([:go(5), :move_ladder(2), :move_ladder(2)]) fails :nothing_to_do
  expect after([:wait_until(3), :wait_until(2)]) fails :nothing_to_do
}

test "the eclipse cuts an errand short" {
  expect after([:wait_until(29), :go(0)]).you == 3
  expect after([:wait_until(30), :go(0)]) fails :too_late
}

test "an errand is done or refused, never half of each" (seed: Int, errands: [Errand]) {
  farm = drawn(seed)
  var now = Morning.new(farm)
  for errand in errands {
    before = now
    errand.run(farm, edit now) catch _ {
      expect now == before
      continue
    }

    expect now.turn > before.turn
  }
}

test "from any state, an errand that's accepted is done, or lasts until the eclipse" (
  seed: Int,
  start: Morning,
  errand: Errand,
) {
  actions = errand.actions(start) catch _ { return }
  var now = start
  for action in actions { _ = now.act(drawn(seed), action) }
  expect now.is_over() or match errand {
    :once(action) => actions == [action]
    :go(to) | :lay_trail(to) => now.you == to
    :move_ladder(to) => now.you == to and actions.last() == :raise_ladder
    :wait_until(turn) => now.turn == turn
  }
}
