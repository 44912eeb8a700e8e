import ./fixtures { drawn, sample_farm }

fn after(errands: [Errand]) -> Morning {
  var now = Morning.new(sample_farm())
  for errand in errands { errand.run(sample_farm(), edit now) }
  now
}

test "moving the ladder is taking it, walking and raising it" {
  expect Errand.move_ladder(1).actions(after([:go(5)]))
    == [:take_ladder, :walk(:west), :walk(:north), :raise_ladder]
  expect Errand.move_ladder(5).actions(after([:go(5), :once(:take_ladder)])) == [:raise_ladder]
  expect after([:move_ladder(0)]) fails :ladder_elsewhere
}

test "a trail takes a handful for each place entered, and isn't begun without enough" {
  expect after([:lay_trail(0)]).handfuls == 4
  expect after([:lay_trail(0), :lay_trail(8)]).handfuls == 0
  expect after([:lay_trail(1), :lay_trail(7), :once(:scatter), :lay_trail(0)]) fails :no_corn
}

test "a trail that's too long isn't begun" {
  now = after([:lay_trail(0), :lay_trail(2), :once(:scatter)])
  expect now.handfuls == 1 and Errand.lay_trail(5).actions(now) == [:strew(:south)]
  expect Errand.lay_trail(8).actions(now) fails :no_corn
}

test "nobody sets off to scatter corn that they haven't got" {
  expect Errand.scatter_at(4).actions(after([:lay_trail(0), :lay_trail(8)])) fails :no_corn
}

test "an errand that's done already is refused" {
  expect after([:go(4)]) fails :nothing_to_do
  expect after([:go(5), :move_ladder(2), :move_ladder(2)]) fails :nothing_to_do
  expect after([:wait_until(3), :wait_until(2)]) fails :nothing_to_do
}

test "the eclipse cuts an errand short" {
  expect after([:wait_until(29), :go(0)]).you == 3
  expect after([:wait_until(30), :go(0)]) fails :too_late
}

test "an errand is done or refused, never half of each" (seed: Int, errands: [Errand]) {
  farm = drawn(seed)
  var now = Morning.new(farm)
  for errand in errands {
    before = now
    errand.run(farm, edit now) catch _ {
      expect now == before
      continue
    }

    expect now.turn > before.turn
  }
}

test "from any state, an errand that's accepted is done, or lasts until the eclipse" (
  seed: Int,
  start: Morning,
  errand: Errand,
) {
  actions = errand.actions(start) catch _ { return }
  var now = start
  for action in actions { _ = now.act(drawn(seed), action) }
  expect now.is_over() or match errand {
    :once(action) => actions == [action]
    :go(to) | :lay_trail(to) => now.you == to
    :scatter_at(to) => now.you == to and now.handfuls == start.handfuls - 1
    :move_ladder(to) => now.you == to and actions.last() == :raise_ladder
    :wait_until(turn) => now.turn == turn
  }
}

// What the player has got done by these actions, with the creatures left out of it. It's none if
// one of them is refused.
fn work_done(start: Morning, actions: [Action]) -> Morning? {
  var now = start
  for action in actions {
    if now.refusal(action) is not none { return none }
    now = now.after(action)
  }

  now
}

// Wherever the player is, with the ladder in hand, or lying or standing there or in the Yard.
fn each_start() -> Morning {
  you: Square = each(0..grid.square_count)
  var now = after([:go(5), :once(:take_ladder), :go(4)])
  if each(false, true) {
    _ = now.act(sample_farm(), each(Action.drop_ladder, :raise_ladder))
  }

  for direction in grid.route(now.you, you) { _ = now.act(sample_farm(), :walk(direction)) }
  if now.yard.ladder == :carried {
    _ = now.act(sample_farm(), each(Action.wait, :drop_ladder, :raise_ladder))
  }

  now
}

test "no errand spends a turn that it could do without" {
  start = each_start()
  for to in 0..grid.square_count {
    for errand in [Errand.go(to), :scatter_at(to), :lay_trail(to), :move_ladder(to)] {
      actions = errand.actions(start) catch _ { continue }
      for spared in 0..actions.size {
        fewer = actions[..spared] + actions[spared + 1..]
        expect work_done(start, fewer) != work_done(start, actions)
      }
    }
  }
}
