import random
import ./fixtures { drawn }

test "a sketch plays a whole morning as the real rules do, whatever is tried" (seed: Int) {
  farm = drawn(seed)
  rounds = Rounds.of(farm)
  var rng = random.new(seed), now = Morning.new(farm)
  for _ in 0..=morning.eclipse_turn {
    var accepted = List<Morning>()
    for action in morning.all_actions {
      sketched = Sketch.of(farm, now).then(rounds, action)
      var next = copy now
      _ = next.act(farm, action) catch _ {
        expect sketched is none
        continue
      }

      expect sketched == Sketch.of(farm, next)
      accepted.push(next)
    }

    now = rng.choice(accepted) else break
  }

  expect now.is_over()
}

// A random morning seldom has the ladder up for long.
test "a sketch holds the ladder as the real rules do, whoever comes to it" (seed: Int) {
  farm = drawn(seed)
  rounds = Rounds.of(farm)
  var now = Morning.new(farm)
  for direction in grid.route(now.you, farm.ladder) { _ = now.act(farm, :walk(direction)) }
  _ = now.act(farm, :take_ladder)
  for direction in grid.route(now.you, each(0..grid.square_count)) {
    _ = now.act(farm, :walk(direction))
  }

  while not now.is_over() {
    action: Action = if now.yard.ladder is :standing(_) { :hold_ladder } else { :raise_ladder }
    sketched = Sketch.of(farm, now).then(rounds, action)
    _ = now.act(farm, action)
    expect sketched == Sketch.of(farm, now)
  }
}
