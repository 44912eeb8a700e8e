import random
import ./fixtures { drawn }

test "a sketch plays a whole morning as the real rules do, whatever is tried" (seed: Int) {
  farm = drawn(seed)
  rounds = Rounds.of(farm)
  var rng = random.new(seed), now = Morning.new(farm)
  for _ in 0..=morning.eclipse_turn {
    var accepted = List<Morning>()
    for action in morning.all_actions {
      sketched = Sketch.of(farm, now).then(rounds, action)
      var next = copy now
      _ = next.act(farm, action) catch _ {
        expect sketched is none
        continue
      }

      expect sketched == Sketch.of(farm, next)
      accepted.push(next)
    }

    now = rng.choice(accepted) else break
  }

  expect now.is_over()
}
