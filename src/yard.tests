import ./fixtures { drawn, sample_farm }

fn Yard.run(edit self, turns: Int) {
  for _ in 0..turns { _ = @tick(sample_farm()) }
}

test "left alone, every creature changes place every turn, along its round" (seed: Int) {
  farm = drawn(seed)
  var yard = Yard.new(farm)
  for turn in 1..=30 {
    before = yard
    expect yard.tick(farm).is_empty()
    for who in Creature.all {
      expect yard.at(who) != before.at(who)
      expect yard.at(who) == farm.round(who)[turn % farm.round(who).size]
    }
  }
}

test "Maureen goes next door for corn, and then back to her round" {
  var yard = Yard.new(sample_farm())
  yard.walkers[Int(Creature.philippa)].at = 2
  yard.corn[1] = true
  expect yard.tick(sample_farm()) == [:ate(:philippa, 1)]
  expect yard.at(:maureen) == 1 and not yard.corn[1]
  yard.run(2)
  expect yard.at(:maureen) == 5
}

test "Maureen leaves corn alone if another hen is standing on it" {
  var yard = Yard.new(sample_farm())
  yard.corn[3] = true
  expect yard.tick(sample_farm()) == [:ate(:prudence, 3)]
  expect yard.at(:maureen) == 5
}

test "Denise smells corn two places off, and Augusta not even one" {
  var yard = Yard.new(sample_farm())
  yard.corn[3] = true
  yard.corn[6] = true
  expect yard.goal(sample_farm(), :denise) == 6
  yard.corn[6] = false
  expect yard.goal(sample_farm(), :denise) == 5 and yard.goal(sample_farm(), :augusta) == 7
}

test "of two heaps as near, a hen takes the first in reading order" {
  var yard = Yard.new(sample_farm())
  yard.corn[5] = true
  yard.corn[7] = true
  expect yard.goal(sample_farm(), :maureen) == 5
}

test "corn at her feet makes a hen a turn late for the rest of the morning" {
  var yard = Yard.new(sample_farm())
  yard.corn[6] = true
  for turn in 0..12 {
    yard.run(1)
    expect yard.at(:augusta) == sample_farm().round(:augusta)[turn % 4]
  }
}

test "the goat goes next door to fell the ladder, or to eat the corn" {
  var yard = Yard.new(sample_farm())
  yard.ladder = :standing(4)
  expect yard.tick(sample_farm()) == [:felled_ladder(:goat, 4)]
  expect yard.ladder == :lying(4)
  yard.corn[5] = true
  expect yard.tick(sample_farm()) == [:ate(:goat, 5)]
}

test "the astronomer takes down a ladder wherever he comes to one" {
  var yard = Yard.new(sample_farm())
  yard.ladder = :standing(0)
  expect yard.tick(sample_farm()).is_empty()
  expect yard.tick(sample_farm()) == [:felled_ladder(:astronomer, 0)]
}

test "the astronomer stands where he agreed to, until the goat eats his chart" {
  var yard = Yard.new(sample_farm())
  yard.post = 2
  yard.run(12)
  expect yard.has_telescope_at(2)

  yard.post = 5
  yard.run(3)
  expect yard.has_telescope_at(5)
  expect yard.tick(sample_farm()) == [:ate_chart(5)]

  // He passed the pond on his way here, so he's due at the barn.
  yard.run(3)
  expect yard.post is none and yard.at(:astronomer) == 0
}

test "Prudence won't go where the telescope is" {
  var yard = Yard.new(sample_farm())
  yard.walkers[Int(Creature.astronomer)].at = 6
  expect yard.next_square(sample_farm(), :prudence) == 6
  yard.post = 6
  expect yard.next_square(sample_farm(), :prudence) == 3
}

test "Philippa goes to where the rooster was" {
  var yard = Yard.new(sample_farm())
  yard.walkers[Int(Creature.rooster)].at = 4
  expect yard.next_square(sample_farm(), :philippa) == 4
}
