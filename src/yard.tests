import ./fixtures { drawn, sample_farm }

fn Yard.run(edit self, turns: Int) {
  for _ in 0..turns { _ = @tick(sample_farm()) }
}

test "left alone, every creature changes place every turn, along its round" (seed: Int) {
  farm = drawn(seed)
  var yard = Yard.new(farm)
  for turn in 1..=30 {
    before = yard
    expect yard.tick(farm).is_empty()
    for who in Creature.all {
      expect yard.at(who) != before.at(who)
      expect yard.at(who) == farm.round(who)[turn % farm.round(who).size]
    }
  }
}

test "Maureen goes next door for corn, and then back to her round" {
  var yard = Yard.new(sample_farm())
  yard.walkers[Int(Creature.philippa)].at = 2
  yard.corn[1] = true
  expect yard.tick(sample_farm()) == [:ate(:philippa, 1)]
  expect yard.at(:maureen) == 1 and not yard.corn[1]
  yard.run(2)
  expect yard.at(:maureen) == 5
}

test "Maureen leaves corn alone if another hen is standing on it" {
  var yard = Yard.new(sample_farm())
  yard.corn[3] = true
  expect yard.tick(sample_farm()) == [:ate(:prudence, 3)]
  expect yard.at(:maureen) == 5
}

test "Denise smells corn two places off, and Augusta not even one" {
  var yard = Yard.new(sample_farm())
  yard.corn[3] = true
  yard.corn[6] = true
  expect yard.goal(sample_farm(), :denise) == 6
  yard.corn[6] = false
  expect yard.goal(sample_farm(), :denise) == 5 and yard.goal(sample_farm(), :augusta) == 7
}

test "of two heaps as near, a hen takes the first in reading order" {
  var yard = Yard.new(sample_farm())
  yard.corn[5] = true
  yard.corn[7] = true
  expect yard.goal(sample_farm(), :maureen) == 5
}

test "corn at her feet makes a hen a turn late for the rest of the morning" {
  var yard = Yard.new(sample_farm())
  yard.corn[6] = true
  for turn in 0..12 {
    yard.run(1)
    expect yard.at(:augusta) == sample_farm().round(:augusta)[turn % 4]
  }
}

test "the goat goes next door to fell the ladder, or to eat the corn" {
  var yard = Yard.new(sample_farm())
  yard.ladder = :standing(4)
  expect yard.tick(sample_farm()) == [:felled_ladder(:goat, 4)]
  expect yard.ladder == :lying(4)
  yard.corn[5] = true
  expect yard.tick(sample_farm()) == [:ate(:goat, 5)]
}

test "the astronomer takes down a ladder wherever he comes to one" {
  var yard = Yard.new(sample_farm())
  yard.ladder = :standing(0)
  expect yard.tick(sample_farm()).is_empty()
  expect yard.tick(sample_farm()) == [:felled_ladder(:astronomer, 0)]
}

test "the astronomer stands where he agreed to, until the goat eats his chart" {
  var yard = Yard.new(sample_farm())
  yard.post = 2
  yard.run(12)
  expect yard.has_telescope_at(2)

  yard.post = 5
  yard.run(3)
  expect yard.has_telescope_at(5)
  expect yard.tick(sample_farm()) == [:ate_chart(5)]

  // He passed the pond on his way here, so he's due at the barn.
  yard.run(3)
  expect yard.post is none and yard.at(:astronomer) == 0
}

test "Prudence won't go where the telescope is" {
  var yard = Yard.new(sample_farm())
  yard.walkers[Int(Creature.astronomer)].at = 6
  expect yard.next_square(sample_farm(), :prudence) == 6
  yard.post = 6
  expect yard.next_square(sample_farm(), :prudence) == 3
}

test "Philippa goes to where the rooster was" {
  var yard = Yard.new(sample_farm())
  yard.walkers[Int(Creature.rooster)].at = 4
  expect yard.next_square(sample_farm(), :philippa) == 4
}

// How many steps the creature will go for corn, with nobody else near. It's none if it walks away
// even from corn at its feet.
fn reach_for_corn(who: Creature) -> Int? {
  var farm = sample_farm(), reach: Int? = none
  farm.rounds[Int(who)] = [0, 3]
  for steps, square in [0, 1, 2, 5, 8] {
    var yard = Yard { walkers: [Walker { at: 6 }; cast.creature_count], ladder: :carried }
    yard.walkers[Int(who)].at = 0
    yard.corn[square] = true
    if yard.next_square(farm, who) == min(square, 1) { reach = steps }
  }

  reach
}

test reach_for_corn {
  :maureen    => 1
  :augusta    => 0
  :denise     => 2
  :prudence   => 1
  :philippa   => 1
  :rooster    => 0
  :goat       => 1
  :astronomer => none
}

test "only Maureen minds who is standing on the corn, and she only minds hens" {
  other = each(Creature.all.filter(who => who != :maureen))
  var yard = Yard { walkers: [Walker { at: 4 }; cast.creature_count], ladder: :carried }
  yard.walkers[Int(other)].at = 1
  yard.corn[1] = true
  expect (yard.next_square(sample_farm(), :maureen) == 1)
    == (other is :rooster | :goat | :astronomer)
  expect [Creature.denise, :prudence, :philippa, :goat].all(
    who => yard.next_square(sample_farm(), who) == 1
  )
}

test "only the goat is drawn to a ladder, and only if it's up and next door" {
  who = each(Creature.all)
  var yard = Yard { walkers: [Walker { at: 4 }; cast.creature_count], ladder: :standing(3) }
  expect (yard.temptation(who) == 3) == (who == :goat)
  yard.ladder = each(Ladder.lying(3), :standing(0), :carried)
  expect yard.temptation(who) is none
}

test "only Prudence minds the telescope, even with corn beside it" {
  var yard = Yard { walkers: [Walker { at: 4 }; cast.creature_count], ladder: :carried, post: 1 }
  yard.walkers[Int(Creature.astronomer)].at = 1
  yard.corn[1] = true
  who = each(Creature.maureen, :denise, :prudence, :philippa, :goat)
  expect yard.next_square(sample_farm(), who) == if who == :prudence { 4 } else { 1 }
}

test "a heap goes to the goat, or else the senior hen, or else the rooster" {
  var farm = sample_farm()
  farm.pecking_order = [:philippa, :denise, :augusta, :prudence, :maureen]
  var yard = Yard { walkers: [Walker { at: 4 }; cast.creature_count], ladder: :carried }
  for who in [Creature.goat, :philippa, :denise, :augusta, :prudence, :maureen, :rooster] {
    yard.corn[4] = true
    expect yard.interfere(farm) == [:ate(who, 4)] and not yard.corn[4]
    yard.walkers[Int(who)].at = 0
  }

  // That leaves only Dr Pell.
  yard.corn[4] = true
  expect yard.interfere(farm).is_empty() and yard.corn[4]
}

test "whatever is undone in a turn has one event" (seed: Int, before: Yard, is_ladder_held: Bool) {
  var yard = before
  events = yard.interfere(drawn(seed), is_ladder_held)
  expect events.filter_map(event => if event is :ate(_, at) { at } else { none })
    == List.filled_by(grid.square_count, at => at).filter(at => before.corn[at] != yard.corn[at])
  expect events.count(event => event is :felled_ladder(_, _))
    == if before.ladder == yard.ladder { 0 } else { 1 }
  expect events.count(event => event is :ate_chart(_))
    == if before.post == yard.post { 0 } else { 1 }
}

test "a ladder that the goat and Dr Pell come to together is the goat's doing" {
  var yard = Yard {
    walkers: [Walker { at: 4 }; cast.creature_count],
    ladder: :standing(4),
    post: 4,
  }

  expect yard.interfere(sample_farm()) == [:felled_ladder(:goat, 4), :ate_chart(4)]
}

test "the goat stays by a held ladder and tries it each turn, and fells it once it's let go" {
  var yard = Yard.new(sample_farm())
  yard.ladder = :standing(4)
  for _ in 0..3 {
    expect yard.tick(sample_farm(), is_ladder_held: true) == [:tried_ladder]
    expect yard.ladder == :standing(4) and yard.at(:goat) == 4
  }

  expect yard.tick(sample_farm()) == [:felled_ladder(:goat, 4)]
}

test "a held ladder is Dr Pell's doing, and the goat still has the corn and the chart" {
  var yard = Yard {
    walkers: [Walker { at: 4 }; cast.creature_count],
    ladder: :standing(4),
    post: 4,
  }

  yard.corn[4] = true
  expect yard.interfere(sample_farm(), is_ladder_held: true)
    == [:ate(:goat, 4), :tried_ladder, :felled_ladder(:astronomer, 4), :ate_chart(4)]
  expect yard.ladder == :lying(4)
}

test "the goat tries the ladder exactly when it's held and he's there" (
  before: Yard,
  is_ladder_held: Bool,
) {
  var yard = before
  yard.ladder = each(before.ladder, :standing(before.at(:goat)))
  is_tried = is_ladder_held and yard.ladder == :standing(yard.at(:goat))
  expect yard.interfere(sample_farm(), is_ladder_held).count(event => event == :tried_ladder)
    == if is_tried { 1 } else { 0 }
}
