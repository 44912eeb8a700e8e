import ./fixtures { sample_farm }
import ./grid { Direction }
import ./player { new_game, reply }

test "any other direction is taken from where you are" {
  farm = sample_farm()
  now = Morning.new(farm)
  expect errand_for(farm, now, :go(:way(:east))) == :go(5)
  expect errand_for(farm, now, :move_ladder(:way(:south))) == :move_ladder(7)
  expect errand_for(farm, now, :lay_trail(:way(:west))) == :lay_trail(3)
  expect errand_for(farm, now, :lay_trail(:here)) == :once(:scatter)
}

test "a refusal doesn't give away where someone out of sight is" {
  // Dr Pell is in the north-west corner, by two fences.
  farm = sample_farm()
  now = Morning.new(farm)
  expect errand_for(farm, now, :persuade(:way(each(Direction.all)))) fails :out_of_earshot
  expect errand_for(farm, now, :follow(:astronomer)) fails :out_of_sight
  var game = new_game()
  expect reply(edit game, each("talk to goat", "take goat")) == "You can't see the goat from here."
}

test "following someone takes you where they're going, and not where they were" {
  // Maureen is about to leave the Yard for the Garden, and the goat the Paddock for the Henhouse.
  farm = sample_farm()
  expect errand_for(farm, Morning.new(farm), :follow(:maureen)) == :once(:walk(:east))
  expect errand_for(farm, Morning.new(farm), :follow(:goat)) == :once(:walk(:west))
}
