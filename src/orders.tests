import ./fixtures { sample_farm }
import ./game { Game, farm_of, morning_of, scenes_of }
import ./grid { Direction }
import ./player { clock_of, new_game, replies, reply }

// In farmyard 98, the Barn is north of the Yard, where the player and Dr Pell begin.
test "a direction for Dr Pell is taken from where he is, and 'here' is where you are" {
  var game = new_game()
  (line, post) = each(
    ("ask pell to go east", 2),
    ("ask pell to go south", 4),
    ("ask pell to go west", 0),
    ("pell, come here", 4),
    ("ask pell to stand in the shed", 5),
  )
  _ = reply(edit game, line)
  expect morning_of(game).yard.post == post
}

test "Dr Pell won't be sent through the fence, even if your own way is clear" {
  var game = new_game()
  expect reply(edit game, "ask pell to go north").contains("fence") and morning_of(game).turn == 0
}

test "any other direction is taken from where you are" {
  farm = sample_farm()
  now = Morning.new(farm)
  expect errand_for(farm, now, :go(:direction(:east))) == :go(5)
  expect errand_for(farm, now, :move_ladder(:direction(:south))) == :move_ladder(7)
  expect errand_for(farm, now, :lay_trail(:direction(:west))) == :lay_trail(3)
  expect errand_for(farm, now, :lay_trail(:here)) == :once(:scatter)
}

test "a refusal doesn't give away where someone out of sight is" {
  // Dr Pell is in the north-west corner, by two fences.
  farm = sample_farm()
  now = Morning.new(farm)
  expect errand_for(farm, now, :persuade(:direction(each(Direction.all)))) fails :out_of_earshot
  expect errand_for(farm, now, :follow(:astronomer)) fails :out_of_sight
  var game = new_game()
  expect reply(edit game, each("talk to goat", "take goat")) == "You can't see the goat from here."
}

test "following someone takes you where they're going, and not where they were" {
  // Maureen is about to leave the Yard for the Garden, and the goat the Paddock for the Henhouse.
  farm = sample_farm()
  expect errand_for(farm, Morning.new(farm), :follow(:maureen)) == :once(:walk(:east))
  expect errand_for(farm, Morning.new(farm), :follow(:goat)) == :once(:walk(:west))
}

test "following someone keeps them in sight" {
  var game = new_game()
  _ = reply(edit game, "go to barn")
  for _ in 0..6 {
    expect not reply(edit game, "follow pell").contains("only follow")
    expect morning_of(game).sees(morning_of(game).yard.at(:astronomer))
  }
}

test "a walk to a far place is told a step at a time" {
  var game = new_game()
  _ = reply(edit game, "north")
  expect reply(edit game, "north").contains("fence")
  text = reply(edit game, "go to {farm_of(game).place(8).name}")
  expect text.contains("9:10. You walk east") and text.contains("9:20. You walk south")
}

// Where the player has dropped corn this morning, a handful at a time.
fn handfuls_dropped(game: Game) -> List<Square> {
  scenes_of(game).filter_map(scene => {
    if scene.after.handfuls < scene.before.handfuls { scene.after.you } else { none }
  })
}

test "corn goes just where it's put, and a trail in every place on the way" {
  from: Square = each(0..grid.square_count)
  var start = new_game()
  _ = reply(edit start, "go to {farm_of(start).place(from).name}")
  for to in 0..grid.square_count {
    place = farm_of(start).place(to)
    for verb in ["scatter", "drop", "put", "throw", "lay"] {
      for link in ["in", "into", "at", "on", "by"] {
        var game = copy start
        _ = reply(edit game, "{verb} a handful of corn {link} the {place.title}")
        expect handfuls_dropped(game) == [to]
      }
    }

    for words in ["lay a trail to", "lay a trail of corn into", "scatter corn toward"] {
      var game = copy start
      _ = reply(edit game, "{words} the {place.title}")
      dropped = handfuls_dropped(game)
      expect dropped.size == max(grid.distance(from, to), 1) and dropped.last() == to
    }
  }
}

test "a handful that's dropped somewhere else is one handful, and not a trail" {
  var game = new_game()
  _ = reply(edit game, "drop a handful of corn in the {farm_of(game).place(8).name}")
  expect morning_of(game).you == 8 and morning_of(game).handfuls == 5
}

test "a trail or a handful is refused without the corn for it" {
  set_time_limit(120s)
  var game = new_game(1, after: List.filled(5, "SCATTER CORN"[..]))
  expect reply(edit game, "LAY TRAIL TO ORCHARD")
    == "That would take more corn than you have, which is 1 handful."
  expect replies(edit game, ["SCATTER CORN", "SCATTER CORN"])[1]
    == "You are out of corn. Denise knew before you did."
  expect clock_of(game) == "9:30"
}
