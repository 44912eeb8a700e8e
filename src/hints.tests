import ./command { Order }
import ./fixtures { sample_farm }
import ./game { morning_of }
import ./grid { Direction, Square }
import ./morning { Turn }
import ./player { new_game, reply, solve }

test "the hints give what the plan does, at the time on the clock when it's typed" {
  // These seeds are found quickly, and their plans have no, one and two handfuls before the ladder.
  (seed, bribes) = each((98, 0), (141, 1), (304, 2))
  puzzle = Puzzle.for_seed(seed)
  var now = Morning.new(puzzle.farm), deeds = List<Text>(), posts = List<Text>()
  for errand in puzzle.plan {
    time = morning.clock(now.turn)
    here = puzzle.farm.place(now.you).title
    errand.run(puzzle.farm, edit now)
    match errand {
      :once(:scatter) => deeds.push("scatter corn in the {here} when it's {time}")
      :once(:raise_ladder) => deeds.push("raise the ladder when it's {time}")
      :once(:persuade(post)) => posts.push(puzzle.farm.place(post).title)
      else => {}
    }
  }

  expect deeds[bribes].starts_with("raise")
  expect Hint.timing.text(puzzle)
    == "That way, you {in_words(deeds[..bribes + 1])}. (SOLUTION has the rest.)"
  expect posts is [post] and Hint.astronomer.text(puzzle).contains("Dr Pell sent to the {post}.")
}

fn read_back(errand: Errand) -> Order? {
  if command.parse(as_typed(sample_farm(), errand)) is some(:order(order)) { order } else { none }
}

test "a solution's line is read as what it stands for, whatever the place" {
  square: Square = each(0..grid.square_count)
  place = sample_farm().place(square)
  expect read_back(:go(square)) == :go(:place(place))
  expect read_back(:scatter_at(square)) == :scatter_at(:place(place))
  expect read_back(:lay_trail(square)) == :lay_trail(:place(place))
  expect read_back(:move_ladder(square)) == :move_ladder(:place(place))
  expect read_back(:once(:persuade(square))) == :persuade(:place(place))
}

test "a solution's wait is read as the same time" {
  turn: Turn = each(0..=30)
  expect read_back(:wait_until(turn)) == :wait_until(9 * 60 + 5 * turn)
}

test "a solution's step is read as the same direction" {
  direction = each(Direction.all)
  expect read_back(:once(:walk(direction))) == :go(:direction(direction))
  expect read_back(:once(:strew(direction))) == :lay_trail(:direction(direction))
}

test read_back {
  :once(:wait)         => :wait(5)
  :once(:scatter)      => :scatter
  :once(:take_ladder)  => :take_ladder
  :once(:drop_ladder)  => :drop_ladder
  :once(:raise_ladder) => :raise_ladder
}

test "each hint gives away more, and takes no time" {
  var game = new_game()
  expect reply(edit game, "hint").contains("ladder up at the Barn")
  expect reply(edit game, "hint").contains("Dr Pell sent to the ")
  expect reply(edit game, "hint").contains("raise the ladder when it's 11:")
  expect reply(edit game, "hint").contains("SOLUTION")
  expect morning_of(game).turn == 0
}

test "looking, asking and mistyping leave the hints where they are" {
  set_time_limit(120s)
  var game = new_game(1, after: ["HINT", "MAP", "NOTES", "SOLUTION", "FROBNICATE"])
  expect reply(edit game, "HINT")
    == "There's a way to win here with Dr Pell sent to the Orchard. (HINT again for more.)"
}

test "RULES and the hint own up that Philippa makes up lost time" {
  var fed = new_game(), idle = new_game()
  _ = reply(edit fed, "scatter corn")
  expect morning_of(fed).yard.at(:philippa) == morning_of(fed).you
  _ = reply(edit fed, "wait until 10")
  _ = reply(edit idle, "wait until 10")
  expect morning_of(fed).yard.at(:philippa) == morning_of(idle).yard.at(:philippa)
  expect reply(edit fed, each("rules", "hint")).contains("Philippa")
}

test "typing in the solution wins" (seed: Int) {
  set_time_limit(120s)
  var game = new_game(seed)
  last_reply = solve(edit game)
  expect last_reply.contains("1. Maureen the weathervane") and last_reply.contains("You have won.")
}
