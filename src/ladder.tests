// Tests of raising and holding the ladder, as the player types them.
import ./cast { Creature, Place }
import ./game { Game, farm_of, morning_of, scenes_of }
import ./player { clock_of, eaters, is_ladder_up_here, new_game, replies, reply }

const goat_fails = "The goat tries the ladder, and fails."
const goat_fells = "The goat leans on the ladder until it is lying down."
const pell_fells = "Dr Pell finds a ladder in his view, apologises to it, and takes it down."

// A game in which the player has fetched the ladder.
fn game_with_ladder() -> Game {
  var game = new_game()
  _ = reply(edit game, "go to {farm_of(game).place(farm_of(game).ladder).name}")
  _ = reply(edit game, "take ladder")
  game
}

test "the ladder can't be dropped, taken or raised if it is already" {
  set_time_limit(120s)
  var game = new_game(1, after: ["GO TO DAIRY"])
  var fresh = copy game
  expect reply(edit game, "DROP LADDER") == "The ladder is as down as it gets."
  expect replies(edit game, ["TAKE LADDER", "TAKE LADDER"])[1]
    == "You have the ladder. It's why you keep hitting things."
  expect clock_of(game) == "9:10"
  expect replies(edit fresh, ["RAISE LADDER", "RAISE LADDER"])[1]
    == "The ladder is up already. Enjoy it while it lasts."
}

test "raising a ladder that's lying here takes one turn, even if you say what to" {
  var game = game_with_ladder()
  for line in ["go to barn", "drop ladder", "wait until 11:25"] { _ = reply(edit game, line) }
  line = each("raise ladder", "raise the ladder to the weathervane", "raise ladder here")
  expect reply(edit game, line).starts_with("11:30. You put the ladder up to the weathervane.")
}

test "the perch is the one here, as HELP has it, and not the Henhouse's" {
  var game = game_with_ladder()
  _ = reply(edit game, "go to barn")
  said = reply(edit game, each("raise the ladder to the perch", "RAISE LADDER to the perch here"))
  expect said.contains("You put the ladder up to the weathervane.")
}

test "wherever you are, the perch is that place's" {
  place = each(Place.all)
  var game = game_with_ladder()
  _ = reply(edit game, "go to {place.name}")
  name = each("the perch", "the perch here", "the top of the perch")
  expect reply(edit game, "examine {name}")
    .contains("{place.perch.feet.with_noun("foot", "feet")} up")
  _ = reply(edit game, "{each("raise the ladder to", "scatter corn on")} {name}")
  expect scenes_of(game).last()?.action is some(:raise_ladder | :scatter)
  expect morning_of(game).you == farm_of(game).square(place)
}

test "only a ladder that's up here can be held, and a refusal takes no time" {
  set_time_limit(120s)
  var game = new_game(1)
  expect reply(edit game, "hold ladder") == "The ladder is in the Dairy, and you aren't."
  expect game == new_game(1)
  for (line, hold, time) in [
    ("go to dairy", "hold ladder", "9:05"),
    ("take ladder", "steady the ladder", "9:10"),
  ] {
    _ = reply(edit game, line)
    before = game
    expect reply(edit game, hold).starts_with("The ladder has to be raised first.")
    expect game == before and clock_of(game) == time
  }
}

test "the goat tries a held ladder and fails, and fells one that has only been raised" {
  set_time_limit(120s)
  var game = new_game(1)
  _ = replies(edit game, ["go to dairy", "raise ladder"])
  var idle = copy game
  said = reply(edit game, "hold ladder")
  expect said.starts_with("9:15. You hold the ladder steady.")
  expect said.contains("The goat ambles in from") and said.contains(goat_fails)
  expect not said.contains(goat_fells) and is_ladder_up_here(game)

  expect reply(edit idle, "wait").contains(goat_fells) and not is_ladder_up_here(idle)
}

test "each turn needs its own hold, and undo brings the ladder back up" {
  set_time_limit(120s)
  var game = new_game(1)
  _ = replies(edit game, ["go to dairy", "raise ladder"])
  for _ in 0..3 { expect reply(edit game, "hold ladder").contains(goat_fails) }
  look = reply(edit game, "look")
  expect look.starts_with("9:25. The Dairy.") and is_ladder_up_here(game)
  expect morning_of(game).yard.at(:goat) == morning_of(game).you
  said = reply(edit game, "wait")
  expect said.starts_with("9:30. ") and said.contains(goat_fells)
  expect reply(edit game, "undo") == "The narrator takes that back. {look}"
  expect is_ladder_up_here(game) and reply(edit game, "wait") == said
}

test "Dr Pell takes down a held ladder" {
  set_time_limit(120s)
  var game = new_game(1)
  said = replies(edit game, ["go to dairy", "move ladder to barn", "hold ladder"])[2]
  expect said.starts_with("9:30. ") and said.contains("Dr Pell wanders in from")
  expect said.contains(pell_fells) and not is_ladder_up_here(game)
}

test "if the goat and Dr Pell come to a held ladder together, it's Dr Pell who did it" {
  set_time_limit(120s)
  var game = new_game(1)
  _ = replies(edit game, ["go to dairy", "ask pell to stand in dairy", "move ladder to yard"])
  var idle = copy game
  said = reply(edit game, "hold ladder")
  expect said.starts_with("9:30. ") and not is_ladder_up_here(game)
  expect [Creature.goat, :astronomer].all(
    who => morning_of(game).yard.at(who) == morning_of(game).you
  )
  expect said.contains(goat_fails) and said.contains(pell_fells)
  expect not said.contains(goat_fells)

  expect reply(edit idle, "wait").contains(goat_fells)
}

test "the goat still eats the corn under a held ladder" {
  set_time_limit(120s)
  var game = new_game(7)
  _ = replies(edit game, ["go to orchard", "wait", "raise ladder", "scatter corn"])
  said = reply(edit game, "hold ladder")
  expect said.starts_with("9:30. ") and said.contains("eats the corn")
  expect eaters(game).last() == :goat and is_ladder_up_here(game)
}

test "a ladder that's held on the last turn is up at bedtime, and trying it isn't a count" {
  set_time_limit(120s)
  var game = new_game(28)
  _ = replies(edit game, [
    "go to pond",
    "take ladder",
    "go to barn",
    "ask pell to stand in orchard",
    "wait until 11:15",
    "raise ladder",
    "scatter corn",
  ])
  var idle = copy game
  won = reply(edit game, "hold ladder")
  expect won.contains(goat_fails) and won.contains("1. Maureen the weathervane")
  expect won.contains("The goat, convicted on 1 count,") and eaters(game).has(:goat)
  expect reply(edit game, "hold ladder").starts_with("It is Wednesday")

  lost = reply(edit idle, "wait")
  expect lost.contains(goat_fells) and lost.contains("1. Philippa the pear tree")
}

test "HELP lists HOLD LADDER among the commands that take time" {
  var game = new_game()
  expect reply(edit game, "help")
    .cut_text("These take no time").0
    .contains("hold ladder keep the goat from felling it this turn, also STEADY LADDER")
}
