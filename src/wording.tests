// Tests of what the game makes of a line's wording. src/command.tests tries the reader by itself.
import ./game { farm_of, morning_of }
import ./page { Page }
import ./player {
  clock_of, is_baffled, is_ladder_up_here, ladder_to_barn, new_game, replies, reply, would_reply,
}

test "another word for the same thing gets the same reply" {
  set_time_limit(120s)
  game = new_game(1)
  for (other, usual) in [
    ("TIME", "LOOK"),
    ("PERCHES", "MAP"),
    ("READ NOTEBOOK", "NOTES"),
    ("INV", "INVENTORY"),
    ("COMMANDS", "HELP"),
    ("HELP RULES", "RULES"),
    ("LOOK UP", "X SUN"),
    ("X COCKEREL", "X ROOSTER"),
    ("SPRINKLE GRAIN", "SCATTER CORN"),
    ("WAIT 10 MINS", "WAIT 2 TURNS"),
    ("VISIT THE COOP", "GO TO HENHOUSE"),
  ] {
    expect would_reply(game, other) == would_reply(game, usual) and not is_baffled(game, usual)
  }
}

test "GO or FOLLOW by itself gets a question back" {
  set_time_limit(120s)
  var game = new_game(1)
  expect reply(edit game, "GO") == "Where to? Try GO NORTH, or GO TO BARN."
  expect reply(edit game, "FOLLOW") == "Follow whom? Try FOLLOW MAUREEN."
}

test "a blank line gets no reply, a lone mark isn't understood, and neither is a step" {
  set_time_limit(120s)
  var game = new_game(1), page = Page.new()
  for line in ["", "   "] { expect game.answer(line, edit page) == :carry_on }
  expect page.lines.is_empty()
  expect reply(edit game, ".").starts_with("The narrator doesn't follow")
  expect clock_of(game) == "9:00"
  expect reply(edit game, "undo").starts_with("Nothing has happened yet.")
}

test "two commands on a line aren't understood, and win on a line each" {
  set_time_limit(120s)
  var game =
    new_game(1, after: ladder_to_barn + ["ask pell to stand in orchard", "wait until 11:15"])
  expect is_baffled(game, "raise ladder. s")
  said = replies(edit game, ["raise ladder", "s", "lay trail to barn"])
  expect said[2].contains("1. Maureen the weathervane")
}

test "a direction after a mark isn't part of the command before it" {
  set_time_limit(120s)
  var game = new_game(1)
  expect is_baffled(game, "scatter corn. n")
  _ = reply(edit game, "go to dairy")
  for line in ["take ladder. e", "take ladder, n", "take ladder,n", "take ladder! e"] {
    expect is_baffled(game, line)
  }

  expect would_reply(game, "take ladder.").starts_with("9:10. You pick up the ladder")
  expect would_reply(game, "take ladder east")
    .contains("9:20. You put the ladder up to the upturned bucket.")
}

test "one command can have its own marks" {
  set_time_limit(120s)
  game = new_game(1)
  for (marked, plain) in [
    ("Dr. Pell, go to the orchard.", "ask pell to stand in orchard"),
    ("go north, please", "north"),
    ("wait until 11.15", "wait until 11:15"),
  ] {
    expect would_reply(game, marked) == would_reply(game, plain) and not is_baffled(game, plain)
  }
}

test "HELP says that a line takes one command" {
  expect would_reply(new_game(), "help").contains("one command a line")
}

test "standing by the ladder doesn't raise it, and standing it up does" {
  set_time_limit(120s)
  game = new_game(1, after: ["go to dairy"])
  for line in ["STAY BY THE LADDER", "STAY WITH THE LADDER", "STAND BY THE LADDER"] {
    expect is_baffled(game, line)
  }

  for line in ["STAND THE LADDER UP", "STAND THE LADDER AGAINST THE CHURN"] {
    expect would_reply(game, line).starts_with("9:10. You put the ladder up to the milk churn.")
  }

  for line in ["GET THE LADDER", "PICK UP THE LADDER"] {
    expect would_reply(game, line).starts_with("9:10. You pick up the ladder")
  }
}

test "getting on the ladder is climbing it, and leaves it up" {
  set_time_limit(120s)
  var game = new_game(1, after: ["go to dairy", "raise ladder"])
  before = game
  for line in ["GET ON THE LADDER", "GET UP THE LADDER"] {
    expect reply(edit game, line)
      == "If you woke up highest you'd be in charge, and you've seen the job."
    expect game == before and is_ladder_up_here(game)
  }
}

test "asking Dr Pell for the churn doesn't post him there, and asking him to stand by it does" {
  set_time_limit(120s)
  var game = new_game(1, after: ["go to dairy"])
  expect is_baffled(game, "ASK PELL FOR MILK CHURN")
  _ = reply(edit game, "ASK PELL TO STAND BY THE MILK CHURN")
  expect morning_of(game).yard.post == farm_of(game).square(:dairy)
}

test "somewhere else isn't here" {
  set_time_limit(120s)
  var game = new_game(1)
  expect is_baffled(game, "SCATTER CORN SOMEWHERE ELSE")
  expect is_baffled(game, "WAIT ELSEWHERE")
  expect is_baffled(game, "SEND PELL IN THE BARN SOMEWHERE ELSE")
  _ = replies(edit game, ["go to dairy", "take ladder"])
  expect is_baffled(game, "RAISE THE LADDER SOMEWHERE ELSE")
  expect is_baffled(game, "DROP LADDER ELSEWHERE")
  expect reply(edit game, "MOVE THE LADDER SOMEWHERE ELSE").starts_with("Where to?")
  expect reply(edit game, "PERSUADE THE ASTRONOMER TO STAND SOMEWHERE ELSE").contains("know where")
}
