// Tests of WAIT, as the player types it.
import ./game { morning_of }
import ./player { clock_of, is_baffled, new_game, reply }

test "a wait is rounded up to a whole turn, and never outlasts the eclipse" {
  var game = new_game()
  expect reply(edit game, "wait 7").contains("9:10.")
  expect reply(edit game, "wait until 10").contains("10:00.")
  expect reply(edit game, "wait until 9:30") == "That has been and gone. It is 10:00."
  expect reply(edit game, "wait 9999999999 turns").contains("announces Wednesday")
  expect morning_of(game).turn == 30
}

test "a wait for now, or for no time, takes none" {
  var game = new_game()
  expect reply(edit game, each("wait until 9", "wait 0")) == "That is already the case."
  expect morning_of(game).turn == 0
}

test "a time that passed a minute ago has passed" {
  var game = new_game()
  _ = reply(edit game, "wait until 10")
  expect reply(edit game, "wait until 9:59") == "That has been and gone. It is 10:00."
}

test "11 AM is a time to wait until, and not a number of minutes" {
  set_time_limit(120s)
  game = new_game(1)
  for line in ["WAIT FOR 11 AM", "WAIT 11 AM", "WAIT FOR 11:00"] { expect is_baffled(game, line) }
  for (line, time) in [
    ("WAIT UNTIL 11 AM", "11:00"),
    ("WAIT FOR 11 MINUTES", "9:15"),
    ("WAIT FOR THE ECLIPSE", "11:30"),
  ] {
    var later = copy game
    _ = reply(edit later, line)
    expect clock_of(later) == time
  }
}

test "a short wait is told turn by turn, a long one briefly, and both end with who's about" {
  var game = new_game()
  short = reply(edit game, "wait 20")
  expect ["9:05. ", "9:10. ", "9:15. ", "9:20. ", "Here, Yard:"].all(part => short.contains(part))
  long = reply(edit game, "wait 25")
  expect long.starts_with("9:45. ") and long.contains("Here, Yard:")
}
