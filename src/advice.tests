// These tests ask the game itself, and type in what it says.
import ./game { Game }
import ./player { commands, ladder_to_barn, new_game, reply, type_in }

// Asks for ADVICE before each move, and returns the reply to the last move.
fn follow_advice(edit game: Game) -> Text {
  var last_reply = ""
  for _ in 0..30 {
    next = commands(edit game, "advice")
    if next.is_empty() { break }
    expect next.size == 1
    last_reply = type_in(edit game, next)
  }

  last_reply
}

fn is_won_on(perch: Str, ending: Str) -> Bool {
  ending.contains("1. Maureen {perch},") and ending.contains("You have won.")
}

fn has_no_wait(plan: [(Text, Text)]) -> Bool {
  plan.all(((_, typed)) => not typed.starts_with("wait"))
}

test "CHANCES gives no command, and ADVICE wins from nine" {
  set_time_limit(120s)
  var game = new_game(1)
  expect reply(edit game, "chances")
    == "This morning can still be won. The narrator has checked, and says no more."
  expect is_won_on("the weathervane", follow_advice(edit game))
  for question in ["chances", "advice", "plan"] {
    expect reply(edit game, question).contains("nothing left to arrange")
  }
}

test "PLAN wins on a lower perch when it has to, and ADVICE gives only its first command" {
  set_time_limit(120s)
  var game = new_game(1, after: ["wait until 11:20"])
  expect reply(edit game, "plan")
    == "Here is a way from where you are. Maureen wakes on Dr Pell's hat, in charge. "
      + "11:20 lay trail to henhouse 11:25 wait until 11:30"
  expect reply(edit game, "advice")
    == "The narrator doesn't like to interfere, but would do this next. 11:20 lay trail to henhouse"
  expect is_won_on("Dr Pell's hat", type_in(edit game, commands(edit game, "plan")))
}

test "the weathervane comes first, however much work it is" {
  set_time_limit(120s)
  var game = new_game(1, after: ["wait until 11:00"])
  expect reply(edit game, "plan").contains("Maureen wakes on the weathervane,")
  plan = commands(edit game, "plan")
  expect plan.size == 6 and has_no_wait(plan)
  expect is_won_on("the weathervane", type_in(edit game, plan))
}

test "from 11:00 the way is the least work, even if the solution would still do" {
  set_time_limit(120s)
  var game =
    new_game(1, after: ladder_to_barn + ["ask pell to stand in orchard", "wait until 11:15"])
  plan = commands(edit game, "plan")
  expect plan.size == 3 and plan.count(((_, typed)) => typed.starts_with("wait")) == 1
  expect plan.any(((_, typed)) => typed == "raise ladder")
  expect is_won_on("the weathervane", type_in(edit game, plan))
  expect reply(edit game, "inventory").contains("5 handfuls")
}

const corn_wasted: List<Str> = ["wait until 9:30"] + List.filled(6, "scatter corn"[..])

test "a morning isn't called lost before 11:00" {
  set_time_limit(120s)
  var game = new_game(1, after: corn_wasted)
  for question in ["chances", "advice", "plan"] {
    said = reply(edit game, question)
    expect said.starts_with("The narrator can't see a way yet") and not said.contains("lost")
    expect said.ends_with("1 UNDO will take you back to 9:55, when it could be won.")
  }

  var undone = copy game
  _ = reply(edit undone, "undo")
  expect type_in(edit undone, commands(edit undone, "plan")).contains("You have won.")

  var idle = copy game
  _ = reply(edit idle, "wait until 10:55")
  expect reply(edit idle, "chances").starts_with("The narrator can't see a way yet")
  _ = reply(edit idle, "wait")
  expect reply(edit idle, "chances").starts_with("This morning is lost.")

  for line in [
    "go to dairy",
    "move ladder to garden",
    "wait until 10:55",
    "take ladder",
    "go to pond",
  ] {
    _ = reply(edit game, line)
  }

  expect reply(edit game, "chances").starts_with("This morning can still be won.")
  expect reply(edit game, "move ladder to henhouse").contains("You have won.")
}

test "asking leaves the notes, the hints and UNDO as they were" {
  set_time_limit(120s)
  var game = new_game(1, after: ["go to dairy"])
  before = game
  notes = reply(edit game, "notes")
  plan = reply(edit game, "plan")
  for question in ["chances", "advice"] { _ = reply(edit game, question) }
  expect game == before and reply(edit game, "notes") == notes
  expect reply(edit game, "hint").starts_with("At 11:30 you want the ladder up at the Barn")
  for line in ["again", "undo"] { _ = reply(edit game, line) }
  expect reply(edit game, "plan") == plan
  expect reply(edit game, "undo").contains("9:00. The Yard.")
}

fn lost_until(retreat: Str) -> Text {
  "This morning is lost. The narrator has been through it twice. {retreat}, when it could be won."
}

test "a long wait is one UNDO" {
  set_time_limit(120s)
  var game = new_game(1, after: ["wait until 11:25"])
  for question in ["chances", "advice", "plan"] {
    expect reply(edit game, question) == lost_until("1 UNDO will take you back to 9:00")
  }
}

test "after a loss, the count of UNDOs leads to the move that lost it" {
  set_time_limit(120s)
  var game =
    new_game(1, after: ["go to dairy", "move ladder to barn", "wait until 11:15", "wait", "wait"])
  expect reply(edit game, "wait").contains("Philippa is in charge.")
  for question in ["chances", "advice", "plan"] {
    expect reply(edit game, question) == lost_until("3 UNDOs will take you back to 11:15")
  }

  for _ in 0..2 { _ = reply(edit game, "undo") }
  expect reply(edit game, "chances") == lost_until("1 UNDO will take you back to 11:15")
  _ = reply(edit game, "undo")
  plan = commands(edit game, "plan")
  expect has_no_wait(plan) and is_won_on("the weathervane", type_in(edit game, plan))
}

test "only this morning's UNDOs are counted, whatever was dropped or brought back" {
  set_time_limit(120s)
  var game = new_game(1, after: ["north", "wait", "again", "wait until 11:20", "wait"])
  expected = lost_until("1 UNDO will take you back to 11:20")
  expect reply(edit game, "chances") == expected
  for line in [each("again", "new"), "wait", "undo", "undo"] { _ = reply(edit game, line) }
  expect reply(edit game, "chances") == expected
}

test "a morning that's started over can be won again" {
  set_time_limit(120s)
  var game = new_game(1, after: ["WAIT", "WAIT", "WAIT", "AGAIN"])
  expect reply(edit game, "CHANCES")
    == "This morning can still be won. The narrator has checked, and says no more."
}

// In farmyard 360, nothing wins from here without holding the ladder.
const goat_is_coming: List<Str> = [
  "go to shed",
  "take ladder",
  "go to barn",
  "ask pell to stand in dairy",
  "wait until 11:15",
]

test "a morning that only holding the ladder can win isn't called lost" {
  set_time_limit(120s)
  var game = new_game(360, after: goat_is_coming)
  expect reply(edit game, "chances").starts_with("This morning can still be won.")
  plan = commands(edit game, "plan")
  expect plan.last() == ("11:25", "hold ladder")
  var advised = copy game
  expect is_won_on("the weathervane", type_in(edit game, plan))
  expect is_won_on("the weathervane", follow_advice(edit advised))

  _ = reply(edit game, "undo")
  expect reply(edit game, "wait").contains("You have lost.")
  expect reply(edit game, "chances") == lost_until("1 UNDO will take you back to 11:25")
}

test "PLAN holds the ladder if that's the least work, with a command for each turn" {
  set_time_limit(120s)
  var game = new_game(23, after: [
    "go to henhouse",
    "take ladder",
    "go to barn",
    "ask pell to stand in dairy",
    "wait until 11:05",
  ])
  expect reply(edit game, "plan")
    .ends_with("11:05 wait until 11:15 11:15 raise ladder 11:20 hold ladder 11:25 hold ladder")
  expect is_won_on("the weathervane", type_in(edit game, commands(edit game, "plan")))
}

table Move | text: Str {
  north    | "n"
  west     | "w"
  yard     | "go to yard"
  fetch    | "take ladder"
  move     | "move ladder to barn"
  hold     | "hold ladder"
  scatter  | "scatter corn"
  trail    | "lay trail to barn"
  call     | "pell, come here"
  wait     | "wait"
  late     | "wait until 11:10"
  undo     | "undo"
  again    | "again"
}

type Moves = List<Move> where it.size <= 12

// The count and the time in a reply that has no way to give.
fn retreat_in(said: Str) -> (Int, Text)? {
  (before, some(after)) = said.cut_text(" UNDO") else return none
  undos = try (try before.words().last()).to_int()
  (_, some(time)) = after.cut_text("back to ") else return none
  (undos, "{time.cut(',').0}")
}

test "whatever was done, the UNDOs lead to the latest way, and it wins" (moves: Moves) {
  set_time_limit(120s)

  // Spending most of the corn makes mornings that are lost, and that are quick to search.
  var game = new_game(after: List.filled(4, "scatter corn"[..]) + moves.map(move => move.text))
  before = game
  said = reply(edit game, "chances")
  expect game == before
  if said.contains("nothing left to arrange") { return }
  if retreat_in(said) is some((undos, time)) {
    for left in reverse 0..undos {
      expect reply(edit game, "undo").contains("{time}. ") == (left == 0)
      expect retreat_in(reply(edit game, "chances")) == if left > 0 { (left, time) } else { none }
    }
  }

  plan = commands(edit game, "plan")
  expect commands(edit game, "advice") == plan[..1]
  (_, some(perch)) = reply(edit game, "plan").cut_text("wakes on ") else panic("no perch is named")
  var advised = copy game
  expect is_won_on(perch.cut(',').0, type_in(edit game, plan))
  expect follow_advice(edit advised).contains("You have won.")
}

test "HELP lists all three" {
  var game = new_game()
  expect reply(edit game, "help").contains(
    "chances, can i win whether this morning can still be won advice, what now the next thing to "
      + "type plan everything to type,"
  )
}

test "the prompt mentions CHANCES after a loss, and not after a win" {
  var game = new_game()
  prompt = "(AGAIN for the same farmyard, NEW for another, or UNDO, HINT or QUIT."
  expect reply(edit game, "wait until 11:30")
    .ends_with("{prompt} CHANCES will say how far to go back.)")
  _ = reply(edit game, "again")
  expect type_in(edit game, commands(edit game, "solution")).ends_with("won. *** {prompt})")
}

test "SOLUTION mentions PLAN after nine and before the eclipse, and is otherwise the same" {
  var game = new_game()
  at_nine = reply(edit game, "solution")
  expect not at_nine.contains("PLAN")
  (time, is_offered) = each(("9:05", true), ("11:25", true), ("11:30", false))
  _ = reply(edit game, "wait until {time}")
  expect reply(edit game, "solution")
    == at_nine + if is_offered { " (PLAN works from where you are.)" } else { "" }
}
