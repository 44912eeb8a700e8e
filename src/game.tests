// Tests of the sitting itself: what takes time, and what UNDO, AGAIN and NEW do.
import ./farm { Farm }
import ./player { eaters, ladder_to_barn, new_game, replies, reply, solve }

// Other files' tests can't see inside a Game, except by these.
pub fn morning_of(game: Game) -> Morning { game.now() }
pub fn farm_of(game: Game) -> Farm { game.puzzle.farm }
pub fn scenes_of(game: Game) -> List<Scene> { game.scenes }
pub fn notebook_of(game: Game) -> Notebook { game.notebook }

test "looking, asking, mistyping and being refused take no time" {
  var game = new_game()
  line = each(
    "look",
    "map",
    "i",
    "x goat",
    "x sun",
    "talk to pell",
    "take maureen",
    "climb tree",
    "notes",
    "help",
    "rules",
    "frobnicate",
    "lay trail",
    "drop ladder",
    "wait until 8",
  )
  expect not reply(edit game, line).is_empty()
  expect game.now().turn == 0
}

test is_outrage {
  :ate(:goat, 0)                 => true
  :felled_ladder(:goat, 0)       => true
  :ate_chart(0)                  => true
  :tried_ladder                  => false
  :ate(:denise, 0)               => false
  :ate(:rooster, 0)              => false
  :felled_ladder(:astronomer, 0) => false
}

// UNDO and AGAIN

test "undo takes back a whole command, even the eclipse" {
  var game = new_game()
  _ = reply(edit game, "scatter corn")
  before = game.now()
  _ = reply(edit game, "wait for eclipse")
  _ = reply(edit game, "look")
  expect reply(edit game, "undo").contains("9:05.") and game.now() == before
  expect reply(edit game, "undo").contains("9:00.") and game.now().handfuls == 6
  expect reply(edit game, "undo").starts_with("Nothing has happened yet.")
}

test "again gives the same morning, and keeps the notes" {
  var game = new_game()
  first = reply(edit game, "wait 60")
  notebook = game.notebook
  _ = reply(edit game, "again")
  expect game.now().turn == 0 and game.notebook == notebook
  expect reply(edit game, "wait 60") == first
}

test "again at nine isn't a step" {
  set_time_limit(120s)
  var game = new_game(1)
  expect replies(edit game, ["again", "again", "undo"])[2].starts_with("Nothing has happened yet.")
  expect replies(edit game, ["wait", "again", "again", "undo"])[3].contains("9:05. The Yard.")
}

test "undo takes back again, and then the commands before it" {
  set_time_limit(120s)
  var game = new_game(1)
  _ = replies(edit game, ladder_to_barn)
  look = reply(edit game, "look")
  expect look.starts_with("9:20. The Barn.")
  expect reply(edit game, "again").contains("UNDO")
  expect reply(edit game, "undo")
    == "The narrator takes that back, and finds the morning where you dropped it. {look}"
  expect reply(edit game, "i").contains("You are carrying the ladder.")
  expect reply(edit game, "undo").starts_with("The narrator takes that back. 9:10. The Dairy.")
}

test "a morning that's brought back plays on as it would have" {
  set_time_limit(120s)
  var game = new_game(1)
  _ = replies(edit game, ladder_to_barn)
  var unbroken = copy game
  _ = replies(edit game, ["again", "undo"])
  rest: List<Str> = [
    "ask pell to stand in orchard",
    "wait until 11:15",
    "raise ladder",
    "go to yard",
    "lay trail to barn",
  ]
  said = replies(edit game, rest)
  expect said == replies(edit unbroken, rest) and said[4].contains("You have won.")
}

test "undo goes back through both mornings, and the notes keep the rounds from each" {
  set_time_limit(120s)
  var game = new_game(1)
  _ = replies(edit game, ["go to dairy", "again", "north"])
  expect reply(edit game, "undo").contains("9:00. The Yard.")
  expect reply(edit game, "undo").contains("9:05. The Dairy.")

  // The rooster's is the sixth column. He was only seen in the morning that has been taken back.
  notes = reply(edit game, "notes")
  expect notes.contains("9:00 Henhouse Dairy Henhouse Shed Dairy - - Barn 9:05")
  expect notes.contains("9:05 - Pond - Pond Orchard - - Yard Their rounds")
  expect notes.contains("The rooster ?, Barn, ?,") and notes.contains("Augusta Dairy, Pond, ?,")
  expect reply(edit game, "undo").contains("9:00. The Yard.")
  expect reply(edit game, "undo").starts_with("Nothing has happened yet.")
}

test "taking back again leaves the hints where they are" {
  var game = new_game()
  _ = replies(edit game, ["wait", "hint", "again", "hint", "undo"])
  expect game.now().turn == 1
    and reply(edit game, "hint").contains("raise the ladder when it's 11:")
}

test "the goat's record comes back with the morning" {
  var game = new_game(146)
  _ = solve(edit game)
  _ = reply(edit game, "undo")
  expect eaters(game).has(:goat)
  _ = replies(edit game, ["again", "undo"])
  expect reply(edit game, "lay trail to barn").contains("The goat, convicted on 2 counts,")
}

test "a morning that had ended comes back ended, and the ending isn't told again" {
  set_time_limit(120s)
  var game = new_game(1)
  said = replies(edit game, ["wait until 11:30", "again", "undo"])
  expect said.join(" ").count("The moon closes") == 1
  expect said[2].contains("11:30. The Yard.") and not said[2].contains("has her eye")
  expect said[2].ends_with(reply(edit game, "look"))
  expect reply(edit game, "north").starts_with("It is Wednesday")
  expect reply(edit game, "undo").contains("9:00. The Yard.")
}

// NEW

test "new goes on to the next farmyard" {
  var game = new_game(97)
  _ = reply(edit game, "wait")
  expect reply(edit game, "new").contains("Farmyard 98")
    and Game { ..game, steps: [] } == new_game(98)
}

test "new forgets the notes and the hints, and wraps round after the last seed" {
  set_time_limit(120s)
  var game = Game { ..new_game(), seed: Int.max_value() }
  for line in ["hint", "wait 60", "new"] { _ = reply(edit game, line) }
  expect Game { ..game, steps: [] } == new_game(Int.min_value())
  expect reply(edit game, "undo").contains("farmyard {Int.max_value()}.")
}

test "undo takes back new, with the notes and the hints, and keeps nothing of the new farmyard" {
  set_time_limit(120s)
  var game = new_game(1)
  first_hint = replies(edit game, ["hint", "hint", "wait until 10:00"])[0]
  before = game
  notes = reply(edit game, "notes")
  look = reply(edit game, "look")
  expect look.starts_with("10:00. The Yard.")
  _ = replies(edit game, ["new", "hint", "north", "undo"])
  expect reply(edit game, "notes").contains("Denise Dairy, Paddock, ?,")
  expect reply(edit game, "undo")
    == "The narrator takes that back, and returns you to farmyard 1. {look}"
  expect game == before and reply(edit game, "notes") == notes
  expect reply(edit game, "hint").contains("raise the ladder when it's 11:15")

  expect reply(edit game, "new").contains("Farmyard 2 ")
  expect reply(edit game, "notes").contains("Philippa not seen yet")
  expect reply(edit game, "notes").contains("Denise Dairy, ?, ?,")
  expect reply(edit game, "hint") == first_hint
}

test "new is a step even at nine" {
  set_time_limit(120s)
  var game = new_game(1)
  said = replies(edit game, ["new", "new", "undo", "undo", "undo"])
  expect said[2].contains("farmyard 2. 9:00.") and said[3].contains("farmyard 1. 9:00.")
  expect said[4].starts_with("Nothing has happened yet.")
}

test "a farmyard that was left on Wednesday comes back on Wednesday" {
  var game = new_game(97)
  said = replies(edit game, ["wait until 11:30", "new", "undo"])[2]
  expect said.contains("farmyard 97. 11:30.") and not said.contains("The moon closes")
  expect said.ends_with(reply(edit game, "look"))
  expect reply(edit game, "north").starts_with("It is Wednesday")
  expect reply(edit game, "undo").contains("9:00. The Yard.") and game.seed == 97
}

test "again and new offer undo exactly when the morning had begun and hadn't ended" {
  var game = new_game(97)
  (time, is_offered) = each(("9:00", false), ("9:05", true), ("11:25", true), ("11:30", false))
  _ = reply(edit game, "wait until {time}")
  said = reply(edit game, each("again", "new"))
  expect game.now().turn == 0 and said.contains("UNDO") == is_offered
  expect said.ends_with("UNDO will bring it back.)") == is_offered
}

test "help says that undo brings a dropped morning back" {
  var game = new_game()
  expect reply(edit game, "help")
    .contains("undo take back your last move, or bring back the morning that AGAIN or NEW dropped")
}

// Any lines in one morning

// A move or a look. None of these takes anything back.
table Line | text: Str {
  north    | "n"
  east     | "e"
  south    | "s"
  west     | "w"
  fetch    | "take ladder"
  raise    | "raise ladder"
  hold     | "hold ladder"
  move     | "move ladder to barn"
  scatter  | "scatter corn"
  trail    | "lay trail to barn"
  call     | "pell, come here"
  send     | "ask pell to go east"
  follow   | "follow maureen"
  wait     | "wait 25"
  late     | "wait until 11:20"
  notes    | "notes"
  examine  | "x prudence"
  map      | "map"
}

// The lines as they're typed, with an UNDO put in at each of the positions.
fn with_undos(lines: [Line], positions: [Size]) -> List<Str> {
  var typed: List<Str> = lines.map(line => line.text)
  for at in positions { typed.insert(at % (typed.size + 1), "undo") }
  typed
}

test "whatever is typed, the eclipse comes once, at 11:30" (lines: [Line], undos: [Size]) {
  var game = new_game()
  for line in with_undos(lines, undos) {
    was_over = game.now().is_over()
    text = reply(edit game, line)
    expect text.contains("The moon closes") == (not was_over and game.now().turn == 30)
    expect text.contains("The moon closes") == text.contains("11:30. ")
    expect game.scenes.size == game.now().turn
  }

  expect game.now().is_over() or reply(edit game, "wait until 11:30").count("The moon closes") == 1
}

test "after the eclipse, no order changes anything" {
  var game = new_game()
  _ = reply(edit game, "wait until 11:30")
  ended = game
  line = each(Line.all.filter(line => line is not :notes | :examine | :map))
  expect reply(edit game, line.text).starts_with("It is Wednesday") and game == ended
  expect reply(edit game, "look").starts_with("It is Wednesday")
}

test "undo goes back through the commands that took time, one at a time" (
  lines: [Line],
  undos: [Size],
) {
  var game = new_game(), earlier = List<Morning>()
  for line in with_undos(lines, undos) {
    before = game.now()
    _ = reply(edit game, line)
    if line == "undo" {
      expect game.now() == (earlier.pop() else before)
    } else if game.now() != before {
      earlier.push(before)
    }
  }
}

// Whole sittings, against a plain model

type Typed = line(Line) | wait_for_eclipse | hint | undo | again | new
type Sitting = List<Typed> where it.size <= 16

// A plain model of the time spent in one farmyard. Its morning is played by a game that's only ever
// given moves, and never UNDO, AGAIN or NEW.
data Stay { opening: Game, unbroken: Game, seen: List<Morning>, hints: Int = 0 }

fn Stay.new(seed: Int) -> Stay {
  opening = new_game(seed)
  Stay { opening, unbroken: opening, seen: [opening.now()] }
}

fn Stay.notebook(self) -> Notebook {
  var notebook = Notebook.new()
  for then in @seen { notebook.observe(@opening.puzzle.farm, then) }
  notebook
}

fn check_against_model(sitting: [Typed]) {
  // Seed 860 and the next four are found quickly.
  var stay = Stay.new(860), earlier = List<Stay>()
  var game = copy stay.opening
  for typed in sitting {
    before = stay
    match typed {
      :undo => {
        expect reply(edit game, "undo").starts_with("Nothing has") == earlier.is_empty()
        back = earlier.pop() else continue
        if back.opening.seed == stay.opening.seed {
          stay.unbroken = back.unbroken
        } else {
          stay = back
        }
      }
      :again => {
        _ = reply(edit game, "again")
        if stay.unbroken.now().turn > 0 { earlier.push(before) }
        stay.unbroken = stay.opening
      }
      :new => {
        _ = reply(edit game, "new")
        earlier.push(before)
        stay = Stay.new(stay.opening.seed + 1)
      }
      :hint => {
        _ = reply(edit game, "hint")
        stay.hints += 1
      }
      :line(_) | :wait_for_eclipse => {
        text = if typed is :line(line) { line.text } else { "wait for eclipse" }
        stay.unbroken.notebook = stay.notebook()
        expect reply(edit game, text) == reply(edit stay.unbroken, text)
        stay.seen.append(stay.unbroken.scenes.map(scene => scene.after))
        if stay.unbroken.now() != before.unbroken.now() { earlier.push(before) }
      }
    }

    expect game.seed == stay.opening.seed and game.puzzle == stay.opening.puzzle
    expect game.scenes == stay.unbroken.scenes and game.notebook == stay.notebook()
    expect game.next_hint == Hint.all[min(stay.hints, 2)]
  }
}

test "a whole sitting agrees with a plain model, and can all be taken back" (sitting: Sitting) {
  set_time_limit(120s)
  check_against_model(sitting + List.filled(sitting.size + 1, Typed.undo))
}

test "any three steps after a first move agree with the model" {
  set_time_limit(120s)
  kinds: List<Typed> = [:line(:scatter), :wait_for_eclipse, :again, :new, :undo]
  steps: List<Typed> = [:line(:north), each(kinds), :hint, each(kinds), each(kinds)]
  check_against_model(steps + List.filled(5, Typed.undo))
}
