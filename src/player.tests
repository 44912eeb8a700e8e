// How tests play the game: by typing lines, and reading the replies.
import ./cast { Creature }
import ./fixtures { text_of }
import ./game { Game, morning_of, scenes_of }
import ./morning
import ./page { Page }

// Seed 98 is found at the first try, which keeps a test quick.
pub fn new_game(seed: Int = 98, after: [Str] = []) -> Game {
  var page = Page.new()
  var game = Game.start(seed, edit page)
  _ = replies(edit game, after)
  game
}

// In farmyard 1, these carry the ladder to the Barn by 9:20.
pub const ladder_to_barn: List<Str> = ["go to dairy", "take ladder", "go to barn"]

pub fn clock_of(game: Game) -> Text { morning.clock(morning_of(game).turn) }

pub fn is_ladder_up_here(game: Game) -> Bool {
  now = morning_of(game)
  now.yard.ladder == :standing(now.you)
}

// Who has eaten corn this morning, a meal at a time.
pub fn eaters(game: Game) -> List<Creature> {
  scenes_of(game)
    .flat_map(scene => scene.events)
    .filter_map(event => if event is :ate(who, _) { who } else { none })
}

fn page_for(edit game: Game, line: Str) -> Page {
  var page = Page.new()
  _ = game.answer(line, edit page)
  expect page.lines.all(row => row.size <= 79 and not row.has('\n'))
  page
}

pub fn reply(edit game: Game, line: Str) -> Text { text_of(page_for(edit game, line)) }

pub fn replies(edit game: Game, lines: [Str]) -> List<Text> {
  lines.map(line => reply(edit game, line))
}

// What the reply would be, leaving the game as it is.
pub fn would_reply(game: Game, line: Str) -> Text {
  var trial = copy game
  reply(edit trial, line)
}

// Whether the line isn't understood, and so changes nothing.
pub fn is_baffled(game: Game, line: Str) -> Bool {
  var trial = copy game
  reply(edit trial, line).starts_with("The narrator doesn't follow") and trial == game
}

// The times and commands that are listed in reply to SOLUTION, ADVICE or PLAN.
pub fn commands(edit game: Game, question: Str) -> List<(Text, Text)> {
  page_for(edit game, question).lines.filter(row => row.starts_with("  ")).map(row => {
    (time, some(typed)) = row.trim().cut(' ') else panic("a row has a time and a command")
    ("{time}", "{typed.trim()}")
  })
}

// Types in each command at its time, and returns the last reply.
pub fn type_in(edit game: Game, plan: [(Text, Text)]) -> Text {
  var last_reply = ""
  for (time, typed) in plan {
    expect clock_of(game) == time and reply(edit game, "look").starts_with("{time}. ")
    last_reply = reply(edit game, typed)
  }

  last_reply
}

pub fn solve(edit game: Game) -> Text { type_in(edit game, commands(edit game, "solution")) }
