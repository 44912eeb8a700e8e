import ./cast { Creature, Perch, Place }
import ./fixtures { sample_farm }
import ./grid { Direction }

// Seed 98 is found at the first try, which keeps these tests quick.
fn new_game(seed: Int = 98) -> Game {
  var page = Page.new()
  Game.start(seed, edit page)
}

// The reply, with its lines and spacing run together.
fn Game.reply_to(edit self, line: Str) -> Text {
  var page = Page.new()
  _ = @answer(line, edit page)
  expect page.lines.all(row => row.size <= 79 and not row.has('\n'))
  page.lines.join(" ").words().list().join(" ")
}

// The replies to several lines, one for each.
fn Game.replies_to(edit self, lines: [Str]) -> List<Text> { lines.map(line => @reply_to(line)) }

test "looking, asking, mistyping and being refused take no time" {
  var game = new_game()
  line = each(
    "look",
    "map",
    "i",
    "x goat",
    "x sun",
    "talk to pell",
    "take maureen",
    "climb tree",
    "notes",
    "help",
    "rules",
    "frobnicate",
    "lay trail",
    "drop ladder",
    "wait until 8",
  )
  expect not game.reply_to(line).is_empty()
  expect game.now().turn == 0
}

test "a wait is rounded up to a whole turn, and never outlasts the eclipse" {
  var game = new_game()
  expect game.reply_to("wait 7").contains("9:10.")
  expect game.reply_to("wait until 10").contains("10:00.")
  expect game.reply_to("wait until 9:30") == "That has been and gone. It is 10:00."
  expect game.reply_to("wait 9999999999 turns").contains("announces Wednesday")
  expect game.now().turn == 30
}

test "a walk to a far place is told a step at a time" {
  var game = new_game()
  _ = game.reply_to("north")
  expect game.reply_to("north").contains("fence")
  text = game.reply_to("go to {game.puzzle.farm.place(8).name}")
  expect text.contains("9:10. You walk east") and text.contains("9:20. You walk south")
}

// In farmyard 98, the Barn is north of the Yard, where the player and Dr Pell begin.
test "a direction for Dr Pell is taken from where he is, and 'here' is where you are" {
  var game = new_game()
  (line, post) = each(
    ("ask pell to go east", 2),
    ("ask pell to go south", 4),
    ("ask pell to go west", 0),
    ("pell, come here", 4),
    ("ask pell to stand in the shed", 5),
  )
  _ = game.reply_to(line)
  expect game.now().yard.post == post
}

test "Dr Pell won't be sent through the fence, even if your own way is clear" {
  var game = new_game()
  expect game.reply_to("ask pell to go north").contains("fence") and game.now().turn == 0
}

test "any other direction is taken from where you are" {
  farm = sample_farm()
  now = Morning.new(farm)
  expect errand_for(farm, now, :go(:way(:east))) == :go(5)
  expect errand_for(farm, now, :move_ladder(:way(:south))) == :move_ladder(7)
  expect errand_for(farm, now, :lay_trail(:way(:west))) == :lay_trail(3)
  expect errand_for(farm, now, :lay_trail(:here)) == :once(:scatter)
}

test "a refusal doesn't give away where someone out of sight is" {
  // Dr Pell is in the north-west corner, by two fences.
  farm = sample_farm()
  now = Morning.new(farm)
  expect errand_for(farm, now, :persuade(:way(each(Direction.all)))) fails :out_of_earshot
  expect errand_for(farm, now, :follow(:astronomer)) fails :out_of_sight
  var game = new_game()
  expect game.reply_to(each("talk to goat", "take goat")) == "You can't see the goat from here."
}

test "following someone keeps them in sight" {
  var game = new_game()
  _ = game.reply_to("go to barn")
  for _ in 0..6 {
    expect not game.reply_to("follow pell").contains("only follow")
    expect game.now().sees(game.now().yard.at(:astronomer))
  }
}

test "undo takes back a whole command, even the eclipse" {
  var game = new_game()
  _ = game.reply_to("scatter corn")
  before = game.now()
  _ = game.reply_to("wait for eclipse")
  _ = game.reply_to("look")
  expect game.reply_to("undo").contains("9:05.") and game.now() == before
  expect game.reply_to("undo").contains("9:00.") and game.now().handfuls == 6
  expect game.reply_to("undo").starts_with("Nothing has happened yet.")
}

test "again gives the same morning, and keeps the notes" {
  var game = new_game()
  first = game.reply_to("wait 60")
  notebook = game.notebook
  _ = game.reply_to("again")
  expect game.now().turn == 0 and game.notebook == notebook
  expect game.reply_to("wait 60") == first
}

const ladder_to_barn: List<Str> = ["go to dairy", "take ladder", "go to barn"]

test "undo takes back again, and then the commands before it" {
  set_time_limit(120s)
  var game = new_game(1)
  _ = game.replies_to(ladder_to_barn)
  look = game.reply_to("look")
  expect look.starts_with("9:20. The Barn.")
  expect game.reply_to("again").contains("UNDO")
  expect game.reply_to("undo")
    == "The narrator takes that back, and finds the morning where you dropped it. {look}"
  expect game.reply_to("i").contains("You are carrying the ladder.")
  expect game.reply_to("undo").starts_with("The narrator takes that back. 9:10. The Dairy.")
}

test "a morning that's brought back plays on as it would have" {
  set_time_limit(120s)
  var game = new_game(1)
  _ = game.replies_to(ladder_to_barn)
  var unbroken = copy game
  _ = game.replies_to(["again", "undo"])
  rest: List<Str> = [
    "ask pell to stand in orchard",
    "wait until 11:15",
    "raise ladder",
    "go to yard",
    "lay trail to barn",
  ]
  replies = game.replies_to(rest)
  expect replies == unbroken.replies_to(rest) and replies[4].contains("You have won.")
}

test "undo goes back through both mornings, and the notes keep the rounds from each" {
  set_time_limit(120s)
  var game = new_game(1)
  _ = game.replies_to(["go to dairy", "again", "north"])
  expect game.reply_to("undo").contains("9:00. The Yard.")
  expect game.reply_to("undo").contains("9:05. The Dairy.")

  // The rooster's is the sixth column. He was only seen in the morning that has been taken back.
  notes = game.reply_to("notes")
  expect notes.contains("9:00 Henhouse Dairy Henhouse Shed Dairy - - Barn 9:05")
  expect notes.contains("9:05 - Pond - Pond Orchard - - Yard Their rounds")
  expect notes.contains("The rooster ?, Barn, ?,") and notes.contains("Augusta Dairy, Pond, ?,")
  expect game.reply_to("undo").contains("9:00. The Yard.")
  expect game.reply_to("undo").starts_with("Nothing has happened yet.")
}

test "taking back again leaves the hints where they are" {
  var game = new_game()
  _ = game.replies_to(["wait", "hint", "again", "hint", "undo"])
  expect game.now().turn == 1 and game.reply_to("hint").contains("raise the ladder when it's 11:")
}

test "the goat's record comes back with the morning" {
  var game = new_game(146)
  _ = game.solve()
  _ = game.reply_to("undo")
  expect game.eaters().has(:goat)
  _ = game.replies_to(["again", "undo"])
  expect game.reply_to("lay trail to barn").contains("The goat, convicted on 2 counts,")
}

test "a morning that had ended comes back ended, and the ending isn't told again" {
  set_time_limit(120s)
  var game = new_game(1)
  replies = game.replies_to(["wait until 11:30", "again", "undo"])
  expect replies.join(" ").count("The moon closes") == 1
  expect replies[2].contains("11:30. The Yard.") and not replies[2].contains("has her eye")
  expect replies[2].ends_with(game.reply_to("look"))
  expect game.reply_to("north").starts_with("It is Wednesday")
  expect game.reply_to("undo").contains("9:00. The Yard.")
}

test "again at nine isn't a step" {
  set_time_limit(120s)
  var game = new_game(1)
  expect game.replies_to(["again", "again", "undo"])[2].starts_with("Nothing has happened yet.")
  expect game.replies_to(["wait", "again", "again", "undo"])[3].contains("9:05. The Yard.")
}

test "new goes on to the next farmyard" {
  var game = new_game(97)
  _ = game.reply_to("wait")
  expect game.reply_to("new").contains("Farmyard 98") and Game { ..game, steps: [] } == new_game(98)
}

test "new forgets the notes and the hints, and wraps round after the last seed" {
  set_time_limit(120s)
  var game = Game { ..new_game(), seed: Int.max_value() }
  for line in ["hint", "wait 60", "new"] { _ = game.reply_to(line) }
  expect Game { ..game, steps: [] } == new_game(Int.min_value())
  expect game.reply_to("undo").contains("farmyard {Int.max_value()}.")
}

test "undo takes back new, with the notes and the hints, and keeps nothing of the new farmyard" {
  set_time_limit(120s)
  var game = new_game(1)
  first_hint = game.replies_to(["hint", "hint", "wait until 10:00"])[0]
  before = game
  notes = game.reply_to("notes")
  look = game.reply_to("look")
  expect look.starts_with("10:00. The Yard.")
  _ = game.replies_to(["new", "hint", "north", "undo"])
  expect game.reply_to("notes").contains("Denise Dairy, Paddock, ?,")
  expect game.reply_to("undo")
    == "The narrator takes that back, and returns you to farmyard 1. {look}"
  expect game == before and game.reply_to("notes") == notes
  expect game.reply_to("hint").contains("raise the ladder when it's 11:15")

  expect game.reply_to("new").contains("Farmyard 2 ")
  expect game.reply_to("notes").contains("Philippa not seen yet")
  expect game.reply_to("notes").contains("Denise Dairy, ?, ?,")
  expect game.reply_to("hint") == first_hint
}

test "new is a step even at nine" {
  set_time_limit(120s)
  var game = new_game(1)
  replies = game.replies_to(["new", "new", "undo", "undo", "undo"])
  expect replies[2].contains("farmyard 2. 9:00.") and replies[3].contains("farmyard 1. 9:00.")
  expect replies[4].starts_with("Nothing has happened yet.")
}

test "a farmyard that was left on Wednesday comes back on Wednesday" {
  var game = new_game(97)
  reply = game.replies_to(["wait until 11:30", "new", "undo"])[2]
  expect reply.contains("farmyard 97. 11:30.") and not reply.contains("The moon closes")
  expect reply.ends_with(game.reply_to("look"))
  expect game.reply_to("north").starts_with("It is Wednesday")
  expect game.reply_to("undo").contains("9:00. The Yard.") and game.seed == 97
}

test "again and new offer undo exactly when the morning had begun and hadn't ended" {
  var game = new_game(97)
  (time, is_offered) = each(("9:00", false), ("9:05", true), ("11:25", true), ("11:30", false))
  _ = game.reply_to("wait until {time}")
  reply = game.reply_to(each("again", "new"))
  expect game.now().turn == 0 and reply.contains("UNDO") == is_offered
  expect reply.ends_with("UNDO will bring it back.)") == is_offered
}

test "help says that undo brings a dropped morning back" {
  var game = new_game()
  expect game.reply_to("help")
    .contains("undo take back your last move, or bring back the morning that AGAIN or NEW dropped")
}

test "undo and again take back the sightings, but not the rounds that were learned" {
  var game = new_game()
  at_nine = game.reply_to("notes")
  _ = game.reply_to("wait 60")
  (sightings, some(rounds)) =
    game.reply_to("notes").cut_text("Their rounds") else panic("no rounds")
  expect sightings.contains("9:00 ") and sightings.contains("10:00 ")
  expect not at_nine.ends_with(rounds)

  _ = game.reply_to(each("undo", "again"))
  notes = game.reply_to("notes")
  expect notes.contains("9:00 ") and not notes.contains("9:05") and notes.ends_with(rounds)
}

test "typing in the solution wins" (seed: Int) {
  set_time_limit(120s)
  var game = new_game(seed)
  last_reply = game.solve()
  expect last_reply.contains("1. Maureen the weathervane") and last_reply.contains("You have won.")
}

test "each hint gives away more, and takes no time" {
  var game = new_game()
  expect game.reply_to("hint").contains("ladder up at the Barn")
  expect game.reply_to("hint").contains("Dr Pell sent to the ")
  expect game.reply_to("hint").contains("raise the ladder when it's 11:")
  expect game.reply_to("hint").contains("SOLUTION")
  expect game.now().turn == 0
}

table Line | text: Str {
  north    | "n"
  east     | "e"
  south    | "s"
  west     | "w"
  fetch    | "take ladder"
  raise    | "raise ladder"
  hold     | "hold ladder"
  move     | "move ladder to barn"
  scatter  | "scatter corn"
  trail    | "lay trail to barn"
  call     | "pell, come here"
  send     | "ask pell to go east"
  follow   | "follow maureen"
  wait     | "wait 25"
  late     | "wait until 11:20"
  undo     | "undo"
  notes    | "notes"
  examine  | "x prudence"
  map      | "map"
}

test "whatever is typed, the eclipse comes once, at 11:30" (lines: [Line]) {
  var game = new_game()
  for line in lines {
    was_over = game.now().is_over()
    text = game.reply_to(line.text)
    expect text.contains("The moon closes") == (not was_over and game.now().turn == 30)
    expect text.contains("The moon closes") == text.contains("11:30. ")
    expect game.scenes.size == game.now().turn
  }

  expect game.now().is_over() or game.reply_to("wait until 11:30").count("The moon closes") == 1
}

test "undo goes back through the commands that took time, one at a time" (lines: [Line]) {
  var game = new_game(), earlier = List<Morning>()
  for line in lines {
    before = game.now()
    _ = game.reply_to(line.text)
    if line == :undo {
      expect game.now() == (earlier.pop() else before)
    } else if game.now() != before {
      earlier.push(before)
    }
  }
}

type Typed = line(Line) | wait_for_eclipse | hint | undo | again | new
type Sitting = List<Typed> where it.size <= 16

// A plain model of the time spent in one farmyard. Its morning is played by a game that's only ever
// given moves, and never UNDO, AGAIN or NEW.
data Stay { opening: Game, unbroken: Game, seen: List<Morning>, hints: Int = 0 }

fn Stay.new(seed: Int) -> Stay {
  opening = new_game(seed)
  Stay { opening, unbroken: opening, seen: [opening.now()] }
}

fn Stay.notebook(self) -> Notebook {
  var notebook = Notebook.new()
  for then in @seen { notebook.observe(@opening.puzzle.farm, then) }
  notebook
}

fn check_against_model(sitting: [Typed]) {
  // Seed 860 and the next four are found quickly.
  var stay = Stay.new(860), earlier = List<Stay>()
  var game = copy stay.opening
  for typed in sitting {
    before = stay
    match typed {
      :undo | :line(:undo) => {
        expect game.reply_to("undo").starts_with("Nothing has") == earlier.is_empty()
        back = earlier.pop() else continue
        if back.opening.seed == stay.opening.seed {
          stay.unbroken = back.unbroken
        } else {
          stay = back
        }
      }
      :again => {
        _ = game.reply_to("again")
        if stay.unbroken.now().turn > 0 { earlier.push(before) }
        stay.unbroken = stay.opening
      }
      :new => {
        _ = game.reply_to("new")
        earlier.push(before)
        stay = Stay.new(stay.opening.seed + 1)
      }
      :hint => {
        _ = game.reply_to("hint")
        stay.hints += 1
      }
      :line(_) | :wait_for_eclipse => {
        text = if typed is :line(line) { line.text } else { "wait for eclipse" }
        stay.unbroken.notebook = stay.notebook()
        expect game.reply_to(text) == stay.unbroken.reply_to(text)
        stay.seen.append(stay.unbroken.scenes.map(scene => scene.after))
        if stay.unbroken.now() != before.unbroken.now() { earlier.push(before) }
      }
    }

    expect game.seed == stay.opening.seed and game.puzzle == stay.opening.puzzle
    expect game.scenes == stay.unbroken.scenes and game.notebook == stay.notebook()
    expect game.next_hint == Hint.all[min(stay.hints, 2)]
  }
}

test "a whole sitting agrees with a plain model, and can all be taken back" (sitting: Sitting) {
  set_time_limit(120s)
  check_against_model(sitting + List.filled(sitting.size + 1, Typed.undo))
}

test "any three steps after a first move agree with the model" {
  set_time_limit(120s)
  kinds: List<Typed> = [:line(:scatter), :wait_for_eclipse, :again, :new, :undo]
  steps: List<Typed> = [:line(:north), each(kinds), :hint, each(kinds), each(kinds)]
  check_against_model(steps + List.filled(5, Typed.undo))
}

test "after the eclipse, no order changes anything" {
  var game = new_game()
  _ = game.reply_to("wait until 11:30")
  ended = game
  line = each(Line.all.filter(line => line is not :undo | :notes | :examine | :map))
  expect game.reply_to(line.text).starts_with("It is Wednesday") and game == ended
  expect game.reply_to("look").starts_with("It is Wednesday")
}

test "the light thins on time, however the morning is spent" {
  // A long wait is told briefly, and a short one or a walk in full.
  lines: List<Str> = each(["wait until 11:30"], ["wait"], ["wait 20"], ["north", "south"])
  var game = new_game(), page = Page.new()
  for i in 0..30 { _ = game.answer(lines[i % lines.size], edit page) }
  paragraphs = page.lines.join("\n").split_text("\n\n").map(each => each.replace("\n", " "))
  for (time, change) in [
    ("10:10. ", "The light is a little thinner"),
    ("10:30. ", "An hour to go."),
    ("10:45. ", "It is getting cool."),
    ("11:00. ", "Half an hour to go."),
    ("11:10. ", "The bees knock off."),
    ("11:20. ", "Ten minutes."),
    ("11:25. ", "Five minutes."),
  ] {
    expect paragraphs.filter(each => each.contains(change)) is [told] and told.starts_with(time)
  }
}

test "the heavens are kept for their one sentence, even if you ask" {
  var game = new_game()
  expect game.reply_to("x sun") == "The narrator has one sentence for that, and is saving it."
  text = game.reply_to("wait until 11:30")
  (before, some(after)) = text.cut_text(ending.heavens.replace("\n", " ")) else panic("no eclipse")
  expect ["sun", "moon", "star", "sky"].all(word => not before.contains(word))
  expect after.starts_with(" Anyway, the hens.") and not after.contains("moon")
  expect game.reply_to("x sun") == "That has been covered."
}

test is_outrage {
  :ate(:goat, 0)                 => true
  :felled_ladder(:goat, 0)       => true
  :ate_chart(0)                  => true
  :tried_ladder                  => false
  :ate(:denise, 0)               => false
  :ate(:rooster, 0)              => false
  :felled_ladder(:astronomer, 0) => false
}

// Types in the solution, and returns the last reply.
fn Game.solve(edit self) -> Text {
  var page = Page.new(), last_reply = ""
  _ = @answer("solution", edit page)
  for row in page.lines.filter(line => line.starts_with("  ")) {
    (time, some(typed)) = row.trim().cut(' ') else panic("a row has a time and a command")
    expect morning.clock(@now().turn) == time
    last_reply = @reply_to(typed)
  }

  last_reply
}

fn Game.eaters(self) -> List<Creature> {
  @scenes
    .flat_map(scene => scene.events)
    .filter_map(event => if event is :ate(who, _) { who } else { none })
}

test "the goat is convicted for his own meals, and not for the hens'" {
  var game = new_game(146)
  expect game.solve().contains("The goat, convicted on 2 counts,")
  expect game.eaters() == [:denise, :maureen, :goat, :goat]
}

test "the goat isn't convicted for what was taken back" {
  var game = new_game()
  for _ in 0..6 { _ = game.reply_to("scatter corn") }
  expect game.eaters().has(:goat)
  _ = game.reply_to("again")
  expect game.solve().contains("The goat, against whom nothing can be proved,")
  expect not game.eaters().is_empty()
}

test "the notes learn from the opening, and from each turn as it ends" {
  var game = new_game(), notebook = Notebook.new()
  for line in ["north", "wait", "east", "south"] {
    notebook.observe(game.puzzle.farm, game.now())
    expect game.notebook == notebook
    _ = game.reply_to(line)
  }
}

test "an hour's wait teaches as much as twelve short ones" {
  set_time_limit(120s)
  var long = new_game(1)
  var short = copy long
  _ = long.reply_to("wait until 10:00")
  for _ in 0..12 { _ = short.reply_to("wait") }
  expect long.reply_to("notes").contains("The goat ?, Henhouse, Yard, Dairy, ?, Shed Dr Pell")
  expect long.reply_to("notes") == short.reply_to("notes")
}

test "following someone takes you where they're going, and not where they were" {
  // Maureen is about to leave the Yard for the Garden, and the goat the Paddock for the Henhouse.
  farm = sample_farm()
  expect errand_for(farm, Morning.new(farm), :follow(:maureen)) == :once(:walk(:east))
  expect errand_for(farm, Morning.new(farm), :follow(:goat)) == :once(:walk(:west))
}

test "a wait for now, or for no time, takes none" {
  var game = new_game()
  expect game.reply_to(each("wait until 9", "wait 0")) == "That is already the case."
  expect game.now().turn == 0
}

test "a short wait is told turn by turn, a long one briefly, and both end with who's about" {
  var game = new_game()
  short = game.reply_to("wait 20")
  expect ["9:05. ", "9:10. ", "9:15. ", "9:20. ", "Here, Yard:"].all(part => short.contains(part))
  long = game.reply_to("wait 25")
  expect long.starts_with("9:45. ") and long.contains("Here, Yard:")
}

// A game in which the player has fetched the ladder.
fn game_with_ladder() -> Game {
  var game = new_game()
  _ = game.reply_to("go to {game.puzzle.farm.place(game.puzzle.farm.ladder).name}")
  _ = game.reply_to("take ladder")
  game
}

test "raising a ladder that's lying here takes one turn, even if you say what to" {
  var game = game_with_ladder()
  for line in ["go to barn", "drop ladder", "wait until 11:25"] { _ = game.reply_to(line) }
  line = each("raise ladder", "raise the ladder to the weathervane", "raise ladder here")
  expect game.reply_to(line).starts_with("11:30. You put the ladder up to the weathervane.")
}

test "the perch is the one here, as HELP has it, and not the Henhouse's" {
  var game = game_with_ladder()
  _ = game.reply_to("go to barn")
  reply = game.reply_to(each("raise the ladder to the perch", "RAISE LADDER to the perch here"))
  expect reply.contains("You put the ladder up to the weathervane.")
}

test "Dr Pell's hat can be examined" {
  var game = new_game()
  expect game.reply_to("examine Dr Pell's hat").contains("6 feet up")
}

test "every perch can be examined by the name that the game gives it" {
  perch = each(Perch.all)
  var game = new_game()
  expect game.reply_to("examine {perch.title}")
    .contains("{perch.feet.with_noun("foot", "feet")} up")
}

test "wherever you are, the perch is that place's" {
  place = each(Place.all)
  var game = game_with_ladder()
  _ = game.reply_to("go to {place.name}")
  name = each("the perch", "the perch here", "the top of the perch")
  expect game.reply_to("examine {name}").contains("{place.perch.feet.with_noun("foot", "feet")} up")
  _ = game.reply_to("{each("raise the ladder to", "scatter corn on")} {name}")
  expect game.scenes.last()?.action is some(:raise_ladder | :scatter)
  expect game.now().you == game.puzzle.farm.square(place)
}

test "a handful that's dropped somewhere else is one handful, and not a trail" {
  var game = new_game()
  _ = game.reply_to("drop a handful of corn in the {game.puzzle.farm.place(8).name}")
  expect game.now().you == 8 and game.now().handfuls == 5
}

// Where the player has dropped corn this morning, a handful at a time.
fn Game.handfuls_dropped(self) -> List<Square> {
  @scenes.filter_map(scene => {
    if scene.after.handfuls < scene.before.handfuls { scene.after.you } else { none }
  })
}

test "corn goes just where it's put, and a trail in every place on the way" {
  from: Square = each(0..grid.square_count)
  var start = new_game()
  _ = start.reply_to("go to {start.puzzle.farm.place(from).name}")
  for to in 0..grid.square_count {
    place = start.puzzle.farm.place(to)
    for verb in ["scatter", "drop", "put", "throw", "lay"] {
      for link in ["in", "into", "at", "on", "by"] {
        var game = copy start
        _ = game.reply_to("{verb} a handful of corn {link} the {place.title}")
        expect game.handfuls_dropped() == [to]
      }
    }

    for words in ["lay a trail to", "lay a trail of corn into", "scatter corn toward"] {
      var game = copy start
      _ = game.reply_to("{words} the {place.title}")
      dropped = game.handfuls_dropped()
      expect dropped.size == max(grid.distance(from, to), 1) and dropped.last() == to
    }
  }
}

test "a time that passed a minute ago has passed" {
  var game = new_game()
  _ = game.reply_to("wait until 10")
  expect game.reply_to("wait until 9:59") == "That has been and gone. It is 10:00."
}

test "Dr Pell isn't said to set off for the Barn when he's in it" {
  set_time_limit(120s)
  var game = new_game(7)
  reply = game.reply_to("ask pell to stand in the barn")
  expect reply.contains("The goat eats one of Dr Pell's charts.")
  expect game.now().yard.at(:astronomer) == game.puzzle.farm.square(:barn)
  expect not reply.contains("toward the Barn")
}

test "RULES and the hint own up that Philippa makes up lost time" {
  var fed = new_game(), idle = new_game()
  _ = fed.reply_to("scatter corn")
  expect fed.now().yard.at(:philippa) == fed.now().you
  _ = fed.reply_to("wait until 10")
  _ = idle.reply_to("wait until 10")
  expect fed.now().yard.at(:philippa) == idle.now().yard.at(:philippa)
  expect fed.reply_to(each("rules", "hint")).contains("Philippa")
}

test "EXAMINE owns up that Prudence forgets the telescope at bedtime" {
  set_time_limit(120s)
  var game = new_game(13)
  _ = game.reply_to("ask pell to stand in the paddock")
  expect game.reply_to("wait until 11:30")
    .contains("feels vindicated, runs to the Paddock and walks up Dr Pell to his hat.")
  expect game.now().yard.has_telescope_at(game.puzzle.farm.square(:paddock))
  expect game.reply_to("examine prudence").contains("bedtime")
}

const goat_fails = "The goat tries the ladder, and fails."
const goat_fells = "The goat leans on the ladder until it is lying down."
const pell_fells = "Dr Pell finds a ladder in his view, apologises to it, and takes it down."

fn Game.is_ladder_up_here(self) -> Bool { @now().yard.ladder == :standing(@now().you) }

test "only a ladder that's up here can be held, and a refusal takes no time" {
  set_time_limit(120s)
  var game = new_game(1)
  expect game.reply_to("hold ladder") == "The ladder is in the Dairy, and you aren't."
  expect game == new_game(1)
  for (line, hold, time) in [
    ("go to dairy", "hold ladder", "9:05"),
    ("take ladder", "steady the ladder", "9:10"),
  ] {
    _ = game.reply_to(line)
    before = game
    expect game.reply_to(hold).starts_with("The ladder has to be raised first.")
    expect game == before and morning.clock(game.now().turn) == time
  }
}

test "the goat tries a held ladder and fails, and fells one that has only been raised" {
  set_time_limit(120s)
  var game = new_game(1)
  _ = game.replies_to(["go to dairy", "raise ladder"])
  var idle = copy game
  reply = game.reply_to("hold ladder")
  expect reply.starts_with("9:15. You hold the ladder steady.")
  expect reply.contains("The goat ambles in from") and reply.contains(goat_fails)
  expect not reply.contains(goat_fells) and game.is_ladder_up_here()

  expect idle.reply_to("wait").contains(goat_fells) and not idle.is_ladder_up_here()
}

test "each turn needs its own hold, and undo brings the ladder back up" {
  set_time_limit(120s)
  var game = new_game(1)
  _ = game.replies_to(["go to dairy", "raise ladder"])
  for _ in 0..3 { expect game.reply_to("hold ladder").contains(goat_fails) }
  look = game.reply_to("look")
  expect look.starts_with("9:25. The Dairy.") and game.is_ladder_up_here()
  expect game.now().yard.at(:goat) == game.now().you
  reply = game.reply_to("wait")
  expect reply.starts_with("9:30. ") and reply.contains(goat_fells)
  expect game.reply_to("undo") == "The narrator takes that back. {look}"
  expect game.is_ladder_up_here() and game.reply_to("wait") == reply
}

test "Dr Pell takes down a held ladder" {
  set_time_limit(120s)
  var game = new_game(1)
  reply = game.replies_to(["go to dairy", "move ladder to barn", "hold ladder"])[2]
  expect reply.starts_with("9:30. ") and reply.contains("Dr Pell wanders in from")
  expect reply.contains(pell_fells) and not game.is_ladder_up_here()
}

test "if the goat and Dr Pell come to a held ladder together, it's Dr Pell who did it" {
  set_time_limit(120s)
  var game = new_game(1)
  _ = game.replies_to(["go to dairy", "ask pell to stand in dairy", "move ladder to yard"])
  var idle = copy game
  reply = game.reply_to("hold ladder")
  expect reply.starts_with("9:30. ") and not game.is_ladder_up_here()
  expect [Creature.goat, :astronomer].all(who => game.now().yard.at(who) == game.now().you)
  expect reply.contains(goat_fails) and reply.contains(pell_fells)
  expect not reply.contains(goat_fells)

  expect idle.reply_to("wait").contains(goat_fells)
}

test "the goat still eats the corn under a held ladder" {
  set_time_limit(120s)
  var game = new_game(7)
  _ = game.replies_to(["go to orchard", "wait", "raise ladder", "scatter corn"])
  reply = game.reply_to("hold ladder")
  expect reply.starts_with("9:30. ") and reply.contains("eats the corn")
  expect game.eaters().last() == :goat and game.is_ladder_up_here()
}

test "a ladder that's held on the last turn is up at bedtime, and trying it isn't a count" {
  set_time_limit(120s)
  var game = new_game(28)
  _ = game.replies_to([
    "go to pond",
    "take ladder",
    "go to barn",
    "ask pell to stand in orchard",
    "wait until 11:15",
    "raise ladder",
    "scatter corn",
  ])
  var idle = copy game
  won = game.reply_to("hold ladder")
  expect won.contains(goat_fails) and won.contains("1. Maureen the weathervane")
  expect won.contains("The goat, convicted on 1 count,") and game.eaters().has(:goat)
  expect game.reply_to("hold ladder").starts_with("It is Wednesday")

  lost = idle.reply_to("wait")
  expect lost.contains(goat_fells) and lost.contains("1. Philippa the pear tree")
}

test "HELP lists HOLD LADDER among the commands that take time" {
  var game = new_game()
  expect game.reply_to("help")
    .cut_text("These take no time").0
    .contains("hold ladder keep the goat from felling it this turn, also STEADY LADDER")
}

// The corn brings Philippa into the Yard, from where she cuts a corner to get back to the rooster.
fn after_following_philippa(seed: Int) -> Game {
  var game = new_game(seed)
  _ = game.reply_to("scatter corn")
  for _ in 0..7 { _ = game.reply_to("follow philippa") }
  game
}

test "the notes learn Philippa's stops after she cuts a corner, but not the corner" {
  set_time_limit(120s)
  (seed, round) = each(
    (1, "Dairy, ?, Barn, Paddock, Henhouse, Garden, Shed, Pond"),
    (3, "Shed, ?, Barn, Henhouse, Paddock, Garden, Dairy, Orchard"),
  )
  var game = after_following_philippa(seed)
  expect game.reply_to("notes").contains("Philippa {round} The rooster")
  expect game.reply_to("examine philippa").ends_with("Round: {round}.")
  expect game.replies_to(["again", "notes"])[1].contains("Philippa {round} The rooster")
}

test "following Philippa also fills in the table, and the rounds of whoever you pass" {
  set_time_limit(120s)
  var game = after_following_philippa(1)
  notes = game.reply_to("notes")
  for part in [
    "9:05 Yard - Yard Yard Yard Barn Henhouse Yard 9:10 - - - - Barn Paddock Yard Barn 9:15",
    "9:35 - - - Pond Pond Dairy - - 9:40 - Dairy - Dairy Dairy Orchard Yard - Their rounds",
    "Maureen Henhouse, Paddock, Henhouse, Garden Augusta Dairy, ?, ?, ? Denise",
    "Denise Henhouse, ?, Henhouse, ? Prudence Shed, Pond, Dairy, ? Philippa",
    "The rooster Orchard, Barn, Paddock, Henhouse, Garden, Shed, Pond, Dairy The goat",
    "The goat Garden, Henhouse, Yard, ?, ?, Shed Dr Pell Barn, Yard",
  ] {
    expect notes.contains(part)
  }
}

// Farmyard 1, after these lines.
fn game_after(lines: [Str]) -> Game {
  var game = new_game(1)
  _ = game.replies_to(lines)
  game
}

// What the reply would be, leaving the game as it is.
fn Game.would_reply(self, line: Str) -> Text {
  var game = copy self
  game.reply_to(line)
}

// Whether the line isn't understood, and so changes nothing.
fn Game.is_baffled_by(self, line: Str) -> Bool {
  var game = copy self
  game.reply_to(line).starts_with("The narrator doesn't follow") and game == self
}

test "two commands on a line aren't understood, and win on a line each" {
  set_time_limit(120s)
  var game = game_after(ladder_to_barn + ["ask pell to stand in orchard", "wait until 11:15"])
  expect game.is_baffled_by("raise ladder. s")
  replies = game.replies_to(["raise ladder", "s", "lay trail to barn"])
  expect replies[2].contains("1. Maureen the weathervane")
}

test "a direction after a mark isn't part of the command before it" {
  set_time_limit(120s)
  var game = new_game(1)
  expect game.is_baffled_by("scatter corn. n")
  _ = game.reply_to("go to dairy")
  for line in ["take ladder. e", "take ladder, n", "take ladder,n", "take ladder! e"] {
    expect game.is_baffled_by(line)
  }

  expect game.would_reply("take ladder.").starts_with("9:10. You pick up the ladder")
  expect game.would_reply("take ladder east")
    .contains("9:20. You put the ladder up to the upturned bucket.")
}

test "one command can have its own marks" {
  set_time_limit(120s)
  game = new_game(1)
  for (marked, plain) in [
    ("Dr. Pell, go to the orchard.", "ask pell to stand in orchard"),
    ("go north, please", "north"),
    ("wait until 11.15", "wait until 11:15"),
  ] {
    expect game.would_reply(marked) == game.would_reply(plain) and not game.is_baffled_by(plain)
  }
}

test "HELP says that a line takes one command" {
  expect new_game().would_reply("help").contains("one command a line")
}

test "standing by the ladder doesn't raise it, and standing it up does" {
  set_time_limit(120s)
  game = game_after(["go to dairy"])
  for line in ["STAY BY THE LADDER", "STAY WITH THE LADDER", "STAND BY THE LADDER"] {
    expect game.is_baffled_by(line)
  }

  for line in ["STAND THE LADDER UP", "STAND THE LADDER AGAINST THE CHURN"] {
    expect game.would_reply(line).starts_with("9:10. You put the ladder up to the milk churn.")
  }

  for line in ["GET THE LADDER", "PICK UP THE LADDER"] {
    expect game.would_reply(line).starts_with("9:10. You pick up the ladder")
  }
}

test "getting on the ladder is climbing it, and leaves it up" {
  set_time_limit(120s)
  var game = game_after(["go to dairy", "raise ladder"])
  before = game
  for line in ["GET ON THE LADDER", "GET UP THE LADDER"] {
    expect game.reply_to(line)
      == "If you woke up highest you'd be in charge, and you've seen the job."
    expect game == before and game.is_ladder_up_here()
  }
}

test "asking Dr Pell for the churn doesn't post him there, and asking him to stand by it does" {
  set_time_limit(120s)
  var game = game_after(["go to dairy"])
  expect game.is_baffled_by("ASK PELL FOR MILK CHURN")
  _ = game.reply_to("ASK PELL TO STAND BY THE MILK CHURN")
  expect game.now().yard.post == game.puzzle.farm.square(:dairy)
}

test "somewhere else isn't here" {
  set_time_limit(120s)
  var game = new_game(1)
  expect game.is_baffled_by("SCATTER CORN SOMEWHERE ELSE")
  expect game.is_baffled_by("WAIT ELSEWHERE")
  expect game.is_baffled_by("SEND PELL IN THE BARN SOMEWHERE ELSE")
  _ = game.replies_to(["go to dairy", "take ladder"])
  expect game.is_baffled_by("RAISE THE LADDER SOMEWHERE ELSE")
  expect game.is_baffled_by("DROP LADDER ELSEWHERE")
  expect game.reply_to("MOVE THE LADDER SOMEWHERE ELSE").starts_with("Where to?")
  expect game.reply_to("PERSUADE THE ASTRONOMER TO STAND SOMEWHERE ELSE").contains("know where")
}

test "11 AM is a time to wait until, and not a number of minutes" {
  set_time_limit(120s)
  game = new_game(1)
  for line in ["WAIT FOR 11 AM", "WAIT 11 AM", "WAIT FOR 11:00"] { expect game.is_baffled_by(line) }
  for (line, time) in [
    ("WAIT UNTIL 11 AM", "11:00"),
    ("WAIT FOR 11 MINUTES", "9:15"),
    ("WAIT FOR THE ECLIPSE", "11:30"),
  ] {
    var later = copy game
    _ = later.reply_to(line)
    expect morning.clock(later.now().turn) == time
  }
}

test "a blank line gets no reply, a lone mark isn't understood, and neither is a step" {
  set_time_limit(120s)
  var game = new_game(1), page = Page.new()
  for line in ["", "   "] { expect game.answer(line, edit page) == :carry_on }
  expect page.lines.is_empty()
  expect game.reply_to(".").starts_with("The narrator doesn't follow")
  expect morning.clock(game.now().turn) == "9:00"
  expect game.reply_to("undo").starts_with("Nothing has happened yet.")
}

test "a hen can be talked to but not handled, and neither takes any time" {
  set_time_limit(120s)
  var game = new_game(1)
  expect game.replies_to(["TALK TO MAUREEN", "TAKE MAUREEN", "SHOVE DENISE"]) == [
    "Maureen looks behind her to see who you're talking to.",
    "A hen who is put somewhere has only been put there. She has to go by herself.",
    "That would be a coup. This is to be done constitutionally, with corn.",
  ]
  expect morning.clock(game.now().turn) == "9:00"
}

test "you, the corn and the ladder can be examined" {
  set_time_limit(120s)
  var game = new_game(1)
  expect game.reply_to("X ME") == "A kingmaker, in wellingtons."
  expect game.reply_to("X CORN").ends_with("You have 6 handfuls.")
  expect game.reply_to("X LADDER").ends_with("The ladder is lying in the Dairy.")
}

test "GO or FOLLOW by itself gets a question back" {
  set_time_limit(120s)
  var game = new_game(1)
  expect game.reply_to("GO") == "Where to? Try GO NORTH, or GO TO BARN."
  expect game.reply_to("FOLLOW") == "Follow whom? Try FOLLOW MAUREEN."
}

test "another word for the same thing gets the same reply" {
  set_time_limit(120s)
  game = new_game(1)
  for (other, usual) in [
    ("TIME", "LOOK"),
    ("PERCHES", "MAP"),
    ("READ NOTEBOOK", "NOTES"),
    ("INV", "INVENTORY"),
    ("COMMANDS", "HELP"),
    ("HELP RULES", "RULES"),
    ("LOOK UP", "X SUN"),
    ("X COCKEREL", "X ROOSTER"),
    ("SPRINKLE GRAIN", "SCATTER CORN"),
    ("WAIT 10 MINS", "WAIT 2 TURNS"),
    ("VISIT THE COOP", "GO TO HENHOUSE"),
  ] {
    expect game.would_reply(other) == game.would_reply(usual) and not game.is_baffled_by(usual)
  }
}

test "the ladder can't be dropped, taken or raised if it is already" {
  set_time_limit(120s)
  var game = game_after(["GO TO DAIRY"])
  var fresh = copy game
  expect game.reply_to("DROP LADDER") == "The ladder is as down as it gets."
  expect game.replies_to(["TAKE LADDER", "TAKE LADDER"])[1]
    == "You have the ladder. It's why you keep hitting things."
  expect morning.clock(game.now().turn) == "9:10"
  expect fresh.replies_to(["RAISE LADDER", "RAISE LADDER"])[1]
    == "The ladder is up already. Enjoy it while it lasts."
}

test "a trail or a handful is refused without the corn for it" {
  set_time_limit(120s)
  var game = game_after(List.filled(5, "SCATTER CORN"[..]))
  expect game.reply_to("LAY TRAIL TO ORCHARD")
    == "That would take more corn than you have, which is 1 handful."
  expect game.replies_to(["SCATTER CORN", "SCATTER CORN"])[1]
    == "You are out of corn. Denise knew before you did."
  expect morning.clock(game.now().turn) == "9:30"
}

test "looking, asking and mistyping leave the hints where they are" {
  set_time_limit(120s)
  var game = game_after(["HINT", "MAP", "NOTES", "SOLUTION", "FROBNICATE"])
  expect game.reply_to("HINT")
    == "There's a way to win here with Dr Pell sent to the Orchard. (HINT again for more.)"
}
