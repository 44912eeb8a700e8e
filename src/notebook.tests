import ./fixtures { drawn, sample_farm }
import ./game { Game, farm_of, morning_of, notebook_of }
import ./grid { Square }
import ./morning { Action }
import ./player { new_game, replies, reply }

// The notebook of someone who has stood in the Yard for this many turns.
fn after_watching(turns: Int) -> (Notebook, List<Morning>) {
  var notebook = Notebook.new(), now = Morning.new(sample_farm()), history = List<Morning>()
  for _ in 0..=turns {
    notebook.observe(sample_farm(), now)
    history.push(now)
    _ = now.act(sample_farm(), :wait)
  }

  (notebook, history)
}

test "a round fills in as its stops are seen, and the corners stay unknown from the Yard" {
  expect after_watching(0).0.round(sample_farm(), :maureen) == "Yard, ?, ?, ?"
  expect after_watching(0).0.round(sample_farm(), :augusta) == "not seen yet"
  expect after_watching(12).0.round(sample_farm(), :maureen) == "Yard, Garden, ?, Paddock"
}

test "the table has a row for each turn, and a dash for whoever was out of sight" {
  (notebook, history) = after_watching(1)
  var page = Page.new()
  notebook.show(edit page, sample_farm(), history)
  expect page.lines[..3] == [
    "       Maureen  Augusta  Denise   Prudence Philippa Rooster  Goat     Dr Pell",
    " 9:00  Yard     -        -        Dairy    Pond     -        Paddock  -",
    " 9:05  Garden   Paddock  Garden   -        -        Garden   -        Pond",
  ]
}

test "a creature that has left its round isn't noted as being on it" {
  // Philippa comes into the Yard for the corn, and the Yard isn't on her round.
  var notebook = Notebook.new(), now = Morning.new(sample_farm())
  _ = now.act(sample_farm(), :scatter)
  notebook.observe(sample_farm(), now)
  expect now.yard.at(:philippa) == 4
  expect notebook.round(sample_farm(), :philippa) == "not seen yet"
}

test "Philippa's round has each place where she's seen behind the rooster, and none unseen" (
  seed: Int,
  actions: [Action],
) {
  farm = drawn(seed)
  var notebook = Notebook.new(), now = Morning.new(farm)
  var seen_in = Set<Square>(), seen_behind_in = Set<Square>()
  var rooster_came_from = now.yard.at(:philippa)
  for action in actions + List.filled(morning.eclipse_turn, Action.wait) {
    notebook.observe(farm, now)
    her = now.yard.at(:philippa)
    if now.sees(her) { seen_in.add(her) }
    if now.sees(her) and her == rooster_came_from { seen_behind_in.add(her) }

    written = notebook.round(farm, :philippa).replace("not seen yet", "?")
    if written == "?" { expect seen_behind_in.is_empty() }
    for stop, entry in written.split_text(", ") {
      square = farm.round(:philippa)[stop]
      if seen_behind_in.has(square) { expect entry == farm.place(square).title }
      if not seen_in.has(square) { expect entry == "?" }
    }

    him = now.yard.at(:rooster)
    now = now.then(farm, action) else continue
    if now.yard.at(:rooster) != him { rooster_came_from = him }
  }
}

test "the notes learn from the opening, and from each turn as it ends" {
  var game = new_game(), notebook = Notebook.new()
  for line in ["north", "wait", "east", "south"] {
    notebook.observe(farm_of(game), morning_of(game))
    expect notebook_of(game) == notebook
    _ = reply(edit game, line)
  }
}

test "an hour's wait teaches as much as twelve short ones" {
  set_time_limit(120s)
  var long = new_game(1)
  var short = copy long
  _ = reply(edit long, "wait until 10:00")
  for _ in 0..12 { _ = reply(edit short, "wait") }
  expect reply(edit long, "notes").contains("The goat ?, Henhouse, Yard, Dairy, ?, Shed Dr Pell")
  expect reply(edit long, "notes") == reply(edit short, "notes")
}

test "undo and again take back the sightings, but not the rounds that were learned" {
  var game = new_game()
  at_nine = reply(edit game, "notes")
  _ = reply(edit game, "wait 60")
  (sightings, some(rounds)) =
    reply(edit game, "notes").cut_text("Their rounds") else panic("no rounds")
  expect sightings.contains("9:00 ") and sightings.contains("10:00 ")
  expect not at_nine.ends_with(rounds)

  _ = reply(edit game, each("undo", "again"))
  notes = reply(edit game, "notes")
  expect notes.contains("9:00 ") and not notes.contains("9:05") and notes.ends_with(rounds)
}

// The corn brings Philippa into the Yard, from where she cuts a corner to get back to the rooster.
fn after_following_philippa(seed: Int) -> Game {
  var game = new_game(seed)
  _ = reply(edit game, "scatter corn")
  for _ in 0..7 { _ = reply(edit game, "follow philippa") }
  game
}

test "the notes learn Philippa's stops after she cuts a corner, but not the corner" {
  set_time_limit(120s)
  (seed, round) = each(
    (1, "Dairy, ?, Barn, Paddock, Henhouse, Garden, Shed, Pond"),
    (3, "Shed, ?, Barn, Henhouse, Paddock, Garden, Dairy, Orchard"),
  )
  var game = after_following_philippa(seed)
  expect reply(edit game, "notes").contains("Philippa {round} The rooster")
  expect reply(edit game, "examine philippa").ends_with("Round: {round}.")
  expect replies(edit game, ["again", "notes"])[1].contains("Philippa {round} The rooster")
}

test "following Philippa also fills in the table, and the rounds of whoever you pass" {
  set_time_limit(120s)
  var game = after_following_philippa(1)
  notes = reply(edit game, "notes")
  for part in [
    "9:05 Yard - Yard Yard Yard Barn Henhouse Yard 9:10 - - - - Barn Paddock Yard Barn 9:15",
    "9:35 - - - Pond Pond Dairy - - 9:40 - Dairy - Dairy Dairy Orchard Yard - Their rounds",
    "Maureen Henhouse, Paddock, Henhouse, Garden Augusta Dairy, ?, ?, ? Denise",
    "Denise Henhouse, ?, Henhouse, ? Prudence Shed, Pond, Dairy, ? Philippa",
    "The rooster Orchard, Barn, Paddock, Henhouse, Garden, Shed, Pond, Dairy The goat",
    "The goat Garden, Henhouse, Yard, ?, ?, Shed Dr Pell Barn, Yard",
  ] {
    expect notes.contains(part)
  }
}
