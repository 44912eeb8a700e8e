import ./fixtures { drawn, sample_farm }
import ./grid { Square }
import ./morning { Action }

// The notebook of someone who has stood in the Yard for this many turns.
fn after_watching(turns: Int) -> (Notebook, List<Morning>) {
  var notebook = Notebook.new(), now = Morning.new(sample_farm()), history = List<Morning>()
  for _ in 0..=turns {
    notebook.observe(sample_farm(), now)
    history.push(now)
    _ = now.act(sample_farm(), :wait)
  }

  (notebook, history)
}

test "a round fills in as its stops are seen, and the corners stay unknown from the Yard" {
  expect after_watching(0).0.round(sample_farm(), :maureen) == "Yard, ?, ?, ?"
  expect after_watching(0).0.round(sample_farm(), :augusta) == "not seen yet"
  expect after_watching(12).0.round(sample_farm(), :maureen) == "Yard, Garden, ?, Paddock"
}

test "the table has a row for each turn, and a dash for whoever was out of sight" {
  (notebook, history) = after_watching(1)
  var page = Page.new()
  notebook.show(edit page, sample_farm(), history)
  expect page.lines[..3] == [
    "       Maureen  Augusta  Denise   Prudence Philippa Rooster  Goat     Dr Pell",
    " 9:00  Yard     -        -        Dairy    Pond     -        Paddock  -",
    " 9:05  Garden   Paddock  Garden   -        -        Garden   -        Pond",
  ]
}

test "a creature that has left its round isn't noted as being on it" {
  // Philippa comes into the Yard for the corn, and the Yard isn't on her round.
  var notebook = Notebook.new(), now = Morning.new(sample_farm())
  _ = now.act(sample_farm(), :scatter)
  notebook.observe(sample_farm(), now)
  expect now.yard.at(:philippa) == 4
  expect notebook.round(sample_farm(), :philippa) == "not seen yet"
}

test "Philippa's round has each place where she's seen behind the rooster, and none unseen" (
  seed: Int,
  actions: [Action],
) {
  farm = drawn(seed)
  var notebook = Notebook.new(), now = Morning.new(farm)
  var seen_in = Set<Square>(), seen_behind_in = Set<Square>()
  var rooster_came_from = now.yard.at(:philippa)
  for action in actions + List.filled(morning.eclipse_turn, Action.wait) {
    notebook.observe(farm, now)
    her = now.yard.at(:philippa)
    if now.sees(her) { seen_in.add(her) }
    if now.sees(her) and her == rooster_came_from { seen_behind_in.add(her) }

    written = notebook.round(farm, :philippa).replace("not seen yet", "?")
    if written == "?" { expect seen_behind_in.is_empty() }
    for stop, entry in written.split_text(", ") {
      square = farm.round(:philippa)[stop]
      if seen_behind_in.has(square) { expect entry == farm.place(square).title }
      if not seen_in.has(square) { expect entry == "?" }
    }

    him = now.yard.at(:rooster)
    now = now.then(farm, action) else continue
    if now.yard.at(:rooster) != him { rooster_came_from = him }
  }
}
