import ./fixtures { sample_farm }

// How the last of these actions is told.
fn told(actions: [Action]) -> Text {
  var now = Morning.new(sample_farm()), page = Page.new()
  for action in actions {
    before = now
    events = now.act(sample_farm(), action)
    page = Page.new()
    Scene { before, action, events, after: now }.tell(edit page, sample_farm(), is_brief: false)
  }

  page.lines.join(" ").trim()
}

test "a turn tells the deed, then who came and went, then what they did" {
  expect told([:strew(:north)])
    == "9:05. You walk north to the Pond, dropping corn (5 left). "
      + "Dr Pell wanders in from the Barn. Philippa eats the corn and looks round for the rooster."
}

test "a ladder that falls out of sight is only heard" {
  text = told([:walk(:east), :raise_ladder, :walk(:north), :walk(:west)])
  expect text.contains("the sound of a ladder") and not text.contains("goat")
}

test "a survey shows this place and its neighbors, and no more" {
  var page = Page.new()
  survey(edit page, sample_farm(), Morning.new(sample_farm()))
  expect page.lines == [
    "  Here, Yard:      Maureen",
    "  North, Pond:     Philippa",
    "  East, Garden:    the ladder (down)",
    "  South, Paddock:  the goat",
    "  West, Dairy:     Prudence",
    "",
  ]
}

test "creatures who go the same way share a sentence" {
  expect told([:walk(:east)]).contains("Maureen edges along with you.")
  expect told([:walk(:east)]).contains("Denise barrels in from the Shed.")
  expect told([:walk(:east), :walk(:south)])
    .contains("Maureen and the rooster come along with you.")
}
