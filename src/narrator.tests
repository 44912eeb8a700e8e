import ./fixtures { drawn, sample_farm, text_of }
import ./game { farm_of, morning_of }
import ./player { new_game, reply }

// How the last of these actions is told.
fn told(actions: [Action]) -> Text {
  var now = Morning.new(sample_farm()), page = Page.new()
  for action in actions {
    before = now
    events = now.act(sample_farm(), action)
    page = Page.new()
    Scene { before, action, events, after: now }.tell(edit page, sample_farm(), is_brief: false)
  }

  page.lines.join(" ").trim()
}

test "a turn tells the deed, then who came and went, then what they did" {
  expect told([:strew(:north)])
    == "9:05. You walk north to the Pond, dropping corn (5 left). "
      + "Dr Pell wanders in from the Barn. Philippa eats the corn and looks round for the rooster."
}

test "a ladder that falls out of sight is only heard" {
  text = told([:walk(:east), :raise_ladder, :walk(:north), :walk(:west)])
  expect text.contains("the sound of a ladder") and not text.contains("goat")
}

test "a survey shows this place and its neighbors, and no more" {
  var page = Page.new()
  survey(edit page, sample_farm(), Morning.new(sample_farm()))
  expect page.lines == [
    "  Here, Yard:      Maureen",
    "  North, Pond:     Philippa",
    "  East, Garden:    the ladder (down)",
    "  South, Paddock:  the goat",
    "  West, Dairy:     Prudence",
    "",
  ]
}

test "creatures who go the same way share a sentence" {
  expect told([:walk(:east)]).contains("Maureen edges along with you.")
  expect told([:walk(:east)]).contains("Denise barrels in from the Shed.")
  expect told([:walk(:east), :walk(:south)])
    .contains("Maureen and the rooster come along with you.")
}

fn waited(turns: Int) -> Morning {
  var now = Morning.new(sample_farm())
  for _ in 0..turns { _ = now.act(sample_farm(), :wait) }
  now
}

fn surveyed(farm: Farm, now: Morning) -> Text {
  var page = Page.new()
  survey(edit page, farm, now)
  text_of(page)
}

// The creatures that a text names, other than in the set phrases that say nothing of where they
// are.
fn named_in(text: Str) -> List<Creature> {
  var rest = text.lower_ascii()
  for phrase in [
    "so has augusta",
    "round for the rooster",
    "the rooster's footprints",
    "pell's hat",
  ] {
    rest = rest.replace(phrase, "")
  }

  Creature.all.filter(who => rest.contains(who.title.lower_ascii()))
}

test "from eleven, the hens in sight show where they'd sleep, and the others don't" {
  expect not surveyed(sample_farm(), waited(23)).contains("has her eye")
  expect surveyed(sample_farm(), waited(24)).ends_with(
    "Prudence has her eye on the milk churn, Philippa on the rowing boat "
      + "and Maureen on the upturned bucket."
  )
}

test "a survey names exactly those who are in sight" (seed: Int, now: Morning) {
  expect named_in(surveyed(drawn(seed), now))
    == Creature.all.filter(who => grid.distance(now.you, now.yard.at(who)) <= 1)
}

test "a turn names nobody who was out of sight throughout" (seed: Int, actions: [Action]) {
  farm = drawn(seed)
  var now = Morning.new(farm)
  for action in actions + List.filled(30, Action.wait) {
    before = now
    events = now.act(farm, action) catch _ { continue }
    var page = Page.new()
    Scene { before, action, events, after: now }.tell(edit page, farm, is_brief: false)
    for who in named_in(page.lines.join(" ")) {
      expect before.sees(before.yard.at(who)) or now.sees(now.yard.at(who))
    }
  }
}

// How an event is told to someone in the Yard, from where the Pond (1) is in sight and the Barn (0)
// isn't.
fn reported(event: Event) -> Text {
  scene = Scene { before: waited(0), action: :wait, events: [event], after: waited(1) }
  var page = Page.new()
  scene.tell(edit page, sample_farm(), is_brief: true)
  page.lines.join(" ").trim().trim_prefix("9:05. ")
}

test reported {
  :ate(:denise, 4)               => "Denise inhales the corn."
  :ate(:denise, 1)               => "Denise inhales the corn in the Pond."
  :ate(:denise, 5)               => "Denise shoves Maureen aside and eats the corn in the Garden."
  :ate(:denise, 0)               => ""
  :ate(:goat, 0)                 => ""
  :felled_ladder(:goat, 1)       => "The goat leans on the ladder until it is lying down."
  :felled_ladder(:astronomer, 1) => "Dr Pell finds a ladder in his view, apologises to it, and takes it down."
  :felled_ladder(:goat, 0)       => "From out of sight comes the sound of a ladder ceasing to be up."
  :felled_ladder(:astronomer, 0) => "From out of sight comes the sound of a ladder ceasing to be up."
  :tried_ladder                  => "The goat tries the ladder, and fails. He makes a note of your face."
  :ate_chart(1)                  => "The goat eats one of Dr Pell's charts. Dr Pell packs up, to go back to his pacing."
  :ate_chart(0)                  => "Somewhere, an educated voice says, \"Give that back.\""
}

test "Prudence is only said to balk at the telescope if she does, and is seen to" (seed: Int) {
  farm = drawn(seed)
  var now = Morning.new(farm)
  post: Square = each(0..grid.square_count)
  while not now.is_over() {
    before = now
    action: Action = if now.refusal(:persuade(post)) is none { :persuade(post) } else { :wait }
    events = now.act(farm, action)
    said = Scene { before, action, events, after: now }.traffic(farm).join(" ")
    her = now.yard.at(:prudence)
    expect said.contains("thinks better of it")
      == (her == before.yard.at(:prudence) and now.sees(her))
  }
}

test "a place lists the corn, the ladder and the telescope exactly when they're there" (
  now: Morning,
) {
  text = contents(now, now.you)
  expect text.contains("some corn") == now.yard.corn[now.you]
  expect text.contains("the ladder (up)") == (now.yard.ladder == :standing(now.you))
  expect text.contains("the ladder (down)") == (now.yard.ladder == :lying(now.you))
  expect text.contains("telescope")
    == (now.yard.post == now.you and now.yard.at(:astronomer) == now.you)
}

test "a turn names the right places" {
  expect told([:wait]).contains("Maureen edges off to the Garden.")
  expect told([:walk(:east), :raise_ladder]).contains("You put the ladder up to the scarecrow.")
  expect told([:walk(:east), :take_ladder, :walk(:north)])
    .contains("You carry the ladder north to the Orchard.")
  expect told([:wait, :persuade(8)]).contains("You remark that the Shed ")
  expect excuse(sample_farm(), waited(0), :ladder_elsewhere)
    == "The ladder is in the Garden, and you aren't."
}

test "the opening gives this farm's ruler and ladder, and the numbers that the rules use" {
  var page = Page.new()
  opening(edit page, sample_farm(), seed: 7)
  text = page.lines.join(" ")
  expect text.contains("At present that is Augusta.") and text.contains("a ladder in the Garden.")
  expect text.contains("at {morning.clock(morning.eclipse_turn)} there will be a total eclipse")
  expect text.contains("six handfuls") and waited(0).handfuls == 6
  expect text.contains("can fly three feet") and cast.Hen.maureen.flaps == 3
}

// An event doesn't know where anyone will go next, so its words mustn't say.
test "the words for an event name no place but the one where it happened" {
  at: Square = each(0..grid.square_count)
  meals = Creature.all.filter(who => who != :astronomer).map(who => Event.ate(who, at))
  for event in meals + [
    :felled_ladder(:goat, at),
    :felled_ladder(:astronomer, at),
    :tried_ladder,
    :ate_chart(at),
  ] {
    expect Place.all
      .filter(place => reported(event).contains(place.title))
      .all(place => place == sample_farm().place(at))
  }
}

test "Dr Pell isn't said to set off for the Barn when he's in it" {
  set_time_limit(120s)
  var game = new_game(7)
  said = reply(edit game, "ask pell to stand in the barn")
  expect said.contains("The goat eats one of Dr Pell's charts.")
  expect morning_of(game).yard.at(:astronomer) == farm_of(game).square(:barn)
  expect not said.contains("toward the Barn")
}

test "the light thins on time, however the morning is spent" {
  // A long wait is told briefly, and a short one or a walk in full.
  lines: List<Str> = each(["wait until 11:30"], ["wait"], ["wait 20"], ["north", "south"])
  var game = new_game(), page = Page.new()
  for i in 0..30 { _ = game.answer(lines[i % lines.size], edit page) }
  paragraphs = page.lines.join("\n").split_text("\n\n").map(each => each.replace("\n", " "))
  for (time, change) in [
    ("10:10. ", "The light is a little thinner"),
    ("10:30. ", "An hour to go."),
    ("10:45. ", "It is getting cool."),
    ("11:00. ", "Half an hour to go."),
    ("11:10. ", "The bees knock off."),
    ("11:20. ", "Ten minutes."),
    ("11:25. ", "Five minutes."),
  ] {
    expect paragraphs.filter(each => each.contains(change)) is [told] and told.starts_with(time)
  }
}
