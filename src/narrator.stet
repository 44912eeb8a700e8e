// Tells the morning, as far as the player can see or hear it.
import ./cast { Creature, Place }
import ./farm { Farm }
import ./grid { Direction, Square }
import ./morning { Action, Morning, Refusal, Turn }
import ./page { Page, capitalized, in_words }
import ./roost { Berth }
import ./yard { Event }

// From eleven o'clock, the hens start looking for somewhere to sleep.
const uneasy_turn = 24

pub fn named(farm: Farm, square: Square) -> Text { "the {farm.place(square).title}" }

pub fn opening(edit page: Page, farm: Farm, seed: Int) {
  page.show(["A BRIEF NIGHT FOR HENS", "Farmyard {seed}"])
  page.say("""
    Among these hens, whoever wakes up highest is in charge. At present that is
    {farm.pecking_order[0].title}. Maureen has been last for three years, because at dusk everyone
    has time to shove her off things.
    """)
  page.say("""
    It is Tuesday, and at 11:30 there will be a total eclipse. Each hen will panic slightly and go
    to bed on whatever is nearest. Nobody will have time to shove anybody.
    """)
  page.say("""
    The highest thing on the farm is the weathervane on the Barn. Maureen can fly three feet. You
    have six handfuls of corn, and there is a ladder in {named(farm, farm.ladder)}. There is also a
    visiting astronomer, Dr Pell, and a goat.
    """)
  page.say("(Type HELP for commands, or RULES for how hens work.)")
}

// The place in full, and who's about.
pub fn look(edit page: Page, farm: Farm, now: Morning) {
  place = farm.place(now.you)
  page.say("{morning.clock(now.turn)}. The {place.title}. {scenery(place)}")
  survey(edit page, farm, now)
}

pub fn scenery(place: Place) -> Text {
  remark = match place {
    :yard => "Everything on the farm passes through here, and most of it leaves something."
    :pond => "The ducks left in the spring, citing the politics."
    :dairy => "Cool, clean and forbidden to hens, who are here most days."
    :paddock => "The goat is kept here, in the sense that his post is delivered here."
    :garden => "Once lettuces."
    :shed => "It smells of oil, and of jobs that will be done on Saturday."
    :henhouse => "The seat of government, and in need of mucking out."
    :orchard => "Windfalls, wasps and long grass with eggs in it."
    :barn => "Far above the door is an iron cockerel who has never had to listen to anyone."
  }

  "{remark} {capitalized(place.perch.title)} is {place.perch.feet.with_noun("foot", "feet")} up."
}

// What's here and next door.
pub fn survey(edit page: Page, farm: Farm, now: Morning) {
  var entries: List<(Text, Text)> = [("Here, {farm.place(now.you).title}:", contents(now, now.you))]
  for direction in Direction.all {
    square = grid.neighbor(now.you, direction) else continue
    label = "{capitalized(direction.name)}, {farm.place(square).title}:"
    entries.push((label, contents(now, square)))
  }

  page.list(entries)
  if now.turn >= uneasy_turn and not now.is_over() { sidelong_looks(edit page, farm, now) }
}

fn contents(now: Morning, square: Square) -> Text {
  proved require now.sees(square)

  var things: List<Text> = now.yard.creatures_at(square).map(who => "{who.title}")
  if now.yard.has_telescope_at(square) { things.push("the telescope") }
  if now.yard.ladder == :lying(square) { things.push("the ladder (down)") }
  if now.yard.ladder == :standing(square) { things.push("the ladder (up)") }
  if now.yard.corn[square] { things.push("some corn") }
  if things.is_empty() { "nobody" } else { in_words(things) }
}

fn sidelong_looks(edit page: Page, farm: Farm, now: Morning) {
  var looks = List<Text>()
  for berth in berths_in_sight(farm, now) {
    verb = if looks.is_empty() { " has her eye" } else { "" }
    looks.push("{berth.hen.title}{verb} on {berth.title()}")
  }

  if not looks.is_empty() { page.say("{in_words(looks)}.") }
}

// Where each hen that the player can see would sleep.
fn berths_in_sight(farm: Farm, now: Morning) -> List<Berth> {
  claim every berth in result {
    grid.distance(now.you, now.yard.at(berth.hen.creature())) <= 1
  }

  claim every berth in morning.berths(farm, now.yard) {
    if now.sees(now.yard.at(berth.hen.creature())) { result.has(berth) }
  }

  morning.berths(farm, now.yard).filter(berth => now.sees(now.yard.at(berth.hen.creature())))
}

// One turn as it was played.
pub data Scene { before: Morning, action: Action, events: List<Event>, after: Morning }

// In a long wait, only the turns in which something happens are told.
pub fn Scene.tell(self, edit page: Page, farm: Farm, is_brief: Bool) {
  var sentences = List<Text>()
  if @deed(farm) is some(deed) { sentences.push(deed) }
  if not is_brief { sentences.append(@traffic(farm)) }
  sentences.append(@events.filter_map(event => @report(farm, event)))
  if not is_brief and sentences.size <= 2 and @aside() is some(aside) { sentences.push(aside) }
  if light(@after.turn) is some(change) { sentences.push(change) }
  if sentences.is_empty() {
    if is_brief { return }
    sentences.push("You wait.")
  }

  page.say("{morning.clock(@after.turn)}. {sentences.join(" ")}")
}

fn Scene.deed(self, farm: Farm) -> Text? {
  here = named(farm, @after.you)
  verb = if @after.yard.ladder == :carried { "carry the ladder" } else { "walk" }
  match @action {
    :wait => none
    :walk(direction) => "You {verb} {direction.name} to {here}."
    :strew(direction) =>
      "You {verb} {direction.name} to {here}, dropping corn ({@after.handfuls} left)."
    :scatter => "You scatter a handful of corn ({@after.handfuls} left)."
    :take_ladder => "You pick up the ladder, at roughly the middle."
    :drop_ladder => "You lay the ladder down."
    :raise_ladder => "You put the ladder up to {farm.place(@after.you).perch.title}."
    :hold_ladder => "You hold the ladder steady."
    :persuade(square) => {
      "You remark that {named(farm, square)} {selling_point(farm.place(square))}. "
        + "Dr Pell says he was just thinking that he ought to stand there."
    }
  }
}

table selling_point(place: Place) -> Str {
  :yard     => "is handy for everything"
  :pond     => "would give him two of everything"
  :dairy    => "sometimes has cake in it"
  :paddock  => "is much admired for its horizon"
  :garden   => "has a man in it who has stood there for years without a complaint"
  :shed     => "is where a professional would go"
  :henhouse => "has a long tradition of looking up nervously"
  :orchard  => "did very well for Newton"
  :barn     => "was the right idea all along"
}

// Who comes to the player's place, and who leaves it. Those who go the same way share a sentence.
fn Scene.traffic(self, farm: Farm) -> List<Text> {
  var parties = Map<(Square, Square), List<Creature>>()
  for who in Creature.all {
    parties.get_or_insert((@before.yard.at(who), @after.yard.at(who)), []).push(who)
  }

  var sentences = List<Text>()
  for (from, to), party in parties {
    if from == to or (from != @after.you and to != @after.you) { continue }
    verb = if party is [only] { gait(only) } else if to == @after.you { "come" } else { "go" }
    course = if (from, to) == (@before.you, @after.you) {
      "along with you"
    } else if (to, from) == (@before.you, @after.you) {
      "past you, the other way"
    } else if to == @after.you {
      "in from {named(farm, from)}"
    } else {
      "off to {named(farm, to)}"
    }

    sentences.push("{capitalized(in_words(party.map(who => "{who.title}")))} {verb} {course}.")
  }

  if @after.sees(@after.yard.at(:prudence)) and @is_prudence_balked(farm) {
    sentences.push("Prudence gets as far as seeing the telescope, and thinks better of it.")
  }

  sentences
}

fn Scene.is_prudence_balked(self, farm: Farm) -> Bool {
  yard = @before.after(@action).yard
  yard.goal(farm, :prudence) != yard.at(:prudence)
    and @after.yard.at(:prudence) == yard.at(:prudence)
}

table gait(who: Creature) -> Str {
  :maureen    => "edges"
  :augusta    => "sweeps"
  :denise     => "barrels"
  :prudence   => "tiptoes"
  :philippa   => "flutters"
  :rooster    => "struts"
  :goat       => "ambles"
  :astronomer => "wanders"
}

// Returns none for what can't be seen or heard.
fn Scene.report(self, farm: Farm, event: Event) -> Text? {
  // A meal is told exactly when it's here or next door, and interference from anywhere.
  claim (result is none) == (event is :ate(_, at) and grid.distance(@after.you, at) > 1)

  match event {
    :ate(who, at) if @after.sees(at) => @meal(who, at, named(farm, at))
    :ate(_, _) => none
    :felled_ladder(:goat, at) if @after.sees(at) =>
      "The goat leans on the ladder until it is lying down."
    :felled_ladder(_, at) if @after.sees(at) =>
      "Dr Pell finds a ladder in his view, apologises to it, and takes it down."
    :felled_ladder(_, _) => "From out of sight comes the sound of a ladder ceasing to be up."
    :tried_ladder => "The goat tries the ladder, and fails. He makes a note of your face."
    :ate_chart(at) if @after.sees(at) =>
      "The goat eats one of Dr Pell's charts. Dr Pell packs up, to go back to his pacing."
    :ate_chart(_) => "Somewhere, an educated voice says, \"Give that back.\""
  }
}

// What's only heard doesn't give away who did it, or where.
pub proof fn sounds_give_nothing_away(
  scene: Scene,
  farm: Farm,
  who: Creature,
  other: Creature,
  at: Square,
  elsewhere: Square,
) {
  require not scene.after.sees(at) and not scene.after.sees(elsewhere)
  claim scene.report(farm, :felled_ladder(who, at))
    == scene.report(farm, :felled_ladder(other, elsewhere))
  claim scene.report(farm, :ate_chart(at)) == scene.report(farm, :ate_chart(elsewhere))
}

fn Scene.meal(self, who: Creature, at: Square, place: Str) -> Text {
  proved require @after.sees(at)

  corn = if at == @after.you { "the corn" } else { "the corn in {place}" }
  if who != :maureen and @after.yard.at(:maureen) == at {
    return "{capitalized(who.title)} shoves Maureen aside and eats {corn}."
  }

  match who {
    :maureen => "Maureen eats {corn}, after checking that it isn't anyone's."
    :augusta => "Augusta accepts {corn}."
    :denise => "Denise inhales {corn}."
    :prudence => "Prudence eats {corn}, expecting the worst."
    :philippa => "Philippa eats {corn} and looks round for the rooster."
    :rooster => "The rooster announces that he has invented {corn}, and eats it."
    :goat => "The goat eats {corn}, maintaining eye contact."
    :astronomer => panic("the astronomer doesn't eat corn")
  }
}

// A bit of business from someone at the player's place. It changes nothing.
fn Scene.aside(self) -> Str? {
  company = @after.yard.creatures_at(@after.you)
  if company.is_empty() or @after.is_over() { return none }
  who = company[@after.turn % company.size]

  // Most rounds bring a creature back every fourth turn, with the next of its lines.
  lines = business(who)
  lines[@after.turn / 4 % lines.size]
}

fn business(who: Creature) -> [Str; 4] {
  match who {
    :maureen => [
      "Maureen stands aside for a leaf.",
      "Maureen finds a worm, and waits to see who it belongs to.",
      "Maureen steps onto a flat stone, just to see, and steps off again.",
      "Maureen looks at you as if you might be about to need the space.",
    ]
    :augusta => [
      "Augusta inspects your boots and does not sign them off.",
      "Augusta pecks the air where a subordinate usually is.",
      "Augusta pauses, in case anyone is painting her.",
      "Augusta overrules a beetle.",
    ]
    :denise => [
      "Denise tries a pebble, in case.",
      "Denise has worked out which pocket it's in.",
      "Denise eats something that you had taken for part of the farm.",
      "Denise is between meals, narrowly.",
    ]
    :prudence => [
      "Prudence is startled by a feather, her own.",
      "Prudence has a bad feeling about today, as she did about Monday.",
      "Prudence notes the exits.",
      "Prudence gives the alarm call, quietly, for practice.",
    ]
    :philippa => [
      "Philippa stands in one of the rooster's footprints.",
      "Philippa thinks that he's very different once you get to know him.",
      "Philippa is sure that he looked round just then.",
      "Philippa happens to be going this way anyway.",
    ]
    :rooster => [
      "The rooster confirms that it is still Tuesday.",
      "The rooster finds the fence in order, and takes the credit.",
      "The rooster clears his throat, which he won't be needing until tomorrow.",
      "The rooster stands where the light suits him.",
    ]
    :goat => [
      "The goat is chewing. You check your pockets.",
      "The goat has no politics. He is just against things.",
      "The goat looks at you sideways, having no other way.",
      "The goat tastes your sleeve and keeps it in mind.",
    ]
    :astronomer => [
      "Dr Pell moves his tripod four inches and sighs.",
      "Dr Pell checks his watch against his other watch.",
      "Dr Pell begins to explain something. The narrator steps in.",
      "Dr Pell says good morning to a hen, and calls it a duck.",
    ]
  }
}

// The narrator keeps to the ground. The heavens have their sentence in the ending.
table light(turn: Turn) -> Str? {
  14   => "The light is a little thinner than it was, like the second pot of tea."
  18   => "An hour to go. The shadows have sharpened, and so has Augusta."
  21   => "It is getting cool. The washing has stopped drying."
  24   => "Half an hour to go. The farm is the colour of an old photograph of itself."
  26   => "The bees knock off. The hens have begun to look at things with tops."
  28   => "Ten minutes. The daisies are shutting."
  29   => "Five minutes. There is light enough to do one more thing."
  else => none
}

pub fn excuse(farm: Farm, now: Morning, refusal: Refusal) -> Text {
  match refusal {
    :too_late => "It is Wednesday, and the matter is settled. You can try AGAIN, or UNDO."
    :fence => "That way is the fence, and beyond it other people's problems."
    :no_corn if now.handfuls == 0 => "You are out of corn. Denise knew before you did."
    :no_corn => "That would take more corn than you have, which is {handfuls(now)}."
    :ladder_elsewhere => "The ladder is in {named(farm, now.ladder_square())}, and you aren't."
    :ladder_in_hand => "You have the ladder. It's why you keep hitting things."
    :ladder_already_down => "The ladder is as down as it gets."
    :ladder_already_up => "The ladder is up already. Enjoy it while it lasts."
    :ladder_not_up => "The ladder has to be raised first. Until then, it's in no danger."
    :out_of_earshot => "Dr Pell is out of earshot. You need to be with him, or next door."
    :out_of_sight => "You can only follow someone who is here or next door."
    :time_has_passed => "That has been and gone. It is {morning.clock(now.turn)}."
    :nothing_to_do => "That is already the case."
  }
}

pub fn handfuls(now: Morning) -> Text { now.handfuls.with_noun("handful", "handfuls") }
