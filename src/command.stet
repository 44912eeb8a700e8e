// Reads a typed line. A line is understood whole or not at all, so a slip never costs a turn.
import ./cast { Creature, Place }
import ./grid { Direction }
import ./words { count, mention_of_pell, minute_of_day, usual_form }

pub type Target = place(Place) | way(Direction) | here
pub type Thing = creature(Creature) | place(Place) | ladder | corn | sky | yourself

// What the player wants done in the farmyard, which takes time.
pub type Order =
  | go(Target)
  | follow(Creature)
  | take_ladder
  | drop_ladder
  | raise_ladder
  | hold_ladder
  | move_ladder(Target)
  | scatter
  | scatter_at(Target)
  | lay_trail(Target)
  | persuade(Target)
  | wait(minutes: Size)
  | wait_until(minute_of_day: Size)
  | wait_for_eclipse

// A sentence that stops short, and gets a question back.
pub type Gap = where_to_go | where_ladder | where_trail | where_to_stand | whom_to_follow

// How much the player wants to be told about winning this morning.
pub type Question = chances | advice | plan

// What can be answered without changing anything.
pub type Query =
  | unfinished(Gap)
  | examine(Thing)
  | talk(Creature)
  | handle(Creature)
  | climb
  | look
  | map
  | notes
  | inventory
  | rules
  | help
  | solution
  | ask(Question)

pub type Command = order(Order) | query(Query) | hint | undo | again | new | quit

// A line's first preposition. It tells TAKE THE LADDER TO THE BARN from TAKE THE LADDER IN THE
// BARN, whose other words are the same.
type Link = bare | toward | into | at

pub fn parse(line: Str) -> Command? {
  lower = line.lower_ascii()
  typed = (try words.split(lower)).map(word => "{word}")
  command = try parse_words(typed)

  // "Somewhere else" rules out one place and names no other, so the only answer is to ask where.
  asks_where = command is :query(:unfinished(gap)) and gap != :whom_to_follow
  if typed.any(word => word is "else" | "elsewhere") and not asks_where { return none }
  command
}

fn parse_words(typed: [Text]) -> Command? {
  link = typed.filter_map(word => preposition(word)).first() else :bare
  owned = telling_words(typed)
  said = owned.map(word => word[..])
  if is_climbing(lead_up(typed, "ladder")) { return :query(:climb) }
  if parse_order(said, link) is some(order) and is_meant(order, typed) { return :order(order) }
  match said {
    ["hint"] => :hint
    ["undo"] => :undo
    ["again"] => :again
    ["new"] | ["new", "game"] => :new
    ["quit"] => :quit
    else => :query(try parse_query(said))
  }
}

fn parse_query(said: [Str]) -> Query? {
  match said {
    ["go"] => :unfinished(:where_to_go)
    ["move" | "put", "ladder"] => :unfinished(:where_ladder)
    ["trail" | "lay"] | ["scatter" | "lay" | "put", "trail"] => :unfinished(:where_trail)
    ["follow"] => :unfinished(:whom_to_follow)
    ["ask" | "move" | "talk", "astronomer", "stand" | "go" | "move"] => :unfinished(:where_to_stand)
    ["ask" | "move", "astronomer"] => :unfinished(:where_to_stand)
    ["look"] | ["time"] | ["look", "here"] => :look
    ["look", "map"] | ["map"] | ["perches"] => :map
    ["look", "notes"] | ["notes"] => :notes
    ["look", word] => :examine(try thing(word))
    ["talk" | "ask", word] | ["ask", word, "stand" | "go" | "move", ..] => :talk(try creature(word))
    ["take" | "move" | "put" | "raise", word, ..] => :handle(try creature(word))
    ["climb", ..] => :climb
    ["inventory"] => :inventory
    ["rules"] | ["help", "rules"] => :rules
    ["solution"] => :solution
    ["chances"] | ["can", "inventory", "win"] => :ask(:chances)  // "I" is short for INVENTORY.
    ["advice"] | ["what", "now"] => :ask(:advice)
    ["plan"] => :ask(:plan)
    ["help"] => :help
    else => none
  }
}

fn parse_order(said: [Str], link: Link) -> Order? {
  match said {
    ["wait" | "watch"] => :wait(5)
    ["wait", "sky"] | ["wait", "until", "sky"] if link != :at => :wait_for_eclipse
    ["wait", "until", time] | ["wait", "until", time, "am"] => :wait_until(try minute_of_day(time))
    ["wait", number] | ["wait", number, "minutes"] if link == :bare => :wait(try count(number))
    ["wait", number, "turns"] if link == :bare => :wait(try Size.of((try count(number)) * 5))
    ["take", "ladder"] | ["take", "up", "ladder"] | ["take", "ladder", "up" | "here"] =>
      :take_ladder
    ["drop", "ladder"] | ["put" | "take", "down", "ladder"] | ["put" | "take", "ladder", "down"] =>
      :drop_ladder
    ["raise" | "stand", "ladder"] | ["put" | "stand", "up", "ladder"] => :raise_ladder
    ["put" | "stand", "ladder", "up"] => :raise_ladder
    ["hold" | "steady", "ladder"] => :hold_ladder
    ["take", "ladder", to] if link != :at => :move_ladder(try target(to))
    ["move" | "put" | "raise" | "stand", "ladder", to] => :move_ladder(try target(to))
    ["put", "up", "ladder", to] | ["put", "ladder", "up", to] => :move_ladder(try target(to))
    ["scatter"] | ["scatter" | "lay" | "drop" | "put", "corn"] => :scatter
    ["scatter" | "lay" | "drop" | "put", "corn", "here"] | ["put", "corn", "down"] => :scatter
    ["scatter" | "lay" | "drop" | "put", "corn", to] if link != :toward =>
      :scatter_at(try target(to))
    ["scatter" | "lay" | "drop" | "put", "corn" | "trail", to] | ["trail", to] =>
      :lay_trail(try target(to))
    ["ask" | "move", "astronomer", to] if target(to) is some(post) => :persuade(post)
    ["ask" | "talk", "astronomer", "stand" | "go" | "move" | "wait", to] =>
      :persuade(try target(to))
    ["astronomer", "stand" | "go" | "move" | "wait", to] => :persuade(try target(to))
    ["follow" | "watch" | "go", who] if creature(who) is some(leader) => :follow(leader)
    ["move", to] if link is :toward | :into or target(to) is some(:way(_)) => :go(try target(to))
    ["go", to] | [to] => :go(try target(to))
    else => none
  }
}

// An order is matched without the line's small words, which may show that it says something else.
fn is_meant(order: Order, typed: [Text]) -> Bool {
  match order {
    :take_ladder | :drop_ladder | :raise_ladder | :move_ladder(_) =>
      not is_about_player(lead_up(typed, "ladder"))
    :persuade(_) => not is_about_player(lead_up(typed, "astronomer")) and not asks_for_thing(typed)
    else => true
  }
}

// The words from the verb up to the noun, such as STAND BY THE. It's empty if there's no such noun.
fn lead_up(typed: [Text], noun: Str) -> [Text] {
  head = typed[..(typed.find_where(word => usual_form(word) == noun) else 0)]
  head[(head.find_where(word => not is_small(word)) else head.size)..]
}

fn is_climbing(lead: [Text]) -> Bool {
  lead.first() == "get" and lead.any(word => word is "on" | "onto" | "up")
}

fn is_about_player(lead: [Text]) -> Bool {
  verb = lead.first() else return false
  verb is "stay" | "come" or lead.any(word => places_player(verb, word))
}

// Whether the word says where the player is to be, as in GET DOWN THE LADDER, and isn't just part
// of the verb, as in TAKE DOWN THE LADDER or TALK TO PELL.
fn places_player(verb: Str, word: Str) -> Bool {
  if usual_form(verb) is "ask" | "talk" { return false }
  match word {
    "up" | "down" => verb == "get"
    "over" | "around" => verb is "get" | "stand" | "move" | "lean" | "drop"
    else => word == "with" or preposition(word) is not none
  }
}

// Only Dr Pell himself can be asked for, as in ASK FOR PELL TO STAND IN THE BARN.
fn asks_for_thing(typed: [Text]) -> Bool {
  at = typed.find_last_where(word => word == "for") else return false
  mentions = typed[at..].filter_map(word => mention_of_pell(word))
  mentions.has(:possessive) or not mentions.has(:name)
}

// Each word in its usual form, without the prepositions and the words that add nothing.
fn telling_words(typed: [Text]) -> List<Text> {
  var found = List<Text>()
  for i, form in typed {
    // Every place has a perch, but only the Henhouse has the top perch.
    word = if form == "perch" and i > 0 and typed[i - 1] == "top" {
      "henhouse"
    } else {
      usual_form(form)
    }

    if is_small(word) { continue }

    // "A trail of corn" is one thing, and so are "Dr Pell", "the pear tree" and "the perch here".
    if found.last() is some(last) {
      if last == word and word is "astronomer" | "orchard" | "here" { continue }
      if last == "trail" and word == "corn" { continue }
      if last == "corn" and word == "trail" { _ = found.pop() }
    }

    found.push(word)
  }

  found
}

fn is_small(word: Str) -> Bool {
  word.is_empty() or is_filler(word) or preposition(word) is not none
}

table preposition(word: Str) -> Link? {
  "to" or "toward" or "towards"             => :toward
  "into" or "onto"                          => :into
  "in" or "at" or "on" or "by" or "against" => :at
  else                                      => none
}

table is_filler(word: Str) -> Bool {
  "the" or "a" or "an" or "some" or "my" or "please" or "of" or "handful" or "around" => true
  "for" or "over" or "with" or "somewhere" or "else" or "elsewhere" => true
  "top" or "milk" or "rowing" or "upturned" or "cab" => true
  else => false
}

fn creature(word: Str) -> Creature? { Creature.from_name(word) }

fn target(word: Str) -> Target? {
  if word == "here" { return :here }
  if Direction.from_name(word) is some(way) { return :way(way) }
  :place(try Place.from_name(word))
}

fn thing(word: Str) -> Thing? {
  if creature(word) is some(who) { return :creature(who) }
  match word {
    "ladder" => :ladder
    "corn" => :corn
    "sky" | "up" => :sky
    "me" => :yourself
    else => :place(try Place.from_name(word))
  }
}
