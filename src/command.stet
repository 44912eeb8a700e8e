// Reads a typed line. A line is understood whole or not at all, so a slip never costs a turn.
import ./cast { Creature, Place }
import ./grid { Direction }
import ./sentence { Sentence }
import ./words { count, minute_of_day }

pub type Target = place(Place) | direction(Direction) | here
pub type Thing = creature(Creature) | place(Place) | ladder | corn | sky | yourself

// What the player wants done in the farmyard, which takes time.
pub type Order =
  | go(Target)
  | follow(Creature)
  | take_ladder
  | drop_ladder
  | raise_ladder
  | hold_ladder
  | move_ladder(Target)
  | scatter
  | scatter_at(Target)
  | lay_trail(Target)
  | persuade(Target)
  | wait(minutes: Size)
  | wait_until(minute_of_day: Size)
  | wait_for_eclipse

// A sentence that stops short, and gets a question back.
pub type Gap = where_to_go | where_ladder | where_trail | where_to_stand | whom_to_follow

// How much the player wants to be told about winning this morning.
pub type Question = chances | advice | plan

// What can be answered without changing anything.
pub type Query =
  | unfinished(Gap)
  | examine(Thing)
  | talk(Creature)
  | handle(Creature)
  | climb
  | look
  | map
  | notes
  | inventory
  | rules
  | help
  | solution
  | ask(Question)

pub type Command = order(Order) | query(Query) | hint | undo | again | new | quit

pub fn parse(line: Str) -> Command? {
  lower = line.lower_ascii()
  sentence = try Sentence.of(lower)
  if missing_place(sentence.main_words) is some(gap) { return :query(:unfinished(gap)) }

  // "Somewhere else" rules out one place and names no other, so the only answer is to ask where.
  if sentence.says_elsewhere { return none }
  if sentence.ladder == :foothold { return :query(:climb) }
  if parse_order(sentence) is some(order) { return :order(order) }
  match sentence.main_words {
    ["hint"] => :hint
    ["undo"] => :undo
    ["again"] => :again
    ["new"] | ["new", "game"] => :new
    ["quit"] => :quit
    else => :query(try parse_query(sentence.main_words))
  }
}

fn missing_place(main_words: [Str]) -> Gap? {
  match main_words {
    ["go"] => :where_to_go
    ["move" | "put", "ladder"] => :where_ladder
    ["trail" | "lay"] | ["scatter" | "lay" | "put", "trail"] => :where_trail
    ["ask" | "move" | "talk", "astronomer", "stand" | "go" | "move"] => :where_to_stand
    ["ask" | "move", "astronomer"] => :where_to_stand
    else => none
  }
}

// No sentence is an order of more than one kind.
fn parse_order(sentence: Sentence) -> Order? {
  order_to_wait(sentence)
    else order_for_ladder(sentence)
    else order_for_corn(sentence)
    else order_for_pell(sentence)
    else order_to_walk(sentence)
}

fn order_to_wait(sentence: Sentence) -> Order? {
  link = sentence.link
  match sentence.main_words {
    ["wait" | "watch"] => :wait(5)
    ["wait", "sky"] | ["wait", "until", "sky"] if link != :at => :wait_for_eclipse
    ["wait", "until", time] | ["wait", "until", time, "am"] => :wait_until(try minute_of_day(time))
    ["wait", number] | ["wait", number, "minutes"] if link is none => :wait(try count(number))
    ["wait", number, "turns"] if link is none => :wait(try Size.of((try count(number)) * 5))
    else => none
  }
}

fn order_for_ladder(sentence: Sentence) -> Order? {
  match sentence.main_words {
    ["hold" | "steady", "ladder"] => :hold_ladder  // in any role, as in HOLD ON TO THE LADDER
    _ if sentence.ladder != :object => none        // STAND BY THE LADDER mustn't move it.
    ["take", "ladder"] | ["take", "up", "ladder"] | ["take", "ladder", "up" | "here"] =>
      :take_ladder
    ["drop", "ladder"] | ["put" | "take", "down", "ladder"] | ["put" | "take", "ladder", "down"] =>
      :drop_ladder
    ["raise" | "stand", "ladder"] | ["put" | "stand", "up", "ladder"] => :raise_ladder
    ["put" | "stand", "ladder", "up"] => :raise_ladder
    ["take", "ladder", to] if sentence.link != :at => :move_ladder(try target(to))
    ["move" | "put" | "raise" | "stand", "ladder", to] => :move_ladder(try target(to))
    ["put", "up", "ladder", to] | ["put", "ladder", "up", to] => :move_ladder(try target(to))
    else => none
  }
}

fn order_for_corn(sentence: Sentence) -> Order? {
  match sentence.main_words {
    ["scatter"] | ["scatter" | "lay" | "drop" | "put", "corn"] => :scatter
    ["scatter" | "lay" | "drop" | "put", "corn", "here"] | ["put", "corn", "down"] => :scatter
    ["scatter" | "lay" | "drop" | "put", "corn", to] if sentence.link != :toward =>
      :scatter_at(try target(to))
    ["scatter" | "lay" | "drop" | "put", "corn" | "trail", to] | ["trail", to] =>
      :lay_trail(try target(to))
    else => none
  }
}

fn order_for_pell(sentence: Sentence) -> Order? {
  // Neither MOVE TO PELL IN THE BARN nor ASK PELL FOR THE BUCKET sends him anywhere.
  if sentence.pell != :object or sentence.asks_for is :thing | :thing_of_pells { return none }
  match sentence.main_words {
    ["ask" | "move", "astronomer", to] => :persuade(try target(to))
    ["ask" | "talk", "astronomer", "stand" | "go" | "move" | "wait", to] =>
      :persuade(try target(to))
    ["astronomer", "stand" | "go" | "move" | "wait", to] => :persuade(try target(to))
    else => none
  }
}

fn order_to_walk(sentence: Sentence) -> Order? {
  match sentence.main_words {
    ["follow" | "watch" | "go", who] if creature(who) is some(leader) => :follow(leader)
    ["move", to] if sentence.link is some(:toward | :into) or target(to) is some(:direction(_)) =>
      :go(try target(to))
    ["go", to] | [to] => :go(try target(to))
    else => none
  }
}

fn parse_query(main_words: [Str]) -> Query? {
  match main_words {
    ["follow"] => :unfinished(:whom_to_follow)
    ["look"] | ["time"] | ["look", "here"] => :look
    ["look", "map"] | ["map"] | ["perches"] => :map
    ["look", "notes"] | ["notes"] => :notes
    ["look", word] => :examine(try thing(word))
    ["talk" | "ask", word] | ["ask", word, "stand" | "go" | "move", ..] => :talk(try creature(word))
    ["take" | "move" | "put" | "raise", word, ..] => :handle(try creature(word))
    ["climb", ..] => :climb
    ["inventory"] => :inventory
    ["rules"] | ["help", "rules"] => :rules
    ["solution"] => :solution
    ["chances"] | ["can", "inventory", "win"] => :ask(:chances)  // "I" is short for INVENTORY.
    ["advice"] | ["what", "now"] => :ask(:advice)
    ["plan"] => :ask(:plan)
    ["help"] => :help
    else => none
  }
}

fn creature(word: Str) -> Creature? { Creature.from_name(word) }

fn target(word: Str) -> Target? {
  if word == "here" { return :here }
  if Direction.from_name(word) is some(direction) { return :direction(direction) }
  :place(try Place.from_name(word))
}

fn thing(word: Str) -> Thing? {
  if creature(word) is some(who) { return :creature(who) }
  match word {
    "ladder" => :ladder
    "corn" => :corn
    "sky" | "up" => :sky
    "me" => :yourself
    else => :place(try Place.from_name(word))
  }
}
