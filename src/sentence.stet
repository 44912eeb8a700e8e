// Reads a line's words once, from left to right, and keeps all that they say.
import ./words { Link, mention_of_pell, small_word, usual_form }

pub data Sentence {
  main_words: List<Str> = [],  // in their usual forms
  link: Link? = none,          // the first in the line
  says_elsewhere: Bool = false,
  ladder: Role? = none,  // where it's first mentioned
  pell: Role? = none,    // likewise
  asks_for: Wanted = :nothing,
}

// What the words from the verb up to a noun make of it.
pub type Role =
  | object    // STAND THE LADDER UP
  | landmark  // STAND BY THE LADDER, which is about where the player is
  | foothold  // GET ON THE LADDER

// What follows the last FOR.
pub type Wanted =
  | nothing
  | thing           // ASK PELL FOR THE BUCKET
  | pell            // ASK FOR PELL TO STAND IN THE BARN
  | thing_of_pells  // ASK FOR DR PELL'S BUCKET

// `line` is in lower case. Returns none if a mark divides it.
pub fn Sentence.of(line: Str) -> Sentence? {
  var sentence = Sentence {}, verb: Str? = none, previous: Str? = none, role = Role.object
  for word in try words.split(line) {
    small = small_word(word)
    if verb is none and small is none { verb = word }
    if verb is some(typed_verb) { role = role.after(typed_verb, word) }
    sentence.asks_for = sentence.asks_for.after(word)
    match small {
      none => sentence.add_main_word(usual_form(word, previous), role)
      some(:link(link)) => sentence.link = sentence.link else link
      some(:elsewhere) => sentence.says_elsewhere = true
      some(:particle | :filler) => {}
    }

    previous = word
  }

  sentence
}

fn Sentence.add_main_word(edit self, word: Str, role: Role) {
  from word

  if word == "ladder" { @ladder = @ladder else role }
  if word == "astronomer" { @pell = @pell else role }

  // "A trail of corn" is one thing, and so are "Dr Pell", "the pear tree" and "the perch here".
  if @main_words.last() is some(last) {
    if last == word and word is "astronomer" | "orchard" | "here" { return }
    if last == "trail" and word == "corn" { return }
    if last == "corn" and word == "trail" { _ = @main_words.pop() }
  }

  @main_words.push(word)
}

// The role of a noun that comes after one more word. The verb is as it was typed, since GET DOWN
// THE LADDER isn't TAKE DOWN THE LADDER.
fn Role.after(self, verb: Str, word: Str) -> Role {
  if self == :foothold { return self }
  match (verb, word) {
    ("get", "on" | "onto" | "up") => :foothold
    ("get", "down") | ("stay" | "come", _) => :landmark
    ("get" | "stand" | "move" | "lean" | "drop", "over" | "around") => :landmark

    // These say where the player is to be, except in the likes of TALK TO PELL.
    _ if word == "with" or small_word(word) is some(:link(_)) => if usual_form(verb) is "ask"
        | "talk" {
      self
    } else {
      :landmark
    }
    else => self
  }
}

fn Wanted.after(self, word: Str) -> Wanted {
  match (self, mention_of_pell(word)) {
    _ if word == "for" => :thing
    (:thing, some(:name)) => :pell
    (:thing | :pell, some(:possessive)) => :thing_of_pells
    else => self
  }
}
