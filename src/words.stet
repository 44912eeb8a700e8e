// Splits a line into words, and says what each one means by itself. It's all in lower case.

// A separator ends a word. A mark doesn't, since it may be inside one, as in PELL'S or 11.15.
const separators = ascii_set_where(c => c.is_space() or c == ',')
const marks = ascii_set(".!?\"'")
const spacing = ascii_set_where(c => separators.has(c) or marks.has(c))

// The line's words, or none if a mark divides it, so that it may be two commands.
pub fn split(line: Str) -> List<Str>? {
  var found = List<Str>(), word_start = 0, gap_start = 0, before = line[..0]
  while gap_start < line.size {
    gap_end = line.bytes.skip(gap_start, spacing)
    rest = line[gap_end..]
    after = rest[..(rest.bytes.find_in(spacing) else rest.size)]
    if divides(before, line[gap_start..gap_end], after) { return none }
    for at in gap_start..gap_end {
      if not separators.has(line[at]) { continue }
      if word_start < at { found.push(without_marks(line[word_start..at])) }
      word_start = at + 1
    }

    before = after
    gap_start = gap_end + after.size
  }

  if word_start < line.size { found.push(without_marks(line[word_start..])) }
  found
}

// `gap` is a run of spacing, between the letters or digits of `before` and `after`.
fn divides(before: Str, gap: Str, after: Str) -> Bool {
  if before.is_empty() or after.is_empty() { return false }

  // An abbreviation and a time have points of their own.
  if before == "dr" { return false }
  if gap == "." and minute_of_day("{before}.{after}") is not none { return false }
  if gap.has('.') or gap.has('!') or gap.has('?') { return true }
  gap.has(',') and mention_of_pell(before) != :name and before != "please" and after != "please"
}

// A question mark by itself is short for HELP. Other marks by themselves leave an empty word.
fn without_marks(word: Str) -> Str {
  if word == "?" { word } else { word.trim_chars(marks) }
}

// Any of these stands for Dr Pell, as in EXAMINE THE HAT. But he only answers to a name, so only a
// name can take a comma, or be asked for. A possessive shows that something of his is meant, even
// after a name, as in DR PELL'S BUCKET.
pub type Mention = name | possessive | belonging

pub table mention_of_pell(word: Str) -> Mention? {
  "dr" or "doctor" or "pell" or "astronomer" => :name
  "pell's"                                   => :possessive
  "hat" or "telescope"                       => :belonging
  else                                       => none
}

// A preposition that says where. It tells TAKE THE LADDER TO THE BARN from TAKE THE LADDER IN THE
// BARN, whose other words are the same.
pub type Link = toward | into | at

// A particle only matters beside certain verbs or nouns, and a filler adds nothing.
pub type SmallWord = link(Link) | particle | elsewhere | filler

// Any other word is a main word, even if the game doesn't know it.
pub table small_word(word: Str) -> SmallWord? {
  "to" or "toward" or "towards"              => :link(:toward)
  "into" or "onto"                           => :link(:into)
  "in" or "at" or "on" or "by" or "against"  => :link(:at)
  "for" or "with" or "over" or "around"      => :particle
  "else" or "elsewhere"                      => :elsewhere
  "the" or "a" or "an" or "some" or "my" or "of" => :filler
  "please" or "handful" or "somewhere" or "" => :filler
  "top" or "milk" or "rowing" or "upturned" or "cab" => :filler
  else                                       => none
}

// The form of a main word that commands are matched by.
pub fn usual_form(word: Str, previous: Str? = none) -> Str {
  match word {
    "n" => "north"
    "e" => "east"
    "s" => "south"
    "w" => "west"
    "walk" | "run" | "enter" | "visit" => "go"
    "l" | "x" | "examine" | "inspect" | "read" => "look"
    "get" | "grab" | "pick" | "lift" | "catch" => "take"
    "carry" | "drag" | "bring" | "push" | "shove" | "shoo" | "kick" | "pet" => "move"
    "set" | "place" => "put"
    "lower" => "drop"
    "lean" | "prop" | "erect" => "raise"
    "sprinkle" | "throw" | "spread" => "scatter"
    "make" => "lay"
    "persuade" | "send" | "convince" | "tell" => "ask"
    "speak" | "greet" => "talk"
    "come" | "stay" => "stand"
    "z" => "wait"
    "till" => "until"
    "minute" | "min" | "mins" => "minutes"
    "turn" => "turns"
    "grain" => "corn"
    "cockerel" => "rooster"
    "sun" | "moon" | "eclipse" | "heavens" => "sky"
    "myself" | "self" => "me"
    "bucket" => "yard"
    "boat" => "pond"
    "churn" => "dairy"
    "gatepost" => "paddock"
    "scarecrow" => "garden"
    "tractor" | "tractor's" => "shed"
    "coop" => "henhouse"
    "perch" if previous == "top" => "henhouse"  // Every place has a perch, but only one has that.
    "perch" => "here"
    "pear" | "tree" => "orchard"
    "weathervane" | "vane" => "barn"
    "m" => "map"
    "notebook" => "notes"
    "i" | "inv" => "inventory"
    "?" | "commands" => "help"
    "restart" => "again"
    "q" | "exit" => "quit"
    _ if mention_of_pell(word) is not none => "astronomer"
    else => word
  }
}

pub fn count(word: Str) -> Size? { Size.of(try word.parse_digits(10)) }

// Reads 11, 11:05 or 11.05.
pub fn minute_of_day(word: Str) -> Size? {
  (hours, minutes) = word.cut(if word.has(':') { ':' } else { '.' })
  if minutes is some(digits) and digits.size != 2 { return none }
  hour = try count(hours)
  minute = try count(minutes else "0")
  if hour < 24 and minute < 60 { hour * 60 + minute } else { none }
}
