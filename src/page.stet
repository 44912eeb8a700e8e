// A reply that's being written, as whole lines that fit an 80-column terminal.
import unicode/wrapping

const width = 76.0

pub type Page { pub readonly lines: List<Text> = [] }

pub fn Page.new() -> Page { Page {} }

// Adds a paragraph, whose own line breaks don't count, and the blank line after it.
pub fn Page.say(edit self, paragraph: Str) {
  @lines.append(wrapped(paragraph, width))
  @lines.push("")
}

// Adds lines that are laid out already, and a blank line after them.
pub fn Page.show(edit self, rows: [Text]) {
  for row in rows { @lines.push(row.trim_end()) }
  @lines.push("")
}

// Adds labels with their texts lined up beside them.
pub fn Page.list(edit self, entries: [(Text, Text)]) {
  indent = 4 + (entries.map(((label, _)) => label.size).max() else 0)
  var rows = List<Text>()
  for (label, text) in entries {
    for i, line in wrapped(text, width - F64(indent)) {
      margin = if i == 0 { "  {label}" } else { "" }
      rows.push("{margin.pad_end(indent)}{line}")
    }
  }

  @show(rows)
}

fn wrapped(text: Str, columns: F64) -> List<Text> {
  wrapping.at_spaces(text.replace("\n", " "), columns, word => F64(word.char_count()))
}

pub fn capitalized(text: Str) -> Text {
  first = text.first_bytes(1)
  "{first.upper_ascii()}{text[first.size..]}"
}

// "a", "a and b", or "a, b and c".
pub fn in_words(items: [Text]) -> Text {
  if items.size <= 1 { return items.join("") }
  "{items[..items.size - 1].join(", ")} and {items[items.size - 1]}"
}

expect capitalized("the goat") == "The goat" and capitalized("") == ""
expect in_words(["a"]) == "a" and in_words(["a", "b", "c"]) == "a, b and c"

test "a list lines up its texts, and wraps them" {
  var page = Page.new()
  page.list([("a", "one"), ("long", "word ".repeat(14))])
  expect page.lines == ["  a     one", "  long  {"word ".repeat(13).trim()}", "        word", ""]
}
