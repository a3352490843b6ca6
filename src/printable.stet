// Cleans text from outside, so that it can't pass for part of a sheet or steer a terminal.
import printf
import unicode
import ./pieces

const max_width = 160

// Returns the whole text on one line, with its control characters replaced.
pub fn one_line(text: Str) -> Text {
  claim every byte in result.bytes { byte >= ' ' and byte != 127 }

  printf.replace_control_chars(text.replace("\r\n", " ").replace("\n", " "))
}

// The same, and shortened if it's long.
pub fn short_line(text: Str) -> Text {
  claim every byte in result.bytes { byte >= ' ' and byte != 127 }

  unicode.truncate(one_line(text), max_width, "…")
}

// Joins the items with commas. Each is shortened by itself, since the last may be the one that a
// point rests on.
pub fn short_list(items: [Text]) -> Text {
  claim every item in items { result.contains(short_line(item)) }

  texts = items.map(item => short_line(item))
  proof pieces.join_has_each(texts, ", ")
  texts.join(", ")
}
