// Text that's pasted from a web page or a word processor has spaces of many kinds.

// Returns the text with an ordinary space for each of them, so every character keeps its column.
pub fn plain(text: Str) -> Text {
  var found = ""
  for c in text.chars {
    found.push_char(if c.is_space() { ' ' } else { c })
  }

  found
}
