// Short lists of words, which are written with a space between them.

pub fn word_list(words: Str) -> List<Text> { words.words().map(word => Text(word)) }

// Returns the text without the first of the prefixes that it starts with.
pub fn strip_any(text: Str, prefixes: [Text]) -> Str? {
  prefix = try prefixes.first_where(prefix => text.starts_with(prefix))
  text[prefix.size..]
}
