// Says a word by the pronunciation list if it can, and otherwise by the spelling rules.
import ./spelling
import ./stress { Sound, Stress }

const list_file: [u8] = embed "pronunciations.txt"
const listed: Map<Text, List<Sound>> = read_list(list_file.utf8_lossy())

fn read_entry(entry: Str) -> (Text, List<Sound>) {
  var word = "", found = List<Sound>()
  for byte in entry.bytes {
    if Stress.all.first_where(level => level.sign() == byte) is some(level) {
      found.push(Sound { start: word.size, stress: level })
    } else {
      if found.is_empty() { found.push(Sound { start: 0, stress: :weak }) }
      word.push_char(Char(byte))
    }
  }

  (word, found)
}

fn read_list(text: Str) -> Map<Text, List<Sound>> {
  var words = Map<Text, List<Sound>>()
  for line in text.lines() {
    if line.starts_with("#") { continue }
    for entry in line.words() {
      (word, found) = read_entry(entry)
      words[word] = found
    }
  }

  words
}

// A listed word keeps its stress when it has an ending. The spelling rules say whether the ending
// adds a syllable, as it does in "surprises" and doesn't in "surprised".
fn inflected(word: Str) -> List<Sound>? {
  for ending in "s es d ed ing ly ful less".words() {
    stem = word.strip_suffix(ending) else continue
    entry = if ending == "ing" and not listed.has(stem) { "{stem}e" } else { Text(stem) }

    // Small words take no endings: "thing" isn't "the", nor is "bed" "be".
    var found = listed.get(entry) else continue
    if not found.any(sound => sound.stress == :strong) { continue }

    spelled = spelling.sounds(word)
    if spelled.size > spelling.sounds(entry).size {
      start = spelled[spelled.size - 1].start
      if start <= found[found.size - 1].start { continue }
      found.push(Sound { start, stress: :weak })
    }

    return found
  }

  none
}

// Returns the word without a contraction that adds no syllable.
fn uncontracted(word: Str) -> Str {
  for ending in "'s 'd 'll 're 've 'm".words() {
    if word.strip_suffix(ending) is some(stem) { return stem }
  }

  word
}

// Takes a word that doesn't start with an apostrophe. One at its end may stand for a g, as in
// "lovin'", or close a quotation, as in "rain'".
fn unquoted_sounds(word: Str) -> List<Sound> {
  bare = word.trim_end_chars("'")
  if listed.get(bare) is some(found) { return found }
  lacks_g = bare.size < word.size and bare.ends_with("in") and not bare.ends_with("ain")
  plain = if lacks_g { "{bare}g" } else { Text(uncontracted(bare)) }
  listed.get(plain) else inflected(plain) else spelling.sounds(plain)
}

// Takes a word in lower-case ASCII, which may have apostrophes or be in single quotation marks.
pub fn sounds(word: Str) -> List<Sound> {
  rest = word.trim_start_chars("'")
  opening = word.size - rest.size
  if opening == 0 { return unquoted_sounds(word) }
  if listed.get("'{rest.trim_end_chars("'")}") is some(found) { return found }
  unquoted_sounds(rest).map(sound => Sound {
    ..sound,
    start: if sound.start == 0 { 0 } else { opening + sound.start },
  })
}
