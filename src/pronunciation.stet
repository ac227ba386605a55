// Says a word by the pronunciation list if it can, and otherwise by the spelling rules.
import ./spelling
import ./stress { Sound, Stress }

const list_file: [u8] = embed "pronunciations.txt"
const listed: Map<Text, List<Sound>> = read_list(list_file.utf8_lossy())

fn read_entry(entry: Str) -> (Text, List<Sound>) {
  var word = "", found = List<Sound>()
  for byte in entry.bytes {
    if Stress.all.first_where(level => level.sign() == byte) is some(level) {
      found.push(Sound { start: word.size, stress: level })
    } else {
      if found.is_empty() { found.push(Sound { start: 0, stress: :weak }) }
      word.push_char(Char(byte))
    }
  }

  (word, found)
}

fn read_list(text: Str) -> Map<Text, List<Sound>> {
  var words = Map<Text, List<Sound>>()
  for line in text.lines() {
    if line.starts_with("#") { continue }
    for entry in line.words() {
      (word, found) = read_entry(entry)
      words[word] = found
    }
  }

  words
}

// A listed word keeps its stress when it has an ending. The spelling rules say whether the ending
// adds a syllable, as it does in "surprises" and doesn't in "surprised".
fn inflected(word: Str) -> List<Sound>? {
  for ending in "s es d ed ing ly ful less".words() {
    stem = word.strip_suffix(ending) else continue
    entry = if ending == "ing" and not listed.has(stem) { "{stem}e" } else { Text(stem) }

    // Small words take no endings: "thing" isn't "the", nor is "bed" "be".
    var found = listed.get(entry) else continue
    if not found.any(sound => sound.stress == :strong) { continue }

    spelled = spelling.sounds(word)
    if spelled.size > spelling.sounds(entry).size {
      start = spelled[spelled.size - 1].start
      if start <= found[found.size - 1].start { continue }
      found.push(Sound { start, stress: :weak })
    }

    return found
  }

  none
}

// Returns the word without an apostrophe or a contraction that adds no syllable.
fn uncontracted(word: Str) -> Text {
  if word.strip_suffix("in'") is some(stem) { return "{stem}ing" }
  for ending in "'s 'd 'll 're 've 'm '".words() {
    if word.strip_suffix(ending) is some(stem) and not stem.is_empty() { return stem }
  }

  word
}

// Takes a word in lower-case ASCII, which may have apostrophes.
pub fn sounds(word: Str) -> List<Sound> {
  if listed.get(word) is some(found) { return found }
  plain = uncontracted(word)
  listed.get(plain) else inflected(plain) else spelling.sounds(plain)
}
