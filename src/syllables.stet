// Finds the syllables of a line of lyrics. A column counts the line's characters, without chords.
import unicode
import ./pronunciation
import ./spelling
import ./stress { Sound, Stress }

pub data Syllable {
  start: Size,  // the column of its first character
  vowel: Size,  // the column of its first vowel, or of its first letter if it has none
  end: Size,    // the column after its last character
  stress: Stress,
  word: u64,    // a hash of the word that it's in, without its case, accents or quotation marks
  index: Size,  // how many of the word's syllables come before it
}

type Accent = plain | acute | grave | diaeresis

// A letter or an apostrophe, with any accents that follow it.
data Letter { ascii: u8, start: Size, end: Size, accent: Accent = :plain, has_mark: Bool = false }

pub fn is_stress_mark(c: Char) -> Bool { c is '^' | 'ˈ' }
fn is_apostrophe(c: Char) -> Bool { c is '\'' | '’' | '‘' | 'ʼ' | '´' | '`' }
pub fn is_combining(c: Char) -> Bool { unicode.category(c).label.starts_with("M") }

fn is_spoken(c: Char) -> Bool {
  not is_stress_mark(c)
    and not is_apostrophe(c)
    and (unicode.is_letter(c) or c.is_digit() or c == '×')
}

fn is_in_word(c: Char) -> Bool {
  is_spoken(c) or is_stress_mark(c) or is_apostrophe(c) or is_combining(c)
}

// The spelling rules take any letter that isn't English for a consonant.
fn to_ascii(c: Char) -> u8 {
  if is_apostrophe(c) { return '\'' }
  if c == '×' { return 'x' }
  if c.is_space() { return ' ' }
  first = unicode.nfd("{c}")[0]
  if first < 0x80 { first.lower_ascii() } else { '?' }
}

fn accent_of(c: Char) -> Accent {
  match unicode.nfd("{c}").char_list().last() {
    some('\u{301}') => :acute
    some('\u{300}') => :grave
    some('\u{308}') => :diaeresis
    else => :plain
  }
}

fn letters_between(line: [Char], start: Size, end: Size) -> List<Letter> {
  var letters = List<Letter>(), mark: Size? = none
  for column in start..end {
    c = line[column]
    if is_stress_mark(c) {
      mark = mark else column
    } else if not is_combining(c) {
      letters.push(Letter {
        ascii: to_ascii(c),
        start: mark else column,
        end: column + 1,
        accent: accent_of(c),
        has_mark: mark is not none,
      })

      mark = none
    } else if mark is none and not letters.is_empty() {
      edit letter = letters[letters.size - 1]
      letter.end = column + 1
      letter.accent = accent_of(c)
    }
  }

  letters
}

fn spell(letters: [Letter]) -> Text { letters.map(letter => "{Char(letter.ascii)}").join("") }

fn first_vowel(word: Str, start: Size, end: Size) -> Size? {
  for at in start..end {
    if spelling.is_vowel(word, at) { return at }
  }

  none
}

fn sound_at(sounds: [Sound], letter: Size) -> Size {
  sounds.find_last_where(sound => sound.start <= letter) else panic("a word starts with a syllable")
}

// An accent makes a silent vowel sound, as in "learnèd", and a diaeresis parts two, as in "naïve".
fn sound_accents(edit sounds: List<Sound>, word: Str, letters: [Letter]) {
  for at, letter in letters {
    if letter.accent == :plain or not spelling.is_vowel(word, at) { continue }
    index = sound_at(sounds, at)
    if first_vowel(word, sounds[index].start, at) is none { continue }
    if letter.accent == :diaeresis or not spelling.is_vowel(word, at - 1) {
      sounds.insert(index + 1, Sound { start: at, stress: :weak })
    }
  }
}

// A mark stresses the next vowel, and overrules whatever else the word would have stressed.
fn apply_marks(edit sounds: List<Sound>, word: Str, letters: [Letter]) {
  for at, letter in letters {
    if not letter.has_mark and letter.accent != :acute { continue }
    for edit sound in sounds {
      if sound.stress == :strong { sound.stress = :weak }
    }

    index = sound_at(sounds, first_vowel(word, at, word.size) else at)
    sounds[index].stress = :marked
  }
}

// Hyphens always part syllables. If they only spell out a word's own, as in a hymnal's
// "a-maz-ing", the stress is that of the whole word.
fn hyphenated_sounds(word: Str, parts: [List<Letter>]) -> List<Sound> {
  var sounds = List<Sound>(), done = 0
  for part in parts {
    for sound in pronunciation.sounds(word[done..done + part.size]) {
      sounds.push(Sound { ..sound, start: done + sound.start })
    }

    done += part.size
  }

  if parts.size > 1 and sounds.size == parts.size {
    whole = pronunciation.sounds(word)
    if whole.size == sounds.size {
      for at, sound in whole { sounds[at].stress = sound.stress }
    }
  }

  sounds
}

// This is FNV-1a. A copy of the word in each of its syllables could take gigabytes.
fn fingerprint(word: Str) -> u64 {
  var hash: u64 = 0xcbf29ce484222325
  for byte in word.bytes { hash = (hash ^ u64(byte)) *% 0x100000001b3 }
  hash
}

fn word_syllables(parts: [List<Letter>]) -> List<Syllable> {
  letters = parts.flat_map(part => part)
  word = spell(letters)
  var sounds = hyphenated_sounds(word, parts)
  sound_accents(edit sounds, word, letters)
  apply_marks(edit sounds, word, letters)
  hash = fingerprint(word.trim_chars("'"))
  List.filled_by(sounds.size, index => {
    start = sounds[index].start
    end = sounds.get(index + 1)?.start else word.size
    Syllable {
      start: letters[start].start,
      vowel: letters[first_vowel(word, start, end) else start].end - 1,
      end: letters[end - 1].end,
      stress: sounds[index].stress,
      word: hash,
      index,
    }
  })
}

// Says whether this is an instruction such as x2 or 3x.
pub fn is_repeat_count(word: Str) -> Bool {
  (word.strip_prefix("x") else word.strip_suffix("x")) is some(count) and count.to_u64() is not none
}

table is_instruction_word(word: Str) -> Bool {
  "repeat" or "twice" or "x" or "chorus" or "refrain" => true
  else => false
}

// Returns the line without an instruction at its end, such as "(repeat)" or "(2 times)".
fn without_instruction(line: [Char]) -> [Char] {
  if line.last() != ')' { return line }
  open = line.find_last_where(c => c == '(') else return line
  inside = line[open + 1..line.size - 1].map(c => "{Char(to_ascii(c))}").join("")
  is_instruction = inside.trim_suffix(" times")
    .words()
    .all(word => is_instruction_word(word) or is_repeat_count(word) or word.to_u64() is not none)
  if is_instruction { line[..open] } else { line }
}

// Returns the syllables from column `from` on.
pub fn of_line(written: [Char], from: Size = 0) -> List<Syllable> {
  line = without_instruction(written)
  var found = List<Syllable>(), parts = List<List<Letter>>(), start = from
  while start < line.size {
    end = start + (line[start..].find_where(c => not is_in_word(c)) else line.size - start)
    if line[start..end].any(is_spoken) {
      letters = letters_between(line, start, end)
      if not is_repeat_count(spell(letters)) { parts.push(letters) }
    }

    is_hyphenated = end > start and end + 1 < line.size and line[end] == '-'
    if not is_hyphenated and not parts.is_empty() {
      found.append(word_syllables(parts))
      parts.clear()
    }

    start = end + 1
  }

  found
}
