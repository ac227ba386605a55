// Tells a chord from anything else that people put in brackets, such as [Chorus] or [x2].
import ./labels
import ./spaces
import ./word_lists { strip_any, word_list }

// In each list, a spelling comes before any shorter one that it starts with.
const roots: List<Text> = word_list("Sol Do Re Ré Mi Fa La Si A B C D E F G H a b c d e f g h")

const degrees: List<Text> = word_list("VII III VI IV II V I vii iii vi iv ii v i 1 2 3 4 5 6 7")

// Without madd, maug and malt, the m of a minor chord would be read as ma.
const qualities: List<Text> = word_list(
  "major minor madd maug malt omit maj Maj min dim dom aug sus add alt ma mi no m M o # b ♯ ♭ ° º ø Δ ^ + - * ( ) , /"
)

const silences: List<Text> = ["N.C.", "N.C", "NC", "N/C", "n.c.", "%"]

// In a name with no number, these can't follow another ending's letters, or Bob and Emma would be
// chords.
fn is_short_ending(ending: Str) -> Bool { ending is "b" | "m" | "ma" | "mi" | "no" | "o" }

fn is_quality(text: Str) -> Bool {
  has_number = text.bytes.any(byte => byte.is_digit())
  var rest = text.trim_start_chars("b"), is_after_letter = false  // A flat is part of the note.
  while not rest.is_empty() {
    if rest[0].is_digit() {
      rest = rest[1..]
    } else {
      ending = qualities.first_where(quality => rest.starts_with(quality)) else return false
      if is_after_letter and not has_number and is_short_ending(ending) { return false }
      is_after_letter = rest[0].is_letter()
      rest = rest[ending.size..]
    }
  }

  true
}

const letters = ascii_set_where(c => c.is_letter())

// Solo would spell a diminished Sol. Only Solo7 is likelier to be that than a section.
fn names_section(name: Str) -> Bool {
  size = name.bytes.skip(0, letters)
  labels.role_named(name[..size].lower_ascii()) is not none and name.get(size) != '7'
}

// Every root is tried, since Fadd9 starts with Fa as well as with F.
fn is_rooted(name: Str) -> Bool {
  if names_section(name) { return false }
  roots.any(root => name.strip_prefix(root) is some(rest) and is_quality(rest))
    or strip_any(name.trim_start_chars(ascii_set("#b")), degrees) is some(rest) and is_quality(rest)
}

// Takes what's between the brackets. That may be a quick run of chords, as in [G C] or [G-C].
pub fn is_chord(name: Str) -> Bool {
  if silences.any(silence => silence == name) { return true }
  spaced = spaces.plain(name)
  parts = spaced.split_in(ascii_set(" /-|")).filter(part => not part.is_empty())
  first = parts.first() else return false
  is_rooted(first.trim_prefix("("))
    and parts.all(part => is_rooted(part.trim_prefix("(")) or is_quality(part))
}

// These are stricter than `qualities`, since a name with no brackets mustn't be a word.
const plain_endings: List<Text> =
  word_list("major minor miadd mi(add maj Maj min dim aug sus add alt M ° º ø Δ + - * ( )")

// Without a number, these would make chords of Go, Ami and Ebb.
const numbered_endings: List<Text> = word_list("omit dom ma mi no o # b ♯ ♭ ^ ,# ,b , /# /b /")

const accidentals: List<Text> = ["#", "b", "♯", "♭"]

fn strip_note(text: Str) -> Str? {
  if text.get(0) is not some('A'..='G') { return none }
  strip_any(text[1..], accidentals) else text[1..]
}

fn strip_plain_ending(text: Str) -> Str? {
  if strip_any(text, plain_endings) is some(rest) { return rest }
  number = strip_any(text, numbered_endings) else text
  if number.get(0) is some('0'..='9') { number[1..] } else { none }
}

// Says whether a word with no brackets is a chord.
pub fn is_plain_chord(word: Str) -> Bool {
  claim if result { is_chord(word) }

  if word == "N.C." { return true }
  var rest = strip_note(word) else return false
  rest = strip_plain_ending(rest) else rest.trim_prefix("m")
  while strip_plain_ending(rest) is some(shorter) { rest = shorter }
  is_whole = rest.is_empty() or rest.starts_with("/") and strip_note(rest[1..]) == ""
  is_whole and word.count("(") == word.count(")") and is_chord(word)
}

test "chords that need no brackets" {
  expect is_plain_chord(
    each("A", "Am", "Bb", "F#m7", "Cadd9", "D/F#", "N.C.", "Gsus", "Asus4", "Bbmaj7", "C6/9", "G+")
  )
  expect is_plain_chord(
    each("F#m7b5", "E7(#9,b13)", "AmM7", "Cmmaj7", "Go7", "B°", "Ddim", "B♭m/D♭", "A-7", "C7no3")
  )
}

test "words that would be chords in brackets, and others" {
  expect not is_plain_chord(
    each("Go", "Doo", "Do", "La", "Bob", "Ebb", "Emma", "Amino", "Amm", "am", "H", "I", "4", "NC")
  )
  expect not is_plain_chord(each("", "A,", "A)", "A.", "Ah", "Bad", "Amen", "D/", "D/Fa", "GC"))
}

test "chords in the usual notations" {
  expect is_chord(each("G", "F#m7b5", "Bb/D", "Fadd9", "C6/9", "E7(#9)", "B♭maj7", "A-7", "(D7)"))
  expect is_chord(
    each("am", "Sol7", "Rem", "bVII", "ii7", "4", "N.C.", "G C", "G\u{a0}C", "G-D/F#")
  )
}

test "Solo is a section, and Sol still takes its endings" {
  expect not is_chord(each("Solo", "Solo 2", "Solo 7"))
  expect is_chord(each("Sol", "Solm", "Sol°", "Solo7", "Solomit3"))
}

test "other things in brackets" {
  expect not is_chord(
    each("", " ", "Chorus", "Bridge", "Coda", "End", "x2", "2x", "*A", "A bit slower")
  )
}

// These are built as a musician would, without looking at the lists above.
test "a real spelling is a chord" {
  note = each("C", "B", "E", "H", "a", "b", "Do", "Mi", "La", "Si", "vi", "4")
  accidental = each("", "#", "b", "bb", "♭")
  triad = each("", "m", "mi", "min", "minor", "-", "M", "ma", "maj", "o", "°", "dim", "aug", "+")
  extension = each("", "6", "7", "7b5", "b5", "M7", "ma7", "maj", "(ma)", "sus", "sus4", "no3")
  expect is_chord("{note}{accidental}{triad}{extension}")
}

test "a word that's only a jumble of notes and endings isn't a chord" {
  words = "Bob Emma Bobo Bono Como Remo Simo Mimmo Boo Boom Bomb Combo Doom Goo Hobo Hmm Lamb Ammo "
    + "Amino Domino Imma bob emma boo"
  word = each(words.words().list())
  expect not is_chord(each("@", "(@)", "@,", "@*", "@ 2", "@ @", "G @", "@/G").replace("@", word))
}

test "a minor chord with an added note is a chord wherever its major is" {
  note = each("A", "E", "F#", "Bb", "E♭", "H", "a", "Do", "Fa", "Ré", "Sol", "vi", "6")
  added = each("add9", "add2", "add11", "add#11", "addb9", "add(9)", "(add9)", "7add13", "add9add4")
  bass = each("", "/A", "/F#", "/Sol")
  (major, minor) = ("{note}{added}{bass}", "{note}{each("m", "mi", "min", "-")}{added}{bass}")
  expect is_chord(major) and is_chord(minor)

  // With no brackets, Do7 is a diminished D, and not the major of Dom7.
  expect is_plain_chord(minor) == (is_plain_chord(major) and note != "Do")
}

test "no ending hides the start of the next one" {
  expect is_chord("C7{each(qualities)}{each(qualities)}9")
}
