// Tells a chord with no brackets, on a chord line, from a word of the lyrics.
import ./chord_names
import ./word_lists { strip_any, word_list }

// These are stricter than `qualities`, since a name with no brackets mustn't be a word.
const plain_endings: List<Text> =
  word_list("major minor miadd mi(add maj Maj min dim aug sus add alt M ° º ø Δ + - * ( )")

// Without a number, these would make chords of Go, Ami and Ebb.
const numbered_endings: List<Text> = word_list("omit dom ma mi no o # b ♯ ♭ ^ ,# ,b , /# /b /")

const accidentals: List<Text> = ["#", "b", "♯", "♭"]

fn strip_note(text: Str) -> Str? {
  if text.get(0) is not some('A'..='G') { return none }
  strip_any(text[1..], accidentals) else text[1..]
}

fn strip_plain_ending(text: Str) -> Str? {
  if strip_any(text, plain_endings) is some(rest) { return rest }
  number = strip_any(text, numbered_endings) else text
  if number.get(0) is some('0'..='9') { number[1..] } else { none }
}

// Says whether a word with no brackets is a chord.
pub fn is_plain_chord(word: Str) -> Bool {
  claim if result { chord_names.is_chord(word) }

  if word == "N.C." { return true }
  var rest = strip_note(word) else return false
  rest = strip_plain_ending(rest) else rest.trim_prefix("m")
  while strip_plain_ending(rest) is some(shorter) { rest = shorter }
  is_whole = rest.is_empty() or rest.starts_with("/") and strip_note(rest[1..]) == ""
  is_whole and word.count("(") == word.count(")") and chord_names.is_chord(word)
}
