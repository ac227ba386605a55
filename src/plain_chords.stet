// Tells a chord with no brackets, on a chord line, from a word of the lyrics.
//
// It's N.C., or else has these parts in order, as F#m7b5/A does:
// - a note, which is a capital A to G with at most one sharp or flat
// - an m, if it's minor
// - any digits and endings, with their parentheses balanced
// - a slash and a bass note, if it has one
//
// It also has to be a chord in brackets, whose looser grammar is in chord_names.stet.
import ./chord_names
import ./word_lists { strip_any, word_list }

// These may stand anywhere. In each list, a spelling comes before any shorter one that it starts
// with.
const free_endings: List<Text> =
  word_list("major minor maj Maj min dim aug sus add alt M ° º ø Δ + - * ( )")

// These need a number straight after them, or they'd make chords of Go, Ami and Ebb.
const numbered_endings: List<Text> = word_list("omit dom ma mi no o # b ♯ ♭ ^ ,# ,b , /# /b /")

const accidentals: List<Text> = ["#", "b", "♯", "♭"]

fn strip_note(text: Str) -> Str? {
  if text.get(0) is not some('A'..='G') { return none }
  strip_any(text[1..], accidentals) else text[1..]
}

// No word has mi before an added note, so Emiadd9 and Emi(add9) needn't have their number first.
fn strip_mi_before_added_note(text: Str) -> Str? {
  rest = try text.strip_prefix("mi")
  if rest.trim_prefix("(").starts_with("add") { rest } else { none }
}

// Strips one ending or one digit.
fn strip_ending(text: Str) -> Str? {
  if (strip_any(text, free_endings) else strip_mi_before_added_note(text)) is some(rest) {
    return rest
  }

  number = strip_any(text, numbered_endings) else text
  if number.get(0) is some('0'..='9') { number[1..] } else { none }
}

// Says whether a word with no brackets is a chord.
pub fn is_plain_chord(word: Str) -> Bool {
  claim if result { chord_names.is_chord(word) }

  if word == "N.C." { return true }
  var rest = strip_note(word) else return false
  rest = strip_ending(rest) else rest.trim_prefix("m")  // The m of maj7 isn't a minor's.
  while strip_ending(rest) is some(shorter) { rest = shorter }
  is_whole = rest.is_empty() or rest.starts_with("/") and strip_note(rest[1..]) == ""
  is_whole and word.count("(") == word.count(")") and chord_names.is_chord(word)
}
