// Tells a chord from anything else that people put in brackets, such as [Chorus] or [x2].
import ./labels
import ./spaces
import ./word_lists { strip_any, word_list }

// In each list, a spelling comes before any shorter one that it starts with.
const roots: List<Text> = word_list("Sol Do Re Ré Mi Fa La Si A B C D E F G H a b c d e f g h")

const degrees: List<Text> = word_list("VII III VI IV II V I vii iii vi iv ii v i 1 2 3 4 5 6 7")

// Without madd, maug and malt, the m of a minor chord would be read as ma.
const qualities: List<Text> = word_list(
  "major minor madd maug malt omit maj Maj min dim dom aug sus add alt ma mi no m M o # b ♯ ♭ ° º ø Δ ^ + - * ( ) , /"
)

const silences: List<Text> = ["N.C.", "N.C", "NC", "N/C", "n.c.", "%"]

// In a name with no number, these can't follow another ending's letters, or Bob and Emma would be
// chords.
fn is_short_ending(ending: Str) -> Bool { ending is "b" | "m" | "ma" | "mi" | "no" | "o" }

fn is_quality(text: Str) -> Bool {
  has_number = text.bytes.any(byte => byte.is_digit())
  var rest = text.trim_start_chars("b"), is_after_letter = false  // A flat is part of the note.
  while not rest.is_empty() {
    if rest[0].is_digit() {
      rest = rest[1..]
    } else {
      ending = qualities.first_where(quality => rest.starts_with(quality)) else return false
      if is_after_letter and not has_number and is_short_ending(ending) { return false }
      is_after_letter = rest[0].is_letter()
      rest = rest[ending.size..]
    }
  }

  true
}

const letters = ascii_set_where(c => c.is_letter())

// Solo would spell a diminished Sol. Only Solo7 is likelier to be that than a section.
fn names_section(name: Str) -> Bool {
  size = name.bytes.skip(0, letters)
  labels.role_named(name[..size].lower_ascii()) is not none and name.get(size) != '7'
}

// Every root is tried, since Fadd9 starts with Fa as well as with F.
fn is_rooted(name: Str) -> Bool {
  if names_section(name) { return false }
  roots.any(root => name.strip_prefix(root) is some(rest) and is_quality(rest))
    or strip_any(name.trim_start_chars(ascii_set("#b")), degrees) is some(rest) and is_quality(rest)
}

// Takes what's between the brackets. That may be a quick run of chords, as in [G C] or [G-C].
pub fn is_chord(name: Str) -> Bool {
  if silences.any(silence => silence == name) { return true }
  spaced = spaces.plain(name)
  parts = spaced.split_in(ascii_set(" /-|")).filter(part => not part.is_empty())
  first = parts.first() else return false
  is_rooted(first.trim_prefix("("))
    and parts.all(part => is_rooted(part.trim_prefix("(")) or is_quality(part))
}
