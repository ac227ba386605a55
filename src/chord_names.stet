// Tells a chord from anything else that people put in brackets, such as [Chorus] or [x2].
//
// In brackets, a chord is a root and then any digits and endings, as in [F#m7b5], [Sol7] or [bVII].
// That's generous, since the brackets already say that it isn't sung. plain_chords.stet has the
// stricter grammar for a chord with no brackets.
import ./labels
import ./spaces
import ./word_lists { strip_any, word_list }

// In each list, a spelling comes before any shorter one that it starts with.
const roots: List<Text> = word_list("Sol Do Re Ré Mi Fa La Si A B C D E F G H a b c d e f g h")

const degrees: List<Text> = word_list("VII III VI IV II V I vii iii vi iv ii v i 1 2 3 4 5 6 7")

const spelled_endings: List<Text> =
  word_list("major minor maj Maj min omit dim dom aug sus add alt M")

// Emadd9 has the endings m and add, and not ma. So an m is read along with any ending that starts
// with an a.
const minor_endings: List<Text> =
  spelled_endings.filter(ending => ending.starts_with("a")).map(ending => "m{ending}")

// These two kinds may stand anywhere.
const free_endings: List<Text> = spelled_endings + minor_endings
const sign_endings: List<Text> = word_list("# ♯ ♭ ° º ø Δ ^ + - * ( ) , /")

// In a name with no number, these can't follow another ending's letters, or Bob and Emma would be
// chords.
const short_endings: List<Text> = word_list("ma mi no m o b")

const silences: List<Text> = word_list("N.C. N.C NC N/C n.c. %")

// Strips one ending or one digit.
fn strip_ending(text: Str, allows_short: Bool) -> Str? {
  if text[0].is_digit() { return text[1..] }
  if not text[0].is_letter() { return strip_any(text, sign_endings) }
  if strip_any(text, free_endings) is some(rest) { return rest }
  if allows_short { strip_any(text, short_endings) } else { none }
}

// Says whether the text is only digits and endings.
fn are_endings(text: Str) -> Bool {
  // Most chords are only a root, and this spares them the work below.
  if text.is_empty() { return true }

  has_number = text.bytes.any(byte => byte.is_digit())
  var rest = text.trim_start_chars("b"), allows_short = true  // A flat is part of the root.
  while not rest.is_empty() {
    shorter = strip_ending(rest, allows_short) else return false
    allows_short = has_number or not rest[0].is_letter()
    rest = shorter
  }

  true
}

const letters = ascii_set_where(c => c.is_letter())

// A section's name is no chord, even if it spells one, as Solo spells a diminished Sol.
fn names_section(name: Str) -> Bool {
  labels.role_named(name[..name.bytes.skip(0, letters)].lower_ascii()) is not none
}

// This is far likelier to be Sol's diminished seventh than a song's seventh solo.
const diminished_sol_seventh = "Solo7"

// Every root is tried, since Fadd9 starts with Fa as well as with F.
fn is_rooted(name: Str) -> Bool {
  if names_section(name) and not name.starts_with(diminished_sol_seventh) { return false }
  roots.any(root => name.strip_prefix(root) is some(rest) and are_endings(rest))
    or strip_any(name.trim_start_chars(ascii_set("#b")), degrees) is some(rest)
      and are_endings(rest)
}

// Takes what's between the brackets. That may be a quick run of chords, as in [G C] or [G-C].
pub fn is_chord(name: Str) -> Bool {
  if silences.any(silence => silence == name) { return true }
  spaced = spaces.plain(name)
  parts = spaced.split_in(ascii_set(" /-|")).filter(part => not part.is_empty())
  first = parts.first() else return false
  is_rooted(first.trim_prefix("("))
    and parts.all(part => is_rooted(part.trim_prefix("(")) or are_endings(part))
}
