// A line as it's sung: its syllables, and the one that each chord belongs to.
import ./pieces { Piece }
import ./stress { Stress }
import ./syllables { Syllable }

pub type Timing =
  | on       // it's played with the syllable
  | after    // it's played while the syllable is held
  | closing  // it's played once the line is over

pub data Chord { text: Text, column: Size, syllable: Size, timing: Timing }

pub data Phrase {
  line: Size,          // its index in the sheet
  lyrics: List<Char>,  // without chords, asides or trailing space
  syllables: List<Syllable>,

  // The stresses that it's compared by. A mark counts as an ordinary stress here, or adding one to
  // move a chord could stop the stanza from resembling its model.
  rhythm: List<Stress>,
  chords: List<Chord>,
}

fn Phrase.spelling(self, first: Size, last: Size) -> Text {
  @lyrics[@syllables[first].start..@syllables[last].end].map(c => "{c}").join("")
}

// Names a syllable for the reader, as in `"grace"` or `"ma" of "Amazing"`.
pub fn Phrase.quote(self, at: Size) -> Text {
  first = at - @syllables[at].index
  var last = at
  while last + 1 < @syllables.size and @syllables[last + 1].index > 0 { last += 1 }
  word = "\"{@spelling(first, last)}\""
  if first == last { word } else { "\"{@spelling(at, at)}\" of {word}" }
}

// Returns the syllable that a chord at this column belongs to. `previous` is the chord before's.
fn anchor(lyrics: [Char], sung: [Syllable], column: Size, previous: Size?) -> (Size, Timing) {
  require not sung.is_empty()

  next = sung.partition_point(syllable => syllable.vowel < column)
  if next == 0 { return (0, :on) }
  if next < sung.size and sung[next].index > 0 { return (next, :on) }

  // Past the vowel of a word's last syllable, "gra[C]ce" is only a loose way to write "[C]grace".
  held = next - 1
  if column < sung[held].end {
    return (held, if previous == held { :after } else { :on })
  }

  if next == sung.size { return (held, :closing) }
  if column >= sung[next].start or lyrics[sung[held].end..column].any(c => c.is_space()) {
    return (next, :on)
  }

  (held, :after)
}

// Returns none for a line with nothing to sing from column `from` on.
pub fn read(line: Size, parts: [Piece], from: Size = 0) -> Phrase? {
  claim if result is some(found) { found.line == line }
  claim if result is some(found) { found.chords.size == pieces.chords_in(parts).size }

  var lyrics = List<Char>(), placed = List<(Text, Size)>()
  for piece in parts {
    if piece.kind == :character { lyrics.extend(piece.text.char_list()) }
    if piece.is_chord() { placed.push((piece.in_brackets(), lyrics.size)) }
  }

  while lyrics.last() is some(c) and c.is_space() { _ = lyrics.pop() }
  sung = syllables.of_line(lyrics, from)
  if sung.is_empty() { return none }

  var chords = List<Chord>()
  for (text, column) in placed {
    (syllable, timing) = anchor(lyrics, sung, column, chords.last()?.syllable)
    chords.push(Chord { text, column, syllable, timing })
  }

  rhythm =
    sung.map(syllable => if syllable.stress == :marked { Stress.strong } else { syllable.stress })
  Phrase { line, lyrics, syllables: sung, rhythm, chords }
}

fn anchors(text: Str) -> List<(Size, Timing)>? {
  found = try read(0, pieces.cut(text))
  found.chords.map(chord => (chord.syllable, chord.timing))
}

test "a chord belongs to the next vowel in its word" {
  expect anchors(each("A[G]mazing", "Am[G]azing")) == [(1, Timing.on)]
  expect anchors(each("how [G]sweet", "how [G] sweet", "how sw[G]eet", "how swee[G]t"))
    == [(1, Timing.on)]
}

test "chords on a held syllable, and after the line" {
  expect anchors("[G]gra[C]ce,[D] how [G]\n")
    == [(0, Timing.on), (0, :after), (0, :after), (1, :closing)]
}

test "a line of chords alone isn't sung" { expect anchors("[G] | [C] (x2)\n") is none }
