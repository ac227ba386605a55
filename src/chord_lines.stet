// Reads the lines that have chords and no words.
import ./chord_names
import ./labels
import ./pieces { Piece, spelled, text_of, written }
import ./syllables

fn is_gap(piece: Piece) -> Bool {
  piece.is_space() or piece.text == "|" or piece.kind == :ending or piece.is_byte_order_mark()
}

fn is_count(word: [Piece]) -> Bool {
  text = text_of(word).lower_ascii().replace("×", "x")
  syllables.is_repeat_count(text.trim_chars(ascii_set("()[]")))
}

// A word that touches a bracketed chord is sung, even the A of "[G]A".
fn is_chords(word: [Piece]) -> Bool {
  word.all(piece => piece.is_chord()) or chord_names.is_plain_chord(text_of(word))
}

fn is_chord_line(line: [Piece]) -> Bool {
  words = line.split_where(is_gap).filter(word => not word.is_empty())
  words.all(word => is_chords(word) or is_count(word)) and words.any(is_chords)
}

// Returns how many pieces the line's label takes up, with its punctuation.
fn label_size(line: [Piece]) -> Size {
  :labeled(_, prefix) = labels.markup_of(line) else return 0
  var size = prefix
  if size == 0 and line.find_where(piece => piece.text.ends_with("]")) is some(last) {
    size = last + 1
  }

  while line.get(size)?.text is some(":" | "*" | "_") { size += 1 }
  size
}

// Cuts any line into pieces. If it's a chord line, or is one after its label, then its chords need
// no brackets.
pub fn cut(text: Str) -> List<Piece> {
  claim spelled(result) == text.bytes
  claim written(result) == result

  line = pieces.cut(text)
  size = label_size(line)
  if not is_chord_line(line[size..]) { return line }
  start = line[..size].sum(piece => piece.text.size)
  pieces.cut(text[..start]) + pieces.cut(text[start..], is_chord_line: true)
}
