// A line of a sheet, cut into pieces so that a chord can go between any two characters.
import unicode
import ./chord_names
import ./plain_chords

pub type Kind =
  | character  // one character of the lyrics
  | chord      // a chord that the writer placed
  | above      // a chord that the writer placed over this spot, on the line above
  | added      // a chord that was copied from another line
  | ending     // a line break
  | aside      // anything else in brackets

// The text is what the writer typed on this line, with any brackets. For a chord that came from
// another line, it's just the name.
pub data Piece { kind: Kind, text: Str }

pub spec fn spelled(pieces: [Piece]) -> [u8] { pieces.flat_map(piece => piece.text.bytes) }

// The pieces that came from the writer.
pub spec fn written(pieces: [Piece]) -> [Piece] { pieces.filter(piece => piece.kind != :added) }

// The pieces that the writer typed on this very line.
pub spec fn typed(pieces: [Piece]) -> [Piece] {
  pieces.filter(piece => piece.kind is not :above | :added)
}

pub spec fn chords_in(pieces: [Piece]) -> [Str] {
  pieces.filter(piece => piece.kind is :chord | :above | :added).map(piece => piece.name())
}

// The line with all its chords among its words.
pub spec fn inlined(pieces: [Piece]) -> [u8] {
  pieces.flat_map(piece => if piece.kind is :above | :added {
    ['['] + piece.text.bytes + [']']
  } else {
    piece.text.bytes
  })
}

pub fn Piece.is_chord(self) -> Bool { @kind is :chord | :above | :added }

// G and [G] have the same name.
pub fn Piece.name(self) -> Str {
  if @kind == :chord { @text.trim_prefix("[").trim_suffix("]") } else { @text }
}

pub fn Piece.in_brackets(self) -> Text { "[{@name()}]" }

pub fn Piece.is_space(self) -> Bool { @kind == :character and @text.chars.all(c => c.is_space()) }

pub fn Piece.is_byte_order_mark(self) -> Bool { @kind == :character and @text == "\u{feff}" }

pub fn has_kind(line: [Piece], kind: Kind) -> Bool { line.any(piece => piece.kind == kind) }

pub fn inline_text(line: [Piece]) -> Text {
  claim result.bytes == inlined(line)

  var text = ""
  for piece in line {
    if piece.kind is :above | :added { text.add("[{piece.text}]") } else { text.add(piece.text) }
  }

  text
}

// Returns the line without its ending.
pub fn text_of(line: [Piece]) -> Text { inline_text(line.filter(piece => piece.kind != :ending)) }

pub fn chords(pieces: [Piece]) -> List<Str> {
  claim result == chords_in(pieces)

  pieces.filter(piece => piece.kind is :chord | :above | :added).map(piece => piece.name())
}

// Old Macs end a line with CR, and word processors with the last four.
fn is_line_break(c: Char) -> Bool {
  c is '\n' | '\r' | '\u{b}' | '\u{85}' | '\u{2028}' | '\u{2029}'
}

// Returns the size of the text's first line, with its ending.
pub fn line_size(text: Str) -> Size {
  var size = 0
  for c in text.chars {
    // The second is what's left when a file is converted for Windows twice.
    if c == '\r' and text[size..].starts_with("\r\n") { return size + 2 }
    if c == '\r' and text[size..].starts_with("\r\r\n") { return size + 3 }
    size += c.utf8_size()
    if is_line_break(c) { break }
  }

  size
}

// A bracket that's never closed is an ordinary character.
fn first_piece(text: Str) -> (Kind, Size) {
  require not text.is_empty()

  first = text.first_chars(1)
  if first.chars.any(is_line_break) { return (:ending, line_size(text)) }
  if text[0] == '[' and text[1..].find_in(ascii_set("[]")) is some(size) and text[size + 1] == ']' {
    return (if chord_names.is_chord(text[1..size + 1]) { :chord } else { :aside }, size + 2)
  }

  (:character, first.size)
}

fn plain_chord_size(text: Str) -> Size? {
  // Otherwise each chord of "[G][G][G]" would be scanned to the end of the run.
  if text.starts_with("[") { return none }
  (word, _) = unicode.split_prefix_where(text, c => not c.is_space() and c != '|')
  if plain_chords.is_plain_chord(word) { word.size } else { none }
}

// On a chord line, a chord needs no brackets.
pub fn cut(line: Str, is_chord_line: Bool = false) -> List<Piece> {
  claim spelled(result) == line.bytes
  claim typed(result) == result

  var pieces = List<Piece>(), done = 0
  while done < line.size {
    (kind, size) = if is_chord_line and plain_chord_size(line[done..]) is some(name_size) {
      (Kind.chord, name_size)
    } else {
      first_piece(line[done..])
    }

    pieces.push(Piece { kind, text: line[done..done + size] })
    done += size
  }

  pieces
}

test "chords, asides and stray brackets" {
  expect cut("é[G][x2][[C]]").map(piece => (piece.kind.name, piece.text)) == [
    ("character", "é"),
    ("chord", "[G]"),
    ("aside", "[x2]"),
    ("character", "["),
    ("chord", "[C]"),
    ("character", "]"),
  ]
}
