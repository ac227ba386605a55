// Where things are on a printed line, in a fixed-width font.
import ./pieces { Piece }
import ./syllables

const tab_width = 8

// Returns the column that follows the text, if it starts at `start`.
pub fn after(start: Size, text: Str) -> Size {
  var column = start
  for c in text.chars {
    if c == '\t' {
      column += tab_width - column % tab_width
    } else if c != '\u{feff}' and not syllables.is_combining(c) {
      column += 1
    }
  }

  column
}

// Returns the column of each of the line's chords. One from another line takes up none, and nor
// does any if the line is lifted, which takes them all out of it.
pub fn of_chords(line: [Piece], is_lifted: Bool = false) -> List<Size> {
  var found = List<Size>(), column = 0
  for piece in line {
    if piece.is_chord() { found.push(column) }
    is_elsewhere = if is_lifted { piece.is_chord() } else { piece.kind is :above | :added }
    if not is_elsewhere { column = after(column, piece.text) }
  }

  found
}
