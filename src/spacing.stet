// Finds room for chords on a chord line, around any that the writer has placed.
import ./columns
import ./pieces { Piece }

// A chord as it's printed, and the column where it starts.
pub data Slot { text: Text, column: Size, is_own: Bool }

pub fn Slot.end(self) -> Size { columns.after(@column, @text) }

// The writer's tabs are kept, and each needs the last column before its stop.
fn tab_columns(line: [Piece]) -> Set<Size> {
  var found = Set<Size>(), column = 0
  for piece in line {
    column = columns.after(column, piece.text)
    if piece.text == "\t" { found.add(column - 1) }
  }

  found
}

fn Slot.covers_any(self, taken: Set<Size>) -> Bool {
  for column in @column..@end() {
    if taken.has(column) { return true }
  }

  false
}

// Returns the last column where the chord can start, if the next one starts at `limit`.
fn Slot.last_column(self, limit: Size, tabs: Set<Size>) -> Size? {
  var moved = Slot { ..self, column: limit }
  while moved.end() >= limit or moved.covers_any(tabs) {
    if moved.column == 0 { return none }
    moved.column -= 1
  }

  moved.column
}

// Moves each added chord right as little as it must, or left if one of the writer's is in the way.
// Returns none if there's no room either way. `line` is the chord line as the writer left it.
pub fn arrange(line: [Piece], wished: [Slot]) -> List<Slot>? {
  tabs = tab_columns(line)

  // This is how far right each chord can go. After the writer's last, there's no limit.
  var limits = wished.map(slot => if slot.is_own { some(slot.column) } else { none })
  for at in reverse 1..wished.size {
    if not wished[at - 1].is_own and limits[at] is some(limit) {
      limits[at - 1] = try wished[at - 1].last_column(limit, tabs)
    }
  }

  var slots = List<Slot>()
  for at, wish in wished {
    var slot = wish
    if not slot.is_own {
      first = if slots.last() is some(previous) { previous.end() + 1 } else { 0 }
      slot.column = max(slot.column, first)
      while slot.covers_any(tabs) { slot.column += 1 }
      if limits[at] is some(limit) { slot.column = min(slot.column, limit) }
      if slot.column < first { return none }
    }

    slots.push(slot)
  }

  slots
}

// A part of a printed chord line.
pub type Cell = kept(Piece) | added(Text) | padding

// Adds the chords that aren't the writer's, in the place of spaces or past the last piece. The line
// has an ending, and the slots have been arranged.
pub fn overlay(line: [Piece], slots: [Slot]) -> List<Cell> {
  from line

  added = slots.filter(slot => not slot.is_own)
  var cells = List<Cell>(), next = 0, start = 0, printed = 0
  for piece in line {
    end = columns.after(start, piece.text)
    while next < added.size and (piece.kind == :ending or added[next].column < end) {
      cells.grow_by(added[next].column - printed, :padding)
      cells.push(:added(added[next].text))
      printed = added[next].end()
      next += 1
    }

    if printed < end or not piece.is_space() {
      cells.push(:kept(piece))
      printed = end
    }

    start = end
  }

  cells
}

pub fn text(cells: [Cell]) -> Text {
  var line = ""
  for cell in cells {
    match cell {
      :kept(piece) => line.add(piece.text)
      :added(chord) => line.add(chord)
      :padding => line.add(" ")
    }
  }

  line
}
