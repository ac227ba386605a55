// Finds room for chords on a chord line, around any that the writer has placed.
import ./columns
import ./pieces { Piece }

// What keeps a chord at its column.
pub type Hold =
  | typed    // it's on the chord line already
  | fixed    // it has to be inserted, at just that column
  | movable  // it has to be inserted, as near to that column as there's room

// A chord as it's printed, and the column where it starts.
pub data Slot { text: Text, column: Size, width: Size, hold: Hold }

pub fn Slot.new(text: Str, column: Size, hold: Hold) -> Slot {
  Slot { text, column, width: columns.after(column, text) - column, hold }
}

pub fn Slot.end(self) -> Int { @column + @width }

// The writer's tabs are kept, and each needs the last column before its stop.
fn tab_columns(line: [Piece]) -> Set<Size> {
  var found = Set<Size>(), column = 0
  for piece in line {
    column = columns.after(column, piece.text)
    if piece.text == "\t" { found.add(column - 1) }
  }

  found
}

fn Slot.covers_any(self, taken: Set<Size>) -> Bool {
  for column in @column..@end() {
    if taken.has(column) { return true }
  }

  false
}

// Returns the last column where the chord can start, if the next one starts at `limit`.
fn Slot.last_column(self, limit: Size, tabs: Set<Size>) -> Size? {
  var moved = Slot { ..self, column: limit }
  while moved.end() >= limit or moved.covers_any(tabs) {
    if moved.column == 0 { return none }
    moved.column -= 1
  }

  moved.column
}

// Returns how far right each chord can go. After the last that can't move, there's no limit.
fn last_columns(wished: [Slot], tabs: Set<Size>) -> List<Size?>? {
  claim if result is some(limits) {
    limits.size == wished.size and every at, slot in wished {
      if slot.hold != :movable {
        limits[at] == slot.column
      } else if limits.get(at + 1) is some(some(next)) {
        limits[at] is some(limit) and limit + slot.width < next
      } else {
        true
      }
    }
  }

  var limits = wished.map(slot => if slot.hold == :movable { none } else { some(slot.column) })
  for at in reverse 1..wished.size {
    if wished[at - 1].hold == :movable and limits[at] is some(limit) {
      limits[at - 1] = try wished[at - 1].last_column(limit, tabs)
    }
  }

  limits
}

// Moves each movable chord right as little as it must, or left if one that can't move is in the
// way. Returns none if a chord has no room. `line` is the chord line as the writer left it, or else
// just an ending.
pub fn arrange(line: [Piece], wished: [Slot]) -> List<Slot>? {
  claim if result is some(slots) {
    slots.size == wished.size and every at, slot in slots {
      slot == Slot { ..wished[at], column: slot.column }
        and (slot.hold == :movable or slot == wished[at])
    }
  }

  claim if result is some(slots) { to_insert(slots) == to_insert(wished) }

  // Each chord that's inserted has a space before it, and a movable one has a space after it too,
  // so none covers another or runs into it.
  claim if result is some(slots) {
    every at in 1..slots.size {
      slots[at - 1].hold != :movable and slots[at].hold == :typed
        or slots[at - 1].end() < slots[at].column
    }
  }

  tabs = tab_columns(line)
  limits = try last_columns(wished, tabs)
  var slots = List<Slot>()
  for at, wish in wished {
    invariant to_insert(slots) == to_insert(wished[..at])

    var slot = wish
    first = if slots.last() is some(previous) { previous.end() + 1 } else { 0 }
    if slot.hold == :movable {
      slot.column = max(slot.column, first)
      while slot.covers_any(tabs) { slot.column += 1 }
      if limits[at] is some(limit) { slot.column = min(slot.column, limit) }
    }

    if slot.hold != :typed and slot.column < first { return none }
    slots.push(slot)
  }

  slots
}

// A part of a printed chord line.
pub type Cell = kept(Piece) | inserted(Text) | padding

pub spec fn Cell.bytes(self) -> [u8] {
  match self {
    :kept(piece) => piece.text.bytes
    :inserted(chord) => chord.bytes
    :padding => [' ']
  }
}

// Says whether the cells have every piece of the line in order, but for some of its spaces.
pub spec fn keeps(cells: [Cell], line: [Piece]) -> Bool {
  cells.filter(cell => cell is :kept(piece) and not piece.is_space())
    == line.filter(piece => not piece.is_space()).map(piece => Cell.kept(piece))
}

pub spec fn inserted_in(cells: [Cell]) -> [Cell] { cells.filter(cell => cell is :inserted(_)) }

pub spec fn to_insert(slots: [Slot]) -> [Cell] {
  slots.filter(slot => slot.hold != :typed).map(slot => Cell.inserted(slot.text))
}

// Inserts the chords that aren't on the line yet, in the place of spaces or past the last piece.
// The slots have been arranged.
pub fn overlay(line: [Piece], slots: [Slot]) -> List<Cell> {
  from line
  require line.last()?.kind == :ending
  claim keeps(result, line)
  claim inserted_in(result) == to_insert(slots)

  missing = slots.filter(slot => slot.hold != :typed)
  var cells = List<Cell>(), next = 0, start = 0, printed = 0
  for at, piece in line {
    invariant keeps(cells, line[..at])
    invariant inserted_in(cells) == missing[..next].map(slot => Cell.inserted(slot.text))

    end = columns.after(start, piece.text)
    while next < missing.size and (piece.kind == :ending or missing[next].column < end) {
      invariant keeps(cells, line[..at])
      invariant inserted_in(cells) == missing[..next].map(slot => Cell.inserted(slot.text))

      cells.grow_by(missing[next].column - printed, :padding)
      cells.push(:inserted(missing[next].text))
      printed = missing[next].end()
      next += 1
    }

    if printed < end or not piece.is_space() {
      cells.push(:kept(piece))
      printed = end
    }

    start = end
  }

  cells
}

pub fn text(cells: [Cell]) -> Text {
  claim result.bytes == cells.flat_map(cell => cell.bytes())

  var line = ""
  for cell in cells {
    match cell {
      :kept(piece) => line.add(piece.text)
      :inserted(chord) => line.add(chord)
      :padding => line.add(" ")
    }
  }

  line
}
