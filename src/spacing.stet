// Finds room for chords on a chord line, around any that the writer has placed.
import ./columns
import ./pieces { Piece }

// A chord as it's printed, and the column where it starts.
pub data Slot { text: Text, column: Size, width: Size, is_own: Bool }

pub fn Slot.new(text: Str, column: Size, is_own: Bool) -> Slot {
  Slot { text, column, width: columns.after(column, text) - column, is_own }
}

pub fn Slot.end(self) -> Int { @column + @width }

// The writer's tabs are kept, and each needs the last column before its stop.
fn tab_columns(line: [Piece]) -> Set<Size> {
  var found = Set<Size>(), column = 0
  for piece in line {
    column = columns.after(column, piece.text)
    if piece.text == "\t" { found.add(column - 1) }
  }

  found
}

fn Slot.covers_any(self, taken: Set<Size>) -> Bool {
  for column in @column..@end() {
    if taken.has(column) { return true }
  }

  false
}

// Returns the last column where the chord can start, if the next one starts at `limit`.
fn Slot.last_column(self, limit: Size, tabs: Set<Size>) -> Size? {
  var moved = Slot { ..self, column: limit }
  while moved.end() >= limit or moved.covers_any(tabs) {
    if moved.column == 0 { return none }
    moved.column -= 1
  }

  moved.column
}

// Returns how far right each chord can go. After the writer's last, there's no limit.
fn last_columns(wished: [Slot], tabs: Set<Size>) -> List<Size?>? {
  claim if result is some(limits) {
    limits.size == wished.size and every at, slot in wished {
      if slot.is_own {
        limits[at] == slot.column
      } else if limits.get(at + 1) is some(some(next)) {
        limits[at] is some(limit) and limit + slot.width < next
      } else {
        true
      }
    }
  }

  var limits = wished.map(slot => if slot.is_own { some(slot.column) } else { none })
  for at in reverse 1..wished.size {
    if not wished[at - 1].is_own and limits[at] is some(limit) {
      limits[at - 1] = try wished[at - 1].last_column(limit, tabs)
    }
  }

  limits
}

// Moves each added chord right as little as it must, or left if one of the writer's is in the way.
// Returns none if there's no room either way. `line` is the chord line as the writer left it.
pub fn arrange(line: [Piece], wished: [Slot]) -> List<Slot>? {
  claim if result is some(slots) {
    slots.size == wished.size and every at, slot in slots {
      slot == Slot { ..wished[at], column: slot.column } and (not slot.is_own or slot == wished[at])
    }
  }

  claim if result is some(slots) { to_add(slots) == to_add(wished) }

  // An added chord has a space on each side, so it never covers another or runs into it.
  claim if result is some(slots) {
    every at in 1..slots.size {
      slots[at - 1].is_own and slots[at].is_own or slots[at - 1].end() < slots[at].column
    }
  }

  tabs = tab_columns(line)
  limits = try last_columns(wished, tabs)
  var slots = List<Slot>()
  for at, wish in wished {
    invariant to_add(slots) == to_add(wished[..at])

    var slot = wish
    if not slot.is_own {
      first = if slots.last() is some(previous) { previous.end() + 1 } else { 0 }
      slot.column = max(slot.column, first)
      while slot.covers_any(tabs) { slot.column += 1 }
      if limits[at] is some(limit) { slot.column = min(slot.column, limit) }
      if slot.column < first { return none }
    }

    slots.push(slot)
  }

  slots
}

// A part of a printed chord line.
pub type Cell = kept(Piece) | added(Text) | padding

pub spec fn Cell.bytes(self) -> [u8] {
  match self {
    :kept(piece) => piece.text.bytes
    :added(chord) => chord.bytes
    :padding => [' ']
  }
}

// Says whether the cells have every piece of the line in order, but for some of its spaces.
pub spec fn keeps(cells: [Cell], line: [Piece]) -> Bool {
  cells.filter(cell => cell is :kept(piece) and not piece.is_space())
    == line.filter(piece => not piece.is_space()).map(piece => Cell.kept(piece))
}

pub spec fn added_in(cells: [Cell]) -> [Cell] { cells.filter(cell => cell is :added(_)) }

pub spec fn to_add(slots: [Slot]) -> [Cell] {
  slots.filter(slot => not slot.is_own).map(slot => Cell.added(slot.text))
}

// Adds the chords that aren't the writer's, in the place of spaces or past the last piece. The
// slots have been arranged.
pub fn overlay(line: [Piece], slots: [Slot]) -> List<Cell> {
  from line
  require line.last()?.kind == :ending
  claim keeps(result, line)
  claim added_in(result) == to_add(slots)

  added = slots.filter(slot => not slot.is_own)
  var cells = List<Cell>(), next = 0, start = 0, printed = 0
  for at, piece in line {
    invariant keeps(cells, line[..at])
    invariant added_in(cells) == added[..next].map(slot => Cell.added(slot.text))

    end = columns.after(start, piece.text)
    while next < added.size and (piece.kind == :ending or added[next].column < end) {
      invariant keeps(cells, line[..at])
      invariant added_in(cells) == added[..next].map(slot => Cell.added(slot.text))

      cells.grow_by(added[next].column - printed, :padding)
      cells.push(:added(added[next].text))
      printed = added[next].end()
      next += 1
    }

    if printed < end or not piece.is_space() {
      cells.push(:kept(piece))
      printed = end
    }

    start = end
  }

  cells
}

// Makes a chord line from nothing, so the writer's chords have to be put on it too. They still
// never move, so it returns none if two of them are too close, or an added one has no room.
pub fn new_line(wished: [Slot], ending: Piece) -> (List<Slot>, List<Cell>)? {
  from ending
  claim if result is some((_, cells)) {
    added_in(cells) == wished.map(slot => Cell.added(slot.text))
  }

  claim if result is some((slots, _)) {
    slots.size == wished.size
      and (every at, slot in wished { not slot.is_own or slots[at] == slot })
      and every at in 1..slots.size { slots[at - 1].end() < slots[at].column }
  }

  slots = try arrange([ending], wished)
  for at in 1..slots.size {
    if slots[at - 1].end() >= slots[at].column { return none }
  }

  cells = overlay([ending], slots.map(slot => Slot { ..slot, is_own: false }))
  (slots, cells)
}

pub fn text(cells: [Cell]) -> Text {
  claim result.bytes == cells.flat_map(cell => cell.bytes())

  var line = ""
  for cell in cells {
    match cell {
      :kept(piece) => line.add(piece.text)
      :added(chord) => line.add(chord)
      :padding => line.add(" ")
    }
  }

  line
}
