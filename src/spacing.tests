import ./chord_lines

fn typed(text: Str, column: Size) -> Slot { Slot(text, column, :typed) }
fn fixed(text: Str, column: Size) -> Slot { Slot(text, column, :fixed) }
fn movable(text: Str, column: Size) -> Slot { Slot(text, column, :movable) }

fn spaced(written: Str, wished: [Slot]) -> Text? {
  source = "{written}\n"
  line = chord_lines.cut(source)
  printed = text(overlay(line, try arrange(line, wished)))
  Text(printed.strip_suffix("\n") else panic("the line keeps its ending"))
}

test "a chord with no room moves right as little as it must" {
  expect spaced("", [movable("Cadd9", 0), movable("G/B", 4), movable("F", 10), movable("C", 10)])
    == "Cadd9 G/B F C"
  expect spaced("  Am", [typed("Am", 2), movable("G", 2)]) == "  Am G"
}

test "it moves left if the writer's is in the way, and may push another" {
  expect spaced("      D", [movable("C", 6), typed("D", 6)]) == "    C D"
  expect spaced("      D", [movable("G", 2), movable("Am", 5), typed("D", 6)]) == " G Am D"
}

test "there may be no room either way" {
  expect spaced(" C", [movable("G", 0), typed("C", 1)]) is none
  expect spaced("C   D", [typed("C", 0), movable("Am", 2), typed("D", 4)]) is none
}

test "added chords take the place of spaces or extend the line, and all else is kept" {
  expect spaced("\u{feff}\u{a0}\u{a0} [C][D]  ", [movable("[G]", 0), typed("[C]", 3)]) is none
  wished = [movable("G", 0), typed("[C]", 3), typed("[D]", 6), movable("F", 12)]
  expect spaced("\u{feff}\u{a0}\u{a0} [C][D]  ", wished) == "\u{feff}G\u{a0} [C][D]   F"
  expect spaced("C     ", [typed("C", 0), movable("G", 2)]) == "C G   "
}

test "a chord may go in the gap that a tab leaves, but not in its last column" {
  expect spaced("\t\tC", [movable("G", 0), movable("Am", 5), movable("D", 10), typed("C", 16)])
    == "G    Am\t  D\tC"
  expect spaced("\t\tC", [movable("Am", 6), typed("C", 16)]) == "\tAm\tC"
  crowded = [movable("Am", 1), movable("Dsus", 1), movable("Dsus", 1), typed("C", 14)]
  expect spaced("\t      C", crowded) == "Am Dsus\tDsus  C"
}

test "a new chord line has the writer's chords at their columns, and the others around them" {
  expect spaced("", [fixed("Am", 1), fixed("G", 4)]) == " Am G"
  expect spaced("", [movable("C", 3), fixed("Am", 3), movable("G", 4)]) == " C Am G"
}

test "there's no new chord line if one of the writer's chords would have to move" {
  expect spaced("", [fixed("Am", 0), fixed("G", each(0, 1, 2))]) is none
  expect spaced("", [movable("C", 0), fixed("G", 1)]) is none
}

type Column = Int where 0 <= it <= 17

table Name | text: Str {
  short    | "G"
  medium   | "Am"
  long     | "Dsus"
}

// Tries every place for the added chords from `at` on, where the one before ends at `end`.
fn can_fit(wished: [Slot], taken: [Size], at: Size, end: Int) -> Bool {
  slot = wished.get(at) else return true
  width = slot.text.size
  if slot.hold == :typed {
    return slot.column > end and can_fit(wished, taken, at + 1, slot.column + width)
  }

  for column in end + 1..40 {
    is_free = not taken.any(tab => column <= tab < column + width)
    if is_free and can_fit(wished, taken, at + 1, column + width) { return true }
  }

  false
}

fn without_tabs(line: Str) -> Text {
  var found = ""
  for byte in line.bytes {
    found.add(if byte == '\t' { " ".repeat(8 - found.size % 8) } else { "{Char(byte)}" })
  }

  found
}

test "chords are spaced whenever any places would do, and are printed at their columns" (
  places: [Column; 4],
  chords: [(Name, Bool); 4],
  uses_tabs: Bool,
) {
  var written = "", wished = List<Slot>(), tabs = List<Size>()
  for at, column in places.sorted() {
    (name, wants_own) = chords[at]
    is_own = wants_own and (written.is_empty() or without_tabs(written).size < column)
    wished.push(Slot(name.text, column, if is_own { :typed } else { :movable }))
    if not is_own { continue }
    while uses_tabs and without_tabs("{written}\t").size <= column {
      written.add("\t")
      tabs.push(without_tabs(written).size - 1)
    }

    written.add(" ".repeat(column - without_tabs(written).size) + name.text)
  }

  slots = arrange(chord_lines.cut(written), wished) else {
    expect not can_fit(wished, tabs, 0, -1)
    return
  }

  var expected = ""
  for at, slot in slots {
    expect at == 0 or expected.size < slot.column
    expect slot.text == wished[at].text and (wished[at].hold == :movable or slot == wished[at])

    // One column nearer to its wish, a chord that moved would touch its neighbor or a tab.
    if slot.column > wished[at].column {
      expect slot.column == expected.size + 1 or tabs.has(slot.column - 1)
    } else if slot.column < wished[at].column {
      expect slot.end() + 1 == slots[at + 1].column or tabs.has(slot.end())
    }

    expected = expected.pad_end(slot.column) + slot.text
  }

  printed = spaced(written, wished) else panic("they were arranged")
  expect without_tabs(printed) == expected and printed.count("\t") == tabs.size
}
