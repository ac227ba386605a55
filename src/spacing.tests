import ./chord_lines

fn own(text: Str, column: Size) -> Slot { Slot(text, column, true) }
fn added(text: Str, column: Size) -> Slot { Slot(text, column, false) }

fn spaced(written: Str, wished: [Slot]) -> Text? {
  source = "{written}\n"
  line = chord_lines.cut(source)
  text(overlay(line, try arrange(line, wished))).trim_suffix("\n")
}

test "a chord with no room moves right as little as it must" {
  expect spaced("", [added("Cadd9", 0), added("G/B", 4), added("F", 10), added("C", 10)])
    == "Cadd9 G/B F C"
  expect spaced("  Am", [own("Am", 2), added("G", 2)]) == "  Am G"
}

test "it moves left if the writer's is in the way, and may push another" {
  expect spaced("      D", [added("C", 6), own("D", 6)]) == "    C D"
  expect spaced("      D", [added("G", 2), added("Am", 5), own("D", 6)]) == " G Am D"
}

test "there may be no room either way" {
  expect spaced(" C", [added("G", 0), own("C", 1)]) is none
  expect spaced("C   D", [own("C", 0), added("Am", 2), own("D", 4)]) is none
}

test "added chords take the place of spaces or extend the line, and all else is kept" {
  expect spaced("\u{feff}\u{a0}\u{a0} [C][D]  ", [added("[G]", 0), own("[C]", 3)]) is none
  wished = [added("G", 0), own("[C]", 3), own("[D]", 6), added("F", 12)]
  expect spaced("\u{feff}\u{a0}\u{a0} [C][D]  ", wished) == "\u{feff}G\u{a0} [C][D]   F"
  expect spaced("C     ", [own("C", 0), added("G", 2)]) == "C G   "
}

test "a chord may go in the gap that a tab leaves, but not in its last column" {
  expect spaced("\t\tC", [added("G", 0), added("Am", 5), added("D", 10), own("C", 16)])
    == "G    Am\t  D\tC"
  expect spaced("\t\tC", [added("Am", 6), own("C", 16)]) == "\tAm\tC"
  crowded = [added("Am", 1), added("Dsus", 1), added("Dsus", 1), own("C", 14)]
  expect spaced("\t      C", crowded) == "Am Dsus\tDsus  C"
}

fn from_nothing(wished: [Slot]) -> Text? {
  (_, cells) = try new_line(wished, Piece { kind: :ending, text: "\n" })
  text(cells)
}

test "a new chord line has the writer's chords at their columns, and the others around them" {
  expect from_nothing([own("Am", 1), own("G", 4)]) == " Am G\n"
  expect from_nothing([added("C", 3), own("Am", 3), added("G", 4)]) == " C Am G\n"
}

test "there's no new chord line if one of the writer's chords would have to move" {
  expect from_nothing([own("Am", 0), own("G", each(0, 1, 2))]) is none
  expect from_nothing([added("C", 0), own("G", 1)]) is none
}

type Column = Int where 0 <= it <= 17

table Name | text: Str {
  short    | "G"
  medium   | "Am"
  long     | "Dsus"
}

// Tries every place for the added chords from `at` on, where the one before ends at `end`.
fn can_fit(wished: [Slot], taken: [Size], at: Size, end: Int) -> Bool {
  slot = wished.get(at) else return true
  width = slot.text.size
  if slot.is_own {
    return slot.column > end and can_fit(wished, taken, at + 1, slot.column + width)
  }

  for column in end + 1..40 {
    is_free = not taken.any(tab => column <= tab < column + width)
    if is_free and can_fit(wished, taken, at + 1, column + width) { return true }
  }

  false
}

fn without_tabs(line: Str) -> Text {
  var found = ""
  for byte in line.bytes {
    found.add(if byte == '\t' { " ".repeat(8 - found.size % 8) } else { "{Char(byte)}" })
  }

  found
}

test "chords are spaced whenever any places would do, and are printed at their columns" (
  places: [Column; 4],
  chords: [(Name, Bool); 4],
  uses_tabs: Bool,
) {
  var written = "", wished = List<Slot>(), tabs = List<Size>()
  for at, column in places.sorted() {
    (name, wants_own) = chords[at]
    is_own = wants_own and (written.is_empty() or without_tabs(written).size < column)
    wished.push(Slot(name.text, column, is_own))
    if not is_own { continue }
    while uses_tabs and without_tabs("{written}\t").size <= column {
      written.add("\t")
      tabs.push(without_tabs(written).size - 1)
    }

    written.add(" ".repeat(column - without_tabs(written).size) + name.text)
  }

  slots = arrange(chord_lines.cut(written), wished) else {
    expect not can_fit(wished, tabs, 0, -1)
    return
  }

  var expected = ""
  for at, slot in slots {
    expect at == 0 or expected.size < slot.column
    expect slot.text == wished[at].text and (not wished[at].is_own or slot == wished[at])

    // One column nearer to its wish, a chord that moved would touch its neighbor or a tab.
    if slot.column > wished[at].column {
      expect slot.column == expected.size + 1 or tabs.has(slot.column - 1)
    } else if slot.column < wished[at].column {
      expect slot.end() + 1 == slots[at + 1].column or tabs.has(slot.end())
    }

    expected = expected.pad_end(slot.column) + slot.text
  }

  printed = spaced(written, wished) else panic("they were arranged")
  expect without_tabs(printed) == expected and printed.count("\t") == tabs.size
}
