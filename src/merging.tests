fn merged(line: Str, columns: [Size]) -> Text? {
  found = try merge(pieces.cut(line), ["G", "C", "G"], columns)
  pieces.inline_text(found)
}

test "each chord goes at its column, and asides take up none" {
  expect merged("aé[x2]cd", [0, 3, 4]) == "[G]aé[x2]c[C]d[G]"
}

test "the order holds whatever the columns are" {
  expect merged("abcd", [2, 1, 99]) == "ab[G][C]cd[G]"
}

test "the writer's chords stay, and the others make way" {
  expect merged("a[C]bcd", [2, 2, 3]) == "a[G][C]bc[G]d"
  expect merged("abc[C]d", [0, 1, 2]) == "[G]abc[C][G]d"
  expect merged("abc[G]d", [0, 1, 3]) == "[G]a[C]bc[G]d"
  expect merged("a[G]bcd", [1, 2, 3]) == "a[G]b[C]c[G]d"
}

test "chords that the model lacks are refused" {
  expect merged(each("a[D]b", "[C]a[C]b", "[C]a[G]b[G]c"), [0, 1, 2]) is none
}

test "a chord goes after an aside, and never past the line's ending" {
  ending = each("\n", "\r\n")
  expect merged("[Verse]ab{ending}", [0, 3, 4]) == "[Verse][G]ab[C][G]{ending}"
}
