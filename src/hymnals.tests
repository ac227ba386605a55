import ./helpers { expect_completed }
import ./layouts { of_sheet }
import ./samples/twinkle

// Gives each stanza's role, and the number of syllables on each of its lines.
fn as_sung(text: Str) -> List<(Text?, List<Int>)> {
  of_sheet(Sheet(text)).stanzas.map(
    stanza => (
      stanza.label.map(label => Text(label.role.name)),
      stanza.lines.map(line => line.syllables.size),
    )
  )
}

fn roman(number: Size) -> Text {
  ones = "I".repeat(number)
  ones.replace("IIIII", "V").replace("VV", "X").replace("VIIII", "IX").replace("IIII", "IV")
}

test "any hymnal number that opens a stanza is read as 2. is" {
  number = each(1..=20)
  written = each("{number} ", "{roman(number)}. ", "  {number}\t", "{roman(number)}.\u{a0}")
  before = each("", "\u{feff}", "la\nla\n\n", "la\nla\nChorus\n", "\{soc}\n", "# soft\n[G] [C]\n")
  expect as_sung("{before}{written}[G]la\nla\n\{eoc}") == as_sung("{before}2. [G]la\nla\n\{eoc}")
}

test "any other number is sung" {
  number =
    each("0 ", "21 ", "500 ", "2nd ", "2-", "[G]2 ", "[G]II. ", "I ", "ii. ", "XXI. ", "I.O.U. ")
  [(none, [syllables, 1])] = as_sung("{number}la\nla\n") else panic("one unlabeled stanza")
  expect syllables > 1
}

test "a hymnal number is sung inside a stanza or with no words after it, and may open a title" {
  number = each("2 ", "II. ")
  expect as_sung("la\n{number}la\n") == [(none, [1, 2])]
  expect as_sung("{number}\nla\n") == [(none, [1, 1])]
  expect of_sheet(Sheet("{number}Blind Mice\n\n[G]la\nla\n")).title_lines() == [0]
}

test "a hymnal's verse number doesn't take a chord" {
  expect_completed(twinkle.verse_1, "2 {twinkle.verse_2}\nIII. {twinkle.verse_3}")
}

test "a larger number is sung" {
  expect_completed(
    "[G]99 bottles of beer on the wall\n[D]99 bottles of [G]beer\n",
    "[G]98 bottles of beer on the wall\n[D]98 bottles of [G]beer\n",
  )
}
