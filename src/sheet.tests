import ./helpers { printed, sheet_text, without_chords }
import ./samples/grace
import ./song { complete }

test "every kind of line ending gives the same chords and the same report" {
  ending = each("\r", "\r\n", "\r\r\n", "\u{b}", "\u{85}", "\u{2028}", "\u{2029}")
  source = "\{sov}\n{grace.half_1}\{eov}\n\nVerse 2\n{without_chords(grace.half_3)}\nHey\n"
  (expected, outcome) = (complete(source), complete(source.replace("\n", ending)))
  expect sheet_text(outcome) == sheet_text(expected).replace("\n", ending)
  expect sheet_text(outcome).contains(grace.half_3.replace("\n", ending))
  expect outcome.notes == expected.notes
}

test "line endings may be mixed" {
  expect complete("la\r[G]la\n").sheet.lines.size == 2
  expect printed("[G]la la [D]\r\rla la\n") == "[G]la la [D]\r\r[G]la la[D]\n"
}

test "chords are copied to one line" {
  var sheet = Sheet("[G]one [C]two\r\nthree four\r\n[D]five")
  expect sheet.copy_chords(0, 1, [0, 6]) and not sheet.copy_chords(0, 2, [0, 2])
  expect sheet.lines.map(line => pieces.inline_text(line)).join("")
    == "[G]one [C]two\r\n[G]three [C]four\r\n[D]five"
}
