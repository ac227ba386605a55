import ./helpers { expect_unchanged, lines_of, sheet_text, without_chords }
import ./layouts { of_sheet }
import ./samples/grace
import ./song { complete }

test "a lyric that's taken for a heading or a comment is reported" {
  three_lines = lines_of(grace.em_verse_3, [1, 2, 3])
  for (lyric, reading) in [("One last chorus", "a heading"), ("#1 in my heart", "a comment")] {
    outcome = complete("{grace.em_verse_1}\n{without_chords(three_lines)}{lyric}\n")
    expect sheet_text(outcome) == "{grace.em_verse_1}\n{three_lines}{lyric}\n"
    expect outcome.notes
      .map(note => note.text())
      .has("line 9: check: this line is taken for {reading}, so it gets no chords")
    expect not outcome.notes.any(note => note.finding.is_unfinished())
  }
}

test "so is one under a chord line, which may have been meant for it" {
  expect_unchanged("G\nAmazing grace\nC   D\nOne last chorus\n", [
    "line 4: check: this line is taken for a heading, so it gets no chords",
  ])
}

// Any of these may be in a lyric, and most may be in a heading too.
type Word = one | last | repeat | pre | verse | chorus | bridge | ii | love
type Words = List<Word> where 2 <= it.size <= 3

test "plain words under a lyric are sung, or else a note says how they were taken" (words: Words) {
  text = words.map(word => word.name).join(each(" ", "\u{a0}"))
  opening = each("", "  ", "#1 ", " #20 ")
  source = "Verse\n[G]love the river\n{opening}{text}\n{each("", "\n")}[C]home\n"
  is_sung = of_sheet(Sheet(source)).stanzas[0].lines.any(sung => sung.line == 2)
  notes = complete(source).notes
  expect notes.count(note => note.text().starts_with("line 3: check: this line is taken for"))
    == if is_sung { 0 } else { 1 }
}

test "markup that can't be taken for a lyric gets no note" {
  markup = each(
    "Chorus",
    "Verse 2",
    "Final chorus:",
    "[Final chorus]",
    "(Repeat chorus)",
    "# 1 in my heart",
    "#slowly",
    "Key: G",
    "\nFinal chorus",
    "[G] [C]\nFinal chorus",
    "# slowly\nFinal chorus",
    "\{sot}\n#1 string\nFinal chorus\n\{eot}",
  )
  expect complete("[G]love the river\n{markup}\n").notes == []
}
