// Which stanzas with a few chords are completed, and which are only sketches of a fuller section.
import ./helpers { expect_completed, expect_unchanged, notes_on, sheet_text, without_chords }
import ./samples/grace
import ./song { complete }

test "a stanza with a few chords gets the rest, and isn't a model" {
  draft = each(
    "Through many dangers, [C]toils and snares\nI have already come\n",
    "Through [G]many dangers, toils and snares\nI have already [D]come\n",
  )
  outcome = complete("{grace.half_1}\n{draft}\n{without_chords(grace.half_3)}")
  expect sheet_text(outcome) == "{grace.half_1}\n{grace.half_3}\n{grace.half_3}"
  expect outcome.notes
    .map(note => note.text())
    .has("line 7: this stanza takes its chords from the stanza at line 1")
}

test "a finished section is left alone, even if it resembles another" {
  expect_unchanged("{grace.half_1}\n{each(grace.half_3, grace.same_rhythm)}", [])
  own = each(
    grace.half_3.replace("[C]", ""),
    "The [Em]river runs beneath the hill\nAnd carries me away\n",
  )
  expect_unchanged("{grace.half_1}\n{own}", [
    "line 4: listen: this stanza lacks some chords of the stanza at line 1, "
      + "but has enough of its own to be left as written",
  ])
}

// The first of these has a chord that fits the full verse, and the second has two that don't.
const fitting_sketch = grace.bare_2.replace("Twas ", "Twas [G]")
const clashing_sketch = grace.bare_2.replace("Twas ", "Twas [Em]").replace("I first", "I [D7]first")

fn lacks(line: Int, model_line: Int) -> Text {
  "line {line}: listen: this stanza lacks some chords of the stanza at line {model_line}, "
    + "but has enough of its own to be left as written"
}

test "a verse follows the full verse, and not one with a chord or two penciled in" {
  marked = "{grace.verse_1}\n{clashing_sketch}"
  expect_completed(marked, grace.verse_3)
  expect notes_on("{marked}\n{without_chords(grace.verse_3)}")
    == [lacks(6, 1), "line 11: this stanza takes its chords from the stanza at line 1"]
}

test "a sketch is completed from a later verse that its chords fit" {
  outcome = complete("{fitting_sketch}\n{grace.verse_1}\n{without_chords(grace.verse_3)}")
  expect sheet_text(outcome) == "{grace.verse_2}\n{grace.verse_1}\n{grace.verse_3}"
  expect not outcome.notes.any(note => note.finding.is_unfinished())
}

test "a sketch that doesn't fit a later verse is reported, and only its own words follow it" {
  marked = "{clashing_sketch}\n{grace.verse_1}"
  expect_completed(marked, "{grace.verse_3}\n{clashing_sketch}")
  expect_unchanged(marked, [lacks(1, 6)])
}

test "a verse that holds one chord for a line isn't completed from a later one" {
  expect_unchanged("{grace.verse_1.replace("like [D]me", "like me")}\n{grace.verse_3}", [])
}

fn model_line(source: Str, line: Int) -> Int? {
  for note in complete(source).notes {
    if note.line + 1 == line and note.finding is :copied(_, model) { return model.line + 1 }
  }

  none
}

test "a verse with a chord of its own doesn't follow a sketch either" {
  draft = without_chords(grace.verse_3).replace("Through ", "Through [Em]")
  expect model_line("{clashing_sketch}\n{grace.verse_1}\n{draft}", 11) == 6
  expect model_line("{clashing_sketch}\n{draft}\n{grace.verse_1}", 6) is none
  expect notes_on("{clashing_sketch}\n{draft}\n{grace.verse_1}") == [
    lacks(1, 11),
    lacks(6, 11),
    "line 7: check: the chords stop here, so if this is a new stanza, put a blank line before it",
  ]
}

test "a verse that repeats a sketch's words is completed from it, wherever the full verse is" {
  draft = grace.bare_2.replace("Twas ", "Twas [Em]")
  expect model_line("{clashing_sketch}\n{draft}\n{grace.verse_1}", 6) == 1
  expect model_line("{clashing_sketch}\n{grace.verse_1}\n{draft}", 11) == 1
}

test "a label points to a sketch only if the full verse lacks it" {
  rest = "Verse 2\n{clashing_sketch}\nVerse 3\n{without_chords(grace.verse_3)}"
  expect model_line("# No label\n{grace.verse_1}\n{rest}", 14) == 8
  expect model_line("Verse 1\n{grace.verse_1}\n{rest}", 14) == 2
}

test "a sketch looks back first, and then to the closest later verse that it fits" {
  same_words = fitting_sketch
    .replace("relieved", "re[A7]lieved")
    .replace("How ", "How [G]")
    .replace("I first", "I [D]first")
  expect model_line("{grace.verse_1}\n{fitting_sketch}\n{same_words}", 6) == 1
  expect model_line("{fitting_sketch}\n{grace.verse_1}\n{same_words}", 1) == 11
  expect model_line("{fitting_sketch}\n{grace.verse_1}\n{same_words.replace("[G]", "[F]")}", 1) == 6

  // The clash keeps it from the earlier verse, but not from the later.
  fuller = grace.verse_3.replace("[G]many", "[Em]many").replace("[D]lead", "[D7]lead")
  expect model_line("{grace.verse_1}\n{clashing_sketch}\n{fuller}", 6) == 11
}

test "a chord on a line that the later verse has no place for doesn't fit it" {
  lines = grace.bare_2.lines()
  sketch = "{lines[..2].join("\n")}\n[G]Hey\n{lines[2..].join("\n")}\n"
  expect model_line("{sketch}\n{grace.verse_1}", 1) is none
  expect notes_on("{sketch}\n{grace.verse_1}").has(lacks(1, 7))
}

test "a stanza is no sketch unless it has fewer chords, on lines that the other has too" {
  crowded = grace.bare_2.replace("Twas ", "Twas {"[F]".repeat(9)}")
  expect not notes_on("{crowded}\n{grace.verse_1}").has(lacks(1, 6))
  expect notes_on("{crowded.replace("Twas [F]", "Twas ")}\n{grace.verse_1}").has(lacks(1, 6))

  held = grace.verse_1.replace("like [D]me", "like me").replace("[D]now I [G]see", "now I see")
  expect_unchanged("{fitting_sketch.replace("How ", "How [G]")}\n{held}", [])
}

test "different labels keep a sparse section from being taken for a sketch" {
  expect_unchanged(
    "Verse\n{fitting_sketch.replace("I first", "I [D]first")}\nChorus\n{grace.verse_1}",
    [],
  )
}
