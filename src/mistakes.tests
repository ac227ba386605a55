import ./helpers { expect_unchanged, lines_of, notes_on, without_chords }
import ./samples/grace
import ./song { complete }

test "slips in the sheet" {
  expect_unchanged("{grace.half_1}{without_chords(grace.half_3)}", [
    "line 3: check: the chords stop here, so if this is a new stanza, put a blank line before it",
  ])
  expect_unchanged("[Verse] [G]la [Gq]la [x2] [*softly]\n[C la", [
    "line 1: check: [Gq] doesn't look like a chord, so it isn't copied",
    "line 2: check: a bracket here has no partner, so a chord may have been missed",
  ])
}

test "a line in brackets that's neither a chord nor a known heading is reported" {
  advice = "isn't a chord or a known heading, so it's passed over"
  expect_unchanged("{grace.half_1}\n[I have already come]\n", [
    "line 4: check: [I have already come] {advice}",
  ])
  expect notes_on("{grace.half_1}\n[Spoken]\n{without_chords(grace.half_3)}")
    .has("line 4: check: [Spoken] {advice}")
}

test "a bare verse with no blank lines around it is reported, wherever it is in a section" {
  bare = without_chords(grace.em_verse_1)
  advice =
    "check: 4 lines in a row have no chords, so if they're a stanza, set them off with blank lines"
  expect_unchanged("{bare}{grace.half_1}", ["line 1: {advice}"])
  expect_unchanged("{grace.half_1}{bare}{grace.other_rhythm}", ["line 3: {advice}"])
  expect_unchanged("{grace.em_verse_1}{grace.other_rhythm}{bare}", ["line 7: {advice}"])
  expect_unchanged(
    "{grace.half_1}{without_chords(lines_of(grace.em_verse_3, [1, 2, 3]))}{grace.other_rhythm}",
    [],
  )
}

table Disguise | before: Str   | after: Str {
  brackets     | "["           | "]"
  after_chords | "[G] [C] ["   | "] x2"
  after_label  | "Chorus: ["   | "]"
  block        | "\{start_of_" | "}"
}

table Place | before: Str | after: Str {
  first     | ""          | "\n\n[G]la\nla\n"
  alone     | "[G]la\n\n" | "\n"
  heading   | "[G]la\n\n" | "\nla\n"
  inside    | "[G]la\n"   | "\n[C]la\n"
}

test "words that are neither sung nor understood are reported, wherever they are" {
  (disguise, place) = (each(Disguise.all), each(Place.all))
  words = each("Spoken", "Post-Chorus", "Middle 8", "I have already come")
  source = "{place.before}{disguise.before}{words}{disguise.after}{place.after}"
  line = place.before.count("\n") + 1
  expect complete(source).notes.any(note => note.text().starts_with("line {line}: check:"))
}
