import ./helpers { expect_completed, lines_of, printed, without_chords }
import ./samples/grace
import ./samples/tunes { Tune, first_words, later_words }
import ./song { complete }

test "a stanza of twice the length goes through the tune twice" {
  expect_completed(grace.half_1, "{grace.half_3}{grace.half_3}")
}

test "a stanza that lacks a line, or repeats its last" {
  expect_completed(grace.em_verse_1, lines_of(grace.em_verse_3, [1, 2, 3]))
  expect_completed(grace.em_verse_1, lines_of(grace.em_verse_3, [1, 2, 3, 4, 4]))
}

test "a line that's sung twice doesn't shift the chords of the others" {
  model = "A[G]way in a manger, no [C]crib for a [G]bed\n"
    + "The [D]little Lord Jesus laid [C]down his sweet [G]head\n"
    + "The stars in the bright sky looked [Em]down where he [Bm]lay\n"
  twice = "But [D]little Lord Jesus, no [C]crying he [G]makes\n".repeat(2)
  expect_completed(
    model,
    "The [G]cattle are lowing, the [C]baby a[G]wakes\n{twice}"
      + "I love thee, Lord Jesus, look [Em]down from the [Bm]sky\n",
  )
}

test "a tune with repeated lines of its own can be sung twice over" {
  tune = each("[G]Hallelujah\n[C]Hallelujah\n", "[G]Roll a[C]long\n[D]Roll a[G]long\n[Em]Home\n")
  expect_completed(tune, tune + tune)
}

test "a line that the model has no place for is left bare" {
  sung = "{grace.half_3}Hey\n{lines_of(grace.em_verse_3, [3, 4])}"
  expect_completed(grace.em_verse_1, sung)
  expect complete("{grace.em_verse_1}\n{without_chords(sung)}").notes
    .map(note => note.text())
    .has("line 8: left bare: the stanza at line 1 has no line to match this one")
}

type Times = Int where 1 <= it <= 3

test "however often each line is sung in a row, it gets the chords of its place in the tune" (
  tune: Tune,
  times: [Times; 4],
) {
  marked = "Verse 1\n{first_words(tune).join("\n")}\n\nVerse 2\n"
  var sung = ""
  for at, line in later_words(tune) { sung.add("{line}\n".repeat(times[at])) }
  expect printed(marked + without_chords(sung)) == marked + sung
}
