// Chords traditional songs from their first verses, and compares them with how they're sung.
import ./helpers { expect_unchanged, printed, sheet_text }
import ./samples/traditional { first_verse_only, more_songs, songs, unseen_songs }
import ./song { complete }

// Returns the lines that come out differently when only the first verse is marked.
fn differences(sung: Str) -> List<Text> {
  text = printed(first_verse_only(sung))
  expected = sung.lines()
  var found = List<Text>()
  for at, line in text.lines() {
    if line != expected[at] { found.push(line) }
  }

  found
}

// The words alone don't settle these lines, which are 8 of the 90.
test "traditional songs come out as they're sung, but for these lines" {
  expect songs.flat_map(((_, sung)) => differences(sung)) == [
    "That [D]I would not exchange my [G]home on the range",
    "My [Am]mother [C]was a [D]tai[F]lor",
    "Oh [Am]mother, [C]tell your [D]chil[F]dren",
    "[Am]Not to do [C]what I have [E]done",
    "[F]Heavenly hosts [C]sing Alleluia",
    "I [G]see by [D]your outfit [G]that you are a [D]cowboy",
    "A ship there is, [G]and she [C]sails the [G]sea",
    "Thinking [Em]it was a trusty [D]tree",
  ]
}

fn chords_by_word(line: Str) -> List<Int> { line.words().map(word => word.count("[")) }

test "in the traditional songs, each line with a chord on the wrong word is pointed out" {
  var pointed_out = 0
  for (_, sung) in songs {
    outcome = complete(first_verse_only(sung))
    text = sheet_text(outcome)
    for at, line in text.lines() {
      is_doubted = outcome.notes.any(note => note.line == at and note.finding is :doubt(_))
      if is_doubted { pointed_out += 1 }
      expect is_doubted or chords_by_word(line) == chords_by_word(sung.lines()[at])
    }
  }

  // Pointing out everything would be no help.
  expect pointed_out <= 20
}

// Counts the lines after the first verse.
data Score {
  right: Int = 0,
  right_but_doubted: Int = 0,
  wrong_and_doubted: Int = 0,
  wrong_with_no_note: Int = 0,
  left_bare: Int = 0,
}

fn score(collection: [(Str, Str)]) -> Score {
  var total = Score {}
  for (_, sung) in collection {
    outcome = complete(first_verse_only(sung))
    text = sheet_text(outcome)
    first_verse_size = sung.cut_text("\n\n").0.lines().size
    var is_unmatched = false
    for at, line in text.lines() {
      if line.is_empty() { is_unmatched = false }
      if line.is_empty() or at < first_verse_size { continue }
      findings = outcome.notes.filter(note => note.line == at).map(note => note.finding)
      if findings.any(finding => finding is :unmatched(_)) { is_unmatched = true }
      is_doubted = findings.any(finding => finding is :doubt(_) | :displaced(_))
      match (is_unmatched, line == sung.lines()[at], is_doubted) {
        (true, _, _) => total.left_bare += 1
        (false, true, false) => total.right += 1
        (false, true, true) => total.right_but_doubted += 1
        (false, false, true) => total.wrong_and_doubted += 1
        (false, false, false) => total.wrong_with_no_note += 1
      }
    }
  }

  total
}

// README.md quotes these figures.
test "how many lines come out as they're sung, and how many of the rest are pointed out" {
  expect score(songs)
    == Score { right: 70, right_but_doubted: 12, wrong_and_doubted: 6, wrong_with_no_note: 2 }
  expect score(more_songs)
    == Score { right: 71, right_but_doubted: 12, wrong_and_doubted: 7, left_bare: 8 }
  expect score(unseen_songs)
    == Score { right: 57, right_but_doubted: 15, wrong_and_doubted: 15, wrong_with_no_note: 5 }
}

test "a completed song is left as it is" {
  for (_, sung) in songs { expect_unchanged(printed(first_verse_only(sung)), []) }
}
