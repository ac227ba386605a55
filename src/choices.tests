import ./helpers { expect_completed, printed, sheet_text, without_chords }
import ./samples/grace
import ./samples/tunes { Tune, first_words, later_words }
import ./song { complete }

test "a model may come later" {
  expect printed("{without_chords(grace.half_3)}\n{grace.half_1}")
    == "{grace.half_3}\n{grace.half_1}"
}

test "words and labels choose between sections with one rhythm" {
  expect_completed("{grace.half_1}\n{grace.same_rhythm}", grace.same_rhythm)
  expect_completed("Chorus\n{grace.same_rhythm}\n{grace.half_1}", grace.half_3)
  expect_completed("Bridge\n{grace.same_rhythm}\nChorus\n{grace.half_1}", "Chorus\n{grace.half_3}")
}

test "a labeled verse follows the labeled verse, though another section's words are closer" {
  sung = "The [G]river runs a[C]long the [G]hill\nAnd bears me far a[D]way\n"
  expect_completed("Verse 1\n{grace.half_1}\n{grace.same_rhythm}", "Verse 2\n{sung}")
}

table label(tune: Tune) -> Str {
  :hymn  => "Verse"
  :march => "Chorus"
  :chant => "Bridge"
}

type Shape = marked | repeated | new_words | twice | a_line_short

fn sung_lines(tune: Tune, shape: Shape) -> List<Text> {
  later = later_words(tune)
  match shape {
    :marked | :repeated => first_words(tune)
    :new_words => later
    :twice => later + later

    // The others are too short to lose a line.
    :a_line_short => if tune == :hymn { copy later[..3] } else { later }
  }
}

// Each of these takes up the place before a stanza, and has nothing to sing.
table Filler | text: Str {
  nothing    | ""
  comment    | "# Slowly now\n"
  chord_line | "[G] [C] [D]\n\n"
  tab        | "\{sot}\nla la\n\ne|-0-|\n\{eot}\n"
}

data Part { filler: Filler, tune: Tune, shape: Shape }
type Parts = List<Part> where it.size <= 7

fn opens_like_a_title(parts: [Part]) -> Bool {
  [first, second, ..] = parts else return false
  sung_lines(first.tune, first.shape).size == 2 and sung_lines(second.tune, second.shape).size > 2
}

// The marked sections may be anywhere, or be missing.
test "a stanza gets its own tune's chords, or is left bare and reported if that's never marked" (
  parts: Parts,
  has_labels: Bool,
) {
  var source = "", expected = "", left_bare = List<Text>(), title = List<Size>()
  for at, part in parts {
    opening = part.filler.text + if has_labels { "{label(part.tune)}\n" } else { "" }
    source.add(opening)
    expected.add(opening)

    has_model = parts.any(other => other.tune == part.tune and other.shape == :marked)
    if not has_model and at == 0 and not has_labels and opens_like_a_title(parts) {
      title = [source.count("\n"), source.count("\n") + 1]
    } else if not has_model {
      name = if has_labels { label(part.tune) } else { "this stanza" }
      left_bare.push("line {source.count("\n") + 1}: left bare: {name} resembles no marked section")
    }

    sung = "{sung_lines(part.tune, part.shape).join("\n")}\n\n"
    source.add(if part.shape == :marked { sung } else { without_chords(sung) })
    expected.add(if has_model { sung } else { without_chords(sung) })
  }

  outcome = complete(source)
  expect sheet_text(outcome) == expected
  expect outcome.notes.filter(note => note.finding.is_unfinished()).map(note => note.text())
    == left_bare
  expect outcome.notes.filter(note => note.finding is :title).map(note => note.line) == title
}

// A third verse of the hymn. These chords aren't the tune's, so it can't be completed.
const clashing_verse = "The [F]Lord has promised good to me\nHis word my hope secures\n"
  + "He will my shield and portion be\nAs long as [D7]life endures\n\n"

type HymnLine = Int where 0 <= it <= 3

type Chording =
  | full
  | bare
  | penciled(HymnLine, HymnLine)  // only these one or two lines have their chords
  | clashing
  | bare_repeat_of_clashing

type Verses = List<(Chording, Bool)> where it.size <= 3

test "wherever the full verse stands, every verse that can take its chords gets them all" (
  before: Verses,
  after: Verses,
  has_labels: Bool,
) {
  verses = before + [(Chording.full, true)] + after
  has_clashing = verses.any(verse => verse.0 == :clashing)
  var source = "", expected = "", kept = List<Size>()
  for index, (chording, has_first_words) in verses {
    heading = if has_labels { "Verse {index + 1}\n" } else { "" }
    if chording == :bare_repeat_of_clashing and not has_clashing { continue }
    source.add(heading)
    expected.add(heading)
    if chording == :clashing { kept.push(source.count("\n")) }
    if chording is :clashing | :bare_repeat_of_clashing {
      source.add(
        if chording == :clashing { clashing_verse } else { without_chords(clashing_verse) }
      )
      expected.add(clashing_verse)
      continue
    }

    for at, line in if has_first_words { first_words(:hymn) } else { later_words(:hymn) } {
      is_written = chording == :full or chording is :penciled(a, b) and (at == a or at == b)
      source.add("{if is_written { line } else { without_chords(line) }}\n")
      expected.add("{line}\n")
    }

    source.add("\n")
    expected.add("\n")
  }

  outcome = complete(source)
  expect sheet_text(outcome) == expected
  expect outcome.notes.filter(note => note.finding is :kept(_, _)).map(note => note.line) == kept
  expect not outcome.notes.any(note => note.finding.is_unfinished())
}
