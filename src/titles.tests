import ./helpers { expect_unchanged }
import ./samples/grace
import ./song { complete }

test "a line that's taken for the title is reported, since it may be sung" {
  expect_unchanged("Through many dangers, toils and snares\n\n{grace.half_1}", [
    "line 1: this line is taken for the title, so it gets no chords",
  ])
}

fn title_lines(source: Str) -> List<Int> {
  complete(source).notes.filter(note => note.finding is :title).map(note => note.line + 1)
}

test "only one or two bare, unlabeled lines that open the sheet above a longer stanza are a title" {
  (size, next_size) = (each(1..=3), each(0..=4))
  opening = each("", "Verse\n", "1. ", "[G]")
  next = "[G]Roll along, roll along, [Am]roll along the river\n".repeat(next_size)
  source = "{opening}{"Hey\n".repeat(size)}\n{next}"
  is_title = opening == "" and size <= 2 and next_size > size
  expect title_lines(source) == if is_title { List.filled_by(size, at => at + 1) } else { [] }
  expect title_lines("{grace.half_1}\n{source}") == []
}

test "two lines under a title, or with a hymnal's number, are a stanza" {
  expect title_lines("Grace\n\nHey\nHo\n\n{grace.em_verse_1}") == [1]
  expect_unchanged("1 Hey\nHo\n\n{grace.em_verse_1}", [
    "line 1: left bare: verse 1 resembles no marked section",
  ])
}

test "two lines are a title if they only resemble a stanza that isn't a marked section" {
  draft = "Verse 2\nThrough [G]many dangers, toils and snares\nI have already come\n"
  top =
    "Through many dangers, toils and snares\nI have already come\n\nVerse 1\n{grace.em_verse_1}\n"
  expect title_lines("{top}{draft}") == [1, 2]
  expect title_lines("{top}Chorus\n{grace.half_3}") == []
}
