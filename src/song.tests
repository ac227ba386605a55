import ./helpers {
  expect_completed, expect_unchanged, lines_of, notes_on, printed, sheet_text, without_chords,
}
import ./samples/grace

test "the verse after a cue to repeat the chorus isn't taken for the chorus" {
  expect_completed("{grace.half_1}\n{grace.other_rhythm}\n(Repeat chorus)\n", grace.half_3)
}

test "a sheet with no chords, and one with no lyrics" {
  expect_unchanged("la\nla\n", ["line 1: left bare: this stanza resembles no marked section"])
  expect_unchanged(each("", "\n", "[G] [C]"), [])
}

test "a verse's number and an instruction to repeat don't take chords" {
  expect_completed(grace.half_1, grace.half_3.replace("come", "come (repeat)"))
  expect_completed(
    "[G]Twinkle, twinkle, [C]little [G]star\n",
    "(2) [G]When the blazing [C]sun is [G]gone\n",
  )
}

test "a line with a chord that its model lacks is left as written" {
  own = "Through many dangers, [Am]toils and snares\n"
  rest = lines_of(grace.em_verse_3, [2, 3, 4])
  outcome = complete("{grace.em_verse_1}\n{own}{without_chords(rest)}")
  expect sheet_text(outcome) == "{grace.em_verse_1}\n{own}{rest}"
  expect outcome.notes
    .map(note => note.text())
    .has("line 6: left as written: its chords don't fit line 1, which has [G] [C] [G]")
}

test "a line on which the model holds its chord stays bare" {
  held = grace.half_1.replace("[D]", "")
  expect_completed(held, grace.half_3.replace("[D]", ""))
  expect_unchanged("{held}\n{grace.half_3.replace("[D]", "")}", [])
}

test "a chord after a space at the end of a repeated line stays on its line" {
  expect printed("[G]la la [D]\n\nla la\n") == "[G]la la [D]\n\n[G]la la[D]\n"
}

test "every kind of line ending gives the same chords and the same report" {
  ending = each("\r", "\r\n", "\r\r\n", "\u{b}", "\u{85}", "\u{2028}", "\u{2029}")
  source = "\{sov}\n{grace.half_1}\{eov}\n\nVerse 2\n{without_chords(grace.half_3)}\nHey\n"
  (expected, outcome) = (complete(source), complete(source.replace("\n", ending)))
  expect sheet_text(outcome) == sheet_text(expected).replace("\n", ending)
  expect sheet_text(outcome).contains(grace.half_3.replace("\n", ending))
  expect outcome.notes == expected.notes
}

test "line endings may be mixed" {
  expect complete("la\r[G]la\n").sheet.lines.size == 2
  expect printed("[G]la la [D]\r\rla la\n") == "[G]la la [D]\r\r[G]la la[D]\n"
}

test "ChordPro's other sections have their labels too" {
  expect_unchanged(
    "{grace.half_1}\n\{start_of_outro}\n{without_chords(grace.half_3)}\{end_of_outro}\n",
    ["line 5: left bare: outro resembles no marked section"],
  )
}

const unclosed_tab =
  "line 4: left bare: this tab is never closed, so any lyrics after it were taken for part of it"

test "a tab that's never closed is reported, even if something else is closed later" {
  opening = each("\{sot}", "\{start_of_tab: Intro}", "\{sog}")
  later = each("", "\{sot}\ne|-2-|\n\{eot}\n", "\{soc}\n{grace.other_rhythm}\{eoc}\n", "\{eov}\n")
  expect_unchanged("{grace.half_1}\n{opening}\ne|-0-|\n\n{without_chords(grace.half_3)}\n{later}", [
    unclosed_tab,
  ])
}

test "verses get their chords after a tab is closed, or cut off by another block" {
  tab = each(
    "\{sot}\ne|-0-|\n\{eot}",
    "\{start_of_grid}\nla\n\{end_of_grid}",
    "\{sot}\ne|-0-|\n\{sov}",
  )
  expect_completed("{grace.half_1}\n{tab}", grace.half_3)
  expect notes_on("{grace.half_1}\n{tab}").has(unclosed_tab) == tab.ends_with("\{sov}")
}

test "a chorus that's never closed doesn't take in the verses after it" {
  marked = "{grace.half_1}\n\{soc}\n{grace.same_rhythm}"
  expect_completed(marked, grace.half_3)
  expect notes_on(marked)
    == ["line 4: check: this block is never closed, so only its first stanza takes its label"]
}

test "a line that's taken for the title is reported, since it may be sung" {
  expect_unchanged("Through many dangers, toils and snares\n\n{grace.half_1}", [
    "line 1: this line is taken for the title, so it gets no chords",
  ])
}

fn title_lines(source: Str) -> List<Int> {
  complete(source).notes.filter(note => note.finding is :title).map(note => note.line + 1)
}

test "only one or two bare, unlabeled lines that open the sheet above a longer stanza are a title" {
  (size, next_size) = (each(1..=3), each(0..=4))
  opening = each("", "Verse\n", "1. ", "[G]")
  next = "[G]Roll along, roll along, [Am]roll along the river\n".repeat(next_size)
  source = "{opening}{"Hey\n".repeat(size)}\n{next}"
  is_title = opening == "" and size <= 2 and next_size > size
  expect title_lines(source) == if is_title { List.filled_by(size, at => at + 1) } else { [] }
  expect title_lines("{grace.half_1}\n{source}") == []
}

test "two lines under a title, or with a hymnal's number, are a stanza" {
  expect title_lines("Grace\n\nHey\nHo\n\n{grace.em_verse_1}") == [1]
  expect_unchanged("1 Hey\nHo\n\n{grace.em_verse_1}", [
    "line 1: left bare: verse 1 resembles no marked section",
  ])
}

test "two lines are a title if they only resemble a stanza that isn't a marked section" {
  draft = "Verse 2\nThrough [G]many dangers, toils and snares\nI have already come\n"
  top =
    "Through many dangers, toils and snares\nI have already come\n\nVerse 1\n{grace.em_verse_1}\n"
  expect title_lines("{top}{draft}") == [1, 2]
  expect title_lines("{top}Chorus\n{grace.half_3}") == []
}

// The tests below judge the printed text by the rules in NOTES.md, on generated sheets.
table Fragment    | text: Str {
  strong          | "love "
  weak            | "the "
  rising          | "away "
  falling         | "river"
  marked          | "^you "
  accented        | "blessèd, "
  g               | "[G]"
  c               | "[C]"
  space           | " "
  aside           | "[x2]"
  open            | "["
  close           | "]"
  label           | "Verse: "
  carriage_return | "\r"
}

type Line = List<Fragment> where it.size <= 8

// Says whether `after` is `before` with chords put in, and nothing else done to it.
fn only_adds_chords(before: [u8], after: [u8]) -> Bool {
  if before.is_empty() and after.is_empty() { return true }
  if not before.is_empty()
      and after.first() == before[0]
      and only_adds_chords(before[1..], after[1..]) {
    return true
  }

  (after.strip_prefix("[G]") else after.strip_prefix("[C]")) is some(rest)
    and only_adds_chords(before, rest)
}

fn chord_letters(line: Str) -> Text {
  line.split('[')
    .filter(part => part.starts_with("G]") or part.starts_with("C]"))
    .map(part => part[..1])
    .join("")
}

fn spell(line: [Fragment]) -> Text { line.map(fragment => fragment.text).join("") }

// A fragment's carriage return ends its line too.
fn split_lines(text: Str) -> List<Text> {
  text
    .replace("\r\r\n", "\n")
    .replace("\r\n", "\n")
    .replace("\r", "\n")
    .split('\n')
    .map(line => Text(line))
}

fn is_chord_line(line: Str) -> Bool {
  not line.is_blank() and line.replace("[G]", "").replace("[C]", "").is_blank()
}

fn expect_only_gains_chords(source: Str) {
  text = printed(source)
  (before, after) = (split_lines(source), split_lines(text))
  var at = 0, has_written_above = false
  for line in after {
    if line == before[at] {
      at += 1
      continue
    }

    expect before.any(other => after.has(other) and chord_letters(other) == chord_letters(line))
    if is_chord_line(line) {
      has_written_above = true
      if not is_chord_line(before[at]) { continue }  // It's a new one.
      expect only_adds_chords(before[at].replace(" ", ""), line.replace(" ", ""))
    } else {
      expect only_adds_chords(before[at], line)
    }

    at += 1
  }

  expect at == before.size
  expect if has_written_above {
    before.any(line => is_chord_line(line))
  } else {
    only_adds_chords(source, text)
  }
}

test "any sheet only gains chords, and a changed line has those of one that didn't change" (
  lines: List<Line>,
  ending: Bool,
) {
  source = lines.map(line => spell(line)).join("\n") + if ending { "\n" } else { "" }
  expect_only_gains_chords(source)
}

test "a sheet with chord lines only gains chords too" {
  expect_only_gains_chords("[G]\nlove \n\nlove ")
  expect_only_gains_chords("[G]  [C]\nlove river\n\n     [C]\nlove river")
}

// This is one line, so a carriage return can only be its last fragment.
type Sung = List<Fragment>
  where it.size <= 6
    and not it.has(:label)
    and every at in 1..it.size { it[at - 1] != :carriage_return }

test "a second verse gets the first's chords line for line, or is unchanged and reported" (
  pairs: [(Sung, Sung); 3],
) {
  first = pairs.map(pair => "[G]love the river {spell(pair.0)}")
  second = pairs.map(pair => "love the river {spell(pair.1)}")
  outcome = complete("Verse 1\n{first.join("\n")}\n\nVerse 2\n{second.join("\n")}")
  text = sheet_text(outcome)
  after = text.split('\n').list()
  is_matched = outcome.notes.any(note => note.line == 6 and note.finding is :copied(_, _))
  for at in 0..3 {
    expect after[1 + at] == first[at] and only_adds_chords(second[at], after[6 + at])
    is_conflict = outcome.notes.any(note => note.line == 6 + at and note.finding is :conflict(_, _))
    if is_matched and not is_conflict {
      expect chord_letters(after[6 + at]) == chord_letters(first[at])
    } else {
      expect after[6 + at] == second[at]
    }
  }

  if not is_matched and second.all(line => chord_letters(line).is_empty()) {
    expect outcome.notes.any(note => note.line == 6 and note.finding is :unmatched(_))
  }
}

test "any text can be a verse" (first: Text, second: Text) {
  source = "[G]la {first}\n\nla {second}"
  expect printed(source).size >= source.size
}
