import ./helpers {
  expect_completed, expect_unchanged, lines_of, printed, sheet_text, without_chords,
}
import ./samples/grace

test "a sheet with no chords, and one with no lyrics" {
  expect_unchanged("la\nla\n", ["line 1: left bare: this stanza resembles no marked section"])
  expect_unchanged(each("", "\n", "[G] [C]"), [])
}

test "a line with a chord that its model lacks is left as written" {
  own = "Through many dangers, [Am]toils and snares\n"
  rest = lines_of(grace.em_verse_3, [2, 3, 4])
  outcome = complete("{grace.em_verse_1}\n{own}{without_chords(rest)}")
  expect sheet_text(outcome) == "{grace.em_verse_1}\n{own}{rest}"
  expect outcome.notes
    .map(note => note.text())
    .has("line 6: left as written: its chords don't fit line 1, which has [G] [C] [G]")
}

test "a line on which the model holds its chord stays bare" {
  held = grace.half_1.replace("[D]", "")
  expect_completed(held, grace.half_3.replace("[D]", ""))
  expect_unchanged("{held}\n{grace.half_3.replace("[D]", "")}", [])
}

test "a chord after a space at the end of a repeated line stays on its line" {
  expect printed("[G]la la [D]\n\nla la\n") == "[G]la la [D]\n\n[G]la la[D]\n"
}

// The tests below judge the printed text by the rules in NOTES.md, on generated sheets.
table Fragment    | text: Str {
  strong          | "love "
  weak            | "the "
  rising          | "away "
  falling         | "river"
  marked          | "^you "
  accented        | "blessèd, "
  g               | "[G]"
  c               | "[C]"
  space           | " "
  aside           | "[x2]"
  open            | "["
  close           | "]"
  label           | "Verse: "
  carriage_return | "\r"
}

type Line = List<Fragment> where it.size <= 8

// Says whether `after` is `before` with chords put in, and nothing else done to it.
fn only_adds_chords(before: [u8], after: [u8]) -> Bool {
  if before.is_empty() and after.is_empty() { return true }
  if not before.is_empty()
      and after.first() == before[0]
      and only_adds_chords(before[1..], after[1..]) {
    return true
  }

  (after.strip_prefix("[G]") else after.strip_prefix("[C]")) is some(rest)
    and only_adds_chords(before, rest)
}

fn chord_letters(line: Str) -> Text {
  line.split('[')
    .filter(part => part.starts_with("G]") or part.starts_with("C]"))
    .map(part => part[..1])
    .join("")
}

fn spell(line: [Fragment]) -> Text { line.map(fragment => fragment.text).join("") }

// A fragment's carriage return ends its line too.
fn split_lines(text: Str) -> List<Text> {
  text
    .replace("\r\r\n", "\n")
    .replace("\r\n", "\n")
    .replace("\r", "\n")
    .split('\n')
    .map(line => Text(line))
}

fn is_chord_line(line: Str) -> Bool {
  not line.is_blank() and line.replace("[G]", "").replace("[C]", "").is_blank()
}

fn expect_only_gains_chords(source: Str) {
  text = printed(source)
  (before, after) = (split_lines(source), split_lines(text))
  var at = 0, has_written_above = false
  for line in after {
    if line == before[at] {
      at += 1
      continue
    }

    expect before.any(other => after.has(other) and chord_letters(other) == chord_letters(line))
    if is_chord_line(line) {
      has_written_above = true
      if not is_chord_line(before[at]) { continue }  // It's a new one.
      expect only_adds_chords(before[at].replace(" ", ""), line.replace(" ", ""))
    } else {
      expect only_adds_chords(before[at], line)
    }

    at += 1
  }

  expect at == before.size
  expect if has_written_above {
    before.any(line => is_chord_line(line))
  } else {
    only_adds_chords(source, text)
  }
}

test "any sheet only gains chords, and a changed line has those of one that didn't change" (
  lines: List<Line>,
  ending: Bool,
) {
  source = lines.map(line => spell(line)).join("\n") + if ending { "\n" } else { "" }
  expect_only_gains_chords(source)
}

test "a sheet with chord lines only gains chords too" {
  expect_only_gains_chords("[G]\nlove \n\nlove ")
  expect_only_gains_chords("[G]  [C]\nlove river\n\n     [C]\nlove river")
}

// This is one line, so a carriage return can only be its last fragment.
type Sung = List<Fragment>
  where it.size <= 6
    and not it.has(:label)
    and every at in 1..it.size { it[at - 1] != :carriage_return }

test "a second verse gets the first's chords line for line, or is unchanged and reported" (
  pairs: [(Sung, Sung); 3],
) {
  first = pairs.map(pair => "[G]love the river {spell(pair.0)}")
  second = pairs.map(pair => "love the river {spell(pair.1)}")
  outcome = complete("Verse 1\n{first.join("\n")}\n\nVerse 2\n{second.join("\n")}")
  text = sheet_text(outcome)
  after = text.split('\n').list()
  is_matched = outcome.notes.any(note => note.line == 6 and note.finding is :copied(_, _))
  for at in 0..3 {
    expect after[1 + at] == first[at] and only_adds_chords(second[at], after[6 + at])
    is_conflict = outcome.notes.any(note => note.line == 6 + at and note.finding is :conflict(_, _))
    if is_matched and not is_conflict {
      expect chord_letters(after[6 + at]) == chord_letters(first[at])
    } else {
      expect after[6 + at] == second[at]
    }
  }

  if not is_matched and second.all(line => chord_letters(line).is_empty()) {
    expect outcome.notes.any(note => note.line == 6 and note.finding is :unmatched(_))
  }
}

test "any text can be a verse" (first: Text, second: Text) {
  source = "[G]la {first}\n\nla {second}"
  expect printed(source).size >= source.size
}
