import ./helpers { printed, without_chords }
import ./samples/traditional { first_verse_only, songs }
import ./samples/twinkle {
  blazing, blazing_above, shines, shines_above, star, wonder, wonder_above,
}
import ./song

fn report_on(source: Str) -> List<Text> {
  outcome = song.complete(source)
  in_own_form(outcome.sheet, outcome.notes).report().map(note => note.text())
}

test "any text is written back as it was read" (source: Text) {
  expect in_own_form(Sheet(source), []).text() == source
}

test "a chord with no room moves right, and gets a note unless it's past the words" {
  model = "Cadd9    G/B      F      C    G  C\n{star}\n"
  source = "{model}Up above the world so high\n"
  expect printed(source) == "{model}Cadd9 G/B    F        C   G C\nUp above the world so high\n"
  expect report_on(source) == [
    "line 5: this stanza takes its chords from the stanza at line 2",
    "line 5: listen: [G/B] had no room, so it's 2 columns too far right",
  ]
}

test "a chord moves left if the writer's is in the way" {
  model = "G                        C    D\n{star}{wonder_above}\n"
  source = "{model}                        D\n{blazing}{shines}"
  expect printed(source) == "{model}G                     C D\n{blazing}{shines_above}"
  expect report_on(source) == [
    "line 7: this stanza takes its chords from the stanza at line 2",
    "line 7: listen: [C] is squeezed against your [D], though the model has them apart",
    "line 7: listen: [C] had no room, so it's 2 columns too far left",
  ]
}

test "a chord that's pushed back from past the words onto them gets a note" {
  expect report_on("G       C D\nla love\n[F]la\n\n       D\nla love\nla\n")
    .has("line 6: listen: [C] had no room, so it's 2 columns too far left")
}

test "a line with no room either way is left as written, and only that's reported" {
  model = "G        C               G\n{star}{wonder_above}\n"
  source = "{model}C\n{blazing}{shines}"
  expect printed(source) == "{model}C\n{blazing}{shines_above}"
  expect report_on(source) == [
    "line 7: this stanza takes its chords from the stanza at line 2",
    "line 7: left as written: your chord line has no room for all of [G] [C] [G]",
  ]
}

test "numbers, tabs, line endings and lyrics that look like chords" {
  model = "   G             C\n1. Row the boat along the shore\nDoo Doo Doo\n"
    + "D                 G\nPull the oars and sing once more\nC     G\nGo Go Go\n\n"
  bare =
    "2. Raise the sail and catch the breeze\nDoo Doo Doo\n\tRide the waves of seven seas\nGo Go Go"
  sung = "   G                  C\n2. Raise the sail and catch the breeze\nDoo Doo Doo\n"
    + "        D                 G\n\tRide the waves of seven seas\nC     G\nGo Go Go"
  last = each("\n", "")
  ending = each("\r\n", "\n", "\r", "\r\r\n", "\u{2028}")
  expect printed("{model}{bare}{last}".replace("\n", ending))
    == "{model}{sung}{last}".replace("\n", ending)
}

test "a new chord line ends as its own lyrics do" {
  expect printed("G\nla\n\nla\r\n") == "G\nla\n\nG\r\nla\r\n"
}

test "a bare line gets brackets above it if its model has them" {
  model =
    "| [G] | [D] | x2\n[G]               [C]    [G]\n{star}[C]   [G]    [D]      [G]\n{wonder}\n"
  expect printed("{model}{blazing}{shines}")
    == "{model}[G]              [C]    [G]\n{blazing}[C]     [G]     [D]     [G]\n{shines}"
}

test "a turnaround in a sheet with its chords among the words passes through" {
  model = "Intro: G C D\n\n[G]Twinkle, twinkle, [C]little [G]star\n[D] [G]\n"
    + "[C]How I [G]wonder [D]what you [G]are\n\n"
  expect printed("{model}{blazing}[D] [G]\n{shines}")
    == "{model}[G]When the blazing [C]sun is [G]gone\n[D] [G]\n[C]When he [G]nothing [D]shines u[G]pon\n"
}

test "a line's own form comes before its model's" {
  model = "[G]Twinkle, twinkle, [C]little [G]star\n{wonder_above}\n"
  expect printed("{model}G\n{blazing}[C]{shines}")
    == "{model}{blazing_above}[C]When he [G]nothing [D]shines u[G]pon\n"
  expect printed("{model}{blazing}{shines}")
    == "{model}[G]When the blazing [C]sun is [G]gone\n{shines_above}"
  expect printed("{wonder_above}\n[C]\n{shines}")
    == "{wonder_above}\n[C]     [G]     [D]     [G]\n{shines}"
}

test "a name that would be a word keeps its brackets" {
  expect printed("[G]la la [Sol7]love\n\nG\nla la love\n")
    == "[G]la la [Sol7]love\n\nG     [Sol7]\nla la love\n"
}

test "a line that's the same as its model's gets the same columns" {
  chords = "  G  C           D      Em\n"
  words = "la\tlove me"
  space = each("", "  ")
  expect printed("{chords}{words}\n\n{words}{space}\n")
    == "{chords}{words}\n\n{chords}{words}{space}\n"
}

test "a new chord line goes under a turnaround, and after a byte-order mark" {
  expect printed("G\nla\n\n| D |\nla\n") == "G\nla\n\n| D |\nG\nla\n"
  expect printed("\u{feff}la love\n\nG  C\nla love") == "\u{feff}G  C\nla love\n\nG  C\nla love"
}

test "every line that a note names is counted in the printed sheet" {
  first = "{twinkle.bare_3}\n"
  model = "{twinkle.above_1}\n"
  report = report_on("{first}{model}F\n{blazing}{shines}\nHey\nHo\n")
  expect report == [
    "line 2: this stanza takes its chords from the stanza at line 7",
    "line 12: listen: this stanza lacks some chords of the stanza at line 7, "
      + "but has enough of its own to be left as written",
    "line 15: left bare: this stanza resembles no marked section",
  ]
  expect report_on("{first}{model}F\n{blazing}{shines}{star}{wonder}")
    .has("line 12: left as written: its chords don't fit line 7, which has [G] [C] [G]")
}

fn inlined(source: Str) -> Text { inline(song.complete(source).sheet, []).text() }

test "only the chord lines that belong to lyrics are folded" {
  kept = "Intro: G C\r\n| G | x2\r\nD\r\n"
  expect inlined("{kept}[G]   C\nla la la\r\nD") == "{kept}[G]la la [C]la\r\nD"
  expect inlined("\u{feff}G\nla") == "\u{feff}[G]la"
}

test "no chord lacks room among the words" {
  outcome = song.complete("G        C               G\n{star}{wonder_above}\nC\n{blazing}{shines}")
  page = inline(outcome.sheet, outcome.notes)
  expect page.text().lines()[3].starts_with("[G][C]When")
  expect page.report()[0].text() == "line 4: this stanza takes its chords from the stanza at line 1"
  expect not page.report().any(note => note.finding.is_unfinished())
}

// Returns the sheet and the report that --above gives.
fn all_above(source: Str) -> (Text, List<Text>) {
  outcome = song.complete(source)
  page = above(outcome.sheet, outcome.notes, outcome.sung)
  (page.text(), page.report().map(note => note.text()))
}

test "chords come out of the words, and the rest of the line stays" {
  (text, report) = all_above("Tag:  [G]la [*softly] [Sol7]lovely [N.C.]day,  [G C][x2] \n")
  expect report.is_empty()
    and text.lines()
      == ["      G            [Sol7] N.C.  [G C]", "Tag:  la [*softly] lovely day,  [x2] "]
}

test "a lifted chord's column counts tabs, and no accent or byte-order mark" {
  expect all_above("\u{feff}[G]e\u{301}te\u{301} [C]la\t[D]la\n").0
    == "\u{feff}G   C   D\ne\u{301}te\u{301} la\tla\n"
}

test "a lifted chord line has an ending, even if the sheet has none" {
  expect all_above("[G]la").0 == "G\nla"
  expect all_above("[G]la\r[C]love").0 == "G\rla\rC\rlove"
}

test "lines that aren't sung keep their brackets" {
  kept = "\{c: Try [Em]}\n# or [G]this\nKey: [G]\nIntro: [G] [C]\n[D] [G] (2 times)\n"
    + "\{sot}\n[G]e|--0--|\n\{eot}\n[D] [G]\n"
  expect all_above("{kept}[G]la\n").0 == "{kept}G\nla\n"
}

test "lines whose chords go above the words anyway come out as usual" {
  source = each(
    "[G]               [C]    [G]\n{star}{wonder_above}\n{blazing}{shines}",
    "G        C               G\n{star}{wonder_above}\nC\n{blazing}{shines}",
    "  G  C           D      Em\nla\tlove me\n\nla\tlove me\n",
  )
  expect all_above(source) == (printed(source), report_on(source))
}

test "a line that doesn't fit its model has its chords lifted too" {
  model = "{twinkle.above_1}\n"
  (text, report) = all_above("{model}[F]{blazing}{shines}{star}{wonder}")
  expect text.starts_with("{model}F\n{blazing}{shines_above}")
  expect report.has("line 7: left as written: its chords don't fit line 2, which has [G] [C] [G]")
}

test "added chords move around a lifted chord of the writer's" {
  model = "G                     Cmaj7 D\nTwinkle, twinkle, lit-tle   star\n{wonder_above}\n"
  source = "[G]Twinkle, twinkle, lit-[Cmaj7]tle   [D]star\n{wonder_above}\n"
    + "When the blazing sun is [D]gone\n{shines}"
  expect all_above(source)
    == (
      "{model}G                 Cmaj7 D\n{blazing}{shines_above}",
      [
        "line 7: this stanza takes its chords from the stanza at line 2",
        "line 7: listen: [Cmaj7] had no room, so it's 3 columns too far left",
      ],
    )
}

test "the writer's chords past the words move right, with no note" {
  expect all_above("la [Cadd9]me[G][C] [D]\n") == ("   Cadd9 G C D\nla me \n", [])
}

test "a line is left as written if a chord of the writer's would have to leave its letter" {
  line = each("[Am]I [G]know\n", "[Am][G]I know\n", "I[Am] [G]know\n")
  expect all_above("[C]la\n{line}")
    == (
      "C\nla\n{line}",
      ["line 3: left as written: there's no room above the words for all of [Am] [G]"],
    )
}

test "so is one where an added chord has no room either way, and only that's reported" {
  source = "[G]Twinkle, [C]twinkle, little [G]star\n{wonder_above}\n[C]{blazing}{shines}"
  expect all_above(source)
    == (
      "G        C               G\n{star}{wonder_above}\n[C]{blazing}{shines_above}",
      [
        "line 6: this stanza takes its chords from the stanza at line 2",
        "line 6: left as written: there's no room above the words for all of [G] [C] [G]",
      ],
    )
}

// The tests below read the printed text by README.md's rules, with none of the program's code.
fn is_chord_line(line: Str) -> Bool {
  known = "A A7 Am B7 Bm C Cmaj7 D D/F# D7 Dm E Em F G G7"
  not line.is_blank()
    and line.words().all(word => known.words().has(word.trim_chars(ascii_set("[]"))))
}

// Returns the column of each character, and then the line's width.
fn plain_columns(line: Str) -> List<Size> {
  var found: List<Size> = [0]
  for at, c in line.char_list() {
    found.push(match c {
      '\t' => (found[at] / 8 + 1) * 8
      '\u{301}' => found[at]
      else => found[at] + 1
    })
  }

  found
}

fn chords_by_column(line: Str) -> List<(Size, Text)> {
  starts = plain_columns(line)
  var found = List<(Size, Text)>()
  for at, byte in line.bytes {
    if not byte.is_space() and (at == 0 or line[at - 1].is_space()) {
      found.push((starts[at], line[at..].cut_in(ascii_set(" \t")).0))
    }
  }

  found
}

fn plain_fold(chord_line: Str, words: Str) -> Text {
  (letters, starts) = (words.char_list(), plain_columns(words))
  var line = ""
  for at in 0..=letters.size {
    for (column, name) in chords_by_column(chord_line) {
      if starts[at] <= column and (at == letters.size or column < starts[at + 1]) {
        line.add("[{name.trim_chars(ascii_set("[]"))}]")
      }
    }

    if at < letters.size { line.push_char(letters[at]) }
  }

  line
}

// Returns each line that isn't a chord line, with its number and the chord line above it, if any.
fn with_chord_lines(text: Str) -> List<(Int, Text, Text)> {
  lines = text.lines()
  var found = List<(Int, Text, Text)>()
  for at, line in lines {
    above = if at > 0 and is_chord_line(lines[at - 1]) { lines[at - 1] } else { "" }
    if not is_chord_line(line) { found.push((at + 1, above, line)) }
  }

  found
}

fn all_folded(text: Str) -> Text {
  with_chord_lines(text).map(((_, above, words)) => "{plain_fold(above, words)}\n").join("")
}

// Past the words, every column is as good as another.
fn without_last_spaces(line: Str) -> Text {
  parts = line.split('[').list()
  last = parts.find_last_where(part => not (part.cut(']').1 else part).is_blank()) else 0
  "{parts[..=last].join("[").trim_end()}{parts[last + 1..].map(part => "[{part.trim_end()}").join("")}"
}

fn expect_same_in_either_form(source: Str) {
  bracketed = all_folded(source)
  outcome = song.complete(source)
  expect inlined(source) == printed(bracketed)
  expect inline(outcome.sheet, outcome.notes).report() == song.complete(bracketed).notes

  expected = printed(bracketed).lines().map(line => without_last_spaces(line))
  (given, report) = (with_chord_lines(source), report_on(source))
  finished = with_chord_lines(printed(source))
  expect finished.size == given.size
  for at, (number, above, words) in finished {
    (_, own_above, own_words) = given[at]
    expect words == own_words
    for chord in chords_by_column(own_above) { expect chords_by_column(above).has(chord) }
    expect above.count("\t") == own_above.count("\t")
    if own_above.is_empty() { expect above == above.trim_end() }

    if report.any(note => note.starts_with("line {number}: left as written")) {
      expect above == own_above
      continue
    }

    folded = without_last_spaces(plain_fold(above, words))
    if report.any(note => note.starts_with("line {number}: listen") and note.contains("no room")) {
      expect names_on(folded) == names_on(expected[at])
    } else {
      expect folded == expected[at]
    }
  }
}

fn names_on(line: Str) -> List<Text> {
  line.split('[').list()[1..].map(part => Text(part.cut(']').0))
}

table Name | text: Str {
  g        | "G"
  minor    | "Am"
  slash    | "D/F#"
  long     | "Cmaj7"
}

table Gap | text: Str {
  one     | " "
  two     | "  "
  five    | "     "
  tab     | "\t"
}

table Words | text: Str {
  river     | "Love the river"
  candle    | "Hold a candle,  "
  pickup    | "And hold a candle"
  accented  | "Cafe\u{301} le\u{301}mon"
  tabbed    | "\tSing a\tballad"
}

// The second verse may have any of the first's chords, with other gaps before them.
data Drawn { name: Name, gap: Gap, own_gap: Gap? }

data Pair { model: Words, words: Words, chords: List<Drawn>, is_indented: Bool }
  where chords.size <= 4

test "any sheet gets the same chords on the same letters in either form, or a note" (
  pairs: [Pair; 2],
  has_brackets: (Bool, Bool),
) {
  var first = "Verse 1\nG\nHome\n", second = "Verse 2\nNight\n"
  for pair in pairs {
    var chords = "", own = ""
    for chord in pair.chords {
      (plain, bracketed) = (chord.name.text, "[{chord.name.text}]")
      chords.add(chord.gap.text + if has_brackets.0 { bracketed } else { plain })
      if chord.own_gap is some(gap) {
        own.add(gap.text + if has_brackets.1 { bracketed } else { plain })
      }
    }

    if not chords.is_empty() {
      first.add("{if pair.is_indented { chords } else { chords.trim() }}\n")
    }

    if not own.is_empty() { second.add("{own}\n") }
    first.add("{pair.model.text}\n")
    second.add("{pair.words.text}\n")
  }

  expect_same_in_either_form("{first}\n{second}")
}

test "traditional songs get the same chords in either form" {
  for (_, sung) in songs {
    var source = ""
    for line in first_verse_only(sung).lines() {
      var chords = "", words = Text(line.cut('[').0)
      for part in line.split('[').list()[1..] {
        (name, some(rest)) = part.cut(']') else panic("a chord is closed")
        chords = chords.pad_end(words.char_count()) + "{name} "
        words.add(rest)
      }

      if not chords.is_empty() { source.add("{chords}\n") }
      source.add("{words}\n")
    }

    expect printed(source) != source
    expect_same_in_either_form(source)
  }
}

// Returns each bracketed chord's name, and its column once they're all out of the line.
fn bracketed_columns(line: Str) -> List<(Size, Text)> {
  var found = List<(Size, Text)>(), words = Text(line.cut('[').0)
  for part in line.split('[').list()[1..] {
    (name, some(rest)) = part.cut(']') else panic("a chord is closed")
    found.push((plain_columns(words)[words.char_count()], name))
    words.add(rest)
  }

  found
}

// Says whether the writer's chords before column `end` can stay put, if all others go far left. The
// text can't show which of [G][G] is the writer's, so that comes from the finished line.
fn has_room(chords: [(Size, Text)], line: [Piece], end: Size) -> Bool {
  kinds = line.filter(piece => piece.is_chord()).map(chord => chord.kind)
  var first = 0
  for at, (column, name) in chords {
    if kinds[at] == :chord and column < end {
      if column < first { return false }
      first = column
    }

    first += name.size + 1
  }

  true
}

// The source has all its chords among its words, and every line that has any is sung.
fn expect_only_layout_differs(source: Str) {
  (given, usual) = (source.lines(), printed(source))
  outcome = song.complete(source)
  (text, report) = all_above(source)
  finished = with_chord_lines(text)
  expect finished.size == given.size

  for at, (number, above, words) in finished {
    bare = without_chords(given[at])
    end = plain_columns(bare)[bare.trim_end().char_count()]
    fixed = bracketed_columns(given[at]).filter(((column, _)) => column < end)
    wanted = bracketed_columns(usual.lines()[at])
    notes = report.filter(note => note.starts_with("line {number}: "))
    is_left = notes.any(note => note.contains("left as written: there's no room above"))
    expect is_left == not has_room(wanted, outcome.sheet.lines[at], end)
    if is_left {
      expect words == given[at] and above.is_empty()
      continue
    }

    found = chords_by_column(above)
    expect words == bare and above == above.trim_end() and found.size == wanted.size
    for chord in fixed { expect found.has(chord) }

    var moved = List<Text>()
    for index, (column, name) in found {
      expect name == wanted[index].1
      if min(column, end) != min(wanted[index].0, end) { moved.push(name) }
    }

    expect notes.filter(note => note.contains("had no room")).flat_map(names_on) == moved
  }

  // Each stanza has the same model, by its line in the printed sheet.
  for note in outcome.notes {
    :copied(_, model) = note.finding else continue
    expect report.any(
      line => line.starts_with("line {finished[note.line].0}: ")
        and line.contains("takes its chords from")
        and line.ends_with("at line {finished[model.line].0}")
    )
  }
}

type Place = Int where 0 <= it <= 18

// The second verse may have any of the first's chords, in other places.
data Bracketed { name: Name, place: Place, own_place: Place? }

data BracketedPair { model: Words, words: Words, chords: List<Bracketed> } where chords.size <= 4

fn with_brackets(words: Str, names: [Str], places: [Place]) -> Text {
  var parts = words.char_list().map(c => "{c}")
  last = parts.size
  for at, place in reverse places.sorted() { parts.insert(min(place, last), "[{names[at]}]") }
  parts.join("")
}

test "--above keeps any sheet's chords on their letters, and says when it can't" (
  pairs: [BracketedPair; 2],
) {
  var first = "Verse 1\n[G]Home\n", second = "Verse 2\nNight\n"
  for pair in pairs {
    own = pair.chords.filter(chord => chord.own_place is not none)
    (names, own_names) =
      (pair.chords.map(chord => chord.name.text), own.map(chord => chord.name.text))
    first.add(with_brackets(pair.model.text, names, pair.chords.map(chord => chord.place)) + "\n")
    second.add(
      with_brackets(pair.words.text, own_names, own.filter_map(chord => chord.own_place)) + "\n"
    )
  }

  expect_only_layout_differs("{first}\n{second}")
}

test "an added chord doesn't jump over the writer's of the same name to find room" {
  line = "\t[Cmaj7]Sing a[D/F#]\tballad\n"
  source = "Verse 1\n[G]Home\n[Cmaj7][Cmaj7][D/F#]Cafe lemon\n\nVerse 2\nNight\n{line}"
  expect all_above(source).0.ends_with("G\nNight\n{line}")
  expect_only_layout_differs(source)
}

test "--above only changes the layout of traditional songs" {
  for (_, sung) in songs {
    expect_only_layout_differs(sung)
    expect_only_layout_differs(first_verse_only(sung))
  }
}

test "--above prints any text" (first: Text, second: Text) {
  expect all_above("[G]la {first}\n\nla {second}").0.contains("la ")
}
