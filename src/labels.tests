import ./helpers {
  expect_completed, expect_unchanged, lines_of, outline, sheet_text, without_chords,
}
import ./layouts { of_sheet }
import ./samples/grace
import ./samples/tunes { Tune, first_words, later_words }
import ./samples/twinkle
import ./sheet { Sheet }
import ./song { complete }

fn label_of(text: Str) -> Text {
  line = pieces.cut(text)
  pieces.text_of(line[..label_size(line, markup_of(line))])
}

test label_of {
  "2. la"             => "2."
  "**Intro:** G C"    => "**Intro:**"
  " [Solo: A]: G C"   => " [Solo: A]:"
  "Bridge: [I] [IV]"  => "Bridge:"
  "[Bridge] [I] [IV]" => "[Bridge]"
  "Verse [2]"         => "Verse [2]"
  "2 la"              => ""
  "la"                => ""
}

test "headings" {
  heading = each(
    "Chorus",
    "[Chorus]",
    "[Chorus: Ann]",
    "REFRAIN:",
    "(Final chorus x2)",
    "Chorus ×2",
    "Chorus (repeat)",
    "## Chorus",
    "\{c: Chorus}",
  )
  expect outline("la\n{heading}\nla\n\nla\n") == "1 chorus:3 5"
  expect outline("Pre-Chorus 2\nla") == "pre_chorus:2"
}

test "lyrics that look like headings" {
  line = each(
    "Bridge over the river",
    "I bridge",
    "[I]Bridge",
    "[G]Chorus: of angels",
    "1.5 miles",
    "5:15 train",
    "1... 2... 3",
    "\"One last chorus\"",
    "\"#1 in my heart\"",
  )
  expect outline("la\n{line}\n") == "1,2"
}

test "a label before the words isn't sung" {
  text = "1. la\nla\n2. la\nChorus: la\n"
  expect outline(text) == "verse:1,2 verse:3 chorus:4"
  expect of_sheet(Sheet(text)).stanzas.all(stanza => stanza.lines[0].syllables.size == 1)
}

table Sample | text: Str {
  blank      | ""
  lyrics     | "[G]la la"
  heading    | "Verse 2"
  bracketed  | "[Pre Chorus 2]"
  prefixed   | "Final chorus: la"
  numbered   | "2. la"
  remark     | "Key: G"
  comment    | "# la"
  opening    | "\{soc: Chorus 2}"
  closing    | "\{eoc}"
  tab        | "\{sot}"
  tab_end    | "\{eot}"
}

test "a sheet is read the same whatever kind of space it's typed with" (
  lines: List<(Bool, Sample, Bool)>,
) {
  text = lines
    .map(
      ((
        is_indented,
        line,
        is_padded,
      )) => "{if is_indented { " " } else { "" }}{line.text}{if is_padded { " " } else { "" }}\n"
    )
    .join("")
  space = each("\t", "\u{a0}", "\u{2003}", "\u{202f}", "\u{3000}")
  expect outline(text.replace(" ", space)) == outline(text)
}

test "a heading with a no-break space is still a heading" {
  expect_unchanged("{grace.half_1}\nBridge\u{a0}\n{without_chords(grace.half_3)}", [
    "line 5: left bare: Bridge resembles no marked section",
  ])
}

// Each @ is a section's name.
table SheetLine | text: Str {
  blank         | ""
  heading       | "[@]"
  numbered      | "[@ 2]"
  with_chords   | "[@] G C"
  before_marked | "[@] A[G]mazing grace, how [C]sweet the [G]sound"
  before_bare   | "[@ 2] Through many dangers, toils and snares"
  after_marked  | "A[G]mazing grace, how [C]sweet the [G]sound [@]"
  marked        | "A[G]mazing grace, how [C]sweet the [G]sound"
  bare          | "Through many dangers, toils and snares"
  chord_line    | "G C"
}

type SheetLines = List<SheetLine> where it.size <= 10

test "the names of one kind of section act alike, wherever they stand" (lines: SheetLines) {
  (name, synonym) = each(("Interlude", "Solo"), ("Chorus", "Hook"), ("Outro", "Coda"))
  source = lines.map(line => "{line.text}\n").join("")
  (ours, theirs) = (complete(source.replace("@", name)), complete(source.replace("@", synonym)))
  expect theirs.notes.map(note => note.text().replace(synonym, name))
    == ours.notes.map(note => note.text())
  expect theirs.sheet.lines.map(line => line.filter(piece => piece.is_chord()))
    == ours.sheet.lines.map(line => line.filter(piece => piece.is_chord()))
}

test "a capo line passes through as Capo: 2 does, wherever it stands" (
  before: SheetLines,
  after: SheetLines,
) {
  capo = each(
    "Capo 2",
    "CAPO on 3rd fret",
    " capo\u{a0}4 (play [G])",
    "Capo, fret 2",
    "Capo-2",
    "(Capo 2)",
  )
  top = before.map(line => "{line.text.replace("@", "Chorus")}\n").join("")
  rest = after.map(line => "\n{line.text.replace("@", "Chorus")}").join("")
  (ours, theirs) = (complete("{top}Capo: 2{rest}"), complete("{top}{capo}{rest}"))
  expect sheet_text(theirs) == sheet_text(ours).replace("Capo: 2", capo)
  expect theirs.notes == ours.notes
}

test "any other line with a capo in it is sung" {
  line = each(
    "Capo di tutti",
    "Capone had 2 guns",
    "Capo's 2 men",
    "Da capo 2",
    "\"Capo 2\"",
    "[G]Capo 2",
    "Capo di [G7]tutti",
    "        G7\nCapo di tutti",
  )
  expect complete(line).sung == [line.count("\n")]
}

test "a verse's number and an instruction to repeat don't take chords" {
  expect_completed(grace.half_1, grace.half_3.replace("come", "come (repeat)"))
  expect_completed(lines_of(twinkle.verse_1, [1]), "(2) {lines_of(twinkle.verse_2, [1])}")
}

table Number      | text: Str {
  unnumbered      | ""
  period          | "2. "
  tight_period    | "2."
  parenthesis     | "12) "
  two_parentheses | "(2) "
  colon           | "3: "
  hymnal          | "4 "
  roman           | "XIV. "
}

table Instruction | text: Str {
  no_instruction  | ""
  count           | " x2"
  times_sign      | " ×2"
  spaced          | " (x 2)"
  no_break        | " (x\u{a0}2)"
  sign_after      | " (3×)"
  repeat          | " (repeat)"
  repeat_count    | " (Repeat 2x)"
  twice           | " (twice)"
  times           | " (2 times)"
  chorus          | " (Chorus)"
}

test "what isn't sung neither takes a chord nor moves one, in the model or in the verse" (
  tune: Tune,
  numbers: [Number; 2],
  instructions: [[Instruction; 4]; 2],
) {
  var sung = List<Text>()
  for index, lines in [first_words(tune), later_words(tune)] {
    var stanza = Text(numbers[index].text)
    for at, line in lines { stanza.add("{line}{instructions[index][at].text}\n") }
    sung.push(stanza)
  }

  outcome = complete("{sung[0]}\n{without_chords(sung[1])}")
  expect sheet_text(outcome) == sung.join("\n")
}
