import ./helpers { outline }
import ./labels { Role }
import ./layouts { of_sheet }

test "blank lines part stanzas, and remarks and chord lines don't" {
  expect outline("\u{feff}\{title: A}\r\nKey: G\r\nla\r\n# soft\r\n[G] [C]\r\nla\r\n \r\n\r\nla")
    == "3,6 9"
  expect outline("") == ""
}

// Gives each stanza's role, and the number of syllables on each of its lines.
fn as_sung(text: Str) -> List<(Text?, List<Int>)> {
  of_sheet(Sheet(text)).stanzas.map(
    stanza => (
      stanza.label.map(label => Text(label.role.name)),
      stanza.lines.map(line => line.syllables.size),
    )
  )
}

fn roman(number: Size) -> Text {
  ones = "I".repeat(number)
  ones.replace("IIIII", "V").replace("VV", "X").replace("VIIII", "IX").replace("IIII", "IV")
}

test "any hymnal number that opens a stanza is read as 2. is" {
  number = each(1..=20)
  written = each("{number} ", "{roman(number)}. ", "  {number}\t", "{roman(number)}.\u{a0}")
  before = each("", "\u{feff}", "la\nla\n\n", "la\nla\nChorus\n", "\{soc}\n", "# soft\n[G] [C]\n")
  expect as_sung("{before}{written}[G]la\nla\n\{eoc}") == as_sung("{before}2. [G]la\nla\n\{eoc}")
}

test "any other number is sung" {
  number =
    each("0 ", "21 ", "500 ", "2nd ", "2-", "[G]2 ", "[G]II. ", "I ", "ii. ", "XXI. ", "I.O.U. ")
  [(none, [syllables, 1])] = as_sung("{number}la\nla\n") else panic("one unlabeled stanza")
  expect syllables > 1
}

test "a hymnal number is sung inside a stanza or with no words after it, and may open a title" {
  number = each("2 ", "II. ")
  expect as_sung("la\n{number}la\n") == [(none, [1, 2])]
  expect as_sung("{number}\nla\n") == [(none, [1, 1])]
  expect of_sheet(Sheet("{number}Blind Mice\n\n[G]la\nla\n")).title_lines() == [0]
}

test "a heading that stands alone" {
  expect outline("[Chorus]\n\nla\n\n[Chorus]\n\nla\n\n[Solo]\n\nla") == "chorus:3 7 11"
}

test "a title isn't a stanza, and an intro's chords don't name one" {
  expect outline("My Song\n\nIntro: [G] [C]\nla\nla") == "4,5"
}

test "ChordPro blocks" {
  expect outline("\{soc}\nla\n\nla\n\{eoc}\nla\n\{sot}\ne|-0-|\n\nB|-1-|\n\{eot}\nla")
    == "chorus:2 chorus:4 6,12"
}

table Wrapping    | opening: Str          | closing: Str | role: Str {
  unlabeled       | ""                    | ""           | ""
  heading         | "Bridge\n"            | ""           | "bridge:"
  chorus          | "\{soc}\n"            | "\{eoc}\n"   | "chorus:"
  verse           | "\{start_of_verse}\n" | "\{eov}\n"   | "verse:"
  unclosed_chorus | "\{soc}\n"            | ""           | "chorus:"
  unclosed_verse  | "\{sov}\n"            | ""           | "verse:"
}

test "each stanza has the label that was written on it, and never another's" (
  wrappings: List<Wrapping>,
) {
  var text = "", expected = List<Text>()
  for wrapping in wrappings {
    text.add(wrapping.opening)
    expected.push("{wrapping.role}{text.count("\n") + 1}")
    text.add("[G]la\n{wrapping.closing}\n")
  }

  expect outline(text) == expected.join(" ")
}

test "a cue to repeat a section parts stanzas as a blank line does, and labels none" (
  first: Wrapping,
  second: Wrapping,
) {
  cue = each("(Repeat chorus)", "[Repeat Verse 1]", "REPEAT BRIDGE:", "\{c: Repeat chorus x2}")
  gap = each("", "\n")
  before = "{first.opening}[G]la\n{first.closing}{gap}"
  after = "\n{gap}{second.opening}la\n{second.closing}"
  expect outline("{before}{cue}{after}") == outline("{before}{after}")
}

// Gives each stanza's role alone.
fn roles(text: Str) -> List<Role?> {
  of_sheet(Sheet(text)).stanzas.map(stanza => stanza.label?.role)
}

fn heading_of(role: Role) -> Text { role.name.replace("_", "-") }

// A stanza under a heading of this kind, which a blank line may set off from it.
type Headed = List<(Role, Bool)> where it.size <= 8

test "a lone heading names the next stanza, unless it means to sing again or to play" (
  sections: Headed,
) {
  var text = "", expected = List<Role?>()
  for at, (role, is_set_off) in sections {
    text.add("[{heading_of(role)} {at + 1}]\n{if is_set_off { "\n" } else { "" }}la\nla\n\n")
    is_played = role is :intro | :interlude
    is_sung_again = role != :verse and expected.has(some(role))
    expected.push(if is_set_off and (is_played or is_sung_again) { none } else { some(role) })
  }

  expect roles(text) == expected
}

test "an outro, a coda and an ending are one kind of lone heading" {
  (first, second) = (each("Outro", "Coda", "Ending"), each("Outro", "Coda", "Ending"))
  expect outline("{first}\n\nla\n\n{second}\n\nla\n\nTag\n\nla") == "outro:3 7 tag:11"
}

// Each @ is a section's name.
table Instrumental | text: Str {
  after_colon      | "@: G C D"
  after_brackets   | "[@] [G] [Sol7]"
  in_numerals      | "@: [I] [IV] [V]"
  in_numbers       | "[@] [1 4 5]"
  numbered         | "2. | G | C |"
  below            | "[@]\nG C"
  in_bars          | "@ 2\n| Em | Am | x2\n[G] [C]"
  set_off          | "[@]\n\n[G] [C]"
  among_remarks    | "\{c: @}\n# softly\nG C\n[Ann]\nKey: G"
  in_a_grid        | "[@]\n\{sog}\n| G | C |\n\n\{eog}"
  in_open_block    | "\{start_of_part: @}\nG C"
}

type Sections = List<((Role, Instrumental)?, Role?)> where it.size <= 5

test "an instrumental section that a blank line ends changes no stanza's label" (
  sections: Sections,
) {
  var text = ""
  for (played, role) in sections {
    if played is some((kind, form)) { text.add("{form.text.replace("@", heading_of(kind))}\n\n") }
    if role is some(kind) { text.add("[{heading_of(kind)}]\n") }
    text.add("[G]la\nla\n\n")
  }

  expect roles(text) == sections.map(section => section.1)
}

test "a label still names the words that come straight after its chords" {
  role = each(Role.verse, :chorus, :pre_chorus, :bridge, :outro, :tag)
  form = each(Instrumental.all.filter(form => form != :numbered and form != :set_off))
  expect roles("{form.text.replace("@", heading_of(role))}\nla\n\nla") == [some(role), none]
}

test "a heading waits for its words if it has had no chords of its own" {
  heading = each(
    "Verse [2]",
    "Verse\n[Ann]",
    "Verse\n# try [G]",
    "Verse\n\{sot}\ne|-0-|\n\{eot}",
    "Tag: G\nVerse",
  )
  expect roles("{heading}\n\nla") == [some(Role.verse)]
}

test "a closed block names all its words, even after its chords and a blank line" {
  expect outline("\{soc}\nG C\n\nla\n\{eoc}") == "chorus:4"
}

test "chords pass through in the same way with brackets or without" {
  line = each("| [G] | [C] |", "[G] [C] x2", "Intro: [G] [C] [D]", "[Solo] [G]", "Verse: [G]")
  before = each("", "Intro\n", "la\nla\n", "Chorus\n")
  plain = line.replace("[G]", "G").replace("[C]", "C").replace("[D]", "D")
  expect outline("{before}{plain}\nla\nla") == outline("{before}{line}\nla\nla")
}

test "an intro's chords name the lyrics that they belong to" {
  expect outline("Intro\nG C\nla\nla") == "intro:3,4"
  expect outline("Intro\n| G C |\nla\nla") == "3,4"
}

test "only a passage keeps an intro from naming the words under it" {
  lead_in = each("Intro\n\{sog}\n| G | C |\n\{eog}", "Intro: [I] [IV]", "Intro\nG C")
  expect roles("{lead_in}\nla") == [some(Role.intro)]
  expect roles("Intro\n| D |\nG C\nla") == [none]
  expect roles("Intro\nla\n| D |\nla") == [some(Role.intro)]
}
