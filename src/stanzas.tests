import ./helpers { expect_completed, outline }
import ./samples/grace

test "blank lines part stanzas, and remarks and chord lines don't" {
  expect outline("\u{feff}\{title: A}\r\nKey: G\r\nla\r\n# soft\r\n[G] [C]\r\nla\r\n \r\n\r\nla")
    == "3,6 9"
  expect outline("") == ""
}

test "a title isn't a stanza, and an intro's chords don't name one" {
  expect outline("My Song\n\nIntro: [G] [C]\nla\nla") == "4,5"
}

table Wrapping    | opening: Str          | closing: Str | role: Str {
  unlabeled       | ""                    | ""           | ""
  heading         | "Bridge\n"            | ""           | "bridge:"
  chorus          | "\{soc}\n"            | "\{eoc}\n"   | "chorus:"
  verse           | "\{start_of_verse}\n" | "\{eov}\n"   | "verse:"
  unclosed_chorus | "\{soc}\n"            | ""           | "chorus:"
  unclosed_verse  | "\{sov}\n"            | ""           | "verse:"
}

test "each stanza has the label that was written on it, and never another's" (
  wrappings: List<Wrapping>,
) {
  var text = "", expected = List<Text>()
  for wrapping in wrappings {
    text.add(wrapping.opening)
    expected.push("{wrapping.role}{text.count("\n") + 1}")
    text.add("[G]la\n{wrapping.closing}\n")
  }

  expect outline(text) == expected.join(" ")
}

test "a cue to repeat a section parts stanzas as a blank line does, and labels none" (
  first: Wrapping,
  second: Wrapping,
) {
  cue = each("(Repeat chorus)", "[Repeat Verse 1]", "REPEAT BRIDGE:", "\{c: Repeat chorus x2}")
  gap = each("", "\n")
  before = "{first.opening}[G]la\n{first.closing}{gap}"
  after = "\n{gap}{second.opening}la\n{second.closing}"
  expect outline("{before}{cue}{after}") == outline("{before}{after}")
}

test "chords pass through in the same way with brackets or without" {
  line = each("| [G] | [C] |", "[G] [C] x2", "Intro: [G] [C] [D]", "[Solo] [G]", "Verse: [G]")
  before = each("", "Intro\n", "la\nla\n", "Chorus\n")
  plain = line.replace("[G]", "G").replace("[C]", "C").replace("[D]", "D")
  expect outline("{before}{plain}\nla\nla") == outline("{before}{line}\nla\nla")
}

test "the verse after a cue to repeat the chorus isn't taken for the chorus" {
  expect_completed("{grace.half_1}\n{grace.other_rhythm}\n(Repeat chorus)\n", grace.half_3)
}
