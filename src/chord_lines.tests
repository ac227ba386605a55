import ./sheet { Sheet }

fn chords_on(text: Str) -> Text {
  cut(text).filter(piece => piece.is_chord()).map(piece => piece.text).join(" ")
}

test "a chord line may have spaces, tabs, bar signs and counts" {
  line = each(
    "G  D/F#",
    "\u{feff}  G\tD/F# \r\n",
    "G\u{a0}D/F#\u{2028}",
    "|G|D/F#||",
    "| G | D/F# | x2",
    "2x G D/F# (X2) [x3] ×4",
  )
  expect chords_on(line) == "G D/F#"
  expect chords_on("[G][Sol7] Am") == "[G] [Sol7] Am"
}

test "chords after a label need no brackets either" {
  label =
    each("Intro: ", "Coda:", "[Intro] ", " [Solo: A]: ", "**Intro:** ", "2. ", "\u{feff}Tag: ")
  expect chords_on("{label}G | C D x2\n") == "G C D"
}

test "any other word makes it a line of lyrics" {
  line =
    each("Go Go Go", "Doo Doo", "La La", "A boy", "Am I", "G C, D", "Riff: G C", "Chorus: A boy")
  expect chords_on(line) == ""
  expect chords_on("[G]A") == "[G]"
}

// Gives the last line of the sheet, with the chords that it takes from above.
fn last_line(source: Str) -> Text { text_of(Sheet(source).lines.last() else panic("no lines")) }

test "each chord goes before the character under its start, or at the line's end" {
  ending = each("", "\n", "\r\n")
  expect last_line(" G      [C]  D  Em  F\nAmazing grace{ending}")
    == "A[G]mazing [C]grace[D][Em][F]"
  expect last_line("  G  C\nla  {ending}") == "la[G]  [C]"
}

test "a combining accent takes no column, and a tab reaches the next multiple of eight" {
  expect last_line("G C  D\ne\u{301}te\u{301} 日本") == "[G]e\u{301}t[C]e\u{301} 日[D]本"
  expect last_line("G\tC\nla la la la") == "[G]la la la[C] la"
  expect last_line("    G C  D\nla\tlove") == "la[G][C]\tl[D]ove"
  expect last_line("\u{feff}G  C\nla la") == "[G]la [C]la"
}

test "an aside takes its columns, and isn't split" {
  expect last_line("   G C   D\nla [soft] la") == "la [G][soft][C][D] la"
}

test "a chord line with a label, a bar sign or a count belongs to no lyrics" {
  line =
    each("Intro: G C", "[Intro] G C", "G | C", "G C x2", "[G] [C] [x2]", "G C\n", "G C\n# soft")
  expect last_line("{line}\nla la") == "la la"
}

test "only the lyrics directly under it take its chords, and only if they have none" {
  expect last_line("D\nG  C\nla la") == "[G]la [C]la"
  expect last_line("   G\n1. la") == "1. [G]la"
  under = each("la [D]la", "Chorus", "# soft", "Key: G", "Intro: G", "D", "...", "(repeat)")
  expect last_line("G  C\n{under}") == under
  expect last_line("\{sot}\nG  C\nla la") == "la la"
}

test "a bracketed one doesn't belong if any sung line has a bracketed chord" {
  expect last_line("[D]la\n\n[G]   [C]\nla la la") == "la la la"
  expect last_line("[D]la\n\nG     C\nla la la") == "[G]la la [C]la"
  expect Sheet("[G]\nla\n\n[D]la").lines[1] == cut("la\n")
  unsung = each("# try [D]", "Intro: [D]", "[D] - [G]", "\{sot}\n[D]la\n\{eot}", "la [x2]")
  expect last_line("{unsung}\n\n[G]   [C]\nla la la") == "[G]la la [C]la"
}
