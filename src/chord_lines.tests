fn chords_on(text: Str) -> Text {
  cut(text).filter(piece => piece.is_chord()).map(piece => piece.text).join(" ")
}

test "a chord line may have spaces, tabs, bar signs and counts" {
  line = each(
    "G  D/F#",
    "\u{feff}  G\tD/F# \r\n",
    "G\u{a0}D/F#\u{2028}",
    "|G|D/F#||",
    "| G | D/F# | x2",
    "2x G D/F# (X2) [x3] ×4",
  )
  expect chords_on(line) == "G D/F#"
  expect chords_on("[G][Sol7] Am") == "[G] [Sol7] Am"
}

test "chords after a label need no brackets either" {
  label =
    each("Intro: ", "Coda:", "[Intro] ", " [Solo: A]: ", "**Intro:** ", "2. ", "\u{feff}Tag: ")
  expect chords_on("{label}G | C D x2\n") == "G C D"
}

test "any other word makes it a line of lyrics" {
  line =
    each("Go Go Go", "Doo Doo", "La La", "A boy", "Am I", "G C, D", "Riff: G C", "Chorus: A boy")
  expect chords_on(line) == ""
  expect chords_on("[G]A") == "[G]"
}
