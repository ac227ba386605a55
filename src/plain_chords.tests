import ./chord_names

test "chords that need no brackets" {
  expect is_plain_chord(
    each("A", "Am", "Bb", "F#m7", "Cadd9", "D/F#", "N.C.", "Gsus", "Asus4", "Bbmaj7", "C6/9", "G+")
  )
  expect is_plain_chord(
    each("F#m7b5", "E7(#9,b13)", "AmM7", "Cmmaj7", "Go7", "B°", "Ddim", "B♭m/D♭", "A-7", "C7no3")
  )
}

test "words that would be chords in brackets, and others" {
  expect not is_plain_chord(
    each("Go", "Doo", "Do", "La", "Bob", "Ebb", "Emma", "Amino", "Amm", "am", "H", "I", "4", "NC")
  )
  expect not is_plain_chord(each("", "A,", "A)", "A.", "Ah", "Bad", "Amen", "D/", "D/Fa", "GC"))
}

test "a minor chord with an added note is a chord wherever its major is" {
  note = each("A", "E", "F#", "Bb", "E♭", "H", "a", "Do", "Fa", "Ré", "Sol", "vi", "6")
  added = each("add9", "add2", "add11", "add#11", "addb9", "add(9)", "(add9)", "7add13", "add9add4")
  bass = each("", "/A", "/F#", "/Sol")
  (major, minor) = ("{note}{added}{bass}", "{note}{each("m", "mi", "min", "-")}{added}{bass}")
  expect chord_names.is_chord(major) and chord_names.is_chord(minor)

  // With no brackets, Do7 is a diminished D, and not the major of Dom7.
  expect is_plain_chord(minor) == (is_plain_chord(major) and note != "Do")
}
