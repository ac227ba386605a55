import ./helpers { printed, without_chords }
import ./samples/grace
import ./sheet { Sheet }

test "chords in the usual notations" {
  expect is_chord(each("G", "F#m7b5", "Bb/D", "Fadd9", "C6/9", "E7(#9)", "B♭maj7", "A-7", "(D7)"))
  expect is_chord(
    each("am", "Sol7", "Rem", "bVII", "ii7", "4", "N.C.", "G C", "G\u{a0}C", "G-D/F#")
  )
}

test "Solo is a section, and Sol still takes its endings" {
  expect not is_chord(each("Solo", "Solo 2", "Solo 7"))
  expect is_chord(each("Sol", "Solm", "Sol°", "Solo7", "Solomit3"))
}

test "other things in brackets" {
  expect not is_chord(
    each("", " ", "Chorus", "Bridge", "Coda", "End", "x2", "2x", "*A", "A bit slower")
  )
}

// These are built as a musician would, without looking at the lists above.
test "a real spelling is a chord" {
  note = each("C", "B", "E", "H", "a", "b", "Do", "Mi", "La", "Si", "vi", "4")
  accidental = each("", "#", "b", "bb", "♭")
  triad = each("", "m", "mi", "min", "minor", "-", "M", "ma", "maj", "o", "°", "dim", "aug", "+")
  extension = each("", "6", "7", "7b5", "b5", "M7", "ma7", "maj", "(ma)", "sus", "sus4", "no3")
  expect is_chord("{note}{accidental}{triad}{extension}")
}

test "a word that's only a jumble of notes and endings isn't a chord" {
  words = "Bob Emma Bobo Bono Como Remo Simo Mimmo Boo Boom Bomb Combo Doom Goo Hobo Hmm Lamb Ammo "
    + "Amino Domino Imma bob emma boo"
  word = each(words.words().list())
  expect not is_chord(each("@", "(@)", "@,", "@*", "@ 2", "@ @", "G @", "@/G").replace("@", word))
}

test "no ending hides the start of the next one" {
  endings = free_endings + sign_endings + short_endings
  expect is_chord("C7{each(endings)}{each(endings)}9")
}

// README.md lists these.
const section_names: List<Text> = word_list(
  "Verse Stanza Chorus Refrain Hook Pre-Chorus Bridge Intro Outro Coda Ending Tag Interlude Instrumental Solo"
)

test "a section's name in brackets is never a chord, and is never copied" {
  name = each(section_names)
  spelled = each(name, name.lower_ascii(), name.upper_ascii())
  form = each("@", "@ 2", "@2", "@ II", "@ #2", "@(2)", "(@)", "@*", "2 @", "@-2", "@ G", "G/@")
  label = "[{form.replace("@", spelled)}]"
  expect not Sheet(label).lines[0].any(piece => piece.is_chord())

  text = printed("{label} {grace.half_1}\n{without_chords(grace.half_1)}")
  expect text == "{label} {grace.half_1}\n{grace.half_1}"
}
