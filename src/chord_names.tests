import ./helpers { printed, without_chords }
import ./samples/grace
import ./sheet { Sheet }

// README.md lists these.
const section_names: List<Text> = word_list(
  "Verse Stanza Chorus Refrain Hook Pre-Chorus Bridge Intro Outro Coda Ending Tag Interlude Instrumental Solo"
)

test "a section's name in brackets is never a chord, and is never copied" {
  name = each(section_names)
  spelled = each(name, name.lower_ascii(), name.upper_ascii())
  form = each("@", "@ 2", "@2", "@ II", "@ #2", "@(2)", "(@)", "@*", "2 @", "@-2", "@ G", "G/@")
  label = "[{form.replace("@", spelled)}]"
  expect not Sheet(label).lines[0].any(piece => piece.is_chord())

  text = printed("{label} {grace.half_1}\n{without_chords(grace.half_1)}")
  expect text == "{label} {grace.half_1}\n{grace.half_1}"
}
