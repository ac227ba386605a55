// Shows how each line is heard, so that the writer can see where a stress mark would help.
import ./layouts
import ./phrase { Phrase }
import ./sheet { Sheet }
import ./syllables

fn scan(line: Phrase) -> Text {
  var text = "line {line.line + 1}:"
  for syllable in line.syllables {
    if syllable.index == 0 { text.add(" ") }
    if syllable.index > 0 or syllable.stress != :weak {
      text.push_char(Char(syllable.stress.sign()))
    }

    for c in line.lyrics[syllable.start..syllable.end] {
      if not syllables.is_stress_mark(c) { text.push_char(c) }
    }
  }

  "{text} ({line.syllables.size})\n"
}

pub fn of_song(source: Str) -> Text {
  layouts.of_sheet(Sheet(source)).stanzas.map(stanza => stanza.lines.map(scan).join("")).join("\n")
}
