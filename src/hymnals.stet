// Reads the verse numbers of a hymnal, such as the 2 of "2 When the blazing sun is gone".
import ./labels { Markup }
import ./phrase
import ./sheet { Sheet }
import ./stanzas { Stanza, are_in_order, counts_chords }

// A hymnal's number is a verse's label if it opens the stanza, and there are words after it.
fn read_number(edit stanza: Stanza, sheet: Sheet, markups: [Markup]) {
  claim stanza.lines.size == (old stanza.lines).size
  claim every at, sung in stanza.lines { sung.line == (old stanza.lines)[at].line }
  claim if counts_chords(old stanza.lines, sheet) { counts_chords(stanza.lines, sheet) }

  index = stanza.lines[0].line
  :numbered(label, size) = markups[index] else return
  stanza.lines[0] = phrase.read(index, sheet.lines[index], size) else return
  stanza.label = label
}

pub fn read_numbers(edit all: List<Stanza>, sheet: Sheet, markups: [Markup]) {
  proved require are_in_order(all, sheet.lines.size)
  proved require every stanza in all { counts_chords(stanza.lines, sheet) }
  claim are_in_order(all, sheet.lines.size)
  claim every stanza in all { counts_chords(stanza.lines, sheet) }
  claim every line: Size {
    (any stanza in all { stanza.has_line(line) }) == any stanza in old all { stanza.has_line(line) }
  }

  for edit stanza in all { read_number(edit stanza, sheet, markups) }
}
