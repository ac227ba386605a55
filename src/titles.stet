// Finds a title of two lines, which only the song's marked sections can tell from a short stanza.
import ./choices
import ./resemblance
import ./sheet { Sheet }
import ./stanzas { Layout, Stanza }

// Says whether the stanza resembles one of the others that's a marked section.
fn resembles_marked(stanza: Stanza, others: [Stanza]) -> Bool {
  claim result == any at, choice in choices.make(others) {
    choice is :own(_) and resemblance.compare(others[at], stanza) is not none
  }

  // Making the choices is slow, and most titles resemble nothing that has chords.
  if others.all(other => other.is_bare() or resemblance.compare(other, stanza) is none) {
    return false
  }

  for at, choice in choices.make(others) {
    if choice is :own(_) and resemblance.compare(others[at], stanza) is not none { return true }
  }

  false
}

// Reads the sheet's stanzas, less any that's its title.
pub fn layout_of(sheet: Sheet) -> Layout {
  spec found = stanzas.of_sheet(sheet)

  // Each line is still in a stanza or in the title.
  claim every line: Size {
    (result.title.has(line) or any stanza in result.stanzas { stanza.has_line(line) })
      == (found.title.has(line) or any stanza in found.stanzas { stanza.has_line(line) })
  }

  // The title never takes a stanza that has chords or a label, or that could have been given
  // chords.
  claim result.stanzas == found.stanzas and result.title == found.title
    or result.stanzas == found.stanzas[1..]
      and found.stanzas[0].is_bare()
      and found.stanzas[0].label is none
      and every at, choice in choices.make(result.stanzas) {
        if choice is :own(_) {
          resemblance.compare(result.stanzas[at], found.stanzas[0]) is none
        }
      }

  claim result.unclosed_tabs == found.unclosed_tabs
  claim stanzas.are_in_order(result.stanzas, sheet.lines.size)
  claim every stanza in result.stanzas { stanzas.counts_chords(stanza.lines, sheet) }

  var layout = stanzas.of_sheet(sheet)
  if layout.title.is_empty()
      and stanzas.opens_like_title(layout.stanzas, 2)
      and not resembles_marked(layout.stanzas[0], layout.stanzas[1..]) {
    layout.title = layout.stanzas.remove(0).lines.map(sung => sung.line)
  }

  layout
}
