// Finds a title of two lines, which only the song's marked sections can tell from a short stanza.
import ./choices
import ./resemblance
import ./sheet { Sheet }
import ./stanzas { Layout, Stanza }

// Says whether the stanza resembles one of the others that's a marked section.
fn resembles_marked(stanza: Stanza, others: [Stanza]) -> Bool {
  // Making the choices is slow, and most titles resemble nothing that has chords.
  if others.all(other => other.is_bare() or resemblance.compare(other, stanza) is none) {
    return false
  }

  for at, choice in choices.make(others) {
    if choice is :own(_) and resemblance.compare(others[at], stanza) is not none { return true }
  }

  false
}

// Reads the sheet's stanzas, less any that's its title.
pub fn layout_of(sheet: Sheet) -> Layout {
  var layout = stanzas.of_sheet(sheet)
  if layout.title.is_empty()
      and stanzas.opens_like_title(layout.stanzas, 2)
      and not resembles_marked(layout.stanzas[0], layout.stanzas[1..]) {
    layout.title = layout.stanzas.remove(0).lines.map(sung => sung.line)
  }

  layout
}
