// Decides whether a sheet's first stanza is its title.
import ./choices
import ./resemblance
import ./stanzas { Stanza }

// Says whether the first stanza is just this many bare, unlabeled lines, above a longer one.
fn opens_like_title(all: [Stanza], size: Size) -> Bool {
  [first, second, ..] = all else return false
  first.label is none and first.is_bare() and first.lines.size == size and second.lines.size > size
}

// Says whether the stanza resembles one of the others that's a marked section.
fn resembles_marked(stanza: Stanza, others: [Stanza]) -> Bool {
  claim result == any at, choice in choices.make(others) {
    choice is :own(_) and resemblance.compare(others[at], stanza) is not none
  }

  // Making the choices is slow, and most titles resemble nothing that has chords.
  if others.all(other => other.is_bare() or resemblance.compare(other, stanza) is none) {
    return false
  }

  for at, choice in choices.make(others) {
    if choice is :own(_) and resemblance.compare(others[at], stanza) is not none { return true }
  }

  false
}

pub fn has_one_line_title(all: [Stanza]) -> Bool { opens_like_title(all, 1) }

// Only the song's marked sections can tell a title and its author from a short stanza.
pub fn has_two_line_title(all: [Stanza]) -> Bool {
  opens_like_title(all, 2) and not resembles_marked(all[0], all[1..])
}
