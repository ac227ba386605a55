// Finds slips in a sheet that would otherwise lose chords without a word.
import ./labels
import ./notes { Note }
import ./sheet { Sheet }
import ./stanzas { Stanza }
import ./syllables

// Returns the line where a section's chords stop, if what's left could be a verse of its own.
fn run_on(model: Stanza) -> Size? {
  marked = (try model.lines.find_last_where(line => not line.chords.is_empty())) + 1
  if model.lines.size - marked < max(marked, 2) { return none }
  model.lines[marked].line
}

// ChordPro writes a remark as [*text].
fn is_deliberate(aside: Str) -> Bool {
  inside = aside[1..aside.size - 1]
  inside.starts_with("*")
    or syllables.is_repeat_count(inside.lower_ascii())
    or labels.read_bracketed(aside) is not none
}

pub fn find(sheet: Sheet, all: [Stanza], models: [Stanza]) -> List<Note> {
  var found = models.filter_map(model => Note { line: try run_on(model), finding: :run_on })
  for stanza in all {
    for phrase in stanza.lines {
      line = phrase.line
      if phrase.lyrics.any(c => c is '[' | ']') {
        found.push(Note { line, finding: :stray_bracket })
      }

      for piece in sheet.lines[line] {
        if piece.kind == :aside and not is_deliberate(piece.text) {
          found.push(Note { line, finding: :not_a_chord(piece.text) })
        }
      }
    }
  }

  found
}
