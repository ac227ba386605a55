// Finds slips in a sheet that would otherwise lose chords without a word.
import ./choices { Choice }
import ./labels
import ./layouts { Layout }
import ./notes { Note }
import ./pieces { Piece }
import ./promises
import ./sheet { Sheet }
import ./spaces
import ./stanzas { Stanza }
import ./syllables

// Returns the line where a section's chords stop, if what's left could be a verse of its own.
fn run_on(model: Stanza) -> Size? {
  marked = (try model.lines.find_last_where(line => not line.chords.is_empty())) + 1
  if model.lines.size - marked < max(marked, 2) { return none }
  model.lines[marked].line
}

// A tune seldom holds one chord for this many lines.
const long_bare_run = 4

// Points out the bare lines in a section that may be a verse with no blank line to set it off.
fn bare_runs(model: Stanza) -> List<Note> {
  chords_stop = run_on(model)
  var found = List<Note>()
  for run in model.lines.split_where(line => not line.chords.is_empty()) {
    line = run.first()?.line else continue
    if chords_stop == line {
      found.push(Note { line, finding: :run_on })
    } else if run.size >= long_bare_run {
      found.push(Note { line, finding: :bare_run(run.size) })
    }
  }

  found
}

// ChordPro writes a remark as [*text].
fn is_deliberate(aside: Str) -> Bool {
  inside = aside[1..aside.size - 1]
  inside.starts_with("*")
    or syllables.is_repeat_count(inside.lower_ascii())
    or labels.read_bracketed(spaces.plain(aside)) is not none
}

// Returns what's in brackets on the line, and is neither a chord nor clearly meant as a remark.
fn odd_asides(line: [Piece]) -> List<Str> {
  line
    .filter(piece => piece.kind == :aside and not is_deliberate(piece.text))
    .map(piece => piece.text)
}

pub fn find(sheet: Sheet, layout: Layout, plan: [Choice]) -> List<Note> {
  claim not promises.has_unfinished(result)

  var found = layout.blocks.unclosed.map(line => Note { line, finding: :unclosed_block })
    + layout.blocks.unknown.map(line => Note { line, finding: :unknown_block })
    + layout.lookalikes.map(((line, reading)) => Note { line, finding: :lookalike(reading) })
  for line in layout.unsung {
    for text in odd_asides(sheet.lines[line]) {
      found.push(Note { line, finding: :passed_over(text) })
    }
  }

  for at, stanza in layout.stanzas {
    if plan[at] is :own(_) { found.append(bare_runs(stanza)) }
    for phrase in stanza.lines {
      line = phrase.line
      if phrase.lyrics.any(c => c is '[' | ']') {
        found.push(Note { line, finding: :stray_bracket })
      }

      for text in odd_asides(sheet.lines[line]) {
        found.push(Note { line, finding: :not_a_chord(text) })
      }
    }
  }

  found
}
