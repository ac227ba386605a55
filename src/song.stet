// Completes a whole sheet: chooses each stanza's model, and copies the chords line by line.
import ./notes { Finding, Note, Section }
import ./placement
import ./resemblance { Likeness }
import ./sheet { Sheet }
import ./stanzas { Stanza }

pub data Outcome { sheet: Sheet, notes: List<Note> }

data Candidate { model: read Stanza, likeness: Likeness }

// Returns the models that the stanza resembles, the closest first. A tie goes to the earlier one.
fn candidates(models: [Stanza], stanza: Stanza) -> List<Candidate> {
  from models

  var found = List<Candidate>()
  for model in models {
    if resemblance.compare(model, stanza) is some(likeness) {
      found.push(Candidate { model, likeness })
    }
  }

  found.sort_by(candidate => candidate.likeness.score)
  found
}

fn Outcome.note(edit self, line: Size, take finding: Finding) {
  @notes.push(Note { line, finding })
}

fn Outcome.fill(edit self, stanza: Stanza, chosen: Candidate) {
  @note(stanza.lines[0].line, :copied(Section(stanza), Section(chosen.model)))
  for at, target in stanza.lines {
    index = chosen.likeness.model_lines[at] else {
      @note(target.line, :spare_line(Section(chosen.model)))
      continue
    }

    model = chosen.model.lines[index]
    _ = @sheet.copy_chords(model.line, target.line, placement.columns(model, target))
  }
}

pub fn complete(source: Str) -> Outcome {
  // With Sheet's own claim, this says that the source is only ever added to.
  claim result.sheet.source == source

  var outcome = Outcome { sheet: Sheet(source), notes: [] }
  all = stanzas.of_sheet(outcome.sheet)
  models = all.filter(stanza => stanza.chord_count() > 0)
  for stanza in all {
    if stanza.chord_count() > 0 { continue }
    if candidates(models, stanza).first() is some(chosen) {
      outcome.fill(stanza, chosen)
    } else {
      outcome.note(stanza.lines[0].line, :unmatched(Section(stanza)))
    }
  }

  outcome
}
