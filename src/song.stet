// Completes a whole sheet: chooses each stanza's model, and copies the chords line by line.
import ./drafts
import ./notes { Finding, Note, Section }
import ./phrase { Phrase }
import ./placement
import ./resemblance { Likeness }
import ./sheet { Sheet }
import ./stanzas { Stanza }

pub data Outcome { sheet: Sheet, notes: List<Note> }

data Candidate { model: read Stanza, likeness: Likeness }

// Returns the models that the stanza resembles, the closest first. A tie goes to the earlier one.
fn candidates(models: [Stanza], stanza: Stanza) -> List<Candidate> {
  from models

  var found = List<Candidate>()
  for model in models {
    if resemblance.compare(model, stanza) is some(likeness) {
      found.push(Candidate { model, likeness })
    }
  }

  found.sort_by(candidate => candidate.likeness.score)
  found
}

fn Outcome.note(edit self, line: Size, take finding: Finding) {
  @notes.push(Note { line, finding })
}

fn Outcome.fill_line(edit self, model: Phrase, target: Phrase) {
  wished = placement.place(model, target)
  if not @sheet.copy_chords(model.line, target.line, wished.columns) {
    @note(target.line, :conflict(model.line, model.chords.map(chord => chord.text)))
    return
  }

  if target.chords.size == model.chords.size { return }
  for doubt in wished.doubts { @note(target.line, :doubt(doubt)) }

  filled =
    phrase.read(target.line, @sheet.lines[target.line]) else panic("the lyrics are still there")
  for chord in wished.displaced(target, filled) { @note(target.line, :displaced(chord)) }
}

fn Outcome.fill(edit self, stanza: Stanza, chosen: Candidate) {
  @note(stanza.lines[0].line, :copied(Section(stanza), Section(chosen.model)))
  for at, target in stanza.lines {
    index = chosen.likeness.model_lines[at] else {
      @note(target.line, :spare_line(Section(chosen.model)))
      continue
    }

    @fill_line(chosen.model.lines[index], target)
  }
}

// Completes a stanza that has chords if it's a draft of an earlier section, and says whether it
// was.
fn Outcome.fill_if_draft(edit self, stanza: Stanza, models: [Stanza]) -> Bool {
  found = candidates(models, stanza)
  verdicts = found.map(each => drafts.judge(each.model, stanza, each.likeness.model_lines))
  if verdicts.has(:same) { return false }
  if verdicts.find(:draft) is some(at) {
    @fill(stanza, found[at])
    return true
  }

  if verdicts.find(:unclear) is some(at) {
    @note(stanza.lines[0].line, :kept(Section(stanza), Section(found[at].model)))
  }

  false
}

pub fn complete(source: Str) -> Outcome {
  // With Sheet's own claim, this says that the source is only ever added to.
  claim result.sheet.source == source

  var outcome = Outcome { sheet: Sheet(source), notes: [] }
  all = stanzas.of_sheet(outcome.sheet)

  // Only the writer's own sections are models, so one guess is never built on another.
  var models = List<Stanza>()
  for stanza in all {
    if stanza.chord_count() > 0 and not outcome.fill_if_draft(stanza, models) {
      models.push(stanza)
    }
  }

  for stanza in all {
    if stanza.chord_count() > 0 { continue }
    if candidates(models, stanza).first() is some(chosen) {
      outcome.fill(stanza, chosen)
    } else {
      outcome.note(stanza.lines[0].line, :unmatched(Section(stanza)))
    }
  }

  outcome.notes.sort_by(note => note.line)
  outcome
}
