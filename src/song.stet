// Completes a whole sheet: chooses each stanza's model, and copies the chords line by line.
import ./drafts
import ./mistakes
import ./notes { Finding, Note, Section }
import ./phrase { Phrase }
import ./placement
import ./resemblance { Likeness }
import ./sheet { Sheet }
import ./stanzas { Stanza }

pub data Outcome { sheet: Sheet, notes: List<Note> }

data Candidate { model: read Stanza, likeness: Likeness }

// Returns the models that the stanza resembles, the closest first. A tie goes to the earlier one.
fn candidates(models: [Stanza], stanza: Stanza) -> List<Candidate> {
  from models

  var found = List<Candidate>()
  for model in models {
    if resemblance.compare(model, stanza) is some(likeness) {
      found.push(Candidate { model, likeness })
    }
  }

  found.sort_by(candidate => candidate.likeness.score)
  found
}

fn Candidate.verdict(self, stanza: Stanza) -> drafts.Verdict {
  drafts.judge(@model, stanza, @likeness.model_lines)
}

fn Candidate.chords(self) -> List<Text> {
  @likeness.model_lines
    .filter_map(index => index)
    .flat_map(index => @model.lines[index].chords.map(chord => chord.text))
}

// Returns the reasons to doubt that the stanza is sung to the chosen model.
fn match_doubts(stanza: Stanza, chosen: Candidate, others: [Candidate]) -> List<Finding> {
  var found = List<Finding>()
  if chosen.likeness.is_loose { found.push(:loose_match) }
  if stanza.lines.size != chosen.model.lines.size {
    found.push(:line_counts(stanza.lines.size, chosen.model.lines.size))
  }

  reach = chosen.likeness.score + resemblance.close_scores
  if others.first_where(
    other => other.likeness.score <= reach and other.chords() != chosen.chords()
  ) is some(rival) {
    found.push(:close_call(Section(rival.model)))
  }

  found
}

fn Outcome.note(edit self, line: Size, take finding: Finding) {
  @notes.push(Note { line, finding })
}

fn Outcome.fill_line(edit self, model: Phrase, target: Phrase) {
  wished = placement.place(model, target)
  if not @sheet.copy_chords(model.line, target.line, wished.columns) {
    @note(target.line, :conflict(model.line, model.chords.map(chord => chord.text)))
    return
  }

  if target.chords.size == model.chords.size { return }
  for doubt in wished.doubts { @note(target.line, :doubt(doubt)) }

  filled =
    phrase.read(target.line, @sheet.lines[target.line]) else panic("the lyrics are still there")
  for chord in wished.displaced(target, filled) { @note(target.line, :displaced(chord)) }
}

// Follows the first of the candidates.
fn Outcome.fill(edit self, stanza: Stanza, ranked: [Candidate]) {
  require not ranked.is_empty()

  chosen = ranked[0]
  @note(stanza.lines[0].line, :copied(Section(stanza), Section(chosen.model)))
  for doubt in match_doubts(stanza, chosen, ranked[1..]) { @note(stanza.lines[0].line, doubt) }
  for at, target in stanza.lines {
    index = chosen.likeness.model_lines[at] else {
      @note(target.line, :spare_line(Section(chosen.model)))
      continue
    }

    @fill_line(chosen.model.lines[index], target)
  }
}

// Completes a stanza with some chords if it's a draft of an earlier section. Returns whether it is.
fn Outcome.fill_if_draft(edit self, stanza: Stanza, models: [Stanza]) -> Bool {
  found = candidates(models, stanza)
  if found.any(each => each.verdict(stanza) == :same) { return false }
  drafted = found.filter(each => each.verdict(stanza) == :draft)
  if not drafted.is_empty() {
    @fill(stanza, drafted)
    return true
  }

  if found.first_where(each => each.verdict(stanza) == :unclear) is some(near) {
    @note(stanza.lines[0].line, :kept(Section(stanza), Section(near.model)))
  }

  false
}

pub fn complete(source: Str) -> Outcome {
  // With Sheet's own claim, this says that the source is only ever added to.
  claim result.sheet.source == source

  var outcome = Outcome { sheet: Sheet(source), notes: [] }
  layout = stanzas.of_sheet(outcome.sheet)
  all = layout.stanzas
  if layout.title is some(line) { outcome.note(line, :title) }
  for line in layout.unclosed_tabs { outcome.note(line, :unclosed_tab) }

  // Only the writer's own sections are models, so one guess is never built on another.
  var models = List<Stanza>()
  for stanza in all {
    if stanza.chord_count() > 0 and not outcome.fill_if_draft(stanza, models) {
      models.push(stanza)
    }
  }

  for stanza in all {
    if stanza.chord_count() > 0 { continue }
    ranked = candidates(models, stanza)
    if ranked.is_empty() {
      outcome.note(stanza.lines[0].line, :unmatched(Section(stanza)))
    } else {
      outcome.fill(stanza, ranked)
    }
  }

  outcome.notes.append(mistakes.find(outcome.sheet, all, models))
  outcome.notes.sort_by(note => note.line)
  outcome
}
