// Completes a whole sheet: chooses each stanza's model, and copies the chords line by line.
import ./choices { Candidate, Choice }
import ./mistakes
import ./notes { Finding, Note, Section }
import ./phrase { Phrase }
import ./placement
import ./sheet { Sheet }
import ./stanzas { Stanza }

pub data Outcome { sheet: Sheet, notes: List<Note> }

// Returns the reasons to doubt that the stanza is sung to the chosen model.
fn match_doubts(all: [Stanza], stanza: Stanza, chosen: Candidate, rival: Size?) -> List<Finding> {
  model = all[chosen.model]
  var found = List<Finding>()
  if chosen.likeness.is_loose { found.push(:loose_match) }
  if stanza.lines.size != model.lines.size {
    found.push(:line_counts(stanza.lines.size, model.lines.size))
  }

  if rival is some(other) { found.push(:close_call(Section(all[other]))) }
  found
}

fn Outcome.note(edit self, line: Size, take finding: Finding) {
  @notes.push(Note { line, finding })
}

fn Outcome.fill_line(edit self, model: Phrase, target: Phrase) {
  wished = placement.place(model, target)
  if not @sheet.copy_chords(model.line, target.line, wished.columns) {
    @note(target.line, :conflict(model.line, model.chords.map(chord => chord.text)))
    return
  }

  if target.chords.size == model.chords.size { return }
  for doubt in wished.doubts { @note(target.line, :doubt(doubt)) }

  filled =
    phrase.read(target.line, @sheet.lines[target.line]) else panic("the lyrics are still there")
  for chord in wished.displaced(target, filled) { @note(target.line, :displaced(chord)) }
}

fn Outcome.fill(edit self, model: Stanza, stanza: Stanza, partners: [Size?]) {
  for at, target in stanza.lines {
    if partners[at] is some(index) {
      @fill_line(model.lines[index], target)
    } else {
      @note(target.line, :spare_line(Section(model)))
    }
  }
}

fn Outcome.carry_out(edit self, all: [Stanza], stanza: Stanza, choice: Choice) {
  first = stanza.lines[0].line
  match choice {
    :own(none) => {}
    :own(some(near)) => @note(first, :kept(Section(stanza), Section(all[near])))
    :unmatched => @note(first, :unmatched(Section(stanza)))
    :follows(chosen, rival) => {
      @note(first, :copied(Section(stanza), Section(all[chosen.model])))
      for doubt in match_doubts(all, stanza, chosen, rival) { @note(first, doubt) }
      @fill(all[chosen.model], stanza, chosen.likeness.model_lines)
    }
  }
}

pub fn complete(source: Str) -> Outcome {
  // With Sheet's own claim, this says that the source is only ever added to.
  claim result.sheet.source == source

  var outcome = Outcome { sheet: Sheet(source), notes: [] }
  layout = stanzas.of_sheet(outcome.sheet)
  plan = choices.make(layout.stanzas)
  for at, stanza in layout.stanzas { outcome.carry_out(layout.stanzas, stanza, plan[at]) }

  if layout.title is some(line) { outcome.note(line, :title) }
  for line in layout.unclosed_tabs { outcome.note(line, :unclosed_tab) }
  outcome.notes.append(mistakes.find(outcome.sheet, layout.stanzas, plan))
  outcome.notes.sort_by(note => note.line)
  outcome
}
