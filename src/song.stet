// Completes a whole sheet: chooses each stanza's model, and copies the chords line by line.
import ./choices { Candidate, Choice }
import ./layouts { Layout }
import ./mistakes
import ./notes { Finding, Note, Section }
import ./phrase { Phrase }
import ./pieces { Piece }
import ./placement { Placement }
import ./promises { can_fill, can_fill_line, has_unfinished, is_done, is_line_done, partner }
import ./sheet { Sheet }
import ./stanzas { Stanza }

pub data Outcome {
  sheet: Sheet,
  notes: List<Note>,
  sung: List<Size> = [],  // the lines that are in a stanza
}

// Returns the reasons to doubt that the stanza is sung to the chosen model.
fn match_doubts(all: [Stanza], stanza: Stanza, chosen: Candidate, rival: Size?) -> List<Finding> {
  claim every finding in result { not promises.is_unfinished(finding) }

  model = all[chosen.model]
  var found = List<Finding>()
  if chosen.likeness.is_loose { found.push(:loose_match) }
  if stanza.lines.size != model.lines.size {
    found.push(:line_counts(stanza.lines.size, model.lines.size))
  }

  if rival is some(other) { found.push(:close_call(Section(all[other]))) }
  found
}

// Says whether this is a later state of the same work: no line has gone, and no note.
spec fn Outcome.continues(self, before: Outcome) -> Bool {
  @sheet.source == before.sheet.source
    and @sheet.lines.size == before.sheet.lines.size
    and every note in before.notes { @notes.has(note) }
}

fn Outcome.note(edit self, line: Size, take finding: Finding) {
  @notes.push(Note { line, finding })
}

// Finds the added chords that are right against one of the writer's before a syllable, where the
// model has the two apart. `filled` is the target once it has the model's chords.
fn squeezes(model: Phrase, target: Phrase, filled: Phrase, line: [Piece]) -> List<Finding> {
  claim every finding in result { finding is :squeezed(_, _) }

  placed = line.filter(piece => piece.is_chord())
  var found = List<Finding>()
  for at in 1..placed.size {
    (added, own) = match (placed[at - 1].kind, placed[at].kind) {
      (:added, :chord | :above) => (at - 1, at)
      (:chord | :above, :added) => (at, at - 1)
      else => continue
    }

    column = filled.chords[own].column
    if filled.chords[added].column == column
        and model.chords[added].column != model.chords[own].column
        and target.chords.any(chord => chord.column == column and chord.timing == :on) {
      found.push(:squeezed(placed[added].in_brackets(), placed[own].in_brackets()))
    }
  }

  found
}

// Points out the placements on a line that deserve a listen, once it has its chords.
fn listen_to(sheet: Sheet, model: Phrase, target: Phrase, wished: Placement) -> List<Note> {
  claim not has_unfinished(result)

  if target.chords.size == model.chords.size { return [] }
  line = target.line
  filled = phrase.read(line, sheet.lines[line]) else panic("the lyrics are still there")
  wished.doubts.map(doubt => Note { line, finding: :doubt(doubt) })
    + wished.displaced(target, filled).map(chord => Note { line, finding: :displaced(chord) })
    + squeezes(model, target, filled, sheet.lines[line]).map(finding => Note { line, finding })
}

fn Outcome.fill_line(edit self, model: Phrase, target: Phrase) {
  proved require model.line < @sheet.lines.size and target.line < @sheet.lines.size
  claim @continues(old self)
  claim every other in 0..@sheet.lines.size {
    other == target.line or @sheet.lines[other] == (old @sheet).lines[other]
  }

  claim is_line_done(old @sheet, @sheet, @notes, model.line, target.line)
  claim has_unfinished(@notes)
    == (has_unfinished(old @notes) or not can_fill_line(old @sheet, model.line, target.line))

  wished = placement.place(model, target)
  if @sheet.copy_chords(model.line, target.line, wished.columns) {
    @notes.append(listen_to(@sheet, model, target, wished))
  } else {
    @note(target.line, :conflict(model.line, model.chords.map(chord => chord.text)))
  }
}

spec fn are_apart(a: Stanza, b: Stanza) -> Bool {
  every sung in a.lines { not b.has_line(sung.line) }
}

fn Outcome.fill(edit self, model: Stanza, stanza: Stanza, partners: [Size?]) {
  proved require stanzas.is_rising(stanza.lines, @sheet.lines.size)
  proved require stanzas.is_rising(model.lines, @sheet.lines.size)
  proved require are_apart(model, stanza)
  claim @continues(old self)
  claim every other in 0..@sheet.lines.size {
    stanza.has_line(other) or @sheet.lines[other] == (old @sheet).lines[other]
  }

  claim every at, sung in stanza.lines {
    is_line_done(old @sheet, @sheet, @notes, partner(model, partners, at), sung.line)
  }

  claim has_unfinished(@notes)
    == (has_unfinished(old @notes) or not every at, sung in stanza.lines {
      can_fill_line(old @sheet, partner(model, partners, at), sung.line)
    })

  for at, target in stanza.lines {
    invariant every other in 0..@sheet.lines.size {
      (any done in 0..at { stanza.lines[done].line == other })
        or @sheet.lines[other] == (old @sheet).lines[other]
    }

    invariant every done in 0..at {
      is_line_done(
        old @sheet,
        @sheet,
        @notes,
        partner(model, partners, done),
        stanza.lines[done].line,
      )
    }

    invariant has_unfinished(@notes)
      == (has_unfinished(old @notes) or not every done in 0..at {
        can_fill_line(old @sheet, partner(model, partners, done), stanza.lines[done].line)
      })

    if partners[at] is some(index) {
      @fill_line(model.lines[index], target)
    } else {
      @note(target.line, :spare_line(Section(model)))
    }
  }
}

fn Outcome.carry_out(edit self, all: [Stanza], stanza: Stanza, choice: Choice) {
  proved require stanzas.is_rising(stanza.lines, @sheet.lines.size)
  proved require if choice is :follows(chosen, _) {
    chosen.model < all.size
      and stanzas.is_rising(all[chosen.model].lines, @sheet.lines.size)
      and are_apart(all[chosen.model], stanza)
  }

  claim @continues(old self)
  claim every other in 0..@sheet.lines.size {
    choice is :follows(_, _) and stanza.has_line(other)
      or @sheet.lines[other] == (old @sheet).lines[other]
  }

  claim is_done(old @sheet, @sheet, @notes, all, stanza, choice)
  claim has_unfinished(@notes)
    == (has_unfinished(old @notes) or not can_fill(old @sheet, all, stanza, choice))

  first = stanza.lines[0].line
  match choice {
    :own(none) => {}
    :own(some(near)) => @note(first, :kept(Section(stanza), Section(all[near])))
    :unmatched => @note(first, :unmatched(Section(stanza)))
    :follows(chosen, rival) => {
      @note(first, :copied(Section(stanza), Section(all[chosen.model])))
      @notes.append(match_doubts(all, stanza, chosen, rival)
        .map(finding => Note { line: first, finding }))
      @fill(all[chosen.model], stanza, chosen.likeness.model_lines)
    }
  }
}

fn fill_all(take given: Sheet, all: [Stanza], plan: [Choice]) -> Outcome {
  from given
  proved require plan.size == all.size and stanzas.are_in_order(all, given.lines.size)
  proved require every choice in plan {
    if choice is :follows(chosen, _) { chosen.model < all.size and plan[chosen.model] is :own(_) }
  }

  claim result.sheet.source == (old given).source
    and result.sheet.lines.size == (old given).lines.size
  claim every line in 0..result.sheet.lines.size {
    (any stanza in all { stanza.has_line(line) })
      or result.sheet.lines[line] == (old given).lines[line]
  }

  claim every at, stanza in all {
    is_done(old given, result.sheet, result.notes, all, stanza, plan[at])
  }

  claim has_unfinished(result.notes)
    == not every at, stanza in all { can_fill(old given, all, stanza, plan[at]) }

  var outcome = Outcome { sheet: given, notes: [] }
  for at, stanza in all {
    invariant outcome.sheet.source == (old given).source
      and outcome.sheet.lines.size == (old given).lines.size
    invariant every line in 0..outcome.sheet.lines.size {
      (any done in 0..at { plan[done] is :follows(_, _) and all[done].has_line(line) })
        or outcome.sheet.lines[line] == (old given).lines[line]
    }

    invariant every done in 0..at {
      is_done(old given, outcome.sheet, outcome.notes, all, all[done], plan[done])
    }

    invariant has_unfinished(outcome.notes)
      == not every done in 0..at { can_fill(old given, all, all[done], plan[done]) }

    outcome.carry_out(all, stanza, plan[at])
  }

  outcome
}

// Adds the notes that aren't about copying, and puts them all in the order of the sheet.
fn Outcome.finish_report(edit self, layout: Layout, plan: [Choice]) {
  claim @sheet == old @sheet and @continues(old self)
  claim every line in layout.title_lines() { @notes.has(Note { line, finding: :title }) }
  claim every line in layout.unclosed_tabs { @notes.has(Note { line, finding: :unclosed_tab }) }
  claim has_unfinished(@notes) == (has_unfinished(old @notes) or layout.unclosed_tabs.size > 0)

  @notes.append(layout.title_lines().map(line => Note { line, finding: :title }))
  @notes.append(layout.unclosed_tabs.map(line => Note { line, finding: :unclosed_tab }))
  @notes.append(mistakes.find(@sheet, layout, plan))
  @notes.sort_by(note => note.line)
}

pub fn complete(source: Str) -> Outcome {
  // With Sheet's own claim, this says that the source is only ever added to.
  claim result.sheet.source == source

  spec given = Sheet(source)
  spec found = layouts.of_sheet(given)
  spec all = found.stanzas
  spec chosen = choices.make(all)

  claim every at, stanza in all {
    is_done(given, result.sheet, result.notes, all, stanza, chosen[at])
  }

  // No chord is put on a title, a heading, a remark or a tab.
  claim every line in 0..given.lines.size {
    (any stanza in all { stanza.has_line(line) }) or result.sheet.lines[line] == given.lines[line]
  }

  claim every line: Size {
    result.sung.has(line) == any stanza in all { stanza.has_line(line) }
  }

  // Lyrics that may have been left out of the stanzas are reported.
  claim every line in found.title_lines() { result.notes.has(Note { line, finding: :title }) }
  claim every line in found.unclosed_tabs {
    result.notes.has(Note { line, finding: :unclosed_tab })
  }

  // The report says that something is unfinished just when it is.
  claim has_unfinished(result.notes)
    == not (found.unclosed_tabs.size == 0
      and every at, stanza in all { can_fill(given, all, stanza, chosen[at]) })

  // Whatever was chosen, a report of nothing unfinished never hides a line that was forgotten.
  claim if not has_unfinished(result.notes) {
    every stanza in all {
      every sung in stanza.lines { promises.is_playable(given, result.sheet, all, sung.line) }
    }
  }

  sheet = Sheet(source)
  layout = layouts.of_sheet(sheet)
  plan = choices.make(layout.stanzas)
  var outcome = fill_all(sheet, layout.stanzas, plan)
  spec filled = outcome
  outcome.finish_report(layout, plan)
  outcome.sung = layout.sung_lines()
  prove every at, stanza in all {
    is_done(given, outcome.sheet, outcome.notes, all, stanza, plan[at])
  } by {
    promises.stays_done(given, outcome.sheet, filled.notes, outcome.notes, all, stanza, plan[at])
  }

  prove if not has_unfinished(outcome.notes) {
    every stanza in all {
      every sung in stanza.lines { promises.is_playable(given, outcome.sheet, all, sung.line) }
    }
  } by {
    promises.none_is_forgotten(given, outcome.sheet, outcome.notes, all, plan)
  }

  outcome
}
