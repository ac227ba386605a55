// What a finished sheet and its report must be like. song.stet proves these.
import ./choices { Choice }
import ./merging { is_part_of }
import ./notes { Finding, Note }
import ./pieces { chords_in }
import ./sheet { Sheet }
import ./stanzas { Stanza }

// Returns the line of the sheet that a stanza's line `at` is sung to.
pub spec fn partner(model: Stanza, model_lines: [Size?], at: Int) -> Size? {
  some(some(index)) = model_lines.get(at) else return none
  model.lines.get(index)?.line
}

// Says whether the line has a partner, and its own chords are among the partner's, in order.
pub spec fn can_fill_line(given: Sheet, model_line: Size?, line: Int) -> Bool {
  model_line is some(other)
    and is_part_of(chords_in(given.lines[line]), chords_in(given.lines[other]))
}

// A line has exactly the chords that the writer gave its partner. If it has no partner, or its own
// chords don't fit, it's unchanged and reported.
pub spec fn is_line_done(
  given: Sheet,
  sheet: Sheet,
  report: [Note],
  model_line: Size?,
  line: Int,
) -> Bool {
  if model_line is some(other) and can_fill_line(given, model_line, line) {
    return chords_in(sheet.lines[line]) == chords_in(given.lines[other])
  }

  sheet.lines[line] == given.lines[line] and any note in report {
    note.line == line and note.finding is :spare_line(_) | :conflict(_, _)
  }
}

pub spec fn is_unchanged(given: Sheet, sheet: Sheet, stanza: Stanza) -> Bool {
  every sung in stanza.lines { sheet.lines[sung.line] == given.lines[sung.line] }
}

// A marked section is unchanged, and is reported if it lacks chords. An unmatched stanza is
// unchanged and reported. Any other has each of its lines done, and the report names its model.
pub spec fn is_done(
  given: Sheet,
  sheet: Sheet,
  report: [Note],
  all: [Stanza],
  stanza: Stanza,
  choice: Choice,
) -> Bool {
  first = stanza.lines[0].line
  match choice {
    :own(near) => is_unchanged(given, sheet, stanza)
      and (near is none
        or any note in report { note.line == first and note.finding is :kept(_, _) })
    :unmatched => is_unchanged(given, sheet, stanza)
      and any note in report { note.line == first and note.finding is :unmatched(_) }
    :follows(chosen, _) => (any note in report {
      note.line == first
        and note.finding is :copied(_, named)
        and named.line == all[chosen.model].lines[0].line
    })
      and every at, sung in stanza.lines {
        is_line_done(
          given,
          sheet,
          report,
          partner(all[chosen.model], chosen.likeness.model_lines, at),
          sung.line,
        )
      }
  }
}

// Says whether the stanza is a marked section, or each of its lines can take its partner's chords.
pub spec fn can_fill(given: Sheet, all: [Stanza], stanza: Stanza, choice: Choice) -> Bool {
  match choice {
    :own(_) => true
    :unmatched => false
    :follows(chosen, _) => every at, sung in stanza.lines {
      can_fill_line(given, partner(all[chosen.model], chosen.likeness.model_lines, at), sung.line)
    }
  }
}

// Says whether something is left bare, or as written because its chords clash or lack room.
pub spec fn is_unfinished(finding: Finding) -> Bool {
  finding is :unmatched(_) | :spare_line(_) | :conflict(_, _) | :unclosed_tab
    or finding is :no_room(_) | :no_room_above(_)
}

pub spec fn has_unfinished(report: [Note]) -> Bool {
  any note in report { is_unfinished(note.finding) }
}

// Says whether a line has the chords of an untouched line, in a stanza that the writer gave chords.
// That may be the line itself.
pub spec fn is_playable(given: Sheet, sheet: Sheet, all: [Stanza], line: Int) -> Bool {
  any marked in all {
    not marked.is_bare() and is_unchanged(given, sheet, marked) and any sung in marked.lines {
      chords_in(sheet.lines[line]) == chords_in(sheet.lines[sung.line])
    }
  }
}

// More notes, in any order, don't undo what was done.
pub proof fn stays_done(
  given: Sheet,
  sheet: Sheet,
  report: [Note],
  longer: [Note],
  all: [Stanza],
  stanza: Stanza,
  choice: Choice,
) {
  require sheet.lines.size == given.lines.size and all.has(stanza)
  require every each in all {
    every sung in each.lines { sung.line < given.lines.size }
  }

  require if choice is :follows(chosen, _) { chosen.model < all.size }
  require every note in report { longer.has(note) }
  require is_done(given, sheet, report, all, stanza, choice)
  claim is_done(given, sheet, longer, all, stanza, choice)
}

pub proof fn none_is_forgotten(
  given: Sheet,
  sheet: Sheet,
  report: [Note],
  all: [Stanza],
  plan: [Choice],
) {
  require sheet.lines.size == given.lines.size and plan.size == all.size
  require every each in all {
    every sung in each.lines { sung.line < given.lines.size }
  }

  require every at, stanza in all {
    if plan[at] is :own(_) { not stanza.is_bare() }
  }

  require every choice in plan {
    if choice is :follows(chosen, _) { chosen.model < all.size and plan[chosen.model] is :own(_) }
  }

  require every at, stanza in all { is_done(given, sheet, report, all, stanza, plan[at]) }
  require every at, stanza in all { can_fill(given, all, stanza, plan[at]) }
  claim every stanza in all {
    every sung in stanza.lines { is_playable(given, sheet, all, sung.line) }
  }
}
