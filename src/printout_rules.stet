// What the printed sheet and its report must be like. printout.stet proves these.
part of printout

spec fn Row.bytes(self, line: [Piece], is_first: Bool) -> [u8] {
  mark = if is_first and line.size > 0 and line[0].is_byte_order_mark() { 1 } else { 0 }
  match self {
    :in_words => pieces.inlined(line)
    :as_typed => spelled(typed(line))
    :under(cells) => spelled(typed(line[..mark]))
      + cells.flat_map(cell => cell.bytes())
      + spelled(typed(line[mark..]))
    :lifted(cells) => spelled(typed(line[..mark]))
      + cells.flat_map(cell => cell.bytes())
      + spelled(line[mark..].filter(piece => not piece.is_chord()))
    :extended(cells) => cells.flat_map(cell => cell.bytes())
    :folded => spelled(typed(line[..mark]))
  }
}

pub spec fn Printout.bytes(self) -> [u8] {
  opaque

  range_list(0, @rows.size).flat_map(line => @rows[line].bytes(@sheet.lines[line], line == 0))
}

// Says whether the row only adds chords to what the writer typed. They may take the place of spaces
// in a chord line, and never in lyrics.
spec fn Printout.keeps_line(self, line: Int) -> Bool {
  match @rows[line] {
    :as_typed | :under(_) => true
    :in_words => not has_kind(@sheet.lines[line], :above)
    :extended(cells) => @sheet.is_above_lyrics(line) and spacing.keeps(cells, @sheet.lines[line])
    :lifted(_) | :folded => false
  }
}

// The line's chords that aren't on a chord line yet, as one shows them.
spec fn cells_to_insert(line: [Piece], is_bracketed: Bool) -> [Cell] {
  line
    .filter(piece => piece.kind is :chord | :added)
    .map(chord => Cell.inserted(spell(chord, is_bracketed)))
}

// The chords that were added to the line, as a chord line shows them.
spec fn added_cells(line: [Piece], is_bracketed: Bool) -> [Cell] {
  line.filter(piece => piece.kind == :added).map(chord => Cell.inserted(spell(chord, is_bracketed)))
}

// The line's added chords are all printed. If they have no room above it, it's left as written.
spec fn Printout.shows_chords(self, line: Size) -> Bool {
  words = @sheet.lines[line]
  guide = guide_of(@sheet, line) else return @rows[line] is :in_words and not @crowded.has(line)
  added = added_cells(words, chord_lines.is_bracketed(@sheet.lines[guide]))
  if not has_kind(words, :above) {
    if @crowded.has(line) { return @rows[line] is :as_typed }
    return @rows[line] is :under(cells) and spacing.inserted_in(cells) == added
  }

  @rows[line] is :as_typed
    and if @crowded.has(line) {
      @rows[line - 1] is :as_typed
    } else {
      @rows[line - 1] is :extended(cells) and spacing.inserted_in(cells) == added
    }
}

// Each line before `end` has its added chords, or a note that says why not.
spec fn Printout.has_rows_before(self, end: Int) -> Bool {
  @rows.size == @sheet.lines.size
    and (every line in 0..@rows.size { @keeps_line(line) })
    and (every line in 0..@rows.size {
      if line >= end {
        @rows[line] is :as_typed
      } else if has_kind(@sheet.lines[line], :added) {
        @shows_chords(line)
      } else {
        @rows[line] is :as_typed
          or @rows[line] is :extended(_)
            and line + 1 < end
            and has_kind(@sheet.lines[line + 1], :added)
      }
    })
    and every line in @crowded {
      line < end
        and line < @rows.size
        and has_kind(@sheet.lines[line], :added)
        and any note in @notes { note.line == line and note.finding is :no_room(_) }
    }
}

spec fn Printout.is_about_room(self, note: Note) -> Bool {
  note.finding is :shifted(_, _) or note.finding is :no_room(_) and @crowded.has(note.line)
}

spec fn Printout.is_done_before(self, end: Int) -> Bool {
  @has_rows_before(end) and every note in @notes { @is_about_room(note) }
}

// The report only gains notes about room, and only loses those about chords that had none.
pub spec fn Printout.is_in_own_form(self, sheet: Sheet, report: [Note]) -> Bool {
  @sheet == sheet
    and @has_rows_before(sheet.lines.size)
    and (every note in @notes { report.has(note) or @is_about_room(note) })
    and every note in report {
      @notes.has(note)
        or @crowded.has(note.line) and note.finding is :doubt(_) | :displaced(_) | :squeezed(_, _)
    }
}

// Every line is printed with its chords among its words, but for the chord lines that they're from.
pub spec fn Printout.is_inline(self, sheet: Sheet, report: [Note]) -> Bool {
  @sheet == sheet
    and @notes == report
    and @rows.size == sheet.lines.size
    and every line, row in @rows {
      if sheet.is_above_lyrics(line) { row is :folded } else { row is :in_words }
    }
}

// All of the line's chords, as a new chord line shows them.
spec fn lifted_cells(line: [Piece]) -> [Cell] {
  line.filter(piece => piece.is_chord()).map(chord => Cell.inserted(spell(chord, false)))
}

// The line's chords are all printed above it, or else it's left as written.
spec fn Printout.has_lifted(self, line: Size) -> Bool {
  if @crowded.has(line) { return @rows[line] is :as_typed }
  @rows[line] is :lifted(cells) and spacing.inserted_in(cells) == lifted_cells(@sheet.lines[line])
}

// Of the lines before `end`, each sung one with chords among its words has had them lifted, or has
// a note that says why not. Every other line is as usual.
spec fn Printout.has_lifted_before(self, usual: Printout, sung: [Size], end: Int) -> Bool {
  @sheet == usual.sheet
    and @rows.size == @sheet.lines.size
    and usual.rows.size == @rows.size
    and (every line in 0..@rows.size {
      if line < end and sung.has(line) and has_chords_in_words(@sheet, line) {
        @has_lifted(line)
      } else {
        @rows[line] == usual.rows[line] and @crowded.has(line) == usual.crowded.has(line)
      }
    })
    and (every line in @crowded {
      usual.crowded.has(line)
        or any note in @notes { note.line == line and note.finding is :no_room_above(_) }
    })
    and every note in @notes {
      usual.notes.has(note)
        or note.finding is :shifted(_, _)
        or note.finding is :no_room_above(_) and @crowded.has(note.line)
    }
}

// The report only gains notes about room, and only loses those about chords that had none.
pub spec fn Printout.is_lifted_from(self, usual: Printout, sung: [Size]) -> Bool {
  opaque

  @has_lifted_before(usual, sung, @rows.size) and every note in usual.notes {
    @notes.has(note)
      or @crowded.has(note.line) and note.finding is :doubt(_) | :displaced(_) | :squeezed(_, _)
  }
}
