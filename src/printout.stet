// Lays out a finished sheet for printing, with each line's chords in its words or above them.
part printout_rules

import unicode
import ./chord_lines
import ./columns
import ./notes { Finding, Note }
import ./pieces { Piece, has_kind, spelled, typed }
import ./plain_chords
import ./promises { has_unfinished }
import ./sheet { Sheet }
import ./spaces
import ./spacing { Cell, Hold, Slot }

// Where the sheet's chords are printed.
pub type Form =
  | own     // as the writer has them
  | inline  // among the words
  | above   // above the words

// How a line's chords are written above its words.
type Style =
  | like(guide: Size)  // as they are on this chord line of the writer's
  | lifted             // on a new chord line, once they're all taken out of the words

// How one line of the sheet is printed.
pub type Row =
  | in_words              // with all its chords in brackets among its words
  | as_typed              // without the chords that came from other lines
  | under(List<Cell>)     // as typed, under this new chord line
  | lifted(List<Cell>)    // without its chords, which are all on this new chord line
  | extended(List<Cell>)  // a chord line of the writer's, with chords added
  | folded                // a chord line that's left out, since the next line shows its chords

pub data Printout {
  sheet: read Sheet,
  rows: List<Row>,
  notes: List<Note>,           // these name the lines that were read
  crowded: Set<Size> = Set(),  // the lines that had no room for their chords
}

// Returns the line's guide, which is the writer's chord line above it, or else above its model.
// Returns none if its chords go among its words.
fn guide_of(sheet: Sheet, line: Size) -> Size? {
  claim if result is some(guide) { sheet.is_above_lyrics(guide) }

  has_own = has_kind(sheet.lines[line], :chord) or has_kind(sheet.lines[line], :above)
  marked = if has_own { line } else { try sheet.models[line] }
  if has_kind(sheet.lines[marked], :above) { marked - 1 } else { none }
}

// Returns the line without its chords or trailing space.
fn words_of(line: [Piece]) -> Text {
  text = pieces.text_of(line.filter(piece => not piece.is_chord()))
  Text(unicode.split_suffix_where(text, c => c.is_space()).0)
}

// A name such as Sol7 keeps its brackets, or its line would be read as lyrics.
fn spell(chord: Piece, is_bracketed: Bool) -> Text {
  if is_bracketed or not plain_chords.is_plain_chord(chord.name()) {
    spaces.plain(chord.in_brackets())
  } else {
    Text(chord.name())
  }
}

fn Style.is_bracketed(self, sheet: Sheet) -> Bool {
  self is :like(guide) and chord_lines.is_bracketed(sheet.lines[guide])
}

// Returns where each of the line's chords would be printed, if it had room. Its words stop at
// column `end`.
fn wishes(sheet: Sheet, line: Size, style: Style, end: Size) -> List<Slot> {
  claim spacing.to_insert(result) == cells_to_insert(sheet.lines[line], style.is_bracketed(sheet))

  words = sheet.lines[line][..]
  chord_line = if style is :like(guide) { sheet.lines[guide][..] } else { [] }
  written = chord_line.filter(piece => piece.is_chord())
  written_columns = columns.of_chords(chord_line)
  is_copy = style is :like(guide)
    and guide + 1 != line
    and words_of(words) == words_of(sheet.lines[guide + 1])
  starts = if is_copy { copy written_columns } else { columns.of_chords(words, is_lifted: true) }
  is_bracketed = style.is_bracketed(sheet)

  chords = words.filter(piece => piece.is_chord())
  prove cells_to_insert(chords, is_bracketed) == cells_to_insert(words, is_bracketed)
  var slots = List<Slot>(), own = 0
  for at, chord in chords {
    invariant spacing.to_insert(slots) == cells_to_insert(chords[..at], is_bracketed)

    if chord.kind == :above {
      slots.push(Slot(written[own].text, written_columns[own], :typed))
      own += 1
    } else {
      // The writer's chord stays on its letter. Past the words, it's at the line's end however far
      // right it goes.
      hold: Hold = if chord.kind == :chord and starts[at] < end { :fixed } else { :movable }
      slots.push(Slot(spell(chord, is_bracketed), starts[at], hold))
    }
  }

  slots
}

// Points out the chords that had no room, unless they're past the words anyway.
fn shifts(words: [Piece], wished: [Slot], slots: [Slot], end: Size) -> List<Finding> {
  claim every finding in result { finding is :shifted(_, _) }

  var found = List<Finding>()
  for at, chord in words.filter(piece => piece.is_chord()) {
    (wish, column) = (wished[at].column, slots[at].column)
    if column != wish and min(column, wish) < end {
      found.push(:shifted(chord.in_brackets(), column - wish))
    }
  }

  found
}

// The last line may have no ending, and it may be the only one.
fn ending_near(sheet: Sheet, line: Size) -> Piece {
  from sheet

  ended = if has_kind(sheet.lines[line], :ending) { line } else { line - 1 }
  if ended < 0 { return Piece { kind: :ending, text: "\n" } }
  sheet.lines[ended].last() else panic("no line is empty")
}

// Returns the chord line with all the line's chords, and the notes on any that had to move. Returns
// none if there's no room.
fn chords_above(sheet: Sheet, line: Size, style: Style) -> (List<Cell>, List<Finding>)? {
  from sheet
  require line < sheet.lines.size
  claim if result is some((cells, moved)) {
    (not has_kind(sheet.lines[line], :above) or spacing.keeps(cells, sheet.lines[line - 1]))
      and spacing.inserted_in(cells)
        == cells_to_insert(sheet.lines[line], style.is_bracketed(sheet))
      and every finding in moved { finding is :shifted(_, _) }
  }

  words = sheet.lines[line][..]
  blank = [ending_near(sheet, line)]
  chord_line = if has_kind(words, :above) { sheet.lines[line - 1][..] } else { blank[..] }
  end = columns.after(0, words_of(words))
  wished = wishes(sheet, line, style, end)
  slots = try spacing.arrange(chord_line, wished)
  (spacing.overlay(chord_line, slots), shifts(words, wished, slots, end))
}

fn no_room(line: [Piece], style: Style) -> Finding {
  chords = line.filter(piece => piece.is_chord()).map(chord => chord.in_brackets())
  if style is :lifted { :no_room_above(chords) } else { :no_room(chords) }
}

// Prints the line's chords above its words, or else says that they have no room.
fn Printout.put_above(edit self, line: Size, style: Style) {
  // A chord line isn't sung, so it's never given chords of its own.
  require if style is :like(guide) { @sheet.models[guide] is none }

  words = @sheet.lines[line][..]
  (cells, moved) = chords_above(@sheet, line, style) else {
    @rows[line] = :as_typed
    @notes.push(Note { line, finding: no_room(words, style) })
    @crowded.add(line)
    return
  }

  match style {
    :lifted => @rows[line] = :lifted(cells)
    :like(_) if has_kind(words, :above) => @rows[line - 1] = :extended(cells)
    :like(_) => @rows[line] = :under(cells)
  }

  @notes.append(moved.map(finding => Note { line, finding }))
}

// Prints the line's added chords in its guide's style, or else among its words.
fn Printout.add_chords(edit self, line: Size) {
  proved require @is_done_before(line) and has_kind(@sheet.lines[line], :added)
  claim @sheet == old @sheet and @is_done_before(line + 1)

  if guide_of(@sheet, line) is some(guide) {
    @put_above(line, :like(guide))
  } else {
    @rows[line] = :in_words
  }
}

// There's nothing to listen to on a line that's left as written.
fn Printout.is_moot(self, note: Note) -> Bool {
  @crowded.has(note.line) and note.finding.is_about_a_place()
}

// Each line gets its added chords in the form of its own, or else in that of its model's.
pub fn in_own_form(sheet: Sheet, notes: [Note]) -> Printout {
  from sheet
  claim result.is_in_own_form(sheet, notes)
  claim has_unfinished(result.notes)
    == (has_unfinished(notes) or any line: Size { result.crowded.has(line) })

  var page = Printout { sheet, rows: List.filled(sheet.lines.size, Row.as_typed), notes: [] }
  for line, parts in sheet.lines {
    invariant page.sheet == sheet and page.is_done_before(line)

    if has_kind(parts, :added) { page.add_chords(line) }
  }

  kept = notes.filter(note => not page.is_moot(note))
  page.notes = kept + page.notes
  page.notes.sort_by(note => note.line)
  page
}

// Every line has its chords among its words, where there's always room.
pub fn inline(sheet: Sheet, notes: [Note]) -> Printout {
  from sheet
  claim result.is_inline(sheet, notes)

  rows = List.filled_by(sheet.lines.size, line => if sheet.is_above_lyrics(line) {
    Row.folded
  } else {
    Row.in_words
  })

  Printout { sheet, rows, notes: copy notes }
}

// Says whether the line has chords, and they'd usually be printed among its words.
fn has_chords_in_words(sheet: Sheet, line: Size) -> Bool {
  sheet.lines[line].any(piece => piece.is_chord()) and guide_of(sheet, line) is none
}

// Every sung line has its chords above its words. Those that would anyway are left alone.
pub fn above(sheet: Sheet, notes: [Note], sung: [Size]) -> Printout {
  from sheet
  spec usual = in_own_form(sheet, notes)
  claim result.is_lifted_from(usual, sung)
  claim has_unfinished(result.notes)
    == (has_unfinished(notes) or any line: Size { result.crowded.has(line) })

  sung_lines = Set.of(sung)
  var page = in_own_form(sheet, notes)
  for line in 0..sheet.lines.size {
    invariant page.has_lifted_before(usual, sung, line)
    invariant every note in usual.notes { page.notes.has(note) }

    if sung_lines.has(line) and has_chords_in_words(sheet, line) { page.put_above(line, :lifted) }
  }

  page.notes = page.notes.filter(note => not page.is_moot(note))
  page.notes.sort_by(note => note.line)
  page
}

pub fn of(sheet: Sheet, notes: [Note], sung: [Size], form: Form) -> Printout {
  from sheet
  claim match form {
    :own => result.is_in_own_form(sheet, notes)
    :inline => result.is_inline(sheet, notes)
    :above => result.is_lifted_from(in_own_form(sheet, notes), sung)
  }

  match form {
    :own => in_own_form(sheet, notes)
    :inline => inline(sheet, notes)
    :above => above(sheet, notes, sung)
  }
}

fn typed_text(line: [Piece]) -> Text {
  claim result.bytes == spelled(typed(line))

  line.filter(piece => piece.kind is not :above | :added).map(piece => piece.text).join("")
}

fn bare_text(line: [Piece]) -> Text {
  claim result.bytes == spelled(line.filter(piece => not piece.is_chord()))

  line.filter(piece => not piece.is_chord()).map(piece => piece.text).join("")
}

fn Row.text(self, line: [Piece], is_first: Bool) -> Text {
  claim result.bytes == @bytes(line, is_first)

  // A byte-order mark stays at the start of the sheet.
  mark = if is_first and line[0].is_byte_order_mark() { 1 } else { 0 }
  match self {
    :in_words => pieces.inline_text(line)
    :as_typed => typed_text(line)
    :under(cells) => typed_text(line[..mark]) + spacing.text(cells) + typed_text(line[mark..])
    :lifted(cells) => typed_text(line[..mark]) + spacing.text(cells) + bare_text(line[mark..])
    :extended(cells) => spacing.text(cells)
    :folded => typed_text(line[..mark])
  }
}

pub fn Printout.text(self) -> Text {
  claim result.bytes == @bytes()

  var text = ""
  for line, row in @rows { text.add(row.text(@sheet.lines[line], line == 0)) }
  text
}

// Returns the notes, with the line numbers of the printed sheet.
pub fn Printout.report(self) -> List<Note> {
  claim result.size == @notes.size and has_unfinished(result) == has_unfinished(@notes)

  var numbers = List<Size>(), next = 0
  for row in @rows {
    if row is :under(_) | :lifted(_) { next += 1 }
    numbers.push(next)
    if row is not :folded { next += 1 }
  }

  @notes.map(note => note.renumbered(numbers))
}
