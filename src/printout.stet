// Lays out a finished sheet for printing, with each line's chords in its words or above them.
import unicode
import ./chord_lines
import ./chord_names
import ./columns
import ./notes { Finding, Note }
import ./pieces { Piece, has_kind }
import ./sheet { Sheet }
import ./spaces
import ./spacing { Cell, Slot }

// How one line of the sheet is printed.
pub type Row =
  | in_words              // with all its chords in brackets among its words
  | as_typed              // without the chords that came from other lines
  | under(List<Cell>)     // as typed, under this new chord line
  | extended(List<Cell>)  // a chord line of the writer's, with chords added
  | folded                // a chord line that's left out, since the next line shows its chords

// The notes name the lines that were read.
pub data Printout { sheet: read Sheet, rows: List<Row>, notes: List<Note> }

// Returns the chord line whose form the line's chords take, or none if they go among its words.
fn form_of(sheet: Sheet, line: Size) -> Size? {
  has_own = has_kind(sheet.lines[line], :chord) or has_kind(sheet.lines[line], :above)
  guide = if has_own { line } else { try sheet.models[line] }
  if has_kind(sheet.lines[guide], :above) { guide - 1 } else { none }
}

// Returns the line without its chords or trailing space.
fn words_of(line: [Piece]) -> Text {
  text = pieces.text_of(line.filter(piece => not piece.is_chord()))
  Text(unicode.split_suffix_where(text, c => c.is_space()).0)
}

// A name such as Sol7 keeps its brackets, or its line would be read as lyrics.
fn spell(chord: Piece, is_bracketed: Bool) -> Text {
  if is_bracketed or not chord_names.is_plain_chord(chord.name()) {
    spaces.plain(chord.in_brackets())
  } else {
    Text(chord.name())
  }
}

// Returns where each of the line's chords would be printed, if it had room.
fn wishes(sheet: Sheet, line: Size, form: Size) -> List<Slot> {
  (words, chord_line) = (sheet.lines[line][..], sheet.lines[form][..])
  written = chord_line.filter(piece => piece.is_chord())
  written_columns = columns.of_chords(chord_line)
  is_copy = form + 1 != line and words_of(words) == words_of(sheet.lines[form + 1])
  starts = columns.of_chords(if is_copy { chord_line } else { words })
  is_bracketed = chord_lines.is_bracketed(chord_line)

  var slots = List<Slot>(), own = 0
  for at, chord in words.filter(piece => piece.is_chord()) {
    if chord.kind == :added {
      slots.push(Slot(spell(chord, is_bracketed), starts[at], is_own: false))
    } else {
      slots.push(Slot(written[own].text, written_columns[own], is_own: true))
      own += 1
    }
  }

  slots
}

// Points out the chords that had no room, unless they're past the words anyway.
fn shifts(words: [Piece], wished: [Slot], slots: [Slot]) -> List<Finding> {
  end = columns.after(0, words_of(words))
  var found = List<Finding>()
  for at, chord in words.filter(piece => piece.is_chord()) {
    (wish, column) = (wished[at].column, slots[at].column)
    if column != wish and min(column, wish) < end {
      found.push(:shifted(chord.in_brackets(), column - wish))
    }
  }

  found
}

// The last line may have no ending, but then there's a line before it.
fn ending_near(sheet: Sheet, line: Size) -> Piece {
  from sheet

  ended = if has_kind(sheet.lines[line], :ending) { line } else { line - 1 }
  sheet.lines[ended].last() else panic("no line is empty")
}

// Puts the line's added chords above it. Returns false if there's no room.
fn Printout.put_above(edit self, line: Size, form: Size) -> Bool {
  words = @sheet.lines[line][..]
  is_new = not has_kind(words, :above)
  chord_line = if is_new {
    List.filled(1, ending_near(@sheet, line))
  } else {
    @sheet.lines[line - 1]
  }

  wished = wishes(@sheet, line, form)
  slots = spacing.arrange(chord_line, wished) else return false
  cells = spacing.overlay(chord_line, slots)
  if is_new { @rows[line] = :under(cells) } else { @rows[line - 1] = :extended(cells) }
  @notes.append(shifts(words, wished, slots).map(finding => Note { line, finding }))
  true
}

// Each line gets its added chords in the form of its own, or else in that of its model's.
pub fn in_own_form(sheet: Sheet, notes: [Note]) -> Printout {
  from sheet

  var page = Printout {
    sheet,
    rows: List.filled(sheet.lines.size, Row.as_typed),
    notes: copy notes,
  }

  var is_crowded = List.filled(sheet.lines.size, false)
  for line, parts in sheet.lines {
    if not has_kind(parts, :added) { continue }
    form = form_of(sheet, line) else {
      page.rows[line] = :in_words
      continue
    }

    if not page.put_above(line, form) {
      is_crowded[line] = true
      wanted = parts.filter(piece => piece.is_chord()).map(chord => chord.in_brackets())
      page.notes.push(Note { line, finding: :no_room(wanted) })
    }
  }

  // There's nothing to listen to on a line that's left as written.
  page.notes.retain(
    note => not (is_crowded[note.line]
      and note.finding is :doubt(_) | :displaced(_) | :squeezed(_, _))
  )
  page.notes.sort_by(note => note.line)
  page
}

// Every line has its chords among its words, where there's always room.
pub fn inline(sheet: Sheet, notes: [Note]) -> Printout {
  from sheet

  rows = List.filled_by(sheet.lines.size, line => if sheet.is_above_lyrics(line) {
    Row.folded
  } else {
    Row.in_words
  })

  Printout { sheet, rows, notes: copy notes }
}

fn typed_text(line: [Piece]) -> Text {
  line.filter(piece => piece.kind is not :above | :added).map(piece => piece.text).join("")
}

fn Row.text(self, line: [Piece], is_first: Bool) -> Text {
  // A byte-order mark stays at the start of the sheet.
  mark = if is_first and line[0].is_byte_order_mark() { 1 } else { 0 }
  match self {
    :in_words => pieces.inline_text(line)
    :as_typed => typed_text(line)
    :under(cells) => typed_text(line[..mark]) + spacing.text(cells) + typed_text(line[mark..])
    :extended(cells) => spacing.text(cells)
    :folded => typed_text(line[..mark])
  }
}

pub fn Printout.text(self) -> Text {
  var text = ""
  for line, row in @rows { text.add(row.text(@sheet.lines[line], line == 0)) }
  text
}

// Returns the notes, with the line numbers of the printed sheet.
pub fn Printout.report(self) -> List<Note> {
  var numbers = List<Size>(), next = 0
  for row in @rows {
    if row is :under(_) { next += 1 }
    numbers.push(next)
    if row is not :folded { next += 1 }
  }

  @notes.map(note => note.renumbered(numbers))
}
