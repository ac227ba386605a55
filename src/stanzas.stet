// Groups the sung lines of a sheet into stanzas. To read a whole sheet, call layouts.of_sheet.
import ./blocks
import ./headings { Heading, Played }
import ./labels { Label, Markup }
import ./phrase { Phrase }
import ./pieces { Piece }
import ./sheet { Sheet }

pub type Lines = List<Phrase> where it.size > 0

pub data Stanza { label: Label?, lines: Lines }

pub fn Stanza.is_bare(self) -> Bool {
  claim result == every line in @lines { line.chords.size == 0 }

  @lines.all(line => line.chords.is_empty())
}

pub fn Stanza.chord_count(self) -> Int { @lines.sum(line => line.chords.size) }

pub spec fn Stanza.shares_label(self, other: Stanza) -> Bool {
  @label is some(ours) and other.label is some(theirs) and ours.role == theirs.role
}

pub spec fn Stanza.has_line(self, line: Int) -> Bool {
  any sung in @lines { sung.line == line }
}

// Says whether these stanzas' lines are in order and before line `end`, so that none is there
// twice.
pub spec fn are_in_order(all: [Stanza], end: Int) -> Bool {
  every i, stanza in all {
    is_rising(stanza.lines, end)
      and every j in 0..i { is_rising(all[j].lines, stanza.lines[0].line) }
  }
}

pub spec fn is_rising(lines: [Phrase], end: Int) -> Bool {
  every at, sung in lines {
    sung.line < end and every before in 0..at { lines[before].line < sung.line }
  }
}

// Says whether each of these lines has as many chords as the sheet shows on it.
pub spec fn counts_chords(lines: [Phrase], sheet: Sheet) -> Bool {
  every sung in lines {
    sung.line < sheet.lines.size
      and sung.chords.size == pieces.chords_in(sheet.lines[sung.line]).size
  }
}

pub spec fn has_lyrics(index: Size, line: [Piece], markup: Markup) -> Bool {
  match markup {
    :plain | :bracketed(_) | :numbered(_, _) => phrase.read(index, line, 0) is not none
    :labeled(_, size) => phrase.read(index, line, size) is not none
    else => false
  }
}

type Reader {
  stanzas: List<Stanza> = [],
  lines: List<Phrase> = [],  // of the stanza that's being read
  heading: Heading? = none,
  block: Label? = none,
  unsung: List<Size> = [],
}

spec fn Reader.has_line(self, line: Int) -> Bool {
  (any sung in @lines { sung.line == line }) or any stanza in @stanzas { stanza.has_line(line) }
}

spec fn Reader.is_before(self, end: Int) -> Bool {
  is_rising(@lines, end) and are_in_order(@stanzas, @lines.first()?.line else end)
}

spec fn Reader.counts_chords(self, sheet: Sheet) -> Bool {
  counts_chords(@lines, sheet) and every stanza in @stanzas { counts_chords(stanza.lines, sheet) }
}

fn Reader.end_stanza(edit self) {
  claim @lines.is_empty()
  claim every line: Size { @has_line(line) == (old self).has_line(line) }
  claim every end: Size {
    if (old self).is_before(end) { @is_before(end) }
  }

  if not @lines.is_empty() {
    label = if @heading.take() is some(heading) and heading.names_words() {
      some(heading.label)
    } else {
      @block
    }

    @stanzas.push(Stanza { label, lines: replace(edit @lines, []) })
  } else if @heading is some(heading) and not heading.outlasts_blank_line(@stanzas) {
    @heading = none
  }
}

fn Reader.begin(edit self, label: Label?) {
  @end_stanza()
  @heading = label.map(each => Heading { label: each })
}

// Takes account of a line, or the end of one, that has no words to sing.
fn Reader.play(edit self, unsung: [Piece], played: Played) {
  if not @lines.is_empty() or not pieces.has_kind(unsung, :chord) { return }
  if edit @heading is some(heading) { heading.play(played) }
}

fn Reader.add(edit self, sheet: Sheet, index: Size, from: Size) {
  proved require @is_before(index)
  claim @is_before(index + 1)
  claim if (old self).counts_chords(sheet) { @counts_chords(sheet) }
  claim every other: Size {
    @has_line(other)
      == ((old self).has_line(other)
        or other == index and phrase.read(index, sheet.lines[index], from) is not none)
  }

  line = sheet.lines[index]
  if phrase.read(index, line, from) is some(sung) {
    @lines.push(sung)
    return
  }

  @unsung.push(index)
  @play(line, if sheet.is_above_lyrics(index) { :lead_in } else { :passage })
}

// Takes account of a line that isn't in a tab.
fn Reader.read(edit self, sheet: Sheet, markups: [Markup], index: Size) {
  proved require index < sheet.lines.size and @is_before(index) and @counts_chords(sheet)
  claim @is_before(index + 1) and @counts_chords(sheet)
  claim every other: Size {
    @has_line(other)
      == ((old self).has_line(other)
        or other == index and has_lyrics(index, sheet.lines[index], markups[index]))
  }

  match markups[index] {
    :blank => @end_stanza()
    :remark | :opens_tab => {}
    :heading(label) => {
      @begin(label)
      line = sheet.lines[index]
      @play(line[labels.label_size(line, markups[index])..], :lead_in)
    }
    :cue => @begin(none)
    :opens(label) => {
      // A block that's never closed is only a heading.
      has_end = blocks.is_closed(markups, index)
      @begin(if has_end { none } else { label })
      @block = if has_end { label } else { none }
    }
    :closes | :closes_tab => {
      @begin(none)
      @block = none
    }
    :bracketed(label) => {
      @begin(label)
      @add(sheet, index, 0)
    }
    :labeled(label, size) => {
      @begin(label)
      @add(sheet, index, size)
    }
    :plain | :numbered(_, _) => @add(sheet, index, 0)
  }
}

// Returns the stanzas, with any title among them, and the lines that had nothing to sing.
pub fn group(sheet: Sheet, markups: [Markup], is_in_tab: [Bool]) -> (List<Stanza>, List<Size>) {
  require markups.size == sheet.lines.size, is_in_tab.size == markups.size
  claim every index, line in sheet.lines {
    (any stanza in result.0 { stanza.has_line(index) })
      == (has_lyrics(index, line, markups[index]) and not is_in_tab[index])
  }

  claim are_in_order(result.0, sheet.lines.size)
  claim every stanza in result.0 { counts_chords(stanza.lines, sheet) }

  var reader = Reader {}
  for index, line in sheet.lines {
    invariant reader.is_before(index)
    invariant reader.counts_chords(sheet)
    invariant every done in 0..index {
      reader.has_line(done)
        == (has_lyrics(done, sheet.lines[done], markups[done]) and not is_in_tab[done])
    }

    if is_in_tab[index] { reader.play(line, :lead_in) } else { reader.read(sheet, markups, index) }
  }

  reader.end_stanza()
  (reader.stanzas, reader.unsung)
}
