// Groups the sung lines of a sheet into stanzas.
import ./blocks
import ./headings { Heading, Played }
import ./hymnals
import ./labels { Label, Markup, markup_of }
import ./lookalikes { Reading }
import ./phrase { Phrase }
import ./pieces { Piece }
import ./sheet { Sheet }
import ./tabs

pub type Lines = List<Phrase> where it.size > 0

pub data Stanza { label: Label?, lines: Lines }

pub fn Stanza.is_bare(self) -> Bool {
  claim result == every line in @lines { line.chords.size == 0 }

  @lines.all(line => line.chords.is_empty())
}

pub fn Stanza.chord_count(self) -> Int { @lines.sum(line => line.chords.size) }

// A sheet's stanzas, and the lines where it may have been misread.
pub data Layout {
  stanzas: List<Stanza>,
  title: List<Size>,  // its lines
  unclosed_tabs: List<Size>,
  blocks: blocks.Slips,
  unsung: List<Size>,  // these could have had lyrics, but have only chords, asides or the like
  lookalikes: List<(Size, Reading)>,  // these were taken for markup, but may be lyrics
}

pub spec fn Stanza.shares_label(self, other: Stanza) -> Bool {
  @label is some(ours) and other.label is some(theirs) and ours.role == theirs.role
}

pub spec fn Stanza.has_line(self, line: Int) -> Bool {
  any sung in @lines { sung.line == line }
}

// Says whether these stanzas' lines are in order and before line `end`, so that none is there
// twice.
pub spec fn are_in_order(all: [Stanza], end: Int) -> Bool {
  every i, stanza in all {
    is_rising(stanza.lines, end)
      and every j in 0..i { is_rising(all[j].lines, stanza.lines[0].line) }
  }
}

pub spec fn is_rising(lines: [Phrase], end: Int) -> Bool {
  every at, sung in lines {
    sung.line < end and every before in 0..at { lines[before].line < sung.line }
  }
}

// Says whether each of these lines has as many chords as the sheet shows on it.
pub spec fn counts_chords(lines: [Phrase], sheet: Sheet) -> Bool {
  every sung in lines {
    sung.line < sheet.lines.size
      and sung.chords.size == pieces.chords_in(sheet.lines[sung.line]).size
  }
}

spec fn has_lyrics(index: Size, line: [Piece], markup: Markup) -> Bool {
  match markup {
    :plain | :bracketed(_) | :numbered(_, _) => phrase.read(index, line, 0) is not none
    :labeled(_, size) => phrase.read(index, line, size) is not none
    else => false
  }
}

type Reader {
  stanzas: List<Stanza> = [],
  lines: List<Phrase> = [],  // of the stanza that's being read
  heading: Heading? = none,
  block: Label? = none,
  unsung: List<Size> = [],
}

spec fn Reader.has_line(self, line: Int) -> Bool {
  (any sung in @lines { sung.line == line }) or any stanza in @stanzas { stanza.has_line(line) }
}

spec fn Reader.is_before(self, end: Int) -> Bool {
  is_rising(@lines, end) and are_in_order(@stanzas, @lines.first()?.line else end)
}

spec fn Reader.counts_chords(self, sheet: Sheet) -> Bool {
  counts_chords(@lines, sheet) and every stanza in @stanzas { counts_chords(stanza.lines, sheet) }
}

fn Reader.end_stanza(edit self) {
  claim @lines.is_empty()
  claim every line: Size { @has_line(line) == (old self).has_line(line) }
  claim every end: Size {
    if (old self).is_before(end) { @is_before(end) }
  }

  if not @lines.is_empty() {
    label = if @heading.take() is some(heading) and heading.names_words() {
      some(heading.label)
    } else {
      @block
    }

    @stanzas.push(Stanza { label, lines: replace(edit @lines, []) })
  } else if @heading is some(heading) and not heading.outlasts_blank_line(@stanzas) {
    @heading = none
  }
}

fn Reader.begin(edit self, label: Label?) {
  @end_stanza()
  @heading = label.map(each => Heading { label: each })
}

// Takes account of a line, or the end of one, that has no words to sing.
fn Reader.play(edit self, unsung: [Piece], played: Played) {
  if not @lines.is_empty() or not pieces.has_kind(unsung, :chord) { return }
  if edit @heading is some(heading) { heading.play(played) }
}

fn Reader.add(edit self, sheet: Sheet, index: Size, from: Size) {
  proved require @is_before(index)
  claim @is_before(index + 1)
  claim if (old self).counts_chords(sheet) { @counts_chords(sheet) }
  claim every other: Size {
    @has_line(other)
      == ((old self).has_line(other)
        or other == index and phrase.read(index, sheet.lines[index], from) is not none)
  }

  line = sheet.lines[index]
  if phrase.read(index, line, from) is some(sung) {
    @lines.push(sung)
    return
  }

  @unsung.push(index)
  @play(line, if sheet.is_above_lyrics(index) { :lead_in } else { :passage })
}

// Says whether the first stanza is just this many bare, unlabeled lines, above a longer one.
pub fn opens_like_title(stanzas: [Stanza], size: Size) -> Bool {
  [first, second, ..] = stanzas else return false
  first.label is none and first.is_bare() and first.lines.size == size and second.lines.size > size
}

// This only finds a title of one line. titles.stet finds one of two.
pub fn of_sheet(sheet: Sheet) -> Layout {
  // Each line with lyrics is in a stanza, unless it's the title or in a tab, and no other line is.
  claim every index, line in sheet.lines {
    (result.title.has(index) or any stanza in result.stanzas { stanza.has_line(index) })
      == (has_lyrics(index, line, markup_of(line))
        and not tabs.is_in_tab(sheet.lines.map(each => markup_of(each)), index))
  }

  claim every index in 0..sheet.lines.size {
    result.unclosed_tabs.has(index)
      == tabs.is_unclosed(sheet.lines.map(line => markup_of(line)), index)
  }

  claim result.title.size <= 1
  claim are_in_order(result.stanzas, sheet.lines.size)
  claim every stanza in result.stanzas { counts_chords(stanza.lines, sheet) }

  markups = sheet.lines.map(line => markup_of(line))
  found = tabs.find(markups)
  var reader = Reader {}
  for index, markup in markups {
    invariant reader.is_before(index)
    invariant reader.counts_chords(sheet)
    invariant every done in 0..index {
      reader.has_line(done)
        == (has_lyrics(done, sheet.lines[done], markups[done]) and not found.is_inside[done])
    }

    if found.is_inside[index] {
      reader.play(sheet.lines[index], :lead_in)
      continue
    }

    match markup {
      :blank => reader.end_stanza()
      :remark | :opens_tab => {}
      :heading(label) => {
        reader.begin(label)
        line = sheet.lines[index]
        reader.play(line[labels.label_size(line, markup)..], :lead_in)
      }
      :cue => reader.begin(none)
      :opens(label) => {
        // A block that's never closed is only a heading.
        has_end = blocks.is_closed(markups, index)
        reader.begin(if has_end { none } else { label })
        reader.block = if has_end { label } else { none }
      }
      :closes | :closes_tab => {
        reader.begin(none)
        reader.block = none
      }
      :bracketed(label) => {
        reader.begin(label)
        reader.add(sheet, index, 0)
      }
      :labeled(label, size) => {
        reader.begin(label)
        reader.add(sheet, index, size)
      }
      :plain | :numbered(_, _) => reader.add(sheet, index, 0)
    }
  }

  reader.end_stanza()
  lookalikes = lookalikes.find(sheet, markups, found.is_inside, reader.stanzas)
  var title = List<Size>()
  if opens_like_title(reader.stanzas, 1) { title.push(reader.stanzas.remove(0).lines[0].line) }

  // This comes after the title is found, since "3 Blind Mice" may be one.
  hymnals.read_numbers(edit reader.stanzas, sheet, markups)
  Layout {
    stanzas: reader.stanzas,
    title,
    unclosed_tabs: found.unclosed,
    blocks: blocks.find_slips(markups),
    unsung: reader.unsung,
    lookalikes,
  }
}
