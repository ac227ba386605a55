// Groups the sung lines of a sheet into stanzas.
import ./labels { Label, Markup }
import ./phrase { Phrase }
import ./pieces { Piece }
import ./sheet { Sheet }
import ./tabs

pub type Lines = List<Phrase> where it.size > 0

pub data Stanza { label: Label?, lines: Lines }

pub fn Stanza.chord_count(self) -> Int { @lines.sum(line => line.chords.size) }

// A sheet's stanzas, and the places where it may have lyrics that are in none of them.
pub data Layout { stanzas: List<Stanza>, title: Size?, unclosed_tabs: List<Size> }

type Reader {
  stanzas: List<Stanza> = [],
  lines: List<Phrase> = [],  // of the stanza that's being read
  heading: Label? = none,
  block: Label? = none,
}

// A heading may be set off from its lyrics by a blank line. But one that stands alone can also mean
// "sing the chorus again" or "play a solo", and then it doesn't name what follows.
fn Reader.is_awaiting_lyrics(self, heading: Label) -> Bool {
  match heading.role {
    :verse => not @stanzas.any(stanza => stanza.label == heading)
    :chorus | :pre_chorus | :bridge =>
      not @stanzas.any(stanza => stanza.label?.role == heading.role)
    :intro | :outro | :tag | :interlude => false
  }
}

fn Reader.end_stanza(edit self) {
  if not @lines.is_empty() {
    @stanzas.push(Stanza { label: @heading.take() else @block, lines: replace(edit @lines, []) })
  } else if @heading is some(heading) and not @is_awaiting_lyrics(heading) {
    @heading = none
  }
}

fn Reader.begin(edit self, heading: Label?) {
  @end_stanza()
  @heading = heading
}

fn Reader.add(edit self, index: Size, line: [Piece], from: Size) {
  if phrase.read(index, line, from) is some(sung) {
    @lines.push(sung)
  } else if @lines.is_empty()
      and line.any(piece => piece.is_chord())
      and @heading?.role is some(:intro | :interlude) {
    @heading = none  // These chords were all that it named.
  }
}

fn starts_with_title(stanzas: [Stanza]) -> Bool {
  [first, second, ..] = stanzas else return false
  first.label is none
    and first.chord_count() == 0
    and first.lines.size == 1
    and second.lines.size > 1
}

fn markup_of(line: [Piece]) -> Markup {
  labels.classify(line.filter(piece => piece.kind != :ending).map(piece => piece.text).join(""))
}

pub fn of_sheet(sheet: Sheet) -> Layout {
  markups = sheet.lines.map(line => markup_of(line))
  found = tabs.find(markups)
  var reader = Reader {}
  for index, line in sheet.lines {
    if found.is_inside[index] { continue }
    match markups[index] {
      :blank => reader.end_stanza()
      :remark | :opens_tab => {}
      :heading(label) => reader.begin(label)
      :opens(label) => {
        reader.begin(none)
        reader.block = label
      }
      :closes | :closes_tab => {
        reader.begin(none)
        reader.block = none
      }
      :labeled(label, size) => {
        reader.begin(label)
        reader.add(index, line, size)
      }
      :plain => reader.add(index, line, 0)
    }
  }

  reader.end_stanza()
  var title: Size? = none
  if starts_with_title(reader.stanzas) { title = reader.stanzas.remove(0).lines[0].line }
  Layout { stanzas: reader.stanzas, title, unclosed_tabs: found.unclosed }
}
