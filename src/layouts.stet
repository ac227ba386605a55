// Reads a sheet's stanzas and its title, and finds the lines where it may have been misread.
import ./blocks
import ./choices
import ./hymnals
import ./labels { markup_of }
import ./lookalikes { Reading }
import ./resemblance
import ./sheet { Sheet }
import ./stanzas { Stanza }
import ./tabs
import ./titles

pub data Layout {
  title: Stanza?,
  stanzas: List<Stanza>,
  unclosed_tabs: List<Size>,
  blocks: blocks.Slips,
  unsung: List<Size>,  // these could have had lyrics, but have only chords, asides or the like
  lookalikes: List<(Size, Reading)>,  // these were taken for markup, but may be lyrics
}

pub fn Layout.title_lines(self) -> List<Size> {
  if @title is some(title) { title.lines.map(sung => sung.line) } else { [] }
}

// Returns the lines that are in a stanza.
pub fn Layout.sung_lines(self) -> List<Size> {
  claim every line: Size {
    result.has(line) == any stanza in @stanzas { stanza.has_line(line) }
  }

  @stanzas.flat_map(stanza => stanza.lines.map(sung => sung.line))
}

pub fn of_sheet(sheet: Sheet) -> Layout {
  // Each line with lyrics is in a stanza, unless it's the title or in a tab, and no other line is.
  claim every index, line in sheet.lines {
    (result.title_lines().has(index) or any stanza in result.stanzas { stanza.has_line(index) })
      == (stanzas.has_lyrics(index, line, markup_of(line))
        and not tabs.is_in_tab(sheet.lines.map(each => markup_of(each)), index))
  }

  // The title has no chords and no label. If it has two lines, it couldn't have been given chords.
  claim if result.title is some(title) {
    title.is_bare()
      and stanzas.counts_chords(title.lines, sheet)
      and title.label is none
      and title.lines.size <= 2
  }

  claim if result.title is some(title) and title.lines.size == 2 {
    every at, choice in choices.make(result.stanzas) {
      if choice is :own(_) { resemblance.compare(result.stanzas[at], title) is none }
    }
  }

  claim every index in 0..sheet.lines.size {
    result.unclosed_tabs.has(index)
      == tabs.is_unclosed(sheet.lines.map(line => markup_of(line)), index)
  }

  claim stanzas.are_in_order(result.stanzas, sheet.lines.size)
  claim every stanza in result.stanzas { stanzas.counts_chords(stanza.lines, sheet) }

  markups = sheet.lines.map(line => markup_of(line))
  found_tabs = tabs.find(markups)
  (grouped, unsung) = stanzas.group(sheet, markups, found_tabs.is_inside)
  doubtful = lookalikes.find(sheet, markups, found_tabs.is_inside, grouped)

  // "3 Blind Mice" is a title if it's alone, and verse 3 if it has a second line.
  var all = grouped, title: Stanza? = none
  if titles.has_one_line_title(all) { title = all.remove(0) }
  hymnals.read_numbers(edit all, sheet, markups)
  if title is none and titles.has_two_line_title(all) { title = all.remove(0) }

  Layout {
    title,
    stanzas: all,
    unclosed_tabs: found_tabs.unclosed,
    blocks: blocks.find_slips(markups),
    unsung,
    lookalikes: doubtful,
  }
}
