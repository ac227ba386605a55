// Finds the lines that were taken for markup, but may be lyrics.
import ./chord_lines
import ./labels { Markup }
import ./pieces { text_of }
import ./sheet { Sheet }
import ./spaces
import ./stanzas { Stanza }

// How a line was taken, if it may be a lyric after all.
pub table Reading | description: Str {
  comment         | "a comment"
  heading         | "a heading"
  cue             | "a cue to repeat a section"
}

// Words can't settle whether "#1 in my heart" is sung, or "One last chorus" under another lyric
// or a chord line.
fn doubtful_reading(line: Str, markup: Markup, expects_lyrics: Bool) -> Reading? {
  reading: Reading = match markup {
    :remark => :comment
    :heading(_) => :heading
    :cue => :cue
    else => return none
  }

  spaced = spaces.plain(line)
  text = spaced.trim_prefix("\u{feff}").trim()
  is_numbered = text.starts_with("#") and text.get(1) is some('0'..='9')
  is_plain_words = text.has(' ') and text.bytes.all(byte => byte.is_letter() or byte == ' ')
  if is_numbered or is_plain_words and expects_lyrics { reading } else { none }
}

pub fn find(
  sheet: Sheet,
  markups: [Markup],
  is_in_tab: [Bool],
  all: [Stanza],
) -> List<(Size, Reading)> {
  var expects_lyrics = List.filled(markups.size + 1, false)
  for stanza in all {
    for sung in stanza.lines { expects_lyrics[sung.line + 1] = true }
  }

  for index, line in sheet.lines {
    if chord_lines.has_only_chords(line) and not chord_lines.is_bracketed(line) {
      expects_lyrics[index + 1] = true
    }
  }

  var found = List<(Size, Reading)>()
  for index, line in sheet.lines {
    if is_in_tab[index] { continue }
    reading = doubtful_reading(text_of(line), markups[index], expects_lyrics[index]) else continue
    found.push((index, reading))
  }

  found
}
