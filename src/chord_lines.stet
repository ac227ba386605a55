// Reads the lines that have chords and no words, and gives their chords to the lyrics under them.
import ./columns
import ./labels { Markup }
import ./phrase
import ./pieces { Piece, chords_in, spelled, text_of, typed }
import ./plain_chords
import ./syllables
import ./tabs

fn is_gap(piece: Piece) -> Bool {
  piece.is_space() or piece.text == "|" or piece.kind == :ending or piece.is_byte_order_mark()
}

fn is_count(word: [Piece]) -> Bool {
  text = text_of(word).lower_ascii().replace("×", "x")
  syllables.is_repeat_count(text.trim_chars(ascii_set("()[]")))
}

// A word that touches a bracketed chord is sung, even the A of "[G]A".
fn is_chords(word: [Piece]) -> Bool {
  word.all(piece => piece.is_chord()) or plain_chords.is_plain_chord(text_of(word))
}

fn is_chord_line(line: [Piece]) -> Bool {
  words = line.split_where(is_gap).filter(word => not word.is_empty())
  words.all(word => is_chords(word) or is_count(word)) and words.any(is_chords)
}

// Cuts any line into pieces. If it's a chord line, or is one after its label, then its chords need
// no brackets.
pub fn cut(text: Str) -> List<Piece> {
  claim spelled(result) == text.bytes
  claim typed(result) == result

  line = pieces.cut(text)
  markup = labels.markup_of(line)
  size = labels.label_size(line, markup)

  // A heading's only chords are numerals in brackets, so it's already cut.
  if markup is :heading(_) or not is_chord_line(line[size..]) { return line }
  start = line[..size].sum(piece => piece.text.size)
  pieces.cut(text[..start]) + pieces.cut(text[start..], is_chord_line: true)
}

// Says whether all of a chord line's chords are in brackets.
pub fn is_bracketed(line: [Piece]) -> Bool {
  line.all(piece => not piece.is_chord() or piece.text.starts_with("["))
}

// A line with a label, a bar sign or a count is played on its own.
pub fn has_only_chords(line: [Piece]) -> Bool {
  line.all(piece => piece.is_chord() or is_gap(piece) and piece.text != "|")
    and line.any(piece => piece.is_chord())
}

fn is_sung(index: Size, line: [Piece], markup: Markup) -> Bool {
  match markup {
    :plain | :bracketed(_) | :numbered(_, _) => phrase.read(index, line) is not none
    :labeled(_, size) => phrase.read(index, line, size) is not none
    else => false
  }
}

fn may_belong(lines: [List<Piece>], index: Size) -> Bool {
  has_only_chords(lines[index])
    and lines.get(index + 1) is some(under)
    and under.all(piece => not piece.is_chord())
}

// Says of each line whether it's a chord line that belongs to the lyrics under it.
fn find_attached(lines: [List<Piece>]) -> List<Bool> {
  claim result.size == lines.size
  claim every index in 0..lines.size { not result[index] or may_belong(lines, index) }

  // Most sheets with their chords among the words need no more work than this.
  possible = List.filled_by(lines.size, index => may_belong(lines, index))
  if not possible.has(true) { return possible }

  markups = lines.map(line => labels.markup_of(line))
  is_in_tab = tabs.find(markups).is_inside
  var has_chords_in_words = false
  for index, line in lines {
    if pieces.has_kind(line, :chord)
        and not is_in_tab[index]
        and is_sung(index, line, markups[index]) {
      has_chords_in_words = true
      break
    }
  }

  List.filled_by(
    lines.size,
    index => possible[index]
      and not (has_chords_in_words and is_bracketed(lines[index]))
      and not is_in_tab[index + 1]
      and is_sung(index + 1, lines[index + 1], markups[index + 1]),
  )
}

// Puts each chord before the character under its start, or else at the end of the line.
fn fold(chord_line: [Piece], words: [Piece]) -> List<Piece> {
  from chord_line, words
  claim typed(result) == typed(words)
  claim if words.all(piece => not piece.is_chord()) { chords_in(result) == chords_in(chord_line) }
  claim every piece in result { piece.kind == :above or words.has(piece) }

  names = pieces.chords(chord_line)
  starts = columns.of_chords(chord_line)
  var folded = List<Piece>(), next = 0, column = 0
  for piece in words {
    end = columns.after(column, piece.text)

    // An aside can't be split, so a chord that starts inside it waits for the next piece.
    reach = if piece.kind == :aside { column + 1 } else { end }
    while next < names.size and (piece.kind == :ending or starts[next] < reach) {
      folded.push(Piece { kind: :above, text: names[next] })
      next += 1
    }

    folded.push(piece)
    column = end
  }

  for name in names[next..] { folded.push(Piece { kind: :above, text: name }) }
  folded
}

// Gives each line of lyrics the chords of the chord line that belongs to it, which stays as it is.
pub fn attach(edit lines: List<List<Piece>>) {
  claim lines.map(line => typed(line)) == (old lines).map(line => typed(line))
  claim every under in 1..lines.size {
    lines[under] == (old lines)[under]
      or chords_in(lines[under]) == chords_in((old lines)[under - 1])
  }

  // A line that takes chords from above has no others.
  claim every index, line in lines {
    line == (old lines)[index] or every piece in line { piece.kind is not :chord | :added }
  }

  attached = find_attached(lines)
  for index, is_attached in attached {
    invariant lines.size == (old lines).size and every line in 0..lines.size {
      if 0 < line <= index and attached[line - 1] {
        chords_in(lines[line]) == chords_in((old lines)[line - 1])
          and every piece in lines[line] { piece.kind is not :chord | :added }
      } else {
        lines[line] == (old lines)[line]
      }
    }

    if is_attached { lines[index + 1] = fold(lines[index], lines[index + 1]) }
  }
}
