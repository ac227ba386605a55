// A song sheet, which always spells out the text that it was read from.
import ./pieces { Piece, spelled }

pub type Sheet { pub readonly source: Str, pub readonly lines: List<List<Piece>> }
  claim @lines.flat_map(line => spelled(line)) == @source.bytes

// Each line keeps its ending.
pub fn Sheet.new(source: Str) -> Sheet {
  claim result.source == source

  var lines = List<List<Piece>>(), done = 0
  while done < source.size {
    invariant 0 <= done <= source.size
    invariant lines.flat_map(line => spelled(line)) == source.bytes[..done]

    end = if source[done..].find('\n') is some(size) { done + size + 1 } else { source.size }
    lines.push(pieces.cut(source[done..end]))
    done = end
  }

  Sheet { source, lines }
}

pub fn Sheet.text(self) -> Text {
  claim result.bytes == @lines.flat_map(line => spelled(line))

  var text = ""
  for line in @lines {
    for piece in line { text.add(piece.text) }
  }

  text
}

test "any text is written back as it was read" (source: Text) {
  expect Sheet(source).text() == source
}
