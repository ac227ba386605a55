// A song sheet, to which chords can be added, and which can't be changed in any other way.
import ./chord_lines
import ./merging { is_part_of }
import ./pieces { Piece, chords_in, has_kind, spelled, typed, written }

pub type Sheet {
  pub readonly source: Str,
  pub readonly lines: List<List<Piece>>,
  pub readonly models: List<Size?>,  // for each line, the one that it took chords from
}
  // Without the added chords, it's the text that was read, byte for byte.
  claim @lines.flat_map(line => spelled(typed(line))) == @source.bytes

  // The writer's chords for a line are all among its words, or all above them.
  claim every line in @lines { not (has_kind(line, :chord) and has_kind(line, :above)) }

  // Only a line that took chords from another has added ones.
  claim @models.size == @lines.size
    and every index, line in @lines { @models[index] is not none or not has_kind(line, :added) }

// Each line keeps its ending.
pub fn Sheet.new(source: Str) -> Sheet {
  claim result.source == source

  var lines = List<List<Piece>>(), done = 0
  while done < source.size {
    invariant every line in lines {
      every piece in line { piece.kind is not :above | :added }
    }

    end = done + pieces.line_size(source[done..])
    lines.push(chord_lines.cut(source[done..end]))
    done = end
  }

  chord_lines.attach(edit lines)
  Sheet { source, models: List<Size?>.filled(lines.size, none), lines }
}

// Says whether this is a chord line that belongs to the lyrics under it.
pub fn Sheet.is_above_lyrics(self, line: Size) -> Bool {
  @lines.get(line + 1) is some(under) and has_kind(under, :above)
}

// Gives line `target` the chords of line `model`, as near to `columns` as it can. Returns false if
// the target's own chords don't fit them.
pub fn Sheet.copy_chords(edit self, model: Size, target: Size, columns: [Size]) -> Bool {
  require model < @lines.size, target < @lines.size

  claim result == is_part_of(chords_in((old @lines)[target]), chords_in((old @lines)[model]))
  claim @source == old @source and @lines.size == (old @lines).size
  claim if result {
    chords_in(@lines[target]) == chords_in((old @lines)[model])
  } else {
    @lines == old @lines
  }

  claim written(@lines[target]) == written((old @lines)[target])
  claim every other in 0..@lines.size { other == target or @lines[other] == (old @lines)[other] }

  merged = merging.merge(@lines[target], pieces.chords(@lines[model]), columns) else return false
  @lines[target] = merged
  @models[target] = model
  true
}
