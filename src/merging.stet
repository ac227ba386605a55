// Adds a model's chords to a line, around any that the writer has placed. The guesswork elsewhere
// only says where it would like each chord, so it can't break the rules that are claimed here.
import ./pieces { Piece, chords_in, typed, written }

// Says whether `some_chords` is `all_chords` with any number left out.
pub spec fn is_part_of(some_chords: [Str], all_chords: [Str]) -> Bool {
  if some_chords.size == 0 { return true }
  if all_chords.size == 0 { return false }
  is_part_of(
    if some_chords[0] == all_chords[0] { some_chords[1..] } else { some_chords },
    all_chords[1..],
  )
}

pub fn fits(placed: [Str], wanted: [Str]) -> Bool {
  claim result == is_part_of(placed, wanted)

  var found = 0
  for at, chord in wanted {
    invariant is_part_of(placed, wanted) == is_part_of(placed[found..], wanted[at..])

    if found < placed.size and placed[found] == chord { found += 1 }
  }

  found == placed.size
}

spec fn has_ending(line: [Piece]) -> Bool { line.size > 0 and line[line.size - 1].kind == :ending }

// Puts each wanted chord at its column, or as near as the order and the line's own chords allow.
// Returns none if the line has chords that aren't among those wanted, or are in another order.
pub fn merge(line: [Piece], wanted: [Str], columns: [Size]) -> List<Piece>? {
  from line, wanted
  require columns.size == wanted.size

  claim (result is not none) == is_part_of(chords_in(line), wanted)
  claim if result is some(merged) { chords_in(merged) == wanted }
  claim if result is some(merged) { written(merged) == written(line) }
  claim if result is some(merged) { typed(merged) == typed(line) }

  // No chord spills onto the next line.
  claim if result is some(merged) and has_ending(line) { merged.last() == line.last() }

  placed = pieces.chords(line)
  if not fits(placed, wanted) { return none }

  var merged = List<Piece>(), done = 0, column = 0, next_wanted = 0, next_placed = 0
  while done < line.size or next_wanted < wanted.size {
    invariant 0 <= next_placed <= placed.size and placed[next_placed..] == chords_in(line[done..])

    // The writer's remaining chords still fit, so a chord is always wanted when one is reached.
    invariant is_part_of(placed[next_placed..], wanted[next_wanted..])
    invariant chords_in(merged) == wanted[..next_wanted]
    invariant written(merged) == written(line[..done])
    invariant typed(merged) == typed(line[..done])
    invariant if done == line.size and has_ending(line) {
      next_wanted == wanted.size and merged.last() == line.last()
    }

    is_at_chord = done < line.size and line[done].is_chord()
    is_at_end = done == line.size or done == line.size - 1 and line[done].kind == :ending
    is_due = next_wanted < wanted.size
      and (is_at_end or line[done].kind == :character and columns[next_wanted] <= column)
    if is_at_chord and line[done].name() == wanted[next_wanted] {
      merged.push(line[done])
      done += 1
      next_wanted += 1
      next_placed += 1
    } else if is_at_chord or is_due and fits(placed[next_placed..], wanted[next_wanted + 1..]) {
      merged.push(Piece { kind: :added, text: wanted[next_wanted] })
      next_wanted += 1
    } else {
      if line[done].kind == :character { column += 1 }
      merged.push(line[done])
      done += 1
    }
  }

  merged
}
