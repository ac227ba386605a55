// What it costs to sing one line to another's rhythm.
import ./alignment { Step }
import ./stress { Stress }

// No tune has room for more extra syllables than this before its first beat.
pub const longest_pickup = 3

// The cost of singing one syllable in the other's place.
pub table clash(model: Stress, target: Stress) -> Int {
  :swallowed or :weak | :swallowed or :weak => 0
  :swallowed or :weak | :light              => 1
  :swallowed or :weak | :strong             => 4
  :swallowed or :weak | :marked             => 12
  :light              | :swallowed or :weak => 1
  :light              | :light              => 0
  :light              | :strong             => 1
  :light              | :marked             => 4
  :strong             | :swallowed or :weak => 4
  :strong             | :light              => 1
  :marked             | :swallowed or :weak => 12
  :marked             | :light              => 4
  :strong or :marked  | :strong or :marked  => 0
}

type Position = opening | inside | closing

// The cost of a syllable that the other line has no place for.
table spare(stress: Stress, position: Position) -> Int {
  :swallowed      | _        => 1
  :weak or :light | :opening => 2
  :weak           | :closing => 3
  :weak           | :inside  => 4
  :light          | _        => 5
  :strong         | :opening => 5
  :strong         | _        => 8
  :marked         | _        => 16
}

fn position(index: Size, other_done: Size, other_size: Size) -> Position {
  if other_done == 0 and index < longest_pickup { return :opening }
  if other_done == other_size { :closing } else { :inside }
}

pub fn cost(model: [Stress], target: [Stress], step: Step) -> Int {
  match step {
    :pair(i, j) => clash(model[i], target[j])
    :skip_model(i, j) => spare(model[i], position(i, j, target.size))
    :skip_target(i, j) => spare(target[j], position(j, i, model.size))
  }
}
