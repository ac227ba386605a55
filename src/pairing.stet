// Decides which of a model's lines each line of a stanza is sung to.
import ./alignment
import ./meter
import ./phrase { Phrase }

// A stanza most often lacks its last lines, and least often some in the middle.
const gap_at_start_cost = 4
const gap_inside_cost = 8

// This outweighs any rhythm, so that only the longer stanza has lines left over.
const gap_cost = 1 << 32

// This outweighs any rhythm too, so that a line that's sung again is the first to be left over.
const echo_cost = 1 << 24

pub fn rhythm_cost(model: Phrase, target: Phrase) -> Int {
  (ours, theirs) = (model.rhythm[..], target.rhythm[..])
  alignment.best(ours.size, theirs.size, step => meter.cost(ours, theirs, step)).cost
}

pub fn shared_syllables(model: Phrase, target: Phrase) -> Int {
  target.syllables.count(theirs => model.syllables.any(ours => ours.word == theirs.word))
}

fn has_same_words(a: Phrase, b: Phrase) -> Bool {
  a.syllables.map(syllable => syllable.word) == b.syllables.map(syllable => syllable.word)
}

// Says whether the line repeats the one before it.
fn is_echo(lines: [Phrase], at: Size) -> Bool {
  at > 0 and has_same_words(lines[at - 1], lines[at])
}

fn size_without_echoes(lines: [Phrase]) -> Size {
  var size = 0
  for at in 0..lines.size {
    if not is_echo(lines, at) { size += 1 }
  }

  size
}

// Says whether the stanza is long enough to go through the model's tune a whole number of times.
pub fn is_multiple(model_size: Size, target_size: Size) -> Bool {
  model_size == target_size or model_size >= 2 and target_size % model_size == 0
}

fn skip_cost(other_done: Size, other_size: Size) -> Int {
  gap_cost
    + if other_done == other_size {
      0
    } else if other_done == 0 {
      gap_at_start_cost
    } else {
      gap_inside_cost
    }
}

fn with_gaps(model: [Phrase], target: [Phrase]) -> List<Size?> {
  alignment.best(target.size, model.size, step => match step {
    :pair(t, m) => {
      is_extra = target.size > model.size and is_echo(target, t) and not is_echo(model, m)
      rhythm_cost(model[m], target[t])
        - 2 * shared_syllables(model[m], target[t])
        + if is_extra { echo_cost } else { 0 }
    }
    :skip_model(_, m) => skip_cost(m, model.size)
    :skip_target(t, _) => skip_cost(t, target.size)
  }).partners
}

// Says whether two stanzas of one length are paired line for line.
pub spec fn keeps_step(partners: [Size?], model_size: Int, target_size: Int) -> Bool {
  if model_size == target_size {
    partners.size == target_size and every at in 0..target_size { partners[at] == at }
  } else {
    true
  }
}

// Returns the model's line for each of the target's, or none for a line that's left over.
pub fn model_lines(model: [Phrase], target: [Phrase]) -> List<Size?> {
  claim keeps_step(result, model.size, target.size)

  // A stanza that's only longer for its echoes goes through the tune once. That can't be told if
  // the model is all one line.
  is_padded = target.size > model.size
    and 1 < size_without_echoes(model)
    and size_without_echoes(model) == size_without_echoes(target)
  var found = if is_multiple(model.size, target.size) and not is_padded {
    List<Size?>.filled_by(target.size, at => at % model.size)
  } else {
    with_gaps(model, target)
  }

  // A line beyond the model's length that repeats another is sung as that one was.
  for at, line in target {
    if found[at] is some(paired) and (at < model.size or has_same_words(model[paired], line)) {
      continue
    }

    if model.find_last_where(other => has_same_words(other, line)) is some(repeated) {
      found[at] = repeated
    } else if found[at] is none and is_echo(target, at) {
      found[at] = found[at - 1]
    }
  }

  found
}
