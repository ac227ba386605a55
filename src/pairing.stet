// Decides which of a model's lines each line of a stanza is sung to.
import ./alignment
import ./meter
import ./phrase { Phrase }

// A stanza most often lacks its last lines, and least often some in the middle.
const gap_at_start_cost = 4
const gap_inside_cost = 8

// This outweighs any rhythm, so that only the longer stanza has lines left over.
const gap_cost = 1 << 32

pub fn rhythm_cost(model: Phrase, target: Phrase) -> Int {
  (ours, theirs) = (model.rhythm[..], target.rhythm[..])
  alignment.best(ours.size, theirs.size, step => meter.cost(ours, theirs, step)).cost
}

pub fn shared_syllables(model: Phrase, target: Phrase) -> Int {
  target.syllables.count(theirs => model.syllables.any(ours => ours.word == theirs.word))
}

fn has_same_words(a: Phrase, b: Phrase) -> Bool {
  a.syllables.map(syllable => syllable.word) == b.syllables.map(syllable => syllable.word)
}

// Says whether the stanza is long enough to go through the model's tune a whole number of times.
pub fn is_multiple(model_size: Size, target_size: Size) -> Bool {
  model_size == target_size or model_size >= 2 and target_size % model_size == 0
}

fn skip_cost(other_done: Size, other_size: Size) -> Int {
  gap_cost
    + if other_done == other_size {
      0
    } else if other_done == 0 {
      gap_at_start_cost
    } else {
      gap_inside_cost
    }
}

fn with_gaps(model: [Phrase], target: [Phrase]) -> List<Size?> {
  alignment.best(target.size, model.size, step => match step {
    :pair(t, m) => rhythm_cost(model[m], target[t]) - 2 * shared_syllables(model[m], target[t])
    :skip_model(_, m) => skip_cost(m, model.size)
    :skip_target(t, _) => skip_cost(t, target.size)
  }).partners
}

// Says whether two stanzas of one length are paired line for line.
pub spec fn keeps_step(partners: [Size?], model_size: Int, target_size: Int) -> Bool {
  if model_size == target_size {
    partners.size == target_size and every at in 0..target_size { partners[at] == at }
  } else {
    true
  }
}

// Returns the model's line for each of the target's, or none for a line that's left over.
pub fn model_lines(model: [Phrase], target: [Phrase]) -> List<Size?> {
  claim keeps_step(result, model.size, target.size)

  var found = if is_multiple(model.size, target.size) {
    List<Size?>.filled_by(target.size, at => at % model.size)
  } else {
    with_gaps(model, target)
  }

  // A line beyond the model's length that repeats another is sung as that one was.
  for at, line in target {
    if found[at] is some(paired) and (at < model.size or has_same_words(model[paired], line)) {
      continue
    }

    if model.find_last_where(other => has_same_words(other, line)) is some(repeated) {
      found[at] = repeated
    } else if found[at] is none and at > 0 and has_same_words(target[at - 1], line) {
      found[at] = found[at - 1]
    }
  }

  found
}
