// Decides whether a stanza is sung to the same tune as a marked section.
import ./labels { Role }
import ./pairing
import ./stanzas { Stanza }

// A distance is the cost of an alignment for each hundred syllables. The verses of one song in
// test/songs are typically 35 apart, and at most 69.
const greatest_distance = 70
const greatest_distance_with_same_label = 160

// Beyond this, the verses of different songs are as alike as those of one.
const doubtful_distance = 50

// Scores that differ by no more than this are too close to call.
pub const close_scores = 10

// This is added if the two have different numbers of lines.
const other_length_distance = 15

// A stanza that shares this percentage of its words is a repeat, whatever its rhythm or label.
const repeat_share = 70

pub data Likeness {
  model_lines: List<Size?>,  // the model's line for each of the stanza's
  score: Int,                // the lower, the more alike
  is_loose: Bool,
  is_repeat: Bool,    // the stanza repeats the model's words
  lacks_label: Bool,  // the stanza has a kind of label that the model hasn't
}

// The lower, the better the model. The writer's label counts for more than any score.
pub fn Likeness.rank(self) -> (Bool, Int) { (@lacks_label, @score) }

type Kinship =
  | same_label
  | possible
  | unlikely  // new words are more likely to be a verse
  | different_label

fn kinship(model: Role?, target: Role?) -> Kinship {
  match (model, target) {
    (some(ours), some(theirs)) => if ours == theirs { :same_label } else { :different_label }
    (none, none | some(:verse)) | (some(:verse), none) => :possible
    (some(_), none) => :unlikely
    (none, some(_)) => :different_label
  }
}

table penalty(kinship: Kinship) -> Int {
  :same_label                   => 0
  :possible                     => 20
  :unlikely or :different_label => 35
}

// With neither a label nor repeated words to go by, a few lines of any stanza would match.
fn is_similar_length(model_size: Size, target_size: Size) -> Bool {
  pairing.is_multiple(model_size, target_size)
    or (model_size - target_size).abs() == 1 and min(model_size, target_size) >= 3
}

// Returns none if the stanza doesn't resemble the model.
pub fn compare(model: Stanza, target: Stanza) -> Likeness? {
  claim if result is some(found) {
    pairing.keeps_step(found.model_lines, model.lines.size, target.lines.size)
  }

  claim if result is some(found) {
    found.lacks_label == (target.label is not none and not target.shares_label(model))
  }

  model_lines = pairing.model_lines(model.lines, target.lines)
  var cost = 0, compared = 0, shared = 0, shareable = 0, has_same_counts = true
  for at, line in target.lines {
    if model_lines[at] is some(index) {
      paired = model.lines[index]
      cost += pairing.rhythm_cost(paired, line)
      compared += paired.syllables.size + line.syllables.size
      if paired.syllables.size != line.syllables.size { has_same_counts = false }
      shared += pairing.shared_syllables(paired, line)
      shareable += max(paired.syllables.size, line.syllables.size)
    } else {
      shareable += line.syllables.size
    }
  }

  distance = 100 * cost / compared
    + if model.lines.size == target.lines.size { 0 } else { other_length_distance }
  share = 100 * shared / shareable
  kin = kinship(model.label?.role, target.label?.role)

  // Lines with the same numbers of syllables fit the tune even if their stresses seem not to.
  has_same_meter = has_same_counts or distance <= greatest_distance
  is_repeat = share >= repeat_share
  resembles = is_repeat or match kin {
    :same_label => has_same_meter or distance <= greatest_distance_with_same_label
    :possible | :unlikely =>
      has_same_meter and is_similar_length(model.lines.size, target.lines.size)
    :different_label => false
  }

  if not resembles { return none }
  is_loose = not is_repeat
    and distance > if kin == :same_label { greatest_distance } else { doubtful_distance }
  lacks_label = target.label is not none and kin != :same_label
  score = distance + penalty(kin) - share
  Likeness { model_lines, score, is_loose, is_repeat, lacks_label }
}
