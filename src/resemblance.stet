// Decides whether a stanza is sung to the same tune as a marked section.
import ./alignment
import ./labels { Role }
import ./meter
import ./phrase { Phrase }
import ./stanzas { Stanza }

// A distance is the cost of an alignment for each hundred syllables. The verses of one song in
// test/songs are typically 35 apart, and at most 69.
const greatest_distance = 70
const greatest_distance_with_same_label = 110

// A stanza that shares this percentage of its words is a repeat, whatever its rhythm or label.
const repeat_share = 70

pub data Likeness {
  model_lines: List<Size?>,  // the model's line for each of the stanza's
  score: Int,                // the lower, the more alike
}

fn rhythm_cost(model: Phrase, target: Phrase) -> Int {
  alignment.best(
    model.syllables.size,
    target.syllables.size,
    step => meter.cost(model.syllables, target.syllables, step),
  ).cost
}

fn shared_syllables(model: Phrase, target: Phrase) -> Int {
  target.syllables.count(theirs => model.syllables.any(ours => ours.word == theirs.word))
}

type Kinship =
  | same_label
  | possible
  | unlikely  // new words are more likely to be a verse
  | different_label

fn kinship(model: Role?, target: Role?) -> Kinship {
  match (model, target) {
    (some(ours), some(theirs)) => if ours == theirs { :same_label } else { :different_label }
    (none, none | some(:verse)) | (some(:verse), none) => :possible
    (some(_), none) => :unlikely
    (none, some(_)) => :different_label
  }
}

table penalty(kinship: Kinship) -> Int {
  :same_label                   => 0
  :possible                     => 20
  :unlikely or :different_label => 35
}

fn resembles(kinship: Kinship, distance: Int, share: Int) -> Bool {
  share >= repeat_share or match kinship {
    :same_label => distance <= greatest_distance_with_same_label
    :possible | :unlikely => distance <= greatest_distance
    :different_label => false
  }
}

// Returns none if the stanza doesn't resemble the model.
pub fn compare(model: Stanza, target: Stanza) -> Likeness? {
  if model.lines.size != target.lines.size { return none }
  model_lines = List<Size?>.filled_by(target.lines.size, at => some(at))

  var cost = 0, compared = 0, shared = 0
  for at, line in target.lines {
    paired = model.lines[model_lines[at] else continue]
    cost += rhythm_cost(paired, line)
    compared += paired.syllables.size + line.syllables.size
    shared += shared_syllables(paired, line)
  }

  distance = 100 * cost / compared
  share = 100 * shared / target.lines.sum(line => line.syllables.size)
  kin = kinship(model.label?.role, target.label?.role)
  if not resembles(kin, distance, share) { return none }
  Likeness { model_lines, score: distance + penalty(kin) - share }
}
