// Chooses where a model line's chords go on another line.
import ./alignment { Rival, Step }
import ./meter
import ./phrase { Chord, Phrase }
import ./stress { Stress }

// Small words such as "I" turn up anywhere, so finding one in both lines means less.
const same_word_bonus = 3
const same_small_word_bonus = 1
const lost_chord_cost = 4
const chord_on_pickup_cost = 4

// This outweighs any rhythm, so that the rest of the line is fitted around the writer's chords.
const fixed_chord_bonus = 1000

// A choice is a toss-up if another costs no more than this much extra.
const toss_up_margin = 2

// A reason to listen to a line. Syllables are quoted for the reader.
pub type Doubt =
  | no_syllable(chord: Text)
  | unstressed(chord: Text, syllable: Text)
  | toss_up(chord: Text, syllable: Text, other: Text)
  | other_length(syllables: Size, model_syllables: Size)

pub data Placement {
  columns: List<Size>,  // of the target, for each of the model's chords
  doubts: List<Doubt>,
}

// Returns the added chords that didn't get their columns, given the line before and after.
pub fn Placement.displaced(self, before: Phrase, after: Phrase) -> List<Text> {
  var found = List<Text>()
  for at, chord in after.chords {
    if before.chords.any(own => own.text == chord.text and own.column == chord.column) { continue }

    // Every column past the last word means the same.
    end = after.lyrics.size
    if min(chord.column, end) != min(@columns[at], end) { found.push(chord.text) }
  }

  found
}

// The further cost of moving a chord from one syllable to another. A chord that the model has on a
// weak syllable is off the beat, so it's content anywhere.
table chord_cost(model: Stress, target: Stress) -> Int {
  :swallowed or :weak | _                   => 0
  _                   | :swallowed or :weak => 3
  _                   | :light              => 1
  _                   | :strong             => 0
  _                   | :marked             => -6
}

// A line, with the chords that belong to each of its syllables.
data Side { phrase: read Phrase, stresses: List<Stress>, chords: List<List<Chord>> }

fn Side.new(phrase: Phrase) -> Side {
  var chords = List.filled(phrase.syllables.size, List<Chord>())
  for chord in phrase.chords { chords[chord.syllable].push(chord) }
  var side = Side { phrase, stresses: [], chords }
  for at in 0..chords.size { side.stresses.push(side.stress_as_played(at)) }
  side
}

// Chords show where the beats are, which spelling can't. A chord lifts its syllable, unless that's
// a pickup, and in "as [G]I walked [D]out" the word between two of them is off the beat.
fn Side.stress_as_played(self, at: Size) -> Stress {
  spoken = @phrase.syllables[at].stress
  if @has_chord_on(at) {
    return match spoken {
      :swallowed | :weak => if at == 0 { spoken } else { :light }
      :light => :strong
      :strong | :marked => spoken
    }
  }

  follows_beat = at > 0 and @has_chord_on(at - 1) and @phrase.syllables[at - 1].stress != :weak
  precedes_beat = at + 1 < @chords.size and @has_chord_on(at + 1)
  if spoken == :strong and (follows_beat or precedes_beat) { :light } else { spoken }
}

fn Side.has_chord_on(self, syllable: Size) -> Bool {
  @chords[syllable].any(chord => chord.timing == :on)
}

fn Side.is_pickup(self, syllable: Size) -> Bool { @stresses[syllable] is not :strong | :marked }

fn is_played_alike(a: Chord, b: Chord) -> Bool { a.text == b.text and a.timing == b.timing }

// Returns the writer's chord on this syllable that stands for the model's. If the model has it more
// than once, as in "[G]home [D] [G]", the timing tells which is meant.
fn Side.fixed_chord(self, syllable: Size, model: Side, wanted: Chord) -> read Chord? {
  from self

  placed = @chords[syllable][..]
  placed.first_where(own => is_played_alike(own, wanted)) else placed.first_where(
    own => own.text == wanted.text
      and not model.chords[wanted.syllable].any(other => is_played_alike(own, other))
  )
}

// If both lines open with a pickup, the model's first beat doesn't belong on the target's.
fn pickup_cost(model: Side, target: Side, i: Size, j: Size) -> Int {
  is_beat = i > 0 and model.has_chord_on(i) and not model.is_pickup(i)
  if is_beat and j == 0 and target.stresses[0] == :weak { chord_on_pickup_cost } else { 0 }
}

fn step_cost(model: Side, target: Side, step: Step) -> Int {
  var cost = meter.cost(model.stresses, target.stresses, step)
  match step {
    :pair(i, j) => {
      ours = model.phrase.syllables[i]
      theirs = target.phrase.syllables[j]
      if ours.word == theirs.word and ours.index == theirs.index {
        cost -= if theirs.stress is :weak | :light {
          same_small_word_bonus
        } else {
          same_word_bonus
        }
      }

      if model.has_chord_on(i) { cost += chord_cost(model.stresses[i], target.stresses[j]) }
      cost += pickup_cost(model, target, i, j)
      if model.chords[i].any(chord => target.fixed_chord(j, model, chord) is not none) {
        cost -= fixed_chord_bonus
      }
    }
    :skip_model(i, j) => {
      // A chord on a pickup that this line lacks simply opens the line.
      is_pickup = j == 0 and model.is_pickup(i)
      if model.has_chord_on(i) and not is_pickup { cost += lost_chord_cost }
      cost += pickup_cost(model, target, i, j)
    }
    :skip_target(_, _) => {}
  }

  cost
}

// A chord whose syllable has no partner goes on the next one, if no other chord is waiting for it.
fn column_in_gap(model: Side, target: Phrase, partners: [Size?], syllable: Size) -> Size {
  next: Size = if partners[..syllable].last_where(partner => partner is not none) is some(some(j)) {
    j + 1
  } else {
    0
  }

  if next == target.syllables.size { return target.lyrics.size }
  is_taken = partners.find(next) is some(i) and model.has_chord_on(i)
  if is_taken and next > 0 { target.syllables[next - 1].end } else { target.syllables[next].start }
}

fn column_for(chord: Chord, model: Side, target: Side, partners: [Size?]) -> Size {
  partner = partners[chord.syllable]
  if partner is some(j) and target.fixed_chord(j, model, chord) is some(fixed) {
    return fixed.column
  }

  if chord.timing == :closing { return target.phrase.lyrics.size }
  j = partner else return column_in_gap(model, target.phrase, partners, chord.syllable)
  syllable = target.phrase.syllables[j]
  if chord.timing == :on { syllable.start } else { syllable.end }
}

// Gives a second opinion, since a misheard stress can mislead the alignment with no close rival.
// Counting syllables from the start of the line gives one place, and counting from its end another.
// Returns the nearer of them if the partner isn't between the two, and has no stress mark.
fn by_counting(model: Side, target: Side, syllable: Size, partner: Size) -> Size? {
  from_end = syllable + target.stresses.size - model.stresses.size
  counted = partner.clamp(min(syllable, from_end), max(syllable, from_end))
  if counted == partner or target.stresses[partner] == :marked { none } else { counted }
}

fn doubt_about(chord: Chord, model: Side, target: Side, partner: Size?, rival: Rival?) -> Doubt? {
  if partner is some(j) and target.fixed_chord(j, model, chord) is not none { return none }
  if chord.timing == :closing { return none }
  j = partner else return :no_syllable(chord.text)
  if chord.timing == :on
      and model.stresses[chord.syllable] is :strong | :marked
      and target.stresses[j] is :swallowed | :weak {
    return :unstressed(chord.text, target.phrase.quote(j))
  }

  other = if rival is some(near) and near.extra_cost <= toss_up_margin {
    near.target
  } else {
    try by_counting(model, target, chord.syllable, j)
  }

  :toss_up(chord.text, target.phrase.quote(j), target.phrase.quote(other))
}

// Says whether the chord is on a pickup that the target lacks, and has the first syllable to
// itself.
fn simply_opens(chord: Chord, model: Side, partners: [Size?]) -> Bool {
  first = partners.find(0) else return false
  chord.syllable < first
    and model.is_pickup(chord.syllable)
    and model.chords[..=first].sum(chords => chords.size) == 1
}

pub fn place(model_phrase: Phrase, target_phrase: Phrase) -> Placement {
  if model_phrase.chords.is_empty()
      or model_phrase.lyrics == target_phrase.lyrics and target_phrase.chords.is_empty() {
    return Placement { columns: model_phrase.chords.map(chord => chord.column), doubts: [] }
  }

  model = Side(model_phrase)
  target = Side(target_phrase)
  (model_size, target_size) = (model.stresses.size, target.stresses.size)
  chosen = alignment.best(model_size, target_size, step => step_cost(model, target, step))
  rivals = alignment.rivals(chosen, target_size, step => step_cost(model, target, step))

  var doubts = model_phrase.chords.filter_map(chord => {
    if simply_opens(chord, model, chosen.partners) { return none }
    doubt_about(chord, model, target, chosen.partners[chord.syllable], rivals[chord.syllable])
  })

  if (model_size - target_size).abs() > meter.longest_pickup {
    doubts.push(:other_length(target_size, model_size))
  }

  Placement {
    columns: model_phrase.chords.map(chord => column_for(chord, model, target, chosen.partners)),
    doubts,
  }
}
