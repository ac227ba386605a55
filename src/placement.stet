// Chooses where a model line's chords go on another line.
import ./alignment { Step }
import ./meter
import ./phrase { Chord, Phrase }
import ./stress { Stress }
import ./syllables { Syllable }

const same_word_bonus = 3
const lost_chord_cost = 4

// This outweighs any rhythm, so that the rest of the line is fitted around the writer's chords.
const fixed_chord_bonus = 1000

// The further cost of moving a chord from one syllable to another. A chord that the model has on a
// weak syllable is off the beat, so it's content anywhere.
table chord_cost(model: Stress, target: Stress) -> Int {
  :swallowed or :weak | _                   => 0
  _                   | :swallowed or :weak => 3
  _                   | :light              => 1
  _                   | :strong             => 0
  _                   | :marked             => -6
}

// A line, with the chords that belong to each of its syllables.
data Side { phrase: read Phrase, syllables: List<Syllable>, chords: List<List<Chord>> }

fn Side.new(phrase: Phrase) -> Side {
  var chords = List.filled(phrase.syllables.size, List<Chord>())
  for chord in phrase.chords { chords[chord.syllable].push(chord) }
  var side = Side { phrase, syllables: phrase.syllables, chords }
  for at in 0..chords.size { side.syllables[at].stress = side.stress_as_played(at) }
  side
}

// Chords show where the beats are, which spelling can't. A chord lifts its syllable, unless that's
// a pickup, and in "as [G]I walked [D]out" the word between two of them is off the beat.
fn Side.stress_as_played(self, at: Size) -> Stress {
  spoken = @phrase.syllables[at].stress
  if @has_chord_on(at) {
    return match spoken {
      :swallowed | :weak => if at == 0 { spoken } else { :light }
      :light => :strong
      :strong | :marked => spoken
    }
  }

  follows_beat = at > 0 and @has_chord_on(at - 1) and @phrase.syllables[at - 1].stress != :weak
  precedes_beat = at + 1 < @chords.size and @has_chord_on(at + 1)
  if spoken == :strong and (follows_beat or precedes_beat) { :light } else { spoken }
}

fn Side.has_chord_on(self, syllable: Size) -> Bool {
  @chords[syllable].any(chord => chord.timing == :on)
}

fn Side.fixed_chord(self, syllable: Size, wanted: Chord) -> read Chord? {
  @chords[syllable].first_where(chord => chord.text == wanted.text)
}

fn step_cost(model: Side, target: Side, step: Step) -> Int {
  var cost = meter.cost(model.syllables, target.syllables, step)
  match step {
    :pair(i, j) => {
      ours = model.syllables[i]
      theirs = target.syllables[j]
      if ours.word == theirs.word and ours.index == theirs.index { cost -= same_word_bonus }
      if model.has_chord_on(i) { cost += chord_cost(ours.stress, theirs.stress) }
      if model.chords[i].any(chord => target.fixed_chord(j, chord) is not none) {
        cost -= fixed_chord_bonus
      }
    }
    :skip_model(i, j) => {
      // A chord on a pickup that this line lacks simply opens the line.
      is_pickup = j == 0 and model.syllables[i].stress is not :strong | :marked
      if model.has_chord_on(i) and not is_pickup { cost += lost_chord_cost }
    }
    :skip_target(_, _) => {}
  }

  cost
}

// A chord whose syllable has no partner goes on the next one, if no other chord is waiting for it.
fn column_in_gap(model: Side, target: Phrase, partners: [Size?], syllable: Size) -> Size {
  next: Size = if partners[..syllable].last_where(partner => partner is not none) is some(some(j)) {
    j + 1
  } else {
    0
  }

  if next == target.syllables.size { return target.lyrics.size }
  is_taken = partners.find(next) is some(i) and model.has_chord_on(i)
  if is_taken and next > 0 { target.syllables[next - 1].end } else { target.syllables[next].start }
}

fn column_for(chord: Chord, model: Side, target: Side, partners: [Size?]) -> Size {
  partner = partners[chord.syllable]
  if partner is some(j) and target.fixed_chord(j, chord) is some(fixed) { return fixed.column }
  if chord.timing == :closing { return target.phrase.lyrics.size }
  j = partner else return column_in_gap(model, target.phrase, partners, chord.syllable)
  syllable = target.syllables[j]
  if chord.timing == :on { syllable.start } else { syllable.end }
}

// Returns a column of the target for each of the model's chords.
pub fn columns(model_phrase: Phrase, target_phrase: Phrase) -> List<Size> {
  if model_phrase.lyrics == target_phrase.lyrics and target_phrase.chords.is_empty() {
    return model_phrase.chords.map(chord => chord.column)
  }

  model = Side(model_phrase)
  target = Side(target_phrase)
  chosen =
    alignment.best(model.chords.size, target.chords.size, step => step_cost(model, target, step))
  model_phrase.chords.map(chord => column_for(chord, model, target, chosen.partners))
}
