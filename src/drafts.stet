// Tells a stanza that's waiting for the rest of its chords from a section that has its own.
import ./merging
import ./phrase { Phrase }
import ./resemblance
import ./stanzas { Stanza }

pub type Verdict =
  | same      // it has the model's chords already
  | draft     // it has a few of them, and should get the rest
  | unclear   // it lacks some, but may well be meant that way
  | distinct  // it has other chords

fn fits(model: Phrase, target: Phrase) -> Bool {
  merging.fits(
    target.chords.map(chord => chord.text[..]),
    model.chords.map(chord => chord.text[..]),
  )
}

pub fn judge(model: Stanza, stanza: Stanza, model_lines: [Size?]) -> Verdict {
  var bare_lines = 0, conflicts = 0, placed = 0, wanted = 0
  for at, line in stanza.lines {
    paired = model.lines[model_lines[at] else continue]
    if line.chords.is_empty() and not paired.chords.is_empty() { bare_lines += 1 }
    if not fits(paired, line) { conflicts += 1 }
    placed += line.chords.size
    wanted += paired.chords.size
  }

  if bare_lines > 0 {
    return if conflicts < bare_lines { :draft } else { :unclear }
  }

  if conflicts > 0 { return :distinct }
  if placed == wanted { return :same }

  // In a song of three chords, a finished chorus can easily have just some of the verse's.
  if 2 * placed <= wanted { :draft } else { :unclear }
}

// Says whether each of the stanza's chords is among those of its line's partner, in order.
pub fn all_fit(model: Stanza, stanza: Stanza, model_lines: [Size?]) -> Bool {
  for at, line in stanza.lines {
    if line.chords.is_empty() { continue }
    paired = model.lines[model_lines[at] else return false]
    if not fits(paired, line) { return false }
  }

  true
}

// Says whether the stanza resembles the fuller one, has fewer chords, and is bare on at least half
// of its lines where that one has chords.
pub fn is_sketch(stanza: Stanza, fuller: Stanza) -> Bool {
  claim if result { stanza.chord_count() < fuller.chord_count() }
  claim if result { resemblance.compare(fuller, stanza) is not none }

  if stanza.chord_count() >= fuller.chord_count() { return false }

  // Comparing is slow, and this rules out most stanzas without it.
  if 2 * stanza.lines.count(line => line.chords.is_empty()) < stanza.lines.size { return false }

  likeness = resemblance.compare(fuller, stanza) else return false
  var bare_lines = 0
  for at, line in stanza.lines {
    paired = fuller.lines[likeness.model_lines[at] else continue]
    if line.chords.is_empty() and not paired.chords.is_empty() { bare_lines += 1 }
  }

  2 * bare_lines >= stanza.lines.size
}
