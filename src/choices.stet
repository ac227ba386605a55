// Chooses the section that each stanza takes its chords from. Stanzas are named by their indexes.
import ./drafts
import ./resemblance { Likeness }
import ./stanzas { Stanza }

pub data Candidate { model: Size, likeness: Likeness }

pub type Choice =
  | own(near: Size?)  // the writer's own section, which may lack some chords of the one that's near
  | follows(chosen: Candidate, rival: Size?)  // a rival is about as alike, and has other chords
  | unmatched

// Returns the models that the stanza resembles, the closest first. A tie goes to the earlier one.
fn candidates(all: [Stanza], models: [Size], stanza: Stanza) -> List<Candidate> {
  var found = List<Candidate>()
  for model in models {
    if resemblance.compare(all[model], stanza) is some(likeness) {
      found.push(Candidate { model, likeness })
    }
  }

  found.sort_by(candidate => candidate.likeness.score)
  found
}

fn Candidate.verdict(self, all: [Stanza], stanza: Stanza) -> drafts.Verdict {
  drafts.judge(all[@model], stanza, @likeness.model_lines)
}

fn Candidate.chords(self, all: [Stanza]) -> List<Text> {
  @likeness.model_lines
    .filter_map(index => index)
    .flat_map(index => all[@model].lines[index].chords.map(chord => chord.text))
}

fn follow_first(all: [Stanza], ranked: [Candidate]) -> Choice {
  require not ranked.is_empty()

  chosen = ranked[0]
  reach = chosen.likeness.score + resemblance.close_scores
  rival = ranked[1..].first_where(
    other => other.likeness.score <= reach and other.chords(all) != chosen.chords(all)
  )
  :follows(chosen, rival?.model)
}

// A stanza with some chords is only completed if it's a draft of an earlier section.
fn for_chorded(all: [Stanza], models: [Size], stanza: Stanza) -> Choice {
  found = candidates(all, models, stanza)
  if found.any(each => each.verdict(all, stanza) == :same) { return :own(none) }
  drafted = found.filter(each => each.verdict(all, stanza) == :draft)
  if not drafted.is_empty() { return follow_first(all, drafted) }
  :own(found.first_where(each => each.verdict(all, stanza) == :unclear)?.model)
}

fn for_bare(all: [Stanza], models: [Size], stanza: Stanza) -> Choice {
  ranked = candidates(all, models, stanza)
  if ranked.is_empty() { :unmatched } else { follow_first(all, ranked) }
}

// Returns a choice for each stanza.
pub fn make(all: [Stanza]) -> List<Choice> {
  // Only the writer's own sections are models, so one guess is never built on another.
  var plan = List.filled(all.size, Choice.unmatched), models = List<Size>()
  for at, stanza in all {
    if stanza.chord_count() == 0 { continue }
    plan[at] = for_chorded(all, models, stanza)
    if plan[at] is :own(_) { models.push(at) }
  }

  for at, stanza in all {
    if stanza.chord_count() == 0 { plan[at] = for_bare(all, models, stanza) }
  }

  plan
}
