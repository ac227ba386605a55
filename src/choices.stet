// Chooses the section that each stanza takes its chords from. Stanzas are named by their indexes.
import ./drafts
import ./resemblance { Likeness }
import ./stanzas { Stanza }

pub data Candidate { model: Size, likeness: Likeness }

pub type Choice =
  | own(near: Size?)  // the writer's own section, which may lack some chords of the one that's near
  | follows(chosen: Candidate, rival: Size?)  // a rival is about as alike, and has other chords
  | unmatched

// Says whether the candidate is a true comparison of its model with the stanza.
spec fn Candidate.describes(self, all: [Stanza], stanza: Stanza) -> Bool {
  @model < all.size and resemblance.compare(all[@model], stanza) == @likeness
}

// Says whether the stanza is no closer to the other model, which is no earlier if they tie.
spec fn Candidate.beats(self, all: [Stanza], stanza: Stanza, other: Int) -> Bool {
  if resemblance.compare(all[other], stanza) is some(likeness) {
    @likeness.rank() < likeness.rank() or @likeness.rank() == likeness.rank() and @model <= other
  } else {
    true
  }
}

// The rules for the choice of stanza `at`.
pub spec fn is_right(all: [Stanza], plan: [Choice], at: Int) -> Bool {
  stanza = all[at]
  match plan[at] {
    :own(_) => not stanza.is_bare()

    // It's bare, and resembles no marked section, before it or after.
    :unmatched => stanza.is_bare() and every other in 0..all.size {
      if plan[other] is :own(_) { resemblance.compare(all[other], stanza) is none }
    }

    // It resembles its model, which is the writer's own. A bare stanza follows the closest.
    :follows(chosen, _) => chosen.describes(all, stanza)
      and plan[chosen.model] is :own(_)
      and if stanza.is_bare() {
        every other in 0..all.size {
          if plan[other] is :own(_) { chosen.beats(all, stanza, other) }
        }
      } else {
        chosen.model < at
      }
  }
}

// If a bare stanza resembles a marked section with its own kind of label, it follows such a
// section.
spec fn heeds_label(all: [Stanza], plan: [Choice], at: Int) -> Bool {
  stanza = all[at]
  :follows(chosen, _) = plan[at] else return true
  if not stanza.is_bare() { return true }
  stanza.shares_label(all[chosen.model]) or every other in 0..all.size {
    if plan[other] is :own(_) and stanza.shares_label(all[other]) {
      resemblance.compare(all[other], stanza) is none
    }
  }
}

// Says whether the model is only a sketch of a marked section that the stanza resembles too, and
// neither the stanza's words nor its label point to the sketch.
spec fn is_passed_over(all: [Stanza], plan: [Choice], stanza: Stanza, model: Int) -> Bool {
  likeness = resemblance.compare(all[model], stanza) else return false
  not likeness.is_repeat and any fuller in 0..all.size {
    plan[fuller] is :own(_)
      and drafts.is_sketch(all[model], all[fuller])
      and resemblance.compare(all[fuller], stanza) is not none
      and (stanza.shares_label(all[fuller]) or not stanza.shares_label(all[model]))
  }
}

// Says whether stanza `at` is a sketch of a later marked section, which all its chords fit.
spec fn can_look_ahead(all: [Stanza], plan: [Choice], at: Int, later: Int) -> Bool {
  likeness = resemblance.compare(all[later], all[at]) else return false
  at < later
    and plan[later] is :own(_)
    and drafts.is_sketch(all[at], all[later])
    and drafts.all_fit(all[later], all[at], likeness.model_lines)
    and not is_passed_over(all, plan, all[at], later)
}

// A sketch doesn't stand in for its fuller section. It's completed, or else it's pointed out.
spec fn heeds_sketches(all: [Stanza], plan: [Choice], at: Int) -> Bool {
  match plan[at] {
    :unmatched => true
    :follows(chosen, _) => not is_passed_over(all, plan, all[at], chosen.model)
    :own(near) => every other in 0..all.size {
      if plan[other] is :own(_) and drafts.is_sketch(all[at], all[other]) {
        near is not none and not can_look_ahead(all, plan, at, other)
      }
    }
  }
}

spec fn is_rising(models: [Size]) -> Bool {
  every i in 0..models.size {
    every j in 0..i { models[j] < models[i] }
  }
}

// Returns the models that the stanza resembles, the closest first. A tie goes to the earlier one.
fn candidates(all: [Stanza], models: [Size], stanza: Stanza) -> List<Candidate> {
  claim every each in result { models.has(each.model) and each.describes(all, stanza) }
  claim if result.is_empty() {
    every model in models { resemblance.compare(all[model], stanza) is none }
  }

  claim if is_rising(models) and not result.is_empty() {
    every model in models { result[0].beats(all, stanza, model) }
  }

  var found = List<Candidate>()
  for at, model in models {
    invariant every each in found { models[..at].has(each.model) and each.describes(all, stanza) }
    invariant every done in models[..at] {
      resemblance.compare(all[done], stanza) is none or any each in found { each.model == done }
    }

    invariant if is_rising(models) {
      every i in 0..found.size {
        every j in 0..i { found[j].model < found[i].model }
      }
    }

    if resemblance.compare(all[model], stanza) is some(likeness) {
      found.push(Candidate { model, likeness })
    }
  }

  found.sort_by(candidate => candidate.likeness.rank())
  found
}

fn Candidate.verdict(self, all: [Stanza], stanza: Stanza) -> drafts.Verdict {
  drafts.judge(all[@model], stanza, @likeness.model_lines)
}

fn Candidate.chords(self, all: [Stanza]) -> List<Text> {
  @likeness.model_lines
    .filter_map(index => index)
    .flat_map(index => all[@model].lines[index].chords.map(chord => chord.text))
}

fn follow_first(all: [Stanza], ranked: [Candidate]) -> Choice {
  require not ranked.is_empty()
  claim result is :follows(first, _) and first == ranked[0]

  chosen = ranked[0]
  reach = chosen.likeness.score + resemblance.close_scores
  rival = ranked[1..].first_where(
    other => other.likeness.score <= reach and other.chords(all) != chosen.chords(all)
  )
  :follows(chosen, rival?.model)
}

// A stanza with some chords is only completed if it's a draft of an earlier section.
fn for_chorded(all: [Stanza], models: [Size], stanza: Stanza) -> Choice {
  claim result is :own(_)
    or result is :follows(chosen, _) and models.has(chosen.model) and chosen.describes(all, stanza)

  found = candidates(all, models, stanza)
  if found.any(each => each.verdict(all, stanza) == :same) { return :own(none) }
  drafted = found.filter(each => each.verdict(all, stanza) == :draft)
  if not drafted.is_empty() { return follow_first(all, drafted) }
  :own(found.first_where(each => each.verdict(all, stanza) == :unclear)?.model)
}

fn for_bare(all: [Stanza], models: [Size], stanza: Stanza) -> Choice {
  ranked = candidates(all, models, stanza)
  if ranked.is_empty() { :unmatched } else { follow_first(all, ranked) }
}

// Returns a choice for each stanza.
pub fn make(all: [Stanza]) -> List<Choice> {
  claim result.size == all.size
  claim every at in 0..all.size { is_right(all, result, at) }
  claim every at in 0..all.size { heeds_label(all, result, at) }
  claim every at in 0..all.size { heeds_sketches(all, result, at) }

  // Only the writer's own sections are models, so one guess is never built on another.
  var plan = List.filled(all.size, Choice.unmatched), models = List<Size>()
  for at, stanza in all {
    invariant plan.size == all.size and is_rising(models)
    invariant every model in models { model < at }
    invariant every other in 0..all.size { (plan[other] is :own(_)) == models.has(other) }
    invariant every model in models { not all[model].is_bare() }
    invariant every done in 0..at { all[done].is_bare() or is_right(all, plan, done) }

    if stanza.is_bare() { continue }
    plan[at] = for_chorded(all, models, stanza)
    if plan[at] is :own(_) { models.push(at) }
  }

  for at, stanza in all {
    invariant every other in 0..all.size {
      if other < at or not all[other].is_bare() { is_right(all, plan, other) }
    }

    if stanza.is_bare() { plan[at] = for_bare(all, models, stanza) }
  }

  plan
}
