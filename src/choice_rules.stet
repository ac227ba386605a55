// What each stanza's choice must be like. choices.stet proves these.
part of choices

// Says whether the candidate is a true comparison of its model with the stanza.
spec fn Candidate.describes(self, all: [Stanza], stanza: Stanza) -> Bool {
  @model < all.size and resemblance.compare(all[@model], stanza) == @likeness
}

// Says whether the stanza is no closer to the other model, which is no earlier if they tie.
spec fn Candidate.beats(self, all: [Stanza], stanza: Stanza, other: Int) -> Bool {
  if resemblance.compare(all[other], stanza) is some(likeness) {
    @likeness.rank() < likeness.rank() or @likeness.rank() == likeness.rank() and @model <= other
  } else {
    true
  }
}

// The rules for the choice of stanza `at`. The plan says which stanzas are marked sections.
spec fn is_right(all: [Stanza], plan: [Choice], at: Int, choice: Choice) -> Bool {
  stanza = all[at]
  match choice {
    :own(_) => not stanza.is_bare()

    // It's bare, and resembles no marked section, before it or after.
    :unmatched => stanza.is_bare() and every other in 0..all.size {
      if plan[other] is :own(_) { resemblance.compare(all[other], stanza) is none }
    }

    // It resembles its model, which is the writer's own. A bare stanza follows the closest, and so
    // does a sketch that looks ahead. No other looks ahead.
    :follows(chosen, _) => chosen.describes(all, stanza)
      and plan[chosen.model] is :own(_)
      and if stanza.is_bare() {
        every other in 0..all.size {
          if plan[other] is :own(_) and not is_passed_over(all, plan, stanza, other) {
            chosen.beats(all, stanza, other)
          }
        }
      } else {
        chosen.model < at
          or can_look_ahead(all, plan, at, chosen.model) and every other in 0..all.size {
            if can_look_ahead(all, plan, at, other) { chosen.beats(all, stanza, other) }
          }
      }
  }
}

// If a bare stanza resembles a marked section with its own kind of label, it follows such a
// section.
spec fn heeds_label(all: [Stanza], plan: [Choice], at: Int, choice: Choice) -> Bool {
  stanza = all[at]
  :follows(chosen, _) = choice else return true
  if not stanza.is_bare() { return true }
  stanza.shares_label(all[chosen.model]) or every other in 0..all.size {
    if plan[other] is :own(_) and stanza.shares_label(all[other]) {
      resemblance.compare(all[other], stanza) is none
    }
  }
}

// Says whether the model is only a sketch of a marked section that the stanza resembles too, and
// neither the stanza's words nor its label point to the sketch.
spec fn is_passed_over(all: [Stanza], plan: [Choice], stanza: Stanza, model: Int) -> Bool {
  likeness = resemblance.compare(all[model], stanza) else return false
  not likeness.is_repeat and any fuller in 0..all.size {
    plan[fuller] is :own(_)
      and drafts.is_sketch(all[model], all[fuller])
      and resemblance.compare(all[fuller], stanza) is not none
      and (stanza.shares_label(all[fuller]) or not stanza.shares_label(all[model]))
  }
}

// Says whether stanza `at` is a sketch of a later marked section, which all its chords fit.
spec fn can_look_ahead(all: [Stanza], plan: [Choice], at: Int, later: Int) -> Bool {
  likeness = resemblance.compare(all[later], all[at]) else return false
  at < later
    and plan[later] is :own(_)
    and drafts.is_sketch(all[at], all[later])
    and drafts.all_fit(all[later], all[at], likeness.model_lines)
    and not is_passed_over(all, plan, all[at], later)
}

// A sketch doesn't stand in for its fuller section. It's completed, or else it's pointed out.
spec fn heeds_sketches(all: [Stanza], plan: [Choice], at: Int, choice: Choice) -> Bool {
  match choice {
    :unmatched => true
    :follows(chosen, _) => not is_passed_over(all, plan, all[at], chosen.model)
    :own(near) => every other in 0..all.size {
      if plan[other] is :own(_) and drafts.is_sketch(all[at], all[other]) {
        near is not none and not can_look_ahead(all, plan, at, other)
      }
    }
  }
}

spec fn obeys(all: [Stanza], plan: [Choice], at: Int, choice: Choice) -> Bool {
  is_right(all, plan, at, choice)
    and heeds_label(all, plan, at, choice)
    and heeds_sketches(all, plan, at, choice)
}
