// Chooses the section that each stanza takes its chords from. Stanzas are named by their indexes.
part choice_rules

import ./drafts
import ./resemblance { Likeness }
import ./stanzas { Stanza }

pub data Candidate { model: Size, likeness: Likeness }

pub type Choice =
  | own(near: Size?)  // the writer's own section, which may lack some chords of the one that's near
  | follows(chosen: Candidate, rival: Size?)  // a rival is about as alike, and has other chords
  | unmatched

// Says whether the closest comes first. A tie goes to the earlier model.
spec fn is_ranked(found: [Candidate]) -> Bool {
  every i, later in found {
    every j in 0..i {
      found[j].likeness.rank() < later.likeness.rank()
        or found[j].likeness.rank() == later.likeness.rank() and found[j].model <= later.model
    }
  }
}

// Returns the models that the stanza resembles, the closest first.
fn candidates(all: [Stanza], models: [Size], stanza: Stanza) -> List<Candidate> {
  claim every each in result { models.has(each.model) and each.describes(all, stanza) }
  claim every model in models {
    resemblance.compare(all[model], stanza) is none or any each in result { each.model == model }
  }

  claim is_ranked(result)

  var found = List<Candidate>()
  for model in models {
    if resemblance.compare(all[model], stanza) is some(likeness) {
      found.push(Candidate { model, likeness })
    }
  }

  found.sort_by(candidate => (candidate.likeness.rank(), candidate.model))
  found
}

fn Candidate.verdict(self, all: [Stanza], stanza: Stanza) -> drafts.Verdict {
  drafts.judge(all[@model], stanza, @likeness.model_lines)
}

fn Candidate.chords(self, all: [Stanza]) -> List<Text> {
  @likeness.model_lines
    .filter_map(index => index)
    .flat_map(index => all[@model].lines[index].chords.map(chord => chord.text))
}

fn follow_first(all: [Stanza], ranked: [Candidate]) -> Choice {
  require not ranked.is_empty()
  claim result is :follows(first, _) and first == ranked[0]

  chosen = ranked[0]
  reach = chosen.likeness.score + resemblance.close_scores
  rival = ranked[1..].first_where(
    other => other.likeness.score <= reach and other.chords(all) != chosen.chords(all)
  )
  :follows(chosen, rival?.model)
}

// Only the writer's own sections are models, so one guess is never built on another.
type Planner {
  plan: List<Choice>,  // a stanza is unmatched until it's settled
  models: List<Size>,
  fuller: List<List<Size>>,  // for each stanza that's a model, the models that it's a sketch of
}

spec fn Planner.lists_models(self, all: [Stanza]) -> Bool {
  @plan.size == all.size
    and @fuller.size == all.size
    and (every model in @models { model < all.size })
    and (every at in 0..all.size { (@plan[at] is :own(_)) == @models.has(at) })
    and every model in @models {
      every other: Size {
        @fuller[model].has(other)
          == (@models.has(other) and drafts.is_sketch(all[model], all[other]))
      }
    }
}

// Says whether the candidate is a sketch that gives way to another of those that were found.
fn Planner.gives_way(self, sketch: Candidate, found: [Candidate]) -> Bool {
  not sketch.likeness.is_repeat
    and @fuller[sketch.model].any(
      model => found.any(
        other => other.model == model
          and (sketch.likeness.lacks_label or not other.likeness.lacks_label)
      )
    )
}

spec fn Planner.has_found(self, all: [Stanza], stanza: Stanza, found: [Candidate]) -> Bool {
  is_ranked(found)
    and (every each in found { @models.has(each.model) and each.describes(all, stanza) })
    and every model in @models {
      resemblance.compare(all[model], stanza) is none or any each in found { each.model == model }
    }
}

spec fn Candidate.fullness(self, all: [Stanza]) -> (Bool, Int) {
  (not @likeness.lacks_label, all[@model].chord_count())
}

// Returns the candidate with the most chords, among those with the stanza's label if there are any.
spec fn fullest(all: [Stanza], found: [Candidate]) -> Candidate {
  require found.size > 0 and every each in found { each.model < all.size }
  claim found.has(result) and every each in found { each.fullness(all) <= result.fullness(all) }

  if found.size == 1 { return found[0] }
  rest = fullest(all, found[1..])
  if found[0].fullness(all) <= rest.fullness(all) { rest } else { found[0] }
}

// Returns the candidates that the stanza may follow.
fn Planner.usable(self, all: [Stanza], stanza: Stanza, found: [Candidate]) -> List<Candidate> {
  proved require @lists_models(all) and @has_found(all, stanza, found)
  claim is_ranked(result)
  claim every each in result {
    found.has(each) and not is_passed_over(all, @plan, stanza, each.model)
  }

  claim every model in 0..all.size {
    if @plan[model] is :own(_) and resemblance.compare(all[model], stanza) is not none {
      is_passed_over(all, @plan, stanza, model) or any each in result { each.model == model }
    }
  }

  // Passing over sketches never leaves the stanza with no model, or with none that has its label.
  claim every each in found {
    any other in result { each.likeness.lacks_label or not other.likeness.lacks_label }
  }

  prove every each in found {
    @gives_way(each, found) == is_passed_over(all, @plan, stanza, each.model)
  }

  prove if found.size > 0 { not @gives_way(fullest(all, found), found) }

  found.filter(each => not @gives_way(each, found))
}

// A stanza with some chords is completed if it's a draft of an earlier section, or else a sketch of
// a later one that its chords fit.
fn Planner.for_chorded(self, all: [Stanza], at: Size) -> Choice {
  proved require @lists_models(all) and at < all.size and not all[at].is_bare()
  claim result is not :unmatched
  claim obeys(all, @plan, at, result)

  stanza = all[at]
  found = candidates(all, @models, stanza)
  usable = @usable(all, stanza, found)
  is_finished = found.any(each => each.model < at and each.verdict(all, stanza) == :same)
  drafted = usable.filter(each => each.model < at and each.verdict(all, stanza) == :draft)
  if not is_finished and not drafted.is_empty() { return follow_first(all, drafted) }

  ahead = usable.filter(
    each => each.model > at
      and drafts.is_sketch(stanza, all[each.model])
      and drafts.all_fit(all[each.model], stanza, each.likeness.model_lines)
  )
  prove is_ranked(ahead)
  prove every each in usable {
    ahead.has(each) == can_look_ahead(all, @plan, at, each.model)
  }

  prove every other in 0..all.size {
    if can_look_ahead(all, @plan, at, other) {
      any each in usable { each.model == other }
    }
  }

  if not ahead.is_empty() { return follow_first(all, ahead) }

  if found.first_where(each => drafts.is_sketch(stanza, all[each.model])) is some(fuller) {
    return :own(fuller.model)
  }

  // A draft only gets this far if its model was passed over, and it still lacks that one's chords.
  if is_finished { return :own(none) }
  :own(found.first_where(each => each.model < at and each.verdict(all, stanza) != :distinct)?.model)
}

fn Planner.for_bare(self, all: [Stanza], at: Size) -> Choice {
  proved require @lists_models(all) and at < all.size and all[at].is_bare()
  claim result is not :own(_)
  claim obeys(all, @plan, at, result)

  usable = @usable(all, all[at], candidates(all, @models, all[at]))
  if usable.is_empty() { :unmatched } else { follow_first(all, usable) }
}

// Says whether the stanza is a sketch of one that may yet turn out to be a marked section.
spec fn awaits_fuller(all: [Stanza], plan: [Choice], at: Int) -> Bool {
  any other in 0..all.size {
    plan[other] is :unmatched and drafts.is_sketch(all[at], all[other])
  }
}

spec fn is_final(all: [Stanza], plan: [Choice], at: Int, choice: Choice) -> Bool {
  choice is :follows(chosen, _) and chosen.model < at or not awaits_fuller(all, plan, at)
}

// Says whether no marked section that's found later could change the choice.
fn Planner.is_ready(self, all: [Stanza], at: Size, choice: Choice) -> Bool {
  proved require @plan.size == all.size and at < all.size
  claim if result { is_final(all, @plan, at, choice) }

  if choice is :follows(chosen, _) and chosen.model < at { return true }
  for other, stanza in all {
    if @plan[other] is :unmatched and drafts.is_sketch(all[at], stanza) { return false }
  }

  true
}

spec fn Planner.is_sound(self, all: [Stanza]) -> Bool {
  @lists_models(all) and every at in 0..all.size {
    @plan[at] is :unmatched
      or not all[at].is_bare()
        and obeys(all, @plan, at, @plan[at])
        and is_final(all, @plan, at, @plan[at])
  }
}

// A choice that's final still obeys the rules once more stanzas are settled.
proof fn still_obeys(all: [Stanza], before: [Choice], after: [Choice], at: Size, choice: Choice) {
  require before.size == all.size and after.size == all.size and at < all.size
  require every other in 0..all.size {
    before[other] is :unmatched or after[other] == before[other]
  }

  require every other in 0..all.size {
    if before[other] is :own(_) { not awaits_fuller(all, before, other) }
  }

  require if all[at].is_bare() {
    every other in 0..all.size { (after[other] is :own(_)) == (before[other] is :own(_)) }
  } else {
    is_final(all, before, at, choice)
  }

  require obeys(all, before, at, choice)
  claim obeys(all, after, at, choice)
}

fn Planner.settle(edit self, all: [Stanza], at: Size, take choice: Choice) {
  proved require @is_sound(all) and at < all.size and @plan[at] is :unmatched
  proved require not all[at].is_bare()
    and obeys(all, @plan, at, choice)
    and is_final(all, @plan, at, choice)
  claim @is_sound(all)
  claim every other in 0..all.size {
    @plan[other] == if other == at { old choice } else { (old @plan)[other] }
  }

  if choice is :own(_) {
    @fuller[at] = @models.filter(model => drafts.is_sketch(all[at], all[model]))
    @models.push(at)
  }

  @plan[at] = choice
  prove every other in 0..all.size {
    if @plan[other] is not :unmatched { obeys(all, @plan, other, @plan[other]) }
  } by {
    still_obeys(all, old @plan, @plan, other, @plan[other])
  }
}

fn may_follow(stanza: Stanza, earlier: Stanza) -> Bool {
  stanza.chord_count() <= earlier.chord_count() and resemblance.compare(earlier, stanza) is not none
}

// Settles the chorded stanzas in order, and says whether that was all of them. A sketch is put off
// until its fuller stanzas are settled, and so is any stanza that may follow it. The first of the
// fullest is never put off, so each round settles at least one.
fn Planner.settle_round(edit self, all: [Stanza]) -> Bool {
  proved require @is_sound(all)
  claim @is_sound(all)
  claim if result {
    every at in 0..all.size { all[at].is_bare() or @plan[at] is not :unmatched }
  }

  var put_off = List<Size>()
  for at, stanza in all {
    if stanza.is_bare() or @plan[at] is not :unmatched { continue }
    if put_off.any(earlier => may_follow(stanza, all[earlier])) {
      put_off.push(at)
      continue
    }

    choice = @for_chorded(all, at)
    if @is_ready(all, at, choice) { @settle(all, at, choice) } else { put_off.push(at) }
  }

  put_off.is_empty()
}

// Returns a choice for each stanza.
pub fn make(all: [Stanza]) -> List<Choice> {
  claim result.size == all.size
  claim every at in 0..all.size { is_right(all, result, at, result[at]) }
  claim every at in 0..all.size { heeds_label(all, result, at, result[at]) }
  claim every at in 0..all.size { heeds_sketches(all, result, at, result[at]) }

  var planner = Planner {
    plan: List.filled(all.size, Choice.unmatched),
    models: [],
    fuller: List.filled(all.size, List<Size>()),
  }

  loop {
    if planner.settle_round(all) { break }
  }

  plan = List.filled_by(all.size, at => if all[at].is_bare() {
    planner.for_bare(all, at)
  } else {
    planner.plan[at]
  })

  prove every at in 0..all.size { obeys(all, plan, at, plan[at]) } by {
    still_obeys(all, planner.plan, plan, at, plan[at])
  }

  plan
}
