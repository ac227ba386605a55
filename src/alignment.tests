import random

type Count = Int where 0 <= it <= 4

fn drawn_cost(costs: [Int], step: Step) -> Int {
  match step {
    :pair(i, j) => costs[i * 5 + j]
    :skip_model(i, j) => costs[25 + i * 5 + j]
    :skip_target(i, j) => costs[50 + i * 5 + j]
  }
}

// Lists every alignment of the first `i` items of the model with the first `j` of the target.
fn every_alignment(i: Size, j: Size, costs: [Int]) -> List<Alignment> {
  if i == 0 and j == 0 { return [Alignment { cost: 0, partners: [] }] }
  var found = List<Alignment>()
  if i > 0 and j > 0 {
    for start in every_alignment(i - 1, j - 1, costs) {
      cost = start.cost + drawn_cost(costs, :pair(i - 1, j - 1))
      var partners = copy start.partners
      partners.push(j - 1)
      found.push(Alignment { cost, partners })
    }
  }

  if i > 0 {
    for start in every_alignment(i - 1, j, costs) {
      cost = start.cost + drawn_cost(costs, :skip_model(i - 1, j))
      var partners = copy start.partners
      partners.push(none)
      found.push(Alignment { cost, partners })
    }
  }

  if j > 0 {
    for start in every_alignment(i, j - 1, costs) {
      found.push(Alignment {
        ..start,
        cost: start.cost + drawn_cost(costs, :skip_target(i, j - 1)),
      })
    }
  }

  found
}

test "agrees with trying every alignment" (models: Count, targets: Count, seed: u64) {
  var rng = random.new(seed)
  costs = List.filled_by(75, _ => rng.below(9) - 2)
  all = every_alignment(models, targets, costs)
  chosen = best(models, targets, step => drawn_cost(costs, step))
  expect all.has(chosen) and all.all(other => other.cost >= chosen.cost)

  for i, rival in rivals(chosen, targets, step => drawn_cost(costs, step)) {
    others =
      all.filter(other => other.partners[i] is not none and other.partners[i] != chosen.partners[i])
    expect rival?.extra_cost == others.map(other => other.cost - chosen.cost).min()
    if rival is some(found) {
      expect others.any(
        other => other.partners[i] == found.target and other.cost == chosen.cost + found.extra_cost
      )
    }
  }
}

test "a tie lines up the ends" {
  expect best(2, 3, step => if step is :pair(_, _) { 0 } else { 1 }).partners == [some(1), some(2)]
}

test "long sequences are aligned too" {
  (models, targets) = each((300, 340), (340, 300), (100, 900), (900, 100))

  // The cheap pairs are spread evenly along the longer side.
  chosen = best(models, targets, step => spread_cost(models, targets, step))
  expect chosen.cost == (models - targets).abs()
  expect chosen.partners.count(partner => partner is not none) == min(models, targets)
  for rival in rivals(chosen, targets, step => spread_cost(models, targets, step)) {
    expect rival is some(found) and 0 < found.extra_cost <= 5
  }
}

fn spread_cost(models: Size, targets: Size, step: Step) -> Int {
  :pair(i, j) = step else return 1
  is_cheap = if models < targets { j == i * targets / models } else { i == j * models / targets }
  if is_cheap { 0 } else { 3 }
}
