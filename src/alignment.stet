// Pairs the items of a model with those of a target, in order and as cheaply as possible.

// Each step says how many items of each side are done before it.
pub type Step =
  | pair(model: Size, target: Size)
  | skip_model(model: Size, target: Size)
  | skip_target(model: Size, target: Size)

pub data Alignment {
  cost: Int,
  partners: List<Size?>,  // the target's item for each of the model's
}

// No alignment strays further than this from keeping both sides in step. That's more than any real
// line or stanza has, and it keeps a page with no line breaks from taking all the memory.
const reach = 64

// This is above any real cost, and leaves room to add a few of itself.
const out_of_reach = 1 << 60

// Returns the counts of the target's items that are within reach, after `done` of the model's.
fn window(models: Size, targets: Size, done: Size) -> (Size, Size) {
  if min(models, targets) <= reach { return (0, targets + 1) }
  slack = reach * max(models, targets)
  first = (done * targets - slack).ceil_div(models)
  last = (done * targets + slack).floor_div(models)
  (max(first, 0), min(last, targets) + 1)
}

data Row { first: Size, end: Size, offset: Size }

// Holds a cost for each count of the model's items and each count of the target's.
type Grid { rows: List<Row> = [], cells: List<Int> = [] }

fn Grid.at(self, model: Size, target: Size) -> Int {
  row = @rows[model]
  if row.first <= target < row.end { @cells[row.offset + target - row.first] } else { out_of_reach }
}

// Returns the least cost of aligning each start of the model with each start of the target.
fn least_costs(models: Size, targets: Size, cost: fn(Step) -> Int) -> Grid {
  var grid = Grid {}
  for i in 0..=models {
    (first, end) = window(models, targets, i)
    grid.rows.push(Row { first, end, offset: grid.cells.size })
    for j in first..end {
      var least = if i == 0 and j == 0 { 0 } else { out_of_reach }
      if i > 0 {
        least = min(least, grid.at(i - 1, j) + cost(:skip_model(i - 1, j)))
      }

      if j > 0 {
        least = min(least, grid.at(i, j - 1) + cost(:skip_target(i, j - 1)))
      }

      if i > 0 and j > 0 {
        least = min(least, grid.at(i - 1, j - 1) + cost(:pair(i - 1, j - 1)))
      }

      grid.cells.push(least)
    }
  }

  grid
}

// In a tie, items are skipped as early as they can be, so that the ends line up.
pub fn best(models: Size, targets: Size, cost: fn(Step) -> Int) -> Alignment {
  grid = least_costs(models, targets, cost)
  var partners = List<Size?>.filled(models, none), i = models, j = targets
  while i > 0 and j > 0 {
    if grid.at(i, j) == grid.at(i - 1, j - 1) + cost(:pair(i - 1, j - 1)) {
      i -= 1
      j -= 1
      partners[i] = j
    } else if grid.at(i, j) == grid.at(i - 1, j) + cost(:skip_model(i - 1, j)) {
      i -= 1
    } else {
      j -= 1
    }
  }

  Alignment { cost: grid.at(models, targets), partners }
}

// Another partner for one of the model's items, and how much more the alignment would then cost.
pub data Rival { target: Size, extra_cost: Int }

// Returns the next best partner of each of the model's items. `chosen` is the best alignment.
pub fn rivals(chosen: Alignment, targets: Size, cost: fn(Step) -> Int) -> List<Rival?> {
  models = chosen.partners.size
  before = least_costs(models, targets, cost)
  after = least_costs(models, targets, step => cost(match step {
    :pair(i, j) => :pair(models - i - 1, targets - j - 1)
    :skip_model(i, j) => :skip_model(models - i - 1, targets - j)
    :skip_target(i, j) => :skip_target(models - i, targets - j - 1)
  }))

  var found = List<Rival?>.filled(models, none)
  for i in 0..models {
    row = before.rows[i]
    for j in row.first..min(row.end, targets) {
      if chosen.partners[i] == j { continue }
      total = before.at(i, j) + cost(:pair(i, j)) + after.at(models - i - 1, targets - j - 1)
      extra_cost = total - chosen.cost
      if found[i] is some(rival) and rival.extra_cost <= extra_cost { continue }
      found[i] = Rival { target: j, extra_cost }
    }
  }

  found
}
