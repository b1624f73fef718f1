// Chooses whole amounts that come closest to several linear goals at once, by the simplex method.
// It works in floats, so its answer is only a proposal.

// The weighted sum of the amounts should be `aim`. Each unit under or over that has a cost.
pub data Goal { weights: List<F64>, aim: F64, cost_under: F64 = 0.0, cost_over: F64 = 0.0 }

// Each goal has `count` weights, and no amount is negative or more than `most`.
pub fn best_amounts(goals: [Goal], count: Size, most: Size) -> List<Int> {
  // A float that has gone astray still has to give a proposal, which its caller will then refuse.
  var amounts = unrounded(goals, count).map(amount => amount.round().to_int_clamped(0, most))
  mend_rounding(goals, edit amounts, most)
  amounts
}

// A slower way, for when rounding a small amount is too coarse. It rounds the smallest one, up or
// down, and then solves for the others again, so that they make up the difference.
pub fn amounts_one_at_a_time(goals: [Goal], count: Size, most: Size) -> List<Int> {
  var amounts = List.filled(count, 0), rest = Rest(copy goals, count)
  for _ in 0..count {
    smallest = rest.amounts.filter(amount => amount > noise).min_by(amount => amount) else break
    i = rest.amounts.find(smallest) else panic("it's one of them")
    below = smallest.floor().to_int_clamped(0, most)
    above = min(below + 1, most)
    (down, up) = (rest.once_chosen(i, below), rest.once_chosen(i, above))
    (amounts[i], rest) = if down.cost <= up.cost { (below, down) } else { (above, up) }
  }

  mend_rounding(goals, edit amounts, most)
  amounts
}

// Looks for amounts that `is_good` accepts, among those that miss none of the limits. It chooses
// one at a time, as near to the aims as it can, and goes back on a choice that leads nowhere.
// Missing a limit has to cost far more than missing an aim.
pub fn search(
  aims: [Goal],
  limits: [Goal],
  count: Size,
  most: Size,
  is_good: fn([Int]) -> Bool,
) -> List<Int>? {
  require not limits.is_empty()

  // The strong ones come first, so that the weak ones can make up for their rounding.
  order = List.filled_by(count, i => i).sorted_by(i => -largest_weight(limits, i))
  rest = Rest(copy aims + copy limits, count)
  var state = Search {
    amounts: List.filled(count, 0),
    first_limit: aims.size,
    most,
    tries_left: search_effort / rest.goals.size.pow(2),
  }

  if state.can_finish(rest) and state.finish(rest, order, is_good) { state.amounts } else { none }
}

// A try takes time by the square of the number of goals. This allows about 70 for the largest
// recipe, and over a thousand for one with four ranges.
const search_effort = 800_000

type Search { amounts: List<Int>, first_limit: Size, most: Size, tries_left: Int }

// Whether it could keep to the limits, if the amounts that are left didn't have to be whole. A miss
// that costs less than 1 may only be rounding error.
fn Search.can_finish(self, rest: Rest) -> Bool {
  cost_of(rest.goals[@first_limit..], i => rest.amounts[i]) < 1.0
}

// Chooses the amounts that are still open, in that order, and returns whether they came out good.
fn Search.finish(edit self, rest: Rest, open: [Int], is_good: fn([Int]) -> Bool) -> Bool {
  decreases open.size

  i = open.first() else return is_good(@amounts)

  // The values that can work lie together around the best one. So it steps outward on each side in
  // turn, and stops on a side at the first that can't.
  nearest = rest.amounts[i].round().to_int_clamped(0, @most)
  toward = if F64(nearest) < rest.amounts[i] { 1 } else { -1 }
  var sides = Deque<(Int, Int)>()
  sides.push_back((nearest, -toward))
  sides.push_back((nearest + toward, toward))
  while @tries_left > 0 and sides.pop_front() is some((amount, step)) {
    if amount < 0 or amount > @most { continue }
    @tries_left -= 1
    chosen = rest.once_chosen(i, amount)
    if not @can_finish(chosen) { continue }

    @amounts[i] = amount

    // allow(deep-input): there's a level for each supply, and a recipe has at most 20.
    if @finish(chosen, open[1..], is_good) { return true }
    sides.push_back((amount + step, step))
  }

  false
}

// The goals that are left once some amounts have been chosen, and the best of the other amounts.
type Rest { goals: List<Goal>, amounts: List<F64>, cost: F64 }

fn Rest.new(take goals: List<Goal>, count: Size) -> Rest {
  amounts = unrounded(goals, count)
  cost = cost_of(goals, i => amounts[i])
  Rest { goals, amounts, cost }
}

fn Rest.once_chosen(self, i: Int, amount: Int) -> Rest {
  var goals = @goals
  for edit goal in goals {
    goal.aim -= goal.weights[i] * F64(amount)
    goal.weights[i] = 0.0
  }

  Rest(goals, @amounts.size)
}

fn unrounded(goals: [Goal], count: Size) -> List<F64> {
  var tableau = Tableau(goals, count)
  tableau.minimize()
  tableau.amounts()
}

fn cost_of(goals: [Goal], amount: fn(Int) -> F64) -> F64 {
  var cost = 0.0
  for goal in goals {
    var over = -goal.aim
    for i, weight in goal.weights { over += weight * amount(i) }
    cost += if over > 0.0 { over * goal.cost_over } else { -over * goal.cost_under }
  }

  cost
}

fn largest_weight(goals: [Goal], i: Int) -> F64 {
  var largest = noise
  for goal in goals { largest = max(largest, goal.weights[i].abs()) }
  largest
}

// Rounding can cross a costly limit, so this moves amounts by one for as long as that helps. The
// largest amount may move the other way, for when a limit leaves no room for the total to change.
// There's only rounding to undo, which takes a few passes.
fn mend_rounding(goals: [Goal], edit amounts: List<Int>, most: Size) {
  largest = amounts.find_max_by(amount => amount) else return
  var least = cost_of(goals, i => F64(amounts[i]))
  for _ in 0..2 * amounts.size {
    before = least
    for i in 0..amounts.size {
      for (change, offset) in [(-1, 0), (1, 0), (-1, 1), (1, -1)] {
        var moved = copy amounts
        moved[i] += change
        moved[largest] += offset
        cost = cost_of(goals, at => F64(moved[at]))
        if cost < least and moved.all(amount => 0 <= amount <= most) {
          (amounts, least) = (moved, cost)
        }
      }
    }

    if least == before { return }
  }
}

// Anything smaller is taken for rounding error.
const noise = 1e-9

// The same for a column's reduced cost, in which the goals' costs magnify the error.
const least_gain = 1e-6

// A few hundred are enough. This stops the method if ties make it go in circles.
const max_pivots = 2000

// A row for each goal. The columns are the amounts, then each goal's shortfall and excess, and last
// the value of the row's basic column.
type Tableau {
  rows: List<List<F64>>,
  basic: List<Int>,
  reduced_costs: List<F64>,
  scales: List<F64>,  // Each amount's weights are divided by this, so that `noise` suits them all.
}

// It starts with no amounts, and so with each goal missed by the whole of its aim.
fn Tableau.new(goals: [Goal], count: Size) -> Tableau {
  scales = List.filled_by(count, i => largest_weight(goals, i))
  width = count + 2 * goals.size + 1
  var tableau = Tableau { rows: [], basic: [], reduced_costs: List.filled(width, 0.0), scales }
  for at, goal in goals {
    (under, over) = (count + 2 * at, count + 2 * at + 1)
    var row = List.filled(width, 0.0)
    for i in 0..count { row[i] = goal.weights[i] / scales[i] }
    (row[under], row[over], row[width - 1]) = (1.0, -1.0, goal.aim)
    (tableau.reduced_costs[under], tableau.reduced_costs[over]) = (goal.cost_under, goal.cost_over)
    tableau.rows.push(row)
    tableau.basic.push(under)
    tableau.pivot(at, if goal.aim >= 0.0 { under } else { over })
  }

  tableau
}

fn Tableau.minimize(edit self) {
  for _ in 0..max_pivots {
    costs = @reduced_costs[..@reduced_costs.size - 1]
    column = costs.find_min_by(cost => cost) else return
    if costs[column] > -least_gain { return }
    @pivot(@first_row_to_run_out(column) else return, column)
  }
}

// This is Harris's ratio test. Many rows tie, so among those that run out at about the same point
// it takes the largest divisor. A tiny one would magnify the rounding errors in every other row.
fn Tableau.first_row_to_run_out(self, column: Int) -> Int? {
  var reach = F64.infinity()
  for row in @rows {
    if row[column] > noise { reach = min(reach, (value_of(row) + noise) / row[column]) }
  }

  var first: Int? = none, largest = noise
  for at, row in @rows {
    if row[column] > largest and value_of(row) / row[column] <= reach {
      (first, largest) = (some(at), row[column])
    }
  }

  first
}

// Only rounding can take it below zero.
fn value_of(row: [F64]) -> F64 { max(row[row.size - 1], 0.0) }

fn Tableau.pivot(edit self, at: Int, column: Int) {
  divisor = @rows[at][column]
  pivot_row = @rows[at].map(value => value / divisor)
  for edit row in @rows { eliminate(edit row, pivot_row, column) }
  eliminate(edit @reduced_costs, pivot_row, column)
  @rows[at] = pivot_row
  @basic[at] = column
}

fn eliminate(edit row: List<F64>, pivot_row: [F64], column: Int) {
  factor = row[column]
  if factor == 0.0 { return }
  for i in 0..row.size { row[i] -= factor * pivot_row[i] }
}

fn Tableau.amounts(self) -> List<F64> {
  var amounts = List.filled(@scales.size, 0.0)
  for at, row in @rows {
    column = @basic[at]
    if column < amounts.size { amounts[column] = row[row.size - 1] / @scales[column] }
  }

  amounts
}
