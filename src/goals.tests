fn exactly(weights: [F64], aim: F64) -> Goal {
  Goal { weights, aim, cost_under: 1.0, cost_over: 1.0 }
}

test "goals are all met if they can be" {
  expect best_amounts([exactly([1.0, 1.0], 10.0), exactly([1.0, -1.0], -4.0)], 2, 99) == [3, 7]
}

test "an amount is never negative, even if that would meet a goal" {
  expect best_amounts([exactly([1.0], -5.0)], 1, 99) == [0]
}

test "rounding doesn't cross a costly limit" {
  limit = Goal { weights: [1.0], aim: 2.9, cost_over: 1000.0 }
  expect best_amounts([exactly([1.0], 2.8), limit], 1, 99) == [2]
}

type Weight = Int where -9 <= it <= 9
type Amount = Int where 0 <= it <= 1000
type Equations = List<(Weight, Weight, Weight)> where it.size <= 6

test "equations that were made from an answer are solved" (
  equations: Equations,
  a: Amount,
  b: Amount,
  c: Amount,
) {
  var goals =
    equations.map(((x, y, z)) => exactly([F64(x), F64(y), F64(z)], F64(x * a + y * b + z * c)))

  // These leave only the one answer, so that it's a whole one.
  goals.push(exactly([1.0, 1.0, 0.0], F64(a + b)))
  goals.push(exactly([0.0, 1.0, 1.0], F64(b + c)))
  goals.push(exactly([1.0, 0.0, 1.0], F64(a + c)))
  expect best_amounts(goals, 3, 1000) == [a, b, c]
}
