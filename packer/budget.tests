import random

// Returns the allowances, in hundredths, of expressions with these reaches at a tolerance of 1.
fn shares(reaches: [F64], combinations: [Combination], extent: F64 = 0.0) -> List<F64> {
  demands =
    List.filled_by(reaches.size, index => Demand { expression: index, reach: reaches[index] })
  Budget(reaches.size, combinations, 1.0).allowances(demands, extent).map(x => (100.0 * x).round())
}

test "expressions share the tolerance only if they're played together" {
  expect shares([9.0, 9.0], [[1.0, 0.0], [0.0, 1.0]]) == [100.0, 100.0]
  expect shares([9.0, 9.0], [[1.0, 1.0]]) == [50.0, 50.0]
}

test "a weight counts by its size, whatever its sign" {
  expect shares([9.0, 9.0], [[-3.0, 1.0]]) == [25.0, 25.0]
}

test "what one expression can't use goes to the others" {
  expect shares([0.1, 9.0], [[1.0, 1.0]]) == [10.0, 90.0]
  expect shares([9.0, 9.0], [[1.0, 1.0], [5.0, 0.0]]) == [20.0, 80.0]
}

test "an expression that's seldom or never used can still be played alone" {
  expect shares([9.0, 9.0], [[0.01, 0.0]]) == [100.0, 100.0]
}

test "nothing is allowed where rounding could use up the tolerance" {
  expect shares([9.0], [[1.0]], extent: 1e8) == [0.0]
  expect shares([1e8], [[1.0]]) == [0.0]
}

test "no combination is overspent" (seed: Int) {
  var rng = random.new(seed)
  count = 1 + rng.below(12)
  combinations = List.filled_by(rng.below(10), _ => {
    List.filled_by(count, _ => F32(if rng.chance(0.5) { 2.0 * rng.normal() } else { 0.0 }))
  })

  demands =
    List.filled_by(count, expression => Demand { expression, reach: (3.0 * rng.normal()).exp() })
  allowances = Budget(count, combinations, 0.5).allowances(demands, 100.0)
  for index, allowance in allowances { expect 0.0 <= allowance <= demands[index].reach }
  for weights in combinations {
    var spent = 0.0
    for index, weight in weights { spent += F64(weight).abs() * allowances[index] }
    expect spent <= 0.5
  }
}
