import random
import ../format/samples { all_alike }
import ../mesh/vector { Vector }
import ./gaps

fn demand_of(expression: Int, movement: Vector) -> Demand {
  movements = all_alike(movement)
  Demand { expression, movements, reach: gaps.reach(movements) }
}

// Returns the allowances, in hundredths, of expressions that move this far, at a tolerance of 1.
fn shares(reaches: [F64], combinations: [Combination], extent: F64 = 0.0) -> List<F64> {
  demands = List.filled_by(reaches.size, index => demand_of(index, [F32(reaches[index]), 0.0, 0.0]))
  Budget(reaches.size, combinations, 1.0).allowances(demands, extent).map(x => (100.0 * x).round())
}

test "expressions share the tolerance only if they're played together" {
  expect shares([9.0, 9.0], [[1.0, 0.0], [0.0, 1.0]]) == [100.0, 100.0]
  expect shares([9.0, 9.0], [[1.0, 1.0]]) == [50.0, 50.0]
}

test "a weight counts by its size, whatever its sign" {
  expect shares([9.0, 9.0], [[-3.0, 1.0]]) == [25.0, 25.0]
}

test "what one expression can't use goes to the others" {
  expect shares([0.1, 9.0], [[1.0, 1.0]]) == [10.0, 90.0]
  expect shares([9.0, 9.0], [[1.0, 1.0], [5.0, 0.0]]) == [20.0, 80.0]
}

test "an expression that's seldom or never used can still be played alone" {
  expect shares([9.0, 9.0], [[0.01, 0.0]]) == [100.0, 100.0]
}

test "nothing is allowed where rounding could use up the tolerance" {
  expect shares([9.0], [[1.0]], extent: 1e8) == [0.0]
  expect shares([1e8], [[1.0]]) == [0.0]
}

test "faint movements are dropped together if they pull different ways" {
  all_on = [List.filled(4, F32(1))]
  expect shares([0.4, 0.4, -0.4, -0.4], all_on) == [40.0, 40.0, 40.0, 40.0]

  // These nearly cancel too, but wouldn't if the last one faded.
  expect shares([0.4, 0.4, 0.4, -0.4], all_on) == [25.0, 25.0, 25.0, 25.0]
  expect shares([0.4, 0.4, -0.4, -0.4], [[1.0, 1.0, -1.0, 1.0]]) == [25.0, 25.0, 25.0, 25.0]
}

test "no combination is overspent, whichever of its weights have faded" (seed: Int) {
  var rng = random.new(seed)
  count = 1 + rng.below(12)
  combinations = List.filled_by(rng.below(10), _ => {
    List.filled_by(count, _ => F32(if rng.chance(0.5) { 2.0 * rng.normal() } else { 0.0 }))
  })

  demands = List.filled_by(count, expression => {
    scale = if rng.chance(0.7) { 0.05 } else { (3.0 * rng.normal()).exp() }
    demand_of(expression, [
      F32(scale * rng.normal()),
      F32(scale * rng.normal()),
      F32(scale * rng.normal()),
    ])
  })

  allowances = Budget(count, combinations, 0.5).allowances(demands, 100.0)
  for index, allowance in allowances { expect 0.0 <= allowance <= demands[index].reach }
  for weights in combinations {
    for still_playing in 0..1 << count {
      var lost = [0.0; 3], spent = 0.0
      for index, weight in weights {
        if (still_playing >> index) & 1 == 0 { continue }
        if allowances[index] < demands[index].reach {
          spent += F64(weight).abs() * allowances[index]
        } else {
          for axis in 0..3 {
            lost[axis] += F64(weight) * F64(demands[index].movements[axis][0])
          }
        }
      }

      expect spent + lost[0].hypot(lost[1]).hypot(lost[2]) <= 0.5
    }
  }
}
