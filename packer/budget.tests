import random
import ../format/samples { all_alike }
import ../mesh/vector { Vector }
import ./gaps

fn demand_of(expression: Int, movement: Vector) -> Demand {
  movements = all_alike(movement)
  Demand { expression, movements, reach: gaps.reach(movements) }
}

// Returns the allowances, in hundredths, of expressions that move this far, at a tolerance of 1.
fn shares(reaches: [F64], combinations: [Combination], extent: F64 = 0.0) -> List<F64> {
  demands = List.filled_by(reaches.size, index => demand_of(index, [F32(reaches[index]), 0.0, 0.0]))
  Budget(reaches.size, combinations).allowances(demands, 1.0, extent).map(x => (100.0 * x).round())
}

test "expressions share the tolerance only if they're played together" {
  expect shares([9.0, 9.0], [[1.0, 0.0], [0.0, 1.0]]) == [100.0, 100.0]
  expect shares([9.0, 9.0], [[1.0, 1.0]]) == [50.0, 50.0]
}

test "a weight counts by its size, whatever its sign" {
  expect shares([9.0, 9.0], [[-3.0, 1.0]]) == [25.0, 25.0]
}

test "what one expression can't use goes to the others" {
  expect shares([0.1, 9.0], [[1.0, 1.0]]) == [10.0, 90.0]
  expect shares([9.0, 9.0], [[1.0, 1.0], [5.0, 0.0]]) == [20.0, 80.0]
}

test "an expression that's seldom or never used can still be played alone" {
  expect shares([9.0, 9.0], [[0.01, 0.0]]) == [100.0, 100.0]
}

test "nothing is allowed where rounding could use up the tolerance" {
  expect shares([9.0], [[1.0]], extent: 1e8) == [0.0]
  expect shares([1e8], [[1.0]]) == [0.0]
}

test "faint movements are dropped together if they pull different ways" {
  all_on = [List.filled(4, F32(1))]
  expect shares([0.4, 0.4, -0.4, -0.4], all_on) == [40.0, 40.0, 40.0, 40.0]

  // These nearly cancel too, but wouldn't if the last one faded.
  expect shares([0.4, 0.4, 0.4, -0.4], all_on) == [25.0, 25.0, 25.0, 25.0]
  expect shares([0.4, 0.4, -0.4, -0.4], [[1.0, 1.0, -1.0, 1.0]]) == [25.0, 25.0, 25.0, 25.0]
}

test "no combination is overspent, whichever of its weights have faded" (seed: Int) {
  var rng = random.new(seed)
  count = 1 + rng.below(12)
  combinations = List.filled_by(rng.below(10), _ => {
    List.filled_by(count, _ => F32(if rng.chance(0.5) { 2.0 * rng.normal() } else { 0.0 }))
  })

  demands = List.filled_by(count, expression => {
    scale = if rng.chance(0.7) { 0.05 } else { (3.0 * rng.normal()).exp() }
    demand_of(expression, [
      F32(scale * rng.normal()),
      F32(scale * rng.normal()),
      F32(scale * rng.normal()),
    ])
  })

  allowances = Budget(count, combinations).allowances(demands, 0.5, 100.0)
  for index, allowance in allowances { expect 0.0 <= allowance <= demands[index].reach }
  for weights in combinations {
    for still_playing in 0..1 << count {
      var lost = [0.0; 3], spent = 0.0
      for index, weight in weights {
        if (still_playing >> index) & 1 == 0 { continue }
        if allowances[index] < demands[index].reach {
          spent += F64(weight).abs() * allowances[index]
        } else {
          for axis in 0..3 {
            lost[axis] += F64(weight) * F64(demands[index].movements[axis][0])
          }
        }
      }

      expect spent + lost[0].hypot(lost[1]).hypot(lost[2]) <= 0.5
    }
  }
}

test "the allowances are exactly those of the plain version" (seed: Int) {
  var rng = random.new(seed)
  count = 1 + rng.below(16)
  combinations = List.filled_by(rng.below(10), _ => {
    List.filled_by(count, _ => F32(if rng.chance(0.4) { rng.normal() } else { 0.0 }))
  })

  var demands = List<Demand>()
  for expression in 0..count {
    if rng.chance(0.2) { continue }
    scale = try rng.choice([0.01, 0.03, 0.05, 0.1, 3.0])
    var movements = all_alike(vector.zero)
    for edit parts in movements {
      for edit part in parts { part = F32(scale * rng.normal()) }
    }

    demands.push(Demand { expression, movements, reach: gaps.reach(movements) })
  }

  budget = Budget(count, combinations)
  tolerance = try rng.choice([0.0, 1e-5, 0.5, 1.0, 1.0, 1e300])
  expect budget.allowances(demands, tolerance, 100.0)
    == budget.plain_allowances(demands, tolerance, 100.0)
}

// The plain version runs one trial after another, each from the start.
fn Budget.plain_allowances(self, demands: [Demand], tolerance: F64, extent: F64) -> List<F64> {
  available = @plain_left_after_rounding(demands, tolerance, extent)
  var best = @plain_share_out(available, demands, 0.0), faint_count = 0
  for level in noise_levels {
    noise_limit = level * tolerance
    faint = demands.filter(demand => demand.reach <= noise_limit)
    if faint.size == faint_count { continue }
    faint_count = faint.size
    left = @plain_left_after_dropping(copy available, faint) else break
    allowances = @plain_share_out(left, demands, noise_limit)
    if plain_likely_size(demands, allowances) < plain_likely_size(demands, best) {
      best = allowances
    }
  }

  best
}

fn plain_likely_size(demands: [Demand], allowances: [F64]) -> F64 {
  var size = 0.0
  for index, demand in demands {
    if allowances[index] == demand.reach { continue }
    width = (1.0 + demand.reach / allowances[index]).log2()
    size += F64(4 + patch.header_size) + 3.0 * width * F64(patch.codes_size(1))
  }

  size
}

fn Budget.plain_left_after_dropping(
  self,
  take unspent: List<F64>,
  dropped: [Demand],
) -> List<F64>? {
  var places: List<Int?> = List.filled(@uses.size, none)
  for index, demand in dropped { places[demand.expression] = index }
  for combination, played in @plays {
    if played.all(play => places[play.expression] is none) { continue }
    unspent[combination] -= plain_joint_reach(played, dropped, places)
    if unspent[combination] < 0.0 { return none }
  }

  unspent
}

fn plain_joint_reach(played: [Play], dropped: [Demand], places: [Int?]) -> F64 {
  var forward = [[0.0; 3]; tile_size], backward = [[0.0; 3]; tile_size]
  for play in played {
    place = places[play.expression] else continue
    movements = dropped[place].movements
    for slot in 0..tile_size {
      for axis in 0..3 {
        pull = F64(play.weight) * F64(movements[axis][slot])
        forward[slot][axis] += if pull > 0.0 { pull } else { 0.0 }
        backward[slot][axis] -= if pull < 0.0 { pull } else { 0.0 }
      }
    }
  }

  var largest = 0.0
  for slot in 0..tile_size {
    var squared = 0.0
    for axis in 0..3 {
      farthest = max(forward[slot][axis], backward[slot][axis])
      squared += farthest * farthest
    }

    largest = max(largest, squared)
  }

  largest.sqrt()
}

fn Budget.plain_share_out(
  self,
  take unspent: List<F64>,
  demands: [Demand],
  noise_limit: F64,
) -> List<F64> {
  var allowances =
    demands.map(demand => if demand.reach <= noise_limit { demand.reach } else { 0.0 })

  for _ in 0..max_rounds {
    var loads = List.filled(@plays.size, 0.0)
    for index, demand in demands {
      if allowances[index] == demand.reach { continue }
      for use in @uses[demand.expression] { loads[use.combination] += use.weight }
    }

    offers = List.filled_by(loads.size, index => max(unspent[index], 0.0) / loads[index])
    for index, demand in demands {
      if allowances[index] == demand.reach { continue }
      var offer = F64.infinity()
      for use in @uses[demand.expression] { offer = min(offer, offers[use.combination]) }
      raised = min(allowances[index] + offer, demand.reach)
      taken = raised - allowances[index]
      for use in @uses[demand.expression] { unspent[use.combination] -= use.weight * taken }
      allowances[index] = raised
    }
  }

  allowances
}

fn Budget.plain_left_after_rounding(
  self,
  demands: [Demand],
  tolerance: F64,
  extent: F64,
) -> List<F64> {
  var travels = List.filled(@plays.size, tolerance)
  var roundings = List.filled(@plays.size, 3.0)
  for demand in demands {
    for use in @uses[demand.expression] {
      travels[use.combination] += use.weight * demand.reach
      roundings[use.combination] += 1.0
    }
  }

  epsilon = F64(F32.epsilon())
  List.filled_by(@plays.size, index => {
    left = tolerance - epsilon * extent - epsilon * roundings[index] * travels[index]
    left - 32_768.0 * F64(2).powi(-149) * roundings[index]
  })
}
