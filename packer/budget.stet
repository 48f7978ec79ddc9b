// Shares the tolerance out among the expressions that move one tile.
//
// Each expression gets an allowance, which is how far its patch may be from its true movements. In
// every combination, the allowances times the sizes of the weights add up to at most the tolerance.
// That doesn't count on errors canceling, so it still holds while any of the weights fade to zero.
//
// But it's too gloomy about a scan's noise, which is in every expression and points every way. So
// the faintest patches may first be dropped as a group, for the most that they could add up to.

import ../format/patch { Movements, tile_size }
import ../mesh/face { Combination }

// Later rounds hand out less and less. Stopping early costs only size, and never accuracy.
const max_rounds = 8

// The fractions of the tolerance below which patches are tried as noise, in rising order.
const noise_levels = [0.125, 0.25, 0.5]

// An expression that a combination plays.
type Play { expression: Int, weight: F64 }

// A combination that plays an expression, with the size of the weight.
type Use { combination: Int, weight: F64 }

// `plays` has a list for each combination, and `uses` has one for each expression.
pub type Budget { tolerance: F64, plays: List<List<Play>>, uses: List<List<Use>> }

// `reach` is the length of the longest of the movements.
pub data Demand { expression: Int, movements: Movements, reach: F64 }

pub fn Budget.new(expression_count: Size, combinations: [Combination], tolerance: F64) -> Budget {
  var plays = List.filled(combinations.size, List<Play>())
  for combination, weights in combinations {
    for expression, weight in weights {
      if weight != 0.0 { plays[combination].push(Play { expression, weight }) }
    }
  }

  // Each expression alone at weight 1 counts as one more combination, so that an expression which
  // nobody uses yet still works.
  for expression in 0..expression_count { plays.push([Play { expression, weight: 1.0 }]) }

  var uses = List.filled(expression_count, List<Use>())
  for combination, played in plays {
    for play in played {
      uses[play.expression].push(Use { combination, weight: play.weight.abs() })
    }
  }

  Budget { tolerance, plays, uses }
}

// Returns an allowance for each demand. It's at most the reach, which means that the patch is to be
// dropped. `extent` is how far the tile's neutral positions are from the origin.
pub fn Budget.allowances(self, demands: [Demand], extent: F64) -> List<F64> {
  available = @left_after_rounding(demands, extent)
  var best = @share_out(available, demands, 0.0), faint_count = 0
  for level in noise_levels {
    noise_limit = level * @tolerance
    faint = demands.filter(demand => demand.reach <= noise_limit)
    if faint.size == faint_count { continue }
    faint_count = faint.size
    left = @left_after_dropping(copy available, faint) else break
    allowances = @share_out(left, demands, noise_limit)
    if likely_size(demands, allowances) < likely_size(demands, best) { best = allowances }
  }

  best
}

// Estimates the bytes of a tile's patches, with their references.
fn likely_size(demands: [Demand], allowances: [F64]) -> F64 {
  var size = 0.0
  for index, demand in demands {
    if allowances[index] == demand.reach { continue }
    width = (1.0 + demand.reach / allowances[index]).log2()
    size += F64(4 + patch.header_size) + 3.0 * width * F64(patch.codes_size(1))
  }

  size
}

// Returns what each combination has left if these patches are dropped, or none if one can't afford
// it.
fn Budget.left_after_dropping(self, take unspent: List<F64>, dropped: [Demand]) -> List<F64>? {
  var places: List<Int?> = List.filled(@uses.size, none)
  for index, demand in dropped { places[demand.expression] = index }
  for combination, played in @plays {
    if played.all(play => places[play.expression] is none) { continue }
    unspent[combination] -= joint_reach(played, dropped, places)
    if unspent[combination] < 0.0 { return none }
  }

  unspent
}

// Bounds how far the dropped patches could move a vertex in one combination. Pulls in opposite
// directions are added up apart, since either may fade before the other. `places` has each
// expression's index in `dropped`.
simd fn joint_reach(played: [Play], dropped: [Demand], places: [Int?]) -> F64 {
  var forward = [[0.0; 3]; tile_size], backward = [[0.0; 3]; tile_size]
  for play in played {
    place = places[play.expression] else continue
    movements = dropped[place].movements
    for slot in 0..tile_size {
      for axis in 0..3 {
        pull = play.weight * F64(movements[axis][slot])
        forward[slot][axis] += if pull > 0.0 { pull } else { 0.0 }
        backward[slot][axis] -= if pull < 0.0 { pull } else { 0.0 }
      }
    }
  }

  var largest = 0.0
  for slot in 0..tile_size {
    var squared = 0.0
    for axis in 0..3 {
      farthest = max(forward[slot][axis], backward[slot][axis])
      squared += farthest * farthest
    }

    largest = max(largest, squared)
  }

  largest.sqrt()
}

// Demands whose reach is within `noise_limit` have been paid for already.
fn Budget.share_out(
  self,
  take unspent: List<F64>,
  demands: [Demand],
  noise_limit: F64,
) -> List<F64> {
  var allowances =
    demands.map(demand => if demand.reach <= noise_limit { demand.reach } else { 0.0 })

  // In each round, a combination offers equal shares of what it has left to its expressions that
  // want more, and each expression takes the smallest of its offers.
  for _ in 0..max_rounds {
    var loads = List.filled(@plays.size, 0.0)
    for index, demand in demands {
      if allowances[index] == demand.reach { continue }
      for use in @uses[demand.expression] { loads[use.combination] += use.weight }
    }

    offers = List.filled_by(loads.size, index => max(unspent[index], 0.0) / loads[index])
    for index, demand in demands {
      if allowances[index] == demand.reach { continue }
      var offer = F64.infinity()
      for use in @uses[demand.expression] { offer = min(offer, offers[use.combination]) }
      raised = min(allowances[index] + offer, demand.reach)
      taken = raised - allowances[index]
      for use in @uses[demand.expression] { unspent[use.combination] -= use.weight * taken }
      allowances[index] = raised
    }
  }

  allowances
}

// Returns each combination's tolerance, less the most that blending in F32s can round away. That
// rounds twice to weigh a movement, once for each that it adds, and once to add the neutral face.
fn Budget.left_after_rounding(self, demands: [Demand], extent: F64) -> List<F64> {
  var travels = List.filled(@plays.size, @tolerance)
  var roundings = List.filled(@plays.size, 3.0)
  for demand in demands {
    for use in @uses[demand.expression] {
      travels[use.combination] += use.weight * demand.reach
      roundings[use.combination] += 1.0
    }
  }

  epsilon = F64(F32.epsilon())
  List.filled_by(
    @plays.size,
    index => @tolerance - epsilon * extent - epsilon * roundings[index] * travels[index],
  )
}
