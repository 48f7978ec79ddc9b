// Shares a tile's tolerance out among the expressions that move it.
//
// Each expression gets an allowance, which is how far its patch may be from its true movements. In
// every combination, the allowances times the sizes of the weights add up to at most the tolerance.
// That doesn't count on errors canceling, so it still holds while any of the weights fade to zero.
//
// But it's too gloomy about a scan's noise, which is in every expression and points every way. So
// the faintest patches may first be dropped as a group, for the most that they could add up to.

import ../format/patch { Movements, tile_size }
import ../mesh/input { Combination, Play }
import ./gaps { lanes, larger }

// Later rounds hand out less and less. Stopping early costs only size, and never accuracy.
const max_rounds = 8

// A step times a weight may be subnormal. It's then rounded to a multiple of the smallest F32,
// however small it is, and a patch's level multiplies that error.
const max_underflow = F64(F32.from_bits(1)) * -F64(i16.min_value())

// The fractions of the tolerance below which patches are tried as noise, in rising order.
const noise_levels = [0.125, 0.25, 0.5]

// The tolerance is shared out in four trials side by side, one in each lane of a vector. The first
// drops no noise, and the others have a level each.
const trial_count = 4
type Trials = [F64; trial_count]

// A combination that plays an expression, with the size of the weight.
type Use { combination: u32, weight: F32 }

// `plays` has a list for each combination, and `uses` has one for each expression.
pub type Budget { plays: List<List<Play>>, uses: List<List<Use>> }

// `reach` is the length of the longest of the movements.
pub data Demand { expression: Int, movements: Movements, reach: F64 }

pub fn Budget.new(expression_count: Size, combinations: [Combination]) -> Budget {
  var plays = combinations.map(weights => input.plays_of(weights))

  // Each expression alone at weight 1 counts as one more combination, so that an expression which
  // nobody uses yet still works.
  for expression in 0..expression_count {
    plays.push([Play { expression: u32(expression), weight: 1.0 }])
  }

  var uses = List.filled(expression_count, List<Use>())
  for combination, played in plays {
    for play in played {
      uses[play.expression].push(Use { combination: u32(combination), weight: play.weight.abs() })
    }
  }

  Budget { plays, uses }
}

// Returns an allowance for each demand. It's at most the reach, which means that the patch is to be
// dropped. `extent` is how far the tile's neutral positions are from the origin.
pub fn Budget.allowances(self, demands: [Demand], tolerance: F64, extent: F64) -> List<F64> {
  available = @left_after_rounding(demands, tolerance, extent)
  var unspent: List<Trials> = available.map(amount => [amount; trial_count])
  var noise_limits = [0.0; trial_count], left = copy available, last_limit = -1.0
  for step, level in noise_levels {
    limit = level * tolerance
    affected = @combinations_using(demands, reach => last_limit < reach <= limit)
    if affected.is_empty() { continue }
    if not @drop_noise(demands, limit, affected, available, edit left) { break }
    for combination, amount in left { unspent[combination][1 + step] = amount }
    (noise_limits[1 + step], last_limit) = (limit, limit)
  }

  smallest_trial(demands, @share_out(unspent, demands, noise_limits))
}

fn smallest_trial(demands: [Demand], allowances: [Trials]) -> List<F64> {
  var best = allowances.map(trials => trials[0])
  var best_size = likely_size(demands, best)
  for trial in 1..trial_count {
    tried = allowances.map(trials => trials[trial])
    if tried == best { continue }
    size = likely_size(demands, tried)
    if size < best_size { (best, best_size) = (tried, size) }
  }

  best
}

// Estimates the bytes of a tile's patches, with their references.
fn likely_size(demands: [Demand], allowances: [F64]) -> F64 {
  var size = 0.0
  for index, demand in demands {
    if allowances[index] == demand.reach { continue }
    width = (1.0 + demand.reach / allowances[index]).log2()
    size += F64(4 + patch.header_size) + 3.0 * width * F64(patch.codes_size(1))
  }

  size
}

fn Budget.combinations_using(self, demands: [Demand], has_reach: fn(F64) -> Bool) -> List<u32> {
  var is_listed = List.filled(@plays.size, false), found = List<u32>()
  for demand in demands {
    if not has_reach(demand.reach) { continue }
    for use in @uses[demand.expression] {
      if not is_listed[use.combination] { found.push(use.combination) }
      is_listed[use.combination] = true
    }
  }

  found
}

// Works out what the affected combinations have left if every patch within the limit is dropped.
// Returns false if one can't afford it.
fn Budget.drop_noise(
  self,
  demands: [Demand],
  limit: F64,
  affected: [u32],
  available: [F64],
  edit left: [F64],
) -> Bool {
  var places: List<u32?> = List.filled(@uses.size, none)
  for index, demand in demands {
    if demand.reach <= limit { places[demand.expression] = u32(index) }
  }

  for combination in affected {
    left[combination] = available[combination] - joint_reach(@plays[combination], demands, places)
    if left[combination] < 0.0 { return false }
  }

  true
}

// Bounds how far the dropped patches could move a vertex in one combination. Pulls in opposite
// directions are added up apart, since either may fade before the other. `places` has each dropped
// expression's index in `demands`.
simd fn joint_reach(played: [Play], demands: [Demand], places: [u32?]) -> F64 {
  var forward = [[[0.0; lanes]; 4]; 3], backward = [[[0.0; lanes]; 4]; 3]
  for play in played {
    place = places[play.expression] else continue
    for axis in 0..3 {
      for row in 0..4 {
        for lane in 0..lanes {
          pull = F64(play.weight) * F64(demands[place].movements[axis][lanes * row + lane])
          forward[axis][row][lane] += larger(pull, 0.0)
          backward[axis][row][lane] -= if pull < 0.0 { pull } else { 0.0 }
        }
      }
    }
  }

  var largest = [0.0; lanes]
  for row in 0..4 {
    var squares = [0.0; lanes]
    for axis in 0..3 {
      for lane in 0..lanes {
        farthest = larger(forward[axis][row][lane], backward[axis][row][lane])
        squares[lane] += farthest * farthest
      }
    }

    for lane in 0..lanes { largest[lane] = larger(largest[lane], squares[lane]) }
  }

  gaps.largest_of(largest).sqrt()
}

// Demands whose reach is within a trial's noise limit have been paid for already.
simd fn Budget.share_out(
  self,
  take unspent: List<Trials>,
  demands: [Demand],
  noise_limits: Trials,
) -> List<Trials> {
  // A combination's load is the total weight of its expressions that want more.
  var loads = List.filled(unspent.size, [0.0; trial_count]), offers = copy loads
  var allowances = List.filled(demands.size, [0.0; trial_count])
  for index, demand in demands {
    for trial, limit in noise_limits {
      if demand.reach <= limit { allowances[index][trial] = demand.reach }
    }

    @charge(demand, allowances[index], allowances[index], edit unspent, edit loads)
  }

  // In each round, a combination offers equal shares of what it has left to its expressions that
  // want more, and each expression takes the smallest of its offers.
  for _ in 0..max_rounds {
    make_offers(unspent, edit loads, edit offers)
    for index, demand in demands {
      allowance = allowances[index]
      if allowance == [demand.reach; trial_count] { continue }
      offer = @smallest_offer(demand, offers)
      var raised = [0.0; trial_count]
      for trial in 0..trial_count {
        // The offer may be NaN in a trial where nothing more is wanted, which gives the reach too.
        raised[trial] = smaller(allowance[trial] + offer[trial], demand.reach)
      }

      @charge(demand, allowance, raised, edit unspent, edit loads)
      allowances[index] = raised
    }
  }

  allowances
}

// Also clears the loads, for the next round.
inline fn make_offers(unspent: [Trials], edit loads: [Trials], edit offers: [Trials]) {
  require loads.size == unspent.size, offers.size == unspent.size

  for combination in 0..unspent.size {
    for trial in 0..trial_count {
      offers[combination][trial] =
        larger(unspent[combination][trial], 0.0) / loads[combination][trial]
      loads[combination][trial] = 0.0
    }
  }
}

// Goes from both ends at once, since each comparison has to wait for the one before it.
inline fn Budget.smallest_offer(self, demand: Demand, offers: [Trials]) -> Trials {
  uses = @uses[demand.expression]
  var smallest = [F64.infinity(); trial_count]
  for index in 0..uses.size.ceil_div(2) {
    (early, late) = (uses[index].combination, uses[uses.size - 1 - index].combination)
    for trial in 0..trial_count {
      smallest[trial] = smaller(smaller(offers[early][trial], offers[late][trial]), smallest[trial])
    }
  }

  smallest
}

// Returns `b` if `a` is NaN.
inline fn smaller(a: F64, b: F64) -> F64 {
  if a < b { a } else { b }
}

// Takes a rise in an allowance from the combinations that use it, and adds to their next loads.
inline fn Budget.charge(
  self,
  demand: Demand,
  allowance: Trials,
  raised: Trials,
  edit unspent: [Trials],
  edit loads: [Trials],
) {
  require loads.size == unspent.size

  var taken = [0.0; trial_count], wanting = [0.0; trial_count]
  for trial in 0..trial_count {
    taken[trial] = raised[trial] - allowance[trial]
    wanting[trial] = if raised[trial] == demand.reach { 0.0 } else { 1.0 }
  }

  for use in @uses[demand.expression] {
    weight = F64(use.weight)
    for trial in 0..trial_count { unspent[use.combination][trial] -= weight * taken[trial] }
    for trial in 0..trial_count { loads[use.combination][trial] += weight * wanting[trial] }
  }
}

// Returns each combination's tolerance, less the most that blending in F32s can round away. That
// rounds twice to weigh a movement, once for each that it adds, and once to add the neutral face.
fn Budget.left_after_rounding(self, demands: [Demand], tolerance: F64, extent: F64) -> List<F64> {
  var travels = List.filled(@plays.size, tolerance)
  var roundings = List.filled(@plays.size, 3.0)
  for demand in demands {
    for use in @uses[demand.expression] {
      travels[use.combination] += F64(use.weight) * demand.reach
      roundings[use.combination] += 1.0
    }
  }

  epsilon = F64(F32.epsilon())
  List.filled_by(@plays.size, index => {
    left = tolerance - epsilon * extent - epsilon * roundings[index] * travels[index]
    left - max_underflow * roundings[index]
  })
}
