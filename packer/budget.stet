// Shares the tolerance out among the expressions that move one tile.
//
// Each expression gets an allowance, which is how far its patch may be from its true movements. In
// every combination, the allowances times the sizes of the weights add up to at most the tolerance.
// That doesn't count on errors canceling, so it still holds while any of the weights fade to zero.

import ../mesh/face { Combination }

// Later rounds hand out less and less. Stopping early costs only size, and never accuracy.
const max_rounds = 8

// A combination that plays an expression, with the size of the weight.
type Use { combination: Int, weight: F64 }

pub type Budget { tolerance: F64, combination_count: Size, uses: List<List<Use>> }

// `reach` is the longest movement that the expression gives to the tile.
pub data Demand { expression: Int, reach: F64 }

pub fn Budget.new(expression_count: Size, combinations: [Combination], tolerance: F64) -> Budget {
  // Each expression alone at weight 1 counts as one more combination, so that an expression which
  // nobody uses yet still works.
  var uses = List<List<Use>>()
  for expression in 0..expression_count {
    uses.push([Use { combination: combinations.size + expression, weight: 1.0 }])
  }

  for combination, weights in combinations {
    for expression, weight in weights {
      if weight != 0.0 {
        uses[expression].push(Use { combination, weight: weight.abs() })
      }
    }
  }

  Budget { tolerance, combination_count: combinations.size + expression_count, uses }
}

// Returns an allowance for each demand. It's at most the reach, which is enough to drop the patch.
// `extent` is how far the tile's neutral positions are from the origin.
pub fn Budget.allowances(self, demands: [Demand], extent: F64) -> List<F64> {
  var unspent = @left_after_rounding(demands, extent)
  var allowances = List.filled(demands.size, 0.0)

  // In each round, a combination offers equal shares of what it has left to its expressions that
  // want more, and each expression takes the smallest of its offers.
  for _ in 0..max_rounds {
    var loads = List.filled(@combination_count, 0.0)
    for index, demand in demands {
      if allowances[index] == demand.reach { continue }
      for use in @uses[demand.expression] { loads[use.combination] += use.weight }
    }

    offers = List.filled_by(loads.size, index => max(unspent[index], 0.0) / loads[index])
    for index, demand in demands {
      if allowances[index] == demand.reach { continue }
      var offer = F64.infinity()
      for use in @uses[demand.expression] { offer = min(offer, offers[use.combination]) }
      raised = min(allowances[index] + offer, demand.reach)
      taken = raised - allowances[index]
      for use in @uses[demand.expression] { unspent[use.combination] -= use.weight * taken }
      allowances[index] = raised
    }
  }

  allowances
}

// Returns each combination's tolerance, less the most that blending in F32s can round away. That
// rounds twice to weigh a movement, once for each that it adds, and once to add the neutral face.
fn Budget.left_after_rounding(self, demands: [Demand], extent: F64) -> List<F64> {
  var travels = List.filled(@combination_count, @tolerance)
  var roundings = List.filled(@combination_count, 3.0)
  for demand in demands {
    for use in @uses[demand.expression] {
      travels[use.combination] += use.weight * demand.reach
      roundings[use.combination] += 1.0
    }
  }

  epsilon = F64(F32.epsilon())
  List.filled_by(
    @combination_count,
    index => @tolerance - epsilon * extent - epsilon * roundings[index] * travels[index],
  )
}
