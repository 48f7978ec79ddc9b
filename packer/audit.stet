// Plays every combination through the routine that the game will use, and compares the result with
// the original movements. So the tolerance doesn't depend on the packer's reasoning being right.

import parallel
import ../format/block { Block }
import ../mesh/face { Combination, Face, Miss }

pub fn first_miss(
  packed: Block,
  original: Face,
  combinations: [Combination],
  tolerance: F64,
) -> Miss? {
  misses = parallel.filled_by(combinations.size, combination => {
    distances = errors(packed, original, combinations[combination])

    // A blend that overflows gives NaN, which has to count as a miss.
    distances
      .find_where(distance => not (distance <= tolerance))
      .map(vertex => Miss { combination, vertex, distance: distances[vertex] })
  })

  misses.filter_map(miss => miss).first()
}

// Returns how far each vertex lands from its original blended position, which is worked out in
// F64s.
fn errors(packed: Block, original: Face, weights: [F32]) -> List<F64> {
  var travels = List.filled(original.neutral.size, [0.0; 3])
  for expression, weight in weights {
    if weight != 0.0 {
      add_weighted(edit travels, original.expressions[expression], weight)
    }
  }

  positions = packed.blended(weights)
  List.filled_by(positions.size, vertex => {
    var squared = 0.0
    for axis in 0..3 {
      error =
        F64(positions[vertex][axis]) - F64(original.neutral[vertex][axis]) - travels[vertex][axis]
      squared += error * error
    }

    squared.sqrt()
  })
}

simd fn add_weighted(edit travels: [[F64; 3]], movements: [[F32; 3]], weight: F64) {
  require travels.size == movements.size

  for vertex in 0..travels.size {
    for axis in 0..3 {
      travels[vertex][axis] += weight * F64(movements[vertex][axis])
    }
  }
}
