// The spec's three promises, from the face that's packed to the positions that the game gets.
// This file is only here for its claims.

import ./facepack { Block, Combination, Face, Vector, pack }
import ./mesh/original

spec fn has_same_bits(a: Vector, b: Vector) -> Bool {
  every axis in 0..3 { a[axis].bits() == b[axis].bits() }
}

pub fn pack_and_blend(
  face: Face,
  combinations: [Combination],
  tolerance: F64,
  weights: [F32],
) -> List<Vector> {
  require weights.size == face.expressions.size

  claim if succeeds { result.size == face.neutral.size }

  // For every supplied combination, each vertex lands within tolerance of its original position.
  claim if succeeds and (any supplied in combinations { identical(supplied, weights) }) {
    every vertex, position in result {
      original.distance(face, weights, vertex, position) <= tolerance
    }
  }

  // With all weights at zero, the neutral face comes back exactly.
  claim if succeeds and weights.all(weight => weight == 0.0) {
    every vertex in 0..result.size { has_same_bits(result[vertex], face.neutral[vertex]) }
  }

  // Pinned vertices never move under any blend.
  claim if succeeds {
    every vertex in face.pinned { has_same_bits(result[vertex], face.neutral[vertex]) }
  }

  bytes = pack(face, combinations, tolerance)
  Block.open(bytes).blended(weights)
}
