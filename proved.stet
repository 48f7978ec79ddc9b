// The package's promises, from the face that's packed to the positions that the game gets. This
// file is only here for its claims.

import ./facepack { Block, Combination, Face, Report, Vector, Worst, measure, pack }
import ./mesh/original

spec fn has_same_bits(a: Vector, b: Vector) -> Bool {
  every axis in 0..3 { a[axis].bits() == b[axis].bits() }
}

pub fn pack_and_blend(
  face: Face,
  combinations: [Combination],
  tolerance: F64,
  weights: [F32],
) -> List<Vector> {
  require weights.size == face.expressions.size

  claim if succeeds { result.size == face.neutral.size }

  // For every supplied combination, each vertex lands within its own tolerance of its original
  // position: that of every region that lists it, or the face's if none does.
  claim if succeeds and (any supplied in combinations { identical(supplied, weights) }) {
    every vertex, position in result {
      (every region in face.regions {
        if region.vertices.has(vertex) {
          original.distance(face, weights, vertex, position) <= region.tolerance
        }
      })
        and if face.is_in_no_region(vertex) {
          original.distance(face, weights, vertex, position) <= tolerance
        }
    }
  }

  // With all weights at zero, the neutral face comes back exactly.
  claim if succeeds and weights.all(weight => weight == 0.0) {
    every vertex in 0..result.size { has_same_bits(result[vertex], face.neutral[vertex]) }
  }

  // Pinned vertices never move under any blend.
  claim if succeeds {
    every vertex in face.pinned { has_same_bits(result[vertex], face.neutral[vertex]) }
  }

  // Copies never come apart. At rest, one may have -0 where another has 0.
  claim if succeeds {
    every a in 0..result.size {
      every b in 0..result.size {
        if original.are_copies(face, a, b) {
          if weights.all(weight => weight == 0.0) {
            result[a] == result[b]
          } else {
            has_same_bits(result[a], result[b])
          }
        }
      }
    }
  }

  bytes = pack(face, combinations, tolerance)
  Block.open(bytes).blended(weights)
}

// Whether an entry admits to an error at least as large as a distance.
spec fn admits(entry: Worst?, distance: F64) -> Bool {
  worst = entry else return false
  if distance.is_nan() { worst.distance == F64.infinity() } else { distance <= worst.distance }
}

pub fn measure_and_blend(
  block: Block,
  face: Face,
  mixes: [Combination],
  mix: Size,
) -> (Report, List<Vector>) {
  require mix < mixes.size

  // The report never understates an error, in any region or in the rest.
  claim if succeeds {
    (report, positions) = result
    positions.size == face.neutral.size and every vertex, position in positions {
      distance = original.distance(face, mixes[mix], vertex, position)
      (every index, region in face.regions {
        if region.vertices.has(vertex) { admits(report.regions[index], distance) }
      }) and if face.is_in_no_region(vertex) { admits(report.rest, distance) }
    }
  }

  (measure(block, face, mixes), block.blended(mixes[mix]))
}
