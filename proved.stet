// The package's promises, from the face that's packed to the positions that the game gets. This
// file is only here for its claims.

import ./facepack { Block, Combination, Face, Report, Vector, Worst, measure, pack }
import ./format/block
import ./format/plain
import ./mesh/input
import ./mesh/truth

spec fn has_same_bits(a: Vector, b: Vector) -> Bool {
  every axis in 0..3 { a[axis].bits() == b[axis].bits() }
}

pub fn pack_and_blend(
  face: Face,
  combinations: [Combination],
  tolerance: F64,
  cutoff: F32,
  weights: [F32],
) -> List<Vector> {
  require weights.size == face.expressions.size

  claim if succeeds { result.size == face.neutral.size }

  // For every supplied combination, each vertex lands within its own tolerance of its true
  // position: that of every region that lists it, or the face's if none does.
  claim if succeeds and (any supplied in combinations { identical(supplied, weights) }) {
    every vertex, position in result {
      (every region in face.regions {
        if region.vertices.has(vertex) {
          truth.distance(face, weights, vertex, position) <= region.tolerance
        }
      })
        and if face.is_in_no_region(vertex) {
          truth.distance(face, weights, vertex, position) <= tolerance
        }
    }
  }

  // With all weights at zero, the neutral face comes back exactly.
  claim if succeeds and weights.all(weight => weight == 0.0) {
    every vertex in 0..result.size { has_same_bits(result[vertex], face.neutral[vertex]) }
  }

  // Pinned vertices never move under any blend.
  claim if succeeds {
    every vertex in face.pinned { has_same_bits(result[vertex], face.neutral[vertex]) }
  }

  // Copies never come apart. At rest, one may have -0 where another has 0. The face may be at rest
  // under faint weights too.
  claim if succeeds {
    every a in 0..result.size {
      every b in 0..result.size {
        if truth.are_copies(face, a, b) {
          if weights.all(weight => weight == 0.0) {
            result[a] == result[b]
          } else {
            has_same_bits(result[a], result[b])
              or (result[a] == result[b] and weights.all(weight => weight.abs() < cutoff))
          }
        }
      }
    }
  }

  bytes = pack(face, combinations, tolerance, cutoff)
  Block.open(bytes).blended(weights)
}

// `zeroed` has a zero of either sign in place of any of the weights that are below the cutoff.
pub fn blend_both(packed: Block, weights: [F32], zeroed: [F32]) -> (List<Vector>, List<Vector>) {
  require weights.size == zeroed.size == packed.expression_count()
  proved require every index, weight in weights {
    identical(zeroed[index], weight) or (weight.abs() < packed.cutoff() and zeroed[index] == 0.0)
  }

  // A skipped weight gives exactly the positions that a weight of zero gives.
  claim result.0.size == result.1.size == packed.vertex_count()
  claim every vertex in 0..packed.vertex_count() {
    has_same_bits(result.0[vertex], result.1[vertex])
  } by {
    block.counts_alike(packed, weights, zeroed, vertex)
  }

  (packed.blended(weights), packed.blended(zeroed))
}

// Returns the cutoff that the game's blends will use. `blend` claims to agree with a plain blend of
// what the weights count as under it.
pub fn pack_and_read_cutoff(
  face: Face,
  combinations: [Combination],
  tolerance: F64,
  cutoff: F32,
) -> F32 {
  // A weight that's at or above the given cutoff, or isn't a number, counts at its full value.
  claim if succeeds {
    every weight: F32 {
      if weight != 0.0 and (weight.abs() >= cutoff or weight.is_nan()) {
        identical(plain.counted([weight], result)[0], weight)
      }
    }
  }

  // No block skips a weight of 1, so every expression can be played alone.
  claim if succeeds { plain.counted([1.0], result)[0] == 1.0 }

  // In a supplied combination, the skipped weights move no unpinned vertex by more than a quarter
  // of its own tolerance.
  claim if succeeds {
    every weights in combinations {
      every vertex, own in input.own_tolerances(face, tolerance) {
        face.pinned.has(vertex) or truth.loss(face, weights, result, vertex) <= 0.25 * own
      }
    }
  }

  bytes = pack(face, combinations, tolerance, cutoff)
  Block.open(bytes).cutoff()
}

// Whether an entry admits to an error at least as large as a distance.
spec fn admits(entry: Worst?, distance: F64) -> Bool {
  worst = entry else return false
  if distance.is_nan() { worst.distance == F64.infinity() } else { distance <= worst.distance }
}

pub fn measure_and_blend(
  packed: Block,
  face: Face,
  mixes: [Combination],
  mix: Size,
) -> (Report, List<Vector>) {
  require mix < mixes.size

  // The report never understates an error, in any region or in the rest.
  claim if succeeds {
    (report, positions) = result
    positions.size == face.neutral.size and every vertex, position in positions {
      distance = truth.distance(face, mixes[mix], vertex, position)
      (every index, region in face.regions {
        if region.vertices.has(vertex) { admits(report.regions[index], distance) }
      }) and if face.is_in_no_region(vertex) { admits(report.rest, distance) }
    }
  }

  (measure(packed, face, mixes), packed.blended(mixes[mix]))
}
