// Checks that a finished block keeps each vertex within its own tolerance, so that this promise
// doesn't depend on the packer's reasoning being right.

import parallel
import ../format/block { Block }
import ../mesh/footprint { Footprint, strip_size }
import ../mesh/input { Combination, Face, Miss, PackError }
import ../mesh/truth
import ./poses { Batch, Gauge, can_compare }

// A vertex's tolerance. A smaller square than `safe_square` has a root that's within it, so roots
// are seldom needed.
type Limit { tolerance: F64, safe_square: F64 }
  claim @safe_square == 0.0 or @safe_square.sqrt() <= @tolerance

fn Limit.new(tolerance: F64) -> Limit {
  square = tolerance * tolerance
  Limit { tolerance, safe_square: if square.sqrt() <= tolerance { square } else { 0.0 } }
}

// Whether a blend puts every vertex close enough to its true position.
pub spec fn is_within_tolerance(
  packed: Block,
  face: Face,
  weights: [F32],
  tolerances: [F64],
) -> Bool {
  packed.vertex_count() == face.neutral.size == tolerances.size
    and every vertex in 0..face.neutral.size {
      truth.distance(face, weights, vertex, packed.position(weights, vertex)) <= tolerances[vertex]
    }
}

// Plays every combination through the routine that the game will use, and fails if a vertex is off.
pub fn check(
  packed: Block,
  face: Face,
  footprints: [Footprint],
  combinations: [Combination],
  tolerances: [F64],
) fails PackError {
  proved require can_compare(packed, face, footprints, combinations),
    tolerances.size == face.neutral.size

  claim if succeeds {
    every weights in combinations { is_within_tolerance(packed, face, weights, tolerances) }
  }

  if first_miss(packed, face, footprints, combinations, tolerances) is some(miss) {
    if face.pinned.has(miss.vertex) { fail :pinned_vertex_moves(miss) }
    fail :tolerance_missed(miss)
  }
}

fn first_miss(
  packed: Block,
  face: Face,
  footprints: [Footprint],
  combinations: [Combination],
  tolerances: [F64],
) -> Miss? {
  proved require can_compare(packed, face, footprints, combinations),
    tolerances.size == face.neutral.size

  claim if result is none {
    every weights in combinations { is_within_tolerance(packed, face, weights, tolerances) }
  }

  limits = tolerances.map(tolerance => Limit(tolerance))
  var batch = Batch()
  while batch.end() < combinations.size {
    decreases combinations.size - batch.end()

    // No combination that has been played so far has a miss.
    invariant every done in 0..batch.end() {
      is_within_tolerance(packed, face, combinations[done], tolerances)
    }

    batch.play_next(packed, face, combinations)
    misses = parallel.filled_by(face.neutral.size.ceil_div(strip_size), strip => {
      first_miss_in(strip, batch, face, footprints, limits)
    })

    found = misses.filter_map(miss => miss)
    if found.min_by(miss => (miss.combination, miss.vertex)) is some(miss) { return miss }
    prove every pose in batch.poses {
      every vertex in 0..face.neutral.size { pose.distance(face, vertex) <= tolerances[vertex] }
    } by {
      prove misses[vertex / strip_size] is none
    }

    prove every done in batch.first..batch.end() {
      is_within_tolerance(packed, face, combinations[done], tolerances)
    } by {
      prove batch.poses[done - batch.first].shows(packed, face, combinations[done])
    }
  }

  none
}

fn first_miss_in(
  strip: Size,
  batch: Batch,
  face: Face,
  footprints: [Footprint],
  limits: [Limit],
) -> Miss? {
  spec vertices_end = min((strip + 1) * strip_size, face.neutral.size)

  proved require strip * strip_size < face.neutral.size, face.has_footprints(footprints)
  proved require limits.size == face.neutral.size, every pose in batch.poses { pose.is_of(face) }

  claim if result is none {
    every pose in batch.poses {
      every vertex in strip * strip_size..vertices_end {
        pose.distance(face, vertex) <= limits[vertex].tolerance
      }
    }
  }

  own_limits = limits.chunk_up_to(strip, strip_size)
  var gauge = Gauge(strip, face)
  for done, pose in batch.poses {
    gauge.compare(pose, face, footprints)
    if first_too_far(gauge, own_limits) is some((offset, distance)) {
      return Miss { combination: batch.first + done, vertex: strip * strip_size + offset, distance }
    }
  }

  none
}

// Returns the first vertex that's beyond its tolerance, and its distance. A blend that overflows
// gives NaN, which has to count as a miss.
simd fn first_too_far(gauge: Gauge, limits: [Limit]) -> (Int, F64)? {
  require limits.size == gauge.size()

  claim (result is none)
    == every offset, limit in limits { gauge.squared_error(offset).sqrt() <= limit.tolerance }

  var doubts = 0
  for offset in 0..limits.size {
    invariant if doubts == 0 {
      every done in 0..offset { gauge.squared_error(done).sqrt() <= limits[done].tolerance }
    }

    doubts |= if gauge.squared_error(offset) < limits[offset].safe_square { 0 } else { 1 }
  }

  if doubts == 0 { return none }
  for offset, limit in limits {
    distance = gauge.squared_error(offset).sqrt()
    if not (distance <= limit.tolerance) { return (offset, distance) }
  }

  none
}
