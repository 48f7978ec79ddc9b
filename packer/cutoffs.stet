// A supplied combination may have weights below the cutoff, and still has to meet its tolerances.
// The movement that it loses by skipping them comes out of each vertex's tolerance, so the rest is
// stored more precisely. That soon gets costly, above all on a scan, whose noise then has to be
// stored. So the cutoff is lowered until no more than a quarter is lost.

part proofs/losing

import parallel
import ../mesh/footprint { Footprint, strip_size }
import ../mesh/input { Combination, Face, Play }
import ../mesh/travel
import ../mesh/truth
import ./attempts { Attempt }

// A cutoff, and what it leaves of each vertex's tolerance for the weights that play.
pub data Choice { cutoff: F32, tolerances_left: List<F64> }

// Whether a cutoff costs a combination no more than a quarter of any unpinned vertex's tolerance.
pub spec fn loses_little(face: Face, weights: [F32], cutoff: F32, tolerances: [F64]) -> Bool {
  every vertex, tolerance in tolerances {
    face.pinned.has(vertex) or truth.loss(face, weights, cutoff, vertex) <= 0.25 * tolerance
  }
}

// Chooses the largest cutoff, up to the wanted one, at which no combination loses more than the
// attempt's share of any unpinned vertex's tolerance. The input has to have passed `validate`.
pub fn choose(
  face: Face,
  footprints: [Footprint],
  combinations: [Combination],
  tolerances: [F64],
  wanted: F32,
  attempt: Attempt,
) -> Choice {
  proved require face.has_footprints(footprints), face.expressions.size <= u32.max_value()
  proved require every weights in combinations { face.accepts(weights) }
  proved require tolerances.size == face.neutral.size, wanted >= 0.0
  proved require every tolerance in tolerances { tolerance.is_finite() and tolerance >= 0.0 }

  claim result.cutoff <= wanted
  claim every weights in combinations { loses_little(face, weights, result.cutoff, tolerances) }

  if wanted == 0.0 or not attempt.has_cutoff {
    prove every weights in combinations {
      every vertex in 0..tolerances.size { truth.loss(face, weights, 0.0, vertex) == 0.0 }
    } by {
      nothing_is_skipped(face, weights, vertex, face.expressions.size)
    }

    return Choice { cutoff: 0.0, tolerances_left: tolerances }
  }

  faint = combinations.map(weights => {
    input.plays_of(weights).filter(play => play.weight.abs() < wanted)
  })

  // Skipping makes no difference to a pin.
  var limits = tolerances.map(tolerance => attempt.share * tolerance)
  for vertex in face.pinned {
    invariant every each, limit in limits {
      limit >= 0.0 and (face.pinned.has(each) or limit <= 0.25 * tolerances[each])
    }

    limits[vertex] = F64.infinity()
  }

  // Skipped movements may cancel, so a lower cutoff can lose more, and has to be tried afresh.
  var cutoff = wanted
  loop {
    invariant cutoff <= wanted

    strips = parallel.filled_by(face.neutral.size.ceil_div(strip_size), strip => {
      losses_in(strip, face, footprints, faint, limits.chunk_up_to(strip, strip_size), cutoff)
    })

    if strips.all(strip => strip.cutoff == cutoff) {
      prove every index in 0..combinations.size {
        every vertex in 0..tolerances.size {
          truth.loss(face, combinations[index], cutoff, vertex) <= limits[vertex]
        }
      } by {
        prove strips[vertex / strip_size].cutoff == cutoff
        prove moved(face, skipped_in(vertex / strip_size, footprints, faint[index], cutoff), vertex)
          <= limits[vertex]
        is_the_loss(face, footprints, combinations[index], wanted, cutoff, vertex)
      }

      var losses = strips.flat_map(strip => strip.distances)
      for vertex in face.pinned { losses[vertex] = 0.0 }
      left = List.filled_by(losses.size, vertex => tolerances[vertex] - losses[vertex])
      return Choice { cutoff, tolerances_left: left }
    }

    for strip in strips {
      invariant cutoff <= wanted

      cutoff = min(cutoff, strip.cutoff)
    }
  }
}

// The most that each of a strip's vertices loses in any combination. If the strip had to lower the
// cutoff, the distances are a mixture from before and after.
type Losses { cutoff: F32, distances: List<F64> }

fn losses_in(
  strip: Size,
  face: Face,
  footprints: [Footprint],
  faint: [List<Play>],
  limits: [F64],
  cutoff: F32,
) -> Losses {
  proved require limits.size == min(strip_size, face.neutral.size - strip * strip_size)
  proved require face.has_footprints(footprints), not cutoff.is_nan()
  proved require every limit in limits { limit >= 0.0 }

  claim result.cutoff <= cutoff
  claim if result.cutoff == cutoff {
    every plays in faint {
      is_affordable(strip, face, skipped_in(strip, footprints, plays, cutoff), limits)
    }
  }

  var losses = Losses { cutoff, distances: List.filled(limits.size, 0.0) }
  for done, plays in faint {
    invariant losses.cutoff <= cutoff
    invariant if losses.cutoff == cutoff {
      every earlier in faint[..done] {
        is_affordable(strip, face, skipped_in(strip, footprints, earlier, cutoff), limits)
      }
    }

    spec before = losses.cutoff
    var skipped = plays.filter(play => {
      play.weight.abs() < losses.cutoff and footprints[play.expression][strip] != 0
    })

    while skipped.map(play => play.weight.abs()).max_by(size => size) is some(largest) {
      invariant losses.cutoff <= before, every play in skipped { play.weight.abs() < losses.cutoff }
      invariant if losses.cutoff == cutoff {
        identical(skipped, skipped_in(strip, footprints, plays, cutoff))
      }

      distances = distances_moved(strip, face, skipped)
      if are_within(distances, limits) {
        for offset, edit most in losses.distances { most = max(most, distances[offset]) }
        break
      }

      losses.cutoff = largest
      skipped.retain(play => play.weight.abs() < largest)
    }
  }

  losses
}

fn are_within(distances: [F64], limits: [F64]) -> Bool {
  require distances.size == limits.size

  claim result == every offset, distance in distances { distance <= limits[offset] }

  for offset, distance in distances {
    if not (distance <= limits[offset]) { return false }
  }

  true
}

// Returns how far some plays together move each of a strip's vertices.
simd fn distances_moved(strip: Size, face: Face, plays: [Play]) -> List<F64> {
  proved require every movements in face.expressions { movements.size == face.neutral.size }

  claim result.size == min(strip_size, face.neutral.size - strip * strip_size)
  claim every offset, distance in result {
    identical(distance, moved(face, plays, strip * strip_size + offset))
  }

  var travels = List.filled(face.neutral.chunk_up_to(strip, strip_size).size, [0.0; 3])
  for done, play in plays {
    invariant every offset, sum in travels {
      every axis in 0..3 {
        identical(
          sum[axis],
          travel.played_travel(face, plays[..done], strip * strip_size + offset, axis),
        )
      }
    }

    movements = face.expressions[play.expression].chunk_up_to(strip, strip_size)
    travel.add_weighted(edit travels, movements, play.weight)
  }

  travels.map(([x, y, z]) => (x * x + y * y + z * z).sqrt())
}
