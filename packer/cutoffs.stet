// A supplied combination may have weights below the cutoff, and still has to meet its tolerances.
// The movement that it loses by skipping them comes out of each vertex's tolerance, so the rest is
// stored more precisely. That soon gets costly, above all on a scan, whose noise then has to be
// stored. So the cutoff is lowered until no more than a quarter is lost.

import parallel
import ../mesh/face as input { Combination, Face, Play }
import ../mesh/footprint { Footprint, strip_size }
import ./audit

// How much of a tolerance may be lost to skipping.
pub const max_share = 0.25

// The cutoffs to want and the shares to allow, in the order that they're tried. The second is for
// when the first leaves too little for the rounding of floats. Even skipping movements that cancel
// changes that rounding, so the last is no cutoff at all.
pub fn attempts(wanted: F32) -> [(F32, F64); 3] { [(wanted, max_share), (wanted, 0.0), (0.0, 0.0)] }

pub fn skips_any(combinations: [Combination], cutoff: F32) -> Bool {
  combinations.any(weights => weights.any(weight => 0.0 < weight.abs() < cutoff))
}

// A cutoff, and what it leaves of each vertex's tolerance for the weights that play.
pub data Choice { cutoff: F32, tolerances: List<F64> }

// Chooses the largest cutoff, up to the wanted one, at which no combination loses more than a share
// of any unpinned vertex's tolerance. The input has to have passed `validate`.
pub fn choose(
  face: Face,
  footprints: [Footprint],
  combinations: [Combination],
  tolerances: [F64],
  wanted: F32,
  share: F64,
) -> Choice {
  if wanted == 0.0 { return Choice { cutoff: wanted, tolerances } }
  faint = combinations.map(weights => {
    input.plays_of(weights).filter(play => play.weight.abs() < wanted)
  })

  // Skipping makes no difference to a pin.
  var limits = tolerances.map(tolerance => share * tolerance)
  for vertex in face.pinned { limits[vertex] = F64.infinity() }

  // Skipped movements may cancel, so a lower cutoff can lose more, and has to be tried afresh.
  var cutoff = wanted
  loop {
    strips = parallel.filled_by(face.neutral.size.ceil_div(strip_size), strip => {
      losses_in(strip, face, footprints, faint, limits.chunk_up_to(strip, strip_size), cutoff)
    })

    if strips.all(strip => strip.cutoff == cutoff) {
      var losses = strips.flat_map(strip => strip.distances)
      for vertex in face.pinned { losses[vertex] = 0.0 }
      left = List.filled_by(losses.size, vertex => tolerances[vertex] - losses[vertex])
      return Choice { cutoff, tolerances: left }
    }

    for strip in strips { cutoff = min(cutoff, strip.cutoff) }
  }
}

// The most that each of a strip's vertices loses in any combination. If the strip had to lower the
// cutoff, the distances are a mixture from before and after.
type Losses { cutoff: F32, distances: List<F64> }

fn losses_in(
  strip: Size,
  face: Face,
  footprints: [Footprint],
  faint: [List<Play>],
  limits: [F64],
  cutoff: F32,
) -> Losses {
  var losses = Losses { cutoff, distances: List.filled(limits.size, 0.0) }
  for plays in faint {
    var skipped = plays.filter(play => {
      play.weight.abs() < losses.cutoff and footprints[play.expression][strip] != 0
    })

    while skipped.map(play => play.weight.abs()).max_by(size => size) is some(largest) {
      distances = distances_moved(strip, face, skipped)
      if are_within(distances, limits) {
        for offset, edit most in losses.distances { most = max(most, distances[offset]) }
        break
      }

      losses.cutoff = largest
      skipped.retain(play => play.weight.abs() < largest)
    }
  }

  losses
}

fn are_within(distances: [F64], limits: [F64]) -> Bool {
  for offset, distance in distances {
    if distance > limits[offset] { return false }
  }

  true
}

// Returns how far some plays together move each of a strip's vertices.
simd fn distances_moved(strip: Size, face: Face, plays: [Play]) -> List<F64> {
  var travels = List.filled(face.neutral.chunk_up_to(strip, strip_size).size, [0.0; 3])
  for play in plays {
    movements = face.expressions[play.expression].chunk_up_to(strip, strip_size)
    audit.add_weighted(edit travels, movements, play.weight)
  }

  travels.map(([x, y, z]) => (x * x + y * y + z * z).sqrt())
}
