// Measures how far off a block is in each region of its face, for an artist to sign off.

part proofs/ranking

import ../format/block { Block }
import ../mesh/footprint { Footprint, strip_size }
import ../mesh/input { Combination, Face }
import ../mesh/truth
import ./poses { Batch, Gauge, can_compare }

// The largest distance from a true position, and where it's found.
pub data Worst { distance: F64, mix: Int, vertex: Int }

// An entry is none if it has nothing to measure, for want of vertices or of mixes.
pub data Report {
  // An entry for each of the face's regions.
  regions: List<Worst?>,
  // The entry for the vertices that are in no region.
  rest: Worst?,
}

// The face and the mixes have to have been validated, which gives the footprints.
pub fn of(packed: Block, face: Face, footprints: [Footprint], mixes: [Combination]) -> Report {
  proved require can_compare(packed, face, footprints, mixes), face.has_sound_regions()

  claim result.regions.size == face.regions.size
  claim every index, region in face.regions {
    is_worst(result.regions[index], region.vertices, packed, face, mixes)
  }

  claim is_worst(result.rest, input.outside_regions(face), packed, face, mixes)

  if mixes.is_empty() {
    return Report { regions: face.regions.map(_ => none), rest: none }
  }

  peaks = peaks_of(packed, face, footprints, mixes)
  Report {
    regions: face.regions.map(region => worst_among(region.vertices, peaks)),
    rest: worst_among(input.outside_regions(face), peaks),
  }
}

// A vertex's largest distance, and the first mix that gives it.
type Peak { distance: F64, mix: Int }

// The peaks of a strip's vertices. Each field has a list, so that vector instructions can be used.
type Strip { distances: List<F64>, mixes: List<Int> }

fn Strip.peak(self, offset: Int) -> Peak {
  Peak { distance: @distances[offset], mix: @mixes[offset] }
}

fn worst_among(vertices: [Int], peaks: [Peak]) -> Worst? {
  proved require every peak in peaks { not peak.distance.is_nan() }

  claim match result {
    none => vertices.is_empty()
    some(worst) => vertices.has(worst.vertex)
      and 0 <= worst.vertex < peaks.size
      and identical(peaks[worst.vertex], Peak { distance: worst.distance, mix: worst.mix })
      and every vertex in vertices {
        0 <= vertex < peaks.size and worst.outranks(Worst {
          distance: peaks[vertex].distance,
          mix: peaks[vertex].mix,
          vertex,
        })
      }
  }

  var worst: Worst? = none
  for vertex in vertices {
    found = Worst { distance: peaks[vertex].distance, mix: peaks[vertex].mix, vertex }
    if worst is some(known) and known.outranks(found) { continue }
    worst = found
  }

  worst
}

// Ties go to the lowest mix, and then to the lowest vertex.
fn Worst.outranks(self, other: Worst) -> Bool {
  if @distance != other.distance { return @distance > other.distance }
  (@mix, @vertex) <= (other.mix, other.vertex)
}

// Returns a peak for each vertex.
fn peaks_of(
  packed: Block,
  face: Face,
  footprints: [Footprint],
  mixes: [Combination],
) -> List<Peak> {
  proved require can_compare(packed, face, footprints, mixes)

  claim result.size == face.neutral.size
  claim every vertex, peak in result { peak.is_of(vertex, packed, face, mixes, mixes.size) }

  var strips = List.filled_by(face.neutral.size.ceil_div(strip_size), strip => {
    size = face.neutral.chunk_up_to(strip, strip_size).size
    Strip { distances: List.filled(size, 0.0), mixes: List.filled(size, 0) }
  })

  var batch = Batch()
  while batch.end() < mixes.size {
    decreases mixes.size - batch.end()
    invariant batch.end() <= mixes.size

    // Each strip has the peaks of the mixes that have been played so far.
    invariant every strip, peaks in strips { peaks.is_of(strip, packed, face, mixes, batch.end()) }

    batch.play_next(packed, face, mixes)
    strips.parallel_each((strip, edit peaks) => {
      invariant every each, other in strips {
        other.is_of(each, packed, face, mixes, if each < strip { batch.end() } else { batch.first })
      }

      measure_strip(edit peaks, strip, batch, packed, face, footprints, mixes)
    })
  }

  List.filled_by(face.neutral.size, vertex => strips[vertex / strip_size].peak(vertex % strip_size))
}

// Raises a strip's peaks by a batch's poses. Only the claims read `packed` and `mixes`.
fn measure_strip(
  edit peaks: Strip,
  strip: Size,
  batch: Batch,
  packed: Block,
  face: Face,
  footprints: [Footprint],
  mixes: [Combination],
) {
  proved require can_compare(packed, face, footprints, mixes), batch.shows(packed, face, mixes)
  proved require strip * strip_size < face.neutral.size,
    peaks.is_of(strip, packed, face, mixes, batch.first)

  claim peaks.is_of(strip, packed, face, mixes, batch.end())

  var gauge = Gauge(strip, face)
  for done, pose in batch.poses {
    invariant peaks.is_of(strip, packed, face, mixes, batch.first + done)

    gauge.compare(pose, face, footprints)
    prove every offset in 0..gauge.size() {
      identical(
        error_of(packed, face, mixes[batch.first + done], strip * strip_size + offset),
        distance_of(gauge, offset),
      )
    }

    raise(edit peaks.distances, edit peaks.mixes, batch.first + done, gauge)
  }
}

// A tie keeps the earlier mix.
simd fn raise(edit distances: [F64], edit mixes: [Int], mix: Int, gauge: Gauge) {
  require distances.size == mixes.size == gauge.size()

  claim every offset in 0..gauge.size() {
    distance = distance_of(gauge, offset)
    if distance > (old distances)[offset] {
      identical(distances[offset], distance) and mixes[offset] == mix
    } else {
      identical(distances[offset], (old distances)[offset]) and mixes[offset] == (old mixes)[offset]
    }
  }

  for offset in 0..distances.size {
    distance = distance_of(gauge, offset)
    is_higher = distance > distances[offset]
    mixes[offset] = if is_higher { mix } else { mixes[offset] }
    distances[offset] = if is_higher { distance } else { distances[offset] }
  }
}

inline fn distance_of(gauge: Gauge, offset: Int) -> F64 {
  require 0 <= offset < gauge.size()

  root = gauge.squared_error(offset).sqrt()
  if root.is_nan() { F64.infinity() } else { root }
}
