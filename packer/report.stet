// Measures how far off a block is in each region of its face, for an artist to sign off.

part of audit

// The largest distance from a true position, and where it's found.
pub data Worst { distance: F64, mix: Int, vertex: Int }

// An entry is none if it has nothing to measure, for want of vertices or of mixes.
pub data Report {
  // An entry for each of the face's regions.
  regions: List<Worst?>,
  // The entry for the vertices that are in no region.
  rest: Worst?,
}

// The face and the mixes have to have passed `validate_mixes`, which gives the footprints.
pub fn report(packed: Block, face: Face, footprints: [Footprint], mixes: [Combination]) -> Report {
  proved require can_measure(packed, face, footprints, mixes), face.has_sound_regions()

  claim result.regions.size == face.regions.size
  claim every index, region in face.regions {
    is_worst(result.regions[index], region.vertices, packed, face, mixes)
  }

  claim is_worst(result.rest, input.outside_regions(face), packed, face, mixes)

  if mixes.is_empty() {
    return Report { regions: face.regions.map(_ => none), rest: none }
  }

  peaks = peaks_of(packed, face, footprints, mixes)
  Report {
    regions: face.regions.map(region => worst_among(region.vertices, peaks)),
    rest: worst_among(input.outside_regions(face), peaks),
  }
}

// A vertex's largest distance, and the first mix that gives it.
type Peak { distance: F64, mix: Int }

// The peaks of a strip's vertices. Each field has a list, so that vector instructions can be used.
type Strip { distances: List<F64>, mixes: List<Int> }

fn Strip.peak(self, offset: Int) -> Peak {
  Peak { distance: @distances[offset], mix: @mixes[offset] }
}

fn worst_among(vertices: [Int], peaks: [Peak]) -> Worst? {
  proved require every peak in peaks { not peak.distance.is_nan() }

  claim match result {
    none => vertices.is_empty()
    some(worst) => vertices.has(worst.vertex)
      and 0 <= worst.vertex < peaks.size
      and identical(peaks[worst.vertex], Peak { distance: worst.distance, mix: worst.mix })
      and every vertex in vertices {
        0 <= vertex < peaks.size and worst.outranks(Worst {
          distance: peaks[vertex].distance,
          mix: peaks[vertex].mix,
          vertex,
        })
      }
  }

  var worst: Worst? = none
  for vertex in vertices {
    found = Worst { distance: peaks[vertex].distance, mix: peaks[vertex].mix, vertex }
    if worst is some(known) and known.outranks(found) { continue }
    worst = found
  }

  worst
}

// Ties go to the lowest mix, and then to the lowest vertex.
fn Worst.outranks(self, other: Worst) -> Bool {
  if @distance != other.distance { return @distance > other.distance }
  (@mix, @vertex) <= (other.mix, other.vertex)
}

// Returns a peak for each vertex.
fn peaks_of(
  packed: Block,
  face: Face,
  footprints: [Footprint],
  mixes: [Combination],
) -> List<Peak> {
  proved require can_measure(packed, face, footprints, mixes)

  claim result.size == face.neutral.size
  claim every vertex, peak in result { peak.is_of(vertex, packed, face, mixes, mixes.size) }

  var strips = List.filled_by(face.neutral.size.ceil_div(strip_size), strip => {
    size = face.neutral.chunk_up_to(strip, strip_size).size
    Strip { distances: List.filled(size, 0.0), mixes: List.filled(size, 0) }
  })

  batch_size = batch_size_for(face)
  var poses = blank_poses(min(mixes.size, batch_size), face)
  spec var done = 0
  for first in 0..mixes.size by batch_size {
    invariant min(mixes.size - first, batch_size) <= poses.size <= batch_size

    // Each strip has the peaks of the mixes that have been played so far.
    invariant every strip, peaks in strips { peaks.is_of(strip, packed, face, mixes, done) }
    invariant done == min(first, mixes.size)

    poses.truncate(mixes.size - first)
    play_all(edit poses, packed, face, mixes, first)
    strips.parallel_each((strip, edit peaks) => {
      invariant every each, other in strips {
        other.is_of(
          each,
          packed,
          face,
          mixes,
          if each < strip { first + poses.size } else { first },
        )
      }

      measure_strip(edit peaks, strip, poses, packed, face, footprints, mixes, first)
    })

    spec done += poses.size
  }

  List.filled_by(face.neutral.size, vertex => strips[vertex / strip_size].peak(vertex % strip_size))
}

// Raises a strip's peaks by the poses. Only the claims read `packed`, `mixes` and `first`.
fn measure_strip(
  edit peaks: Strip,
  strip: Size,
  poses: [Pose],
  packed: Block,
  face: Face,
  footprints: [Footprint],
  mixes: [Combination],
  first: Size,
) {
  proved require can_measure(packed, face, footprints, mixes),
    strip * strip_size < face.neutral.size
  proved require first + poses.size <= mixes.size, peaks.is_of(strip, packed, face, mixes, first)
  proved require every offset, pose in poses {
    pose.combination == first + offset and pose.shows(packed, face, mixes[first + offset])
  }

  claim peaks.is_of(strip, packed, face, mixes, first + poses.size)

  neutral = face.neutral.chunk_up_to(strip, strip_size)
  var travels = List.filled(neutral.size, [0.0; 3]), terms = List<Term>()
  for done, pose in poses {
    invariant peaks.is_of(strip, packed, face, mixes, first + done)

    travel.list_terms(edit terms, pose.plays, strip, face, footprints)
    positions = pose.positions.chunk_up_to(strip, strip_size)
    vector.fetch(positions)
    travel.add_up(terms, edit travels)
    prove every offset in 0..neutral.size {
      identical(
        error_of(packed, face, mixes[first + done], strip * strip_size + offset),
        distance_of(positions[offset], neutral[offset], travels[offset]),
      )
    }

    raise(edit peaks.distances, edit peaks.mixes, pose.combination, positions, neutral, travels)
  }
}

// A tie keeps the earlier mix.
simd fn raise(
  edit distances: [F64],
  edit mixes: [Int],
  mix: Int,
  positions: [Vector],
  neutral: [Vector],
  travels: [Travel],
) {
  require distances.size == mixes.size == positions.size == neutral.size == travels.size

  claim every vertex in 0..positions.size {
    distance = distance_of(positions[vertex], neutral[vertex], travels[vertex])
    if distance > (old distances)[vertex] {
      identical(distances[vertex], distance) and mixes[vertex] == mix
    } else {
      identical(distances[vertex], (old distances)[vertex]) and mixes[vertex] == (old mixes)[vertex]
    }
  }

  for vertex in 0..positions.size {
    distance = distance_of(positions[vertex], neutral[vertex], travels[vertex])
    is_higher = distance > distances[vertex]
    mixes[vertex] = if is_higher { mix } else { mixes[vertex] }
    distances[vertex] = if is_higher { distance } else { distances[vertex] }
  }
}

inline fn distance_of(position: Vector, rest: Vector, travel: Travel) -> F64 {
  root = squared_error(position, rest, travel).sqrt()
  if root.is_nan() { F64.infinity() } else { root }
}
