// Measures how far off a block is in each region of its face, for an artist to sign off.

part of audit

// The largest distance from an original blended position, and where it's found.
pub data Worst { distance: F64, mix: Int, vertex: Int }

// An entry is none if it has nothing to measure, for want of vertices or of mixes.
pub data Report {
  // An entry for each of the face's regions.
  regions: List<Worst?>,
  // The entry for the vertices that are in no region.
  rest: Worst?,
}

// The face and the mixes have to have passed `validate_mixes`, which gives the footprints.
pub fn report(
  packed: Block,
  original: Face,
  footprints: [Footprint],
  mixes: [Combination],
) -> Report {
  if mixes.is_empty() {
    return Report { regions: original.regions.map(_ => none), rest: none }
  }

  peaks = peaks_of(packed, original, footprints, mixes)
  Report {
    regions: original.regions.map(region => worst_among(region.vertices, peaks)),
    rest: worst_among(face.outside_regions(original), peaks),
  }
}

// A vertex's largest distance, and the first mix that gives it.
type Peak { distance: F64, mix: Int }

// The peaks of a strip's vertices. Each field has a list, so that vector instructions can be used.
type Strip { distances: List<F64>, mixes: List<Int> }

fn Strip.peak(self, offset: Int) -> Peak {
  Peak { distance: @distances[offset], mix: @mixes[offset] }
}

fn worst_among(vertices: [Int], peaks: [Peak]) -> Worst? {
  var worst: Worst? = none
  for vertex in vertices {
    found = Worst { distance: peaks[vertex].distance, mix: peaks[vertex].mix, vertex }
    if worst is some(known) and known.outranks(found) { continue }
    worst = found
  }

  worst
}

// Ties go to the lowest mix, and then to the lowest vertex.
fn Worst.outranks(self, other: Worst) -> Bool {
  if @distance != other.distance { return @distance > other.distance }
  (@mix, @vertex) <= (other.mix, other.vertex)
}

// Returns a peak for each vertex.
fn peaks_of(
  packed: Block,
  original: Face,
  footprints: [Footprint],
  mixes: [Combination],
) -> List<Peak> {
  var strips = List.filled_by(original.neutral.size.ceil_div(strip_size), strip => {
    size = original.neutral.chunk_up_to(strip, strip_size).size
    Strip { distances: List.filled(size, 0.0), mixes: List.filled(size, 0) }
  })

  batch_size = batch_size_for(original)
  var poses = blank_poses(min(mixes.size, batch_size), original)
  for first in 0..mixes.size by batch_size {
    poses.truncate(mixes.size - first)
    play_all(edit poses, packed, original, mixes, first)
    strips.parallel_each((strip, edit peaks) => {
      measure_strip(edit peaks, strip, poses, original, footprints)
    })
  }

  List.filled_by(
    original.neutral.size,
    vertex => strips[vertex / strip_size].peak(vertex % strip_size),
  )
}

fn measure_strip(
  edit peaks: Strip,
  strip: Size,
  poses: [Pose],
  original: Face,
  footprints: [Footprint],
) {
  neutral = original.neutral.chunk_up_to(strip, strip_size)
  var travels = List.filled(neutral.size, [0.0; 3]), terms = List<Term>()
  for pose in poses {
    list_terms(edit terms, pose, strip, original, footprints)
    positions = pose.positions.chunk_up_to(strip, strip_size)
    vector.fetch(positions)
    add_up(terms, edit travels)
    raise(edit peaks.distances, edit peaks.mixes, pose.combination, positions, neutral, travels)
  }
}

simd fn raise(
  edit distances: [F64],
  edit mixes: [Int],
  mix: Int,
  positions: [Vector],
  neutral: [Vector],
  travels: [Travel],
) {
  require distances.size == mixes.size == positions.size == neutral.size == travels.size

  for vertex in 0..positions.size {
    root = squared_error(positions[vertex], neutral[vertex], travels[vertex]).sqrt()
    distance = if root.is_nan() { F64.infinity() } else { root }
    is_higher = distance > distances[vertex]
    mixes[vertex] = if is_higher { mix } else { mixes[vertex] }
    distances[vertex] = if is_higher { distance } else { distances[vertex] }
  }
}
