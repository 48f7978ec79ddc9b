// Compares a finished block with the face itself, so that the package's promises don't depend on
// the packer's reasoning being right.

part report, proofs/ranking

import parallel
import ../format/block { Block }
import ../mesh/footprint { Footprint, strip_size }
import ../mesh/input { Combination, Face, Miss, Play }
import ../mesh/travel { Term, Travel }
import ../mesh/truth
import ../mesh/vector { Vector }

// A combination, and where the block puts the vertices for it.
type Pose {
  combination: Int = 0,
  weights: ProofOnly<List<F32>> = proof_only([]),
  plays: List<Play> = [],
  positions: List<Vector>,
}

fn Pose.play(edit self, packed: Block, combination: Int, weights: [F32]) {
  @combination = combination
  @weights = proof_only(weights)
  @plays = input.plays_of(weights)
  packed.blend(weights, edit @positions)
}

// A vertex's tolerance. A smaller square than `safe_square` has a root that's within it, so roots
// are seldom needed.
type Limit { tolerance: F64, safe_square: F64 }
  claim @safe_square == 0.0 or @safe_square.sqrt() <= @tolerance

fn Limit.new(tolerance: F64) -> Limit {
  square = tolerance * tolerance
  Limit { tolerance, safe_square: if square.sqrt() <= tolerance { square } else { 0.0 } }
}

// Whether a block has a face's own neutral positions, and none of its pinned vertices in a tile or
// linked to another.
pub spec fn is_faithful(packed: Block, face: Face) -> Bool {
  packed.vertex_count() == face.neutral.size
    and packed.expression_count() == face.expressions.size
    and (every vertex in 0..face.neutral.size {
      is_same(packed.neutral(vertex), face.neutral[vertex])
    })
    and (every vertex in face.pinned {
      0 <= vertex < face.neutral.size
        and packed.is_in_no_tile(vertex)
        and packed.original_of(vertex) == vertex
    })
}

pub fn check_faithful(packed: Block, face: Face) -> Bool {
  claim if result { is_faithful(packed, face) }

  if packed.vertex_count() != face.neutral.size { return false }
  if packed.expression_count() != face.expressions.size { return false }
  for vertex in 0..face.neutral.size {
    if not is_same(packed.neutral(vertex), face.neutral[vertex]) { return false }
  }

  pinned = Set.of(face.pinned)
  for slot in 0..packed.slot_count() {
    if pinned.has(packed.vertex_in(slot)) { return false }
  }

  originals = packed.originals()
  face.pinned.all(vertex => originals.get(vertex) == vertex)
}

pub spec fn links_all_copies(packed: Block, face: Face) -> Bool {
  every a in 0..face.neutral.size {
    every b in 0..face.neutral.size {
      if truth.are_copies(face, a, b) { packed.original_of(a) == packed.original_of(b) }
    }
  }
}

// Unlike ==, this tells 0 from -0.
fn is_same(a: Vector, b: Vector) -> Bool {
  a[0].bits() == b[0].bits() and a[1].bits() == b[1].bits() and a[2].bits() == b[2].bits()
}

// Whether a blend puts every vertex close enough to its true position.
pub spec fn is_within_tolerance(
  packed: Block,
  face: Face,
  weights: [F32],
  tolerances: [F64],
) -> Bool {
  packed.vertex_count() == face.neutral.size == tolerances.size
    and every vertex in 0..face.neutral.size {
      truth.distance(face, weights, vertex, packed.position(weights, vertex)) <= tolerances[vertex]
    }
}

// Plays every combination through the routine that the game will use.
pub fn first_miss(
  packed: Block,
  face: Face,
  footprints: [Footprint],
  combinations: [Combination],
  tolerances: [F64],
) -> Miss? {
  proved require face.has_footprints(footprints),
    every weights in combinations { face.accepts(weights) }
  proved require packed.vertex_count() == face.neutral.size == tolerances.size,
    packed.expression_count() == face.expressions.size

  claim if result is none {
    every weights in combinations { is_within_tolerance(packed, face, weights, tolerances) }
  }

  limits = tolerances.map(tolerance => Limit(tolerance))
  batch_size = batch_size_for(face)
  var poses = blank_poses(min(combinations.size, batch_size), face)
  for first in 0..combinations.size by batch_size {
    invariant min(combinations.size - first, batch_size) <= poses.size <= batch_size

    poses.truncate(combinations.size - first)
    play_all(edit poses, packed, face, combinations, first)
    misses = parallel.filled_by(face.neutral.size.ceil_div(strip_size), strip => {
      first_miss_in(strip, poses, face, footprints, limits)
    })

    found = misses.filter_map(miss => miss)
    if found.min_by(miss => (miss.combination, miss.vertex)) is some(miss) { return miss }
    prove every pose in poses {
      every vertex in 0..face.neutral.size {
        truth.distance(face, pose.weights, vertex, pose.positions[vertex]) <= tolerances[vertex]
      }
    } by {
      prove misses[vertex / strip_size] is none
    }

    prove every done in first..first + poses.size {
      is_within_tolerance(packed, face, combinations[done], tolerances)
    } by {
      prove poses[done - first].shows(packed, face, combinations[done])
    }
  }

  none
}

fn blank_poses(count: Size, face: Face) -> List<Pose> {
  List.filled_by(count, _ => Pose { positions: List.filled(face.neutral.size, vector.zero) })
}

// Plays a combination in each pose, starting from the one at `first`.
fn play_all(
  edit poses: [Pose],
  packed: Block,
  face: Face,
  combinations: [Combination],
  first: Size,
) {
  proved require first + poses.size <= combinations.size
  proved require every weights in combinations { face.accepts(weights) }
  proved require packed.vertex_count() == face.neutral.size,
    packed.expression_count() == face.expressions.size

  claim every offset, pose in poses {
    pose.combination == first + offset and pose.shows(packed, face, combinations[first + offset])
  }

  poses.parallel_each((offset, edit pose) => {
    pose.play(packed, first + offset, combinations[first + offset])
  })
}

// Combinations are checked several at a time, so that they share their reads of the true movements.
// Each takes as much memory as an expression does, so a face with few of those gets small batches.
fn batch_size_for(face: Face) -> Int { (face.expressions.size / 16).clamp(4, 32) }

// Blends one strip's true movements in F64s for each pose, and compares the two.
fn first_miss_in(
  strip: Size,
  poses: [Pose],
  face: Face,
  footprints: [Footprint],
  limits: [Limit],
) -> Miss? {
  spec vertices_end = min((strip + 1) * strip_size, face.neutral.size)

  proved require strip * strip_size < face.neutral.size, face.has_footprints(footprints)
  proved require face.expressions.size <= block.max_expressions, limits.size == face.neutral.size
  proved require every pose in poses { pose.is_of(face) }

  claim if result is none {
    every pose in poses {
      every vertex in strip * strip_size..vertices_end {
        truth.distance(face, pose.weights, vertex, pose.positions[vertex])
          <= limits[vertex].tolerance
      }
    }
  }

  first = strip * strip_size
  neutral = face.neutral.chunk_up_to(strip, strip_size)
  own_limits = limits.chunk_up_to(strip, strip_size)
  var travels = List.filled(neutral.size, [0.0; 3]), terms = List<Term>()
  for pose in poses {
    travel.list_terms(edit terms, pose.plays, strip, face, footprints)
    positions = pose.positions.chunk_up_to(strip, strip_size)
    vector.fetch(positions)
    travel.add_up(terms, edit travels)
    prove every vertex in first..vertices_end {
      identical(
        truth.distance(face, pose.weights, vertex, pose.positions[vertex]),
        squared_error(positions[vertex - first], neutral[vertex - first], travels[vertex - first])
          .sqrt(),
      )
    }

    if first_too_far(positions, neutral, travels, own_limits) is some((offset, distance)) {
      return Miss { combination: pose.combination, vertex: first + offset, distance }
    }
  }

  none
}

// Returns the first vertex that's beyond its tolerance, and its distance. A blend that overflows
// gives NaN, which has to count as a miss.
simd fn first_too_far(
  positions: [Vector],
  neutral: [Vector],
  travels: [Travel],
  limits: [Limit],
) -> (Int, F64)? {
  require neutral.size == positions.size,
    travels.size == positions.size,
    limits.size == positions.size

  claim (result is none) == every vertex in 0..positions.size {
    squared_error(positions[vertex], neutral[vertex], travels[vertex]).sqrt()
      <= limits[vertex].tolerance
  }

  var doubts = 0
  for vertex in 0..positions.size {
    invariant if doubts == 0 {
      every done in 0..vertex {
        squared_error(positions[done], neutral[done], travels[done]).sqrt()
          <= limits[done].tolerance
      }
    }

    squared = squared_error(positions[vertex], neutral[vertex], travels[vertex])
    doubts |= if squared < limits[vertex].safe_square { 0 } else { 1 }
  }

  if doubts == 0 { return none }
  for vertex in 0..positions.size {
    distance = squared_error(positions[vertex], neutral[vertex], travels[vertex]).sqrt()
    if not (distance <= limits[vertex].tolerance) { return (vertex, distance) }
  }

  none
}

inline fn squared_error(position: Vector, rest: Vector, travel: Travel) -> F64 {
  x = F64(position[0]) - F64(rest[0]) - travel[0]
  y = F64(position[1]) - F64(rest[1]) - travel[1]
  z = F64(position[2]) - F64(rest[2]) - travel[2]
  x * x + y * y + z * z
}

spec fn Pose.is_of(self, face: Face) -> Bool {
  face.accepts(@weights)
    and @weights.size <= block.max_expressions
    and identical(@plays, input.plays_among(@weights, @weights.size))
    and @positions.size == face.neutral.size
}

spec fn Pose.shows(self, packed: Block, face: Face, weights: [F32]) -> Bool {
  @is_of(face)
    and identical(@weights, weights)
    and @positions.size == packed.vertex_count()
    and every vertex, position in @positions {
      identical(position, packed.position(weights, vertex))
    }
}
