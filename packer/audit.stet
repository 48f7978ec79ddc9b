// Compares a finished block with the original face, so that the package's promises don't depend on
// the packer's reasoning being right.

import parallel
import ../format/block { Block }
import ../mesh/face { Combination, Face, Miss, Play }
import ../mesh/footprint { Footprint, strip_size }
import ../mesh/vector { Vector }

// A combination, and where the block puts the vertices for it.
type Pose { combination: Int = 0, plays: List<Play> = [], positions: List<Vector> }

// Some of an expression's movements, which begin `start` vertices into a strip.
type Term { start: Int, movements: [Vector], weight: F64 }

// How far the original expressions move a vertex.
type Travel = [F64; 3]

// Whether a block has a face's own neutral positions, and none of its pinned vertices in a tile.
pub spec fn is_faithful(packed: Block, original: Face) -> Bool {
  packed.vertex_count() == original.neutral.size
    and packed.expression_count() == original.expressions.size
    and (every vertex in 0..original.neutral.size {
      is_same(packed.neutral(vertex), original.neutral[vertex])
    })
    and (every vertex in original.pinned {
      0 <= vertex < original.neutral.size and packed.is_in_no_tile(vertex)
    })
}

pub fn check_faithful(packed: Block, original: Face) -> Bool {
  claim if result { is_faithful(packed, original) }

  if packed.vertex_count() != original.neutral.size { return false }
  if packed.expression_count() != original.expressions.size { return false }
  for vertex in 0..original.neutral.size {
    if not is_same(packed.neutral(vertex), original.neutral[vertex]) { return false }
  }

  pinned = Set.of(original.pinned)
  for slot in 0..packed.slot_count() {
    if pinned.has(packed.vertex_in(slot)) { return false }
  }

  original.pinned.all(vertex => 0 <= vertex < original.neutral.size)
}

// Unlike ==, this tells 0 from -0.
fn is_same(a: Vector, b: Vector) -> Bool {
  a[0].bits() == b[0].bits() and a[1].bits() == b[1].bits() and a[2].bits() == b[2].bits()
}

// Plays every combination through the routine that the game will use.
pub fn first_miss(
  packed: Block,
  original: Face,
  footprints: [Footprint],
  combinations: [Combination],
  tolerance: F64,
) -> Miss? {
  batch_size = batch_size_for(original)
  var poses = List.filled_by(min(combinations.size, batch_size), _ => {
    Pose { positions: List.filled(original.neutral.size, vector.zero) }
  })

  for first in 0..combinations.size by batch_size {
    poses.truncate(combinations.size - first)
    poses.parallel_each((offset, edit pose) => {
      pose.combination = first + offset
      pose.plays = face.plays_of(combinations[first + offset])
      packed.blend(combinations[first + offset], edit pose.positions)
    })

    misses = parallel.filled_by(original.neutral.size.ceil_div(strip_size), strip => {
      first_miss_in(strip, poses, original, footprints, tolerance)
    })

    found = misses.filter_map(miss => miss)
    if found.min_by(miss => (miss.combination, miss.vertex)) is some(miss) { return miss }
  }

  none
}

// Combinations are checked several at a time, so that they share their reads of the original face.
// Each takes as much memory as an expression does, so a face with few of those gets small batches.
fn batch_size_for(original: Face) -> Int { (original.expressions.size / 16).clamp(4, 32) }

// Blends one strip's original movements in F64s for each pose, and compares the two.
fn first_miss_in(
  strip: Size,
  poses: [Pose],
  original: Face,
  footprints: [Footprint],
  tolerance: F64,
) -> Miss? {
  first = strip * strip_size
  neutral = original.neutral.chunk_up_to(strip, strip_size)
  var travels = List.filled(neutral.size, [0.0; 3]), terms = List<Term>()
  for pose in poses {
    terms.clear()
    for play in pose.plays {
      footprint.each_span(footprints[play.expression][strip], neutral.size, (start, end) => {
        movements = original.expressions[play.expression][first + start..first + end]
        terms.push(Term { start, movements, weight: play.weight })
      })
    }

    positions = pose.positions.chunk_up_to(strip, strip_size)
    vector.fetch(positions)
    add_up(terms, edit travels)
    if first_too_far(positions, neutral, travels, tolerance) is some((offset, distance)) {
      return Miss { combination: pose.combination, vertex: first + offset, distance }
    }
  }

  none
}

simd fn add_up(terms: [Term], edit travels: [Travel]) {
  for term in terms.first_items(2) { vector.fetch(term.movements) }
  travels.fill([0.0; 3])
  for index, term in terms {
    if terms.get(index + 2) is some(later) { vector.fetch(later.movements) }
    add_weighted(edit travels[term.start..][..term.movements.size], term.movements, term.weight)
  }
}

inline fn add_weighted(edit travels: [Travel], movements: [Vector], weight: F64) {
  require travels.size == movements.size

  for vertex in 0..travels.size {
    for axis in 0..3 {
      travels[vertex][axis] += weight * F64(movements[vertex][axis])
    }
  }
}

// Returns the first vertex that's beyond the tolerance, and its distance. A blend that overflows
// gives NaN, which has to count as a miss.
simd fn first_too_far(
  positions: [Vector],
  neutral: [Vector],
  travels: [Travel],
  tolerance: F64,
) -> (Int, F64)? {
  require neutral.size == positions.size, travels.size == positions.size

  // A square that's strictly less is safe however the tolerance's square was rounded, so square
  // roots are seldom needed.
  var doubts = 0
  for vertex in 0..positions.size {
    squared = squared_error(positions[vertex], neutral[vertex], travels[vertex])
    doubts |= if squared < tolerance * tolerance { 0 } else { 1 }
  }

  if doubts == 0 { return none }
  for vertex in 0..positions.size {
    distance = squared_error(positions[vertex], neutral[vertex], travels[vertex]).sqrt()
    if not (distance <= tolerance) { return (vertex, distance) }
  }

  none
}

inline fn squared_error(position: Vector, rest: Vector, travel: Travel) -> F64 {
  x = F64(position[0]) - F64(rest[0]) - travel[0]
  y = F64(position[1]) - F64(rest[1]) - travel[1]
  z = F64(position[2]) - F64(rest[2]) - travel[2]
  x * x + y * y + z * z
}
