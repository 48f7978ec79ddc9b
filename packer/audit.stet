// Compares a finished block with the original face, so that the package's promises don't depend on
// the packer's reasoning being right.

import parallel
import ../format/block { Block }
import ../mesh/face { Combination, Face, Miss }
import ../mesh/vector { Vector }

// Whether a block has a face's own neutral positions, and none of its pinned vertices in a tile.
pub spec fn is_faithful(packed: Block, original: Face) -> Bool {
  packed.vertex_count() == original.neutral.size
    and packed.expression_count() == original.expressions.size
    and (every vertex in 0..original.neutral.size {
      is_same(packed.neutral(vertex), original.neutral[vertex])
    })
    and (every vertex in original.pinned {
      0 <= vertex < original.neutral.size and packed.is_in_no_tile(vertex)
    })
}

pub fn check_faithful(packed: Block, original: Face) -> Bool {
  claim if result { is_faithful(packed, original) }

  if packed.vertex_count() != original.neutral.size { return false }
  if packed.expression_count() != original.expressions.size { return false }
  for vertex in 0..original.neutral.size {
    if not is_same(packed.neutral(vertex), original.neutral[vertex]) { return false }
  }

  pinned = Set.of(original.pinned)
  for slot in 0..packed.slot_count() {
    if pinned.has(packed.vertex_in(slot)) { return false }
  }

  original.pinned.all(vertex => 0 <= vertex < original.neutral.size)
}

// Unlike ==, this tells 0 from -0.
fn is_same(a: Vector, b: Vector) -> Bool {
  a[0].bits() == b[0].bits() and a[1].bits() == b[1].bits() and a[2].bits() == b[2].bits()
}

// Plays every combination through the routine that the game will use.
pub fn first_miss(
  packed: Block,
  original: Face,
  combinations: [Combination],
  tolerance: F64,
) -> Miss? {
  misses = parallel.filled_by(combinations.size, combination => {
    distances = errors(packed, original, combinations[combination])

    // A blend that overflows gives NaN, which has to count as a miss.
    distances
      .find_where(distance => not (distance <= tolerance))
      .map(vertex => Miss { combination, vertex, distance: distances[vertex] })
  })

  misses.filter_map(miss => miss).first()
}

// Returns how far each vertex lands from its original blended position, which is worked out in
// F64s.
fn errors(packed: Block, original: Face, weights: [F32]) -> List<F64> {
  var travels = List.filled(original.neutral.size, [0.0; 3])
  for expression, weight in weights {
    if weight != 0.0 {
      add_weighted(edit travels, original.expressions[expression], weight)
    }
  }

  positions = packed.blended(weights)
  List.filled_by(positions.size, vertex => {
    var squared = 0.0
    for axis in 0..3 {
      error =
        F64(positions[vertex][axis]) - F64(original.neutral[vertex][axis]) - travels[vertex][axis]
      squared += error * error
    }

    squared.sqrt()
  })
}

simd fn add_weighted(edit travels: [[F64; 3]], movements: [Vector], weight: F64) {
  require travels.size == movements.size

  for vertex in 0..travels.size {
    for axis in 0..3 {
      travels[vertex][axis] += weight * F64(movements[vertex][axis])
    }
  }
}
