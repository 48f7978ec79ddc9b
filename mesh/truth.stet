// What a vertex's true position is, and what copies are. The true movements are the face's own, as
// they were before packing, and SPEC.md calls the true position the "original blended position".
// This is only for claims. It reads every expression's movement, whatever its weight, and knows
// nothing of footprints or blocks.

import ./input { Face }
import ./vector { Vector }

// How far the first `count` expressions move a vertex along an axis, added up in F64s.
pub spec fn travel(face: Face, weights: [F32], vertex: Int, axis: Int, count: Int) -> F64 {
  if count <= 0 { return 0.0 }
  weight = weights.get(count - 1) else 0.0
  travel(face, weights, vertex, axis, count - 1)
    + F64(weight) * part_of(face, count - 1, vertex, axis)
}

pub spec fn part_of(face: Face, expression: Int, vertex: Int, axis: Int) -> F64 {
  movements = face.expressions.get(expression) else return 0.0
  movement = movements.get(vertex) else return 0.0
  if 0 <= axis < 3 { F64(movement[axis]) } else { 0.0 }
}

// The straight-line distance from a position to where the true movements put a vertex.
pub spec fn distance(face: Face, weights: [F32], vertex: Int, position: Vector) -> F64 {
  require 0 <= vertex < face.neutral.size

  (rest, count) = (face.neutral[vertex], face.expressions.size)
  x = F64(position[0]) - F64(rest[0]) - travel(face, weights, vertex, 0, count)
  y = F64(position[1]) - F64(rest[1]) - travel(face, weights, vertex, 1, count)
  z = F64(position[2]) - F64(rest[2]) - travel(face, weights, vertex, 2, count)
  (x * x + y * y + z * z).sqrt()
}

// A distance that isn't a number counts as infinite.
pub spec fn error(face: Face, weights: [F32], vertex: Int, position: Vector) -> F64 {
  require 0 <= vertex < face.neutral.size

  found = distance(face, weights, vertex, position)
  if found.is_nan() { F64.infinity() } else { found }
}

// How far those of the first `count` weights that a cutoff skips would move a vertex along an axis.
pub spec fn skipped_travel(
  face: Face,
  weights: [F32],
  cutoff: F32,
  vertex: Int,
  axis: Int,
  count: Int,
) -> F64 {
  if count <= 0 { return 0.0 }
  weight = weights.get(count - 1) else 0.0
  earlier = skipped_travel(face, weights, cutoff, vertex, axis, count - 1)
  if weight == 0.0 or not (weight.abs() < cutoff) { return earlier }
  earlier + F64(weight) * part_of(face, count - 1, vertex, axis)
}

// How far the weights that a cutoff skips would together have moved a vertex.
pub spec fn loss(face: Face, weights: [F32], cutoff: F32, vertex: Int) -> F64 {
  x = skipped_travel(face, weights, cutoff, vertex, 0, face.expressions.size)
  y = skipped_travel(face, weights, cutoff, vertex, 1, face.expressions.size)
  z = skipped_travel(face, weights, cutoff, vertex, 2, face.expressions.size)
  (x * x + y * y + z * z).sqrt()
}

// Whether two vertices are copies. Here 0 equals -0.
pub spec fn are_copies(face: Face, a: Int, b: Int) -> Bool {
  not face.pinned.has(a)
    and not face.pinned.has(b)
    and are_alike(face.neutral, a, b)
    and every movements in face.expressions { are_alike(movements, a, b) }
}

pub spec fn are_alike(vectors: [Vector], a: Int, b: Int) -> Bool {
  0 <= a < vectors.size and 0 <= b < vectors.size and vectors[a] == vectors[b]
}
