// The three promises of SPEC.md, and what's dropped as negligible.

import facepack { Block, Face, Miss, pack }
import random
import ./faces { lifted, smiles, still }
import ./generators { any_combination, any_face, any_scale }
import ./model { bits_of, gives_neutral_back, keeps_pins_still, worst_error }

test "a face may have no vertices, no expressions or no combinations" {
  face = lifted(List.filled(each(0, 1), F32(1)), vertex_count: each(0, 1, 32, 33))
  combinations = List.filled(each(0, 1), List.filled(face.expressions.size, F32(1)))
  expect gives_neutral_back(pack(face, combinations, 0.01), face)
}

test "a negligible expression takes no room" {
  expect pack(lifted([0.009], vertex_count: 64), [[1.0]], 0.01).size
    == pack(lifted([], vertex_count: 64), [], 0.01).size
}

test "a dropped expression's weight has no effect" {
  var face = smiles
  face.expressions.push([[0.0, 0.0001, 0.0], still, still])
  bytes = pack(face, [[1.0, 1.0, 1.0]], 0.01)
  block = Block.open(bytes)
  expect block.storage()[2].patch_count == 0
  weight = each(F32(1_000_000), F32.infinity(), F32.nan())
  expect block.blended([1.0, 1.0, weight]).map(bits_of)
    == block.blended([1.0, 1.0, 0.0]).map(bits_of)
}

test "movements that are negligible alone are kept if they add up" {
  face = lifted(List.filled(100, F32(0.009)), vertex_count: 5)
  weights = List.filled(100, F32(1))
  expect worst_error(pack(face, [weights], 0.01), face, weights) <= 0.01
}

test "a scan's noise takes no room, though its lengths add up to more than the tolerance" {
  var rng = random.new(1), face = lifted(List.filled(30, F32(0)), vertex_count: 64)
  for edit movements in face.expressions {
    for edit movement in movements {
      for edit part in movement { part = F32(0.002 * rng.normal()) }
    }
  }

  weights = List.filled(30, F32(1))
  bytes = pack(face, [weights], 0.1)
  expect Block.open(bytes).storage().all(storage => storage.patch_count == 0)
  expect worst_error(bytes, face, weights) <= 0.1
}

test "a tiny movement is kept if a large weight magnifies it" {
  face = lifted([0.001], vertex_count: 5)
  expect worst_error(pack(face, [[-500.0]], 0.01), face, [-500.0]) <= 0.01
}

test "an expression that no combination uses can be played alone" {
  face = lifted([1.0, 0.7], vertex_count: 5)
  expect worst_error(pack(face, [[1.0, 0.0]], 0.01), face, [0.0, 1.0]) <= 0.01
}

test "a pin may absorb a movement up to the tolerance, but no more" {
  face = Face { ..lifted([0.25], vertex_count: 5), pinned: [3] }
  expect keeps_pins_still(pack(face, [[1.0]], 0.25), face, [1.0])
  expect pack(face, [[1.0], [2.0]], 0.25) fails :pinned_vertex_moves(Miss {
    combination: 1,
    vertex: 3,
    ..,
  })
}

test "the pins overrule the expressions if the caller says so" {
  var face = Face { ..lifted([4.0], vertex_count: 2), pinned: [1] }
  face.clear_pinned_movements()
  expect face.expressions == [[[0.0, 4.0, 0.0], [0.0, 0.0, 0.0]]]
  bytes = pack(face, [[1.0]], 0.01)
  expect keeps_pins_still(bytes, face, [each(F32(1), F32.max_value(), F32.infinity(), F32.nan())])
}

test "a sound face is packed, and keeps its tolerance, its neutral face and its pins" (seed: Int) {
  var rng = random.new(seed)
  tolerance = any_scale(-20.0, 20.0, edit rng)
  face = any_face(tolerance, edit rng)
  combinations = List.filled_by(rng.below(5), _ => any_combination(face, edit rng))
  bytes = pack(face, combinations, tolerance)

  expect gives_neutral_back(bytes, face)
  for weights in combinations { expect worst_error(bytes, face, weights) <= tolerance }
  wild = face.expressions.map(_ => [F32(-7), 1e30, F32.infinity(), F32.nan()][rng.below(4)])
  expect keeps_pins_still(bytes, face, wild)
}

// The proof that a blend agrees with a plain one is about such vertices.
test "a packed face has no vertex in two slots" (seed: Int) {
  var rng = random.new(seed)
  bytes = pack(any_face(0.1, edit rng), [], 0.1)
  block = Block.open(bytes)
  slots = List.filled_by(block.slot_count(), slot => block.vertex_in(slot))
  listed = slots.filter(vertex => vertex < block.vertex_count())
  expect Set.of(listed).size == listed.size
}

test "the tolerance holds while weights fade, and between two combinations" (seed: Int) {
  var rng = random.new(seed)
  face = any_face(0.1, edit rng)
  start = any_combination(face, edit rng)
  end = any_combination(face, edit rng)
  bytes = pack(face, [start, end], 0.1)

  expect worst_error(bytes, face, start.map(weight => weight * F32(rng.float()))) <= 0.1
  progress = F32(rng.float())
  between =
    List.filled_by(start.size, index => start[index] * (1.0 - progress) + end[index] * progress)
  expect worst_error(bytes, face, between) <= 0.1
}
