import facepack { Block, Face, Miss, Vector, pack }
import random
import ./faces { lifted }
import ./model { gives_neutral_back, keeps_pins_still, worst_error }

test "a face may have no vertices, no expressions or no combinations" {
  face = lifted(List.filled(each(0, 1), F32(1)), vertex_count: each(0, 1, 32, 33))
  combinations = List.filled(each(0, 1), List.filled(face.expressions.size, F32(1)))
  expect gives_neutral_back(pack(face, combinations, 0.01), face)
}

test "a negligible expression takes no room" {
  expect pack(lifted([0.009], vertex_count: 64), [[1.0]], 0.01).size
    == pack(lifted([], vertex_count: 64), [], 0.01).size
}

test "movements that are negligible alone are kept if they add up" {
  face = lifted(List.filled(100, F32(0.009)), vertex_count: 5)
  weights = List.filled(100, F32(1))
  expect worst_error(pack(face, [weights], 0.01), face, weights) <= 0.01
}

test "a scan's noise takes no room, though its lengths add up to more than the tolerance" {
  var rng = random.new(1), face = lifted(List.filled(30, F32(0)), vertex_count: 64)
  for edit movements in face.expressions {
    for edit movement in movements {
      for edit part in movement { part = F32(0.002 * rng.normal()) }
    }
  }

  weights = List.filled(30, F32(1))
  bytes = pack(face, [weights], 0.1)
  expect Block.open(bytes).storage().all(storage => storage.patch_count == 0)
  expect worst_error(bytes, face, weights) <= 0.1
}

test "a tiny movement is kept if a large weight magnifies it" {
  face = lifted([0.001], vertex_count: 5)
  expect worst_error(pack(face, [[-500.0]], 0.01), face, [-500.0]) <= 0.01
}

test "an expression that no combination uses can be played alone" {
  face = lifted([1.0, 0.7], vertex_count: 5)
  expect worst_error(pack(face, [[1.0, 0.0]], 0.01), face, [0.0, 1.0]) <= 0.01
}

test "a pin may absorb a movement up to the tolerance, but no more" {
  face = Face { ..lifted([0.25], vertex_count: 5), pinned: [3] }
  expect keeps_pins_still(pack(face, [[1.0]], 0.25), face, [1.0])
  expect pack(face, [[1.0], [2.0]], 0.25) fails :pinned_vertex_moves(Miss {
    combination: 1,
    vertex: 3,
    ..,
  })
}

test "the pins overrule the expressions if the caller says so" {
  var face = Face { ..lifted([4.0], vertex_count: 2), pinned: [1] }
  face.clear_pinned_movements()
  expect face.expressions == [[[0.0, 4.0, 0.0], [0.0, 0.0, 0.0]]]
  bytes = pack(face, [[1.0]], 0.01)
  expect keeps_pins_still(bytes, face, [each(F32(1), F32.max_value(), F32.infinity(), F32.nan())])
}

test "a tolerance of zero is met where the floats are exact, and refused where they aren't" {
  face = lifted([0.1, 1000.0], vertex_count: 3)
  expect worst_error(pack(face, [[0.5, 0.0]], 0.0), face, [0.5, 0.0]) == 0.0
  expect pack(face, [[0.5, 0.0], [1.0, 1.0]], 0.0) fails :tolerance_missed(Miss {
    combination: 1,
    ..,
  })
}

test "a blend that overflows is refused" {
  face = lifted([3e38, -3e38])
  expect pack(face, [[2.0, each(0.0, 2.0)]], 1.0) fails :tolerance_missed(_)
}

test "a tolerance near the largest float doesn't make a blend overflow" {
  face = lifted([1.5e38])
  expect worst_error(pack(face, [[2.0]], 2e38), face, [2.0]) <= 2e38
}

test "a tolerance among the subnormal floats is met, where unpacked floats would meet it" {
  face = lifted([1.96e-36])
  expect worst_error(pack(face, [[0.99]], 5e-41), face, [0.99]) <= 5e-41
}

test "input that makes no sense is refused" {
  var face = Face { ..lifted([1.0]), pinned: [1] }
  expect pack(face, [], 0.1) fails :bad_pin(1)
  expect face.clear_pinned_movements() fails :bad_pin(1)
}

test "a block holds 65,536 expressions, and no more" {
  set_time_limit(120s)
  last_only = List.filled(65_535, F32(0)) + [1.0]
  face = lifted(last_only)
  expect worst_error(pack(face, [last_only], 0.01), face, last_only) <= 0.01
  expect pack(lifted(last_only + [0.0]), [], 0.01) fails :too_many_expressions
}
