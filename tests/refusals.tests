// Input that `pack` refuses before it tries to pack.

import facepack { Face, pack }
import ./faces { lifted }
import ./model { worst_error }

test "input that makes no sense is refused" {
  var face = Face { ..lifted([1.0]), pinned: [1] }
  expect pack(face, [], 0.1) fails :bad_pin(1)
  expect face.clear_pinned_movements() fails :bad_pin(1)
}

test "a block holds 65,536 expressions, and no more" {
  set_time_limit(120s)
  last_only = List.filled(65_535, F32(0)) + [1.0]
  face = lifted(last_only)
  expect worst_error(pack(face, [last_only], 0.01), face, last_only) <= 0.01
  expect pack(lifted(last_only + [0.0]), [], 0.01) fails :too_many_expressions
}
