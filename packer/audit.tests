import ../format/samples { small_block, small_contents }

// The face that the small block holds exactly.
fn small_face() -> Face {
  var expressions = List.filled(3, List.filled(3, vector.zero))
  expressions[0][0] = [1.0, 2.0, 3.0]
  expressions[2][2] = [-1.0, 2.0, 3.0]
  Face { neutral: small_contents().neutral, expressions, pinned: [1] }
}

test "a changed neutral position or a pin in a tile is noticed" {
  bytes = small_block()
  packed = Block.open(bytes)
  var original = small_face()
  expect check_faithful(packed, original)
  expect not check_faithful(packed, Face { ..original, pinned: [1, 2] })
  original.neutral[1][0] = 0.0  // The block has -0.
  expect not check_faithful(packed, original)
}

test "a miss is a straight-line distance, and one right at the tolerance is allowed" {
  bytes = small_block()
  packed = Block.open(bytes)
  var original = small_face()
  original.expressions[2][2] = [1.0, 5.0, 9.0]  // This is off by (2, 3, 6), whose length is 7.
  combinations: List<Combination> = [[1.0, 0.0, 0.5], [0.0, 0.0, -1.0]]
  expect first_miss(packed, original, combinations, 7.0) is none
  expect first_miss(packed, original, combinations, 6.99)
    == Miss { combination: 1, vertex: 2, distance: 7.0 }
}
