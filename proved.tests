test "a pin among moving vertices stays put, whatever the weight" (weight: F32) {
  var face = Face {
    neutral: List.filled_by(40, vertex => [-0.0, F32(vertex), 0.0]),
    expressions: [List.filled(40, [1.0, 2.0, 3.0])],
    pinned: [0, 17, 39],
  }

  face.clear_pinned_movements()
  expect pack_and_blend(face, [[1.0]], 0.01, each(F32(0), 0.5), [weight])[17] == [0.0, 17.0, 0.0]
}
