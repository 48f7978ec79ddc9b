test "each group has a bit, and -0 doesn't count as a movement" {
  var movements: List<Vector> = List.filled(260, [0.0, -0.0, 0.0])
  for vertex in [17, 47, 64, 259] { movements[vertex][2] = 1.0 }
  expect of(movements) == [0b10110, 1]
}

test "a footprint covers every movement" (count: u8, moved: List<(u8, vector.Axis, F32)>) {
  var movements = List.filled(count, vector.zero)
  for (vertex, axis, part) in moved {
    if vertex < count { movements[vertex][Int(axis)] = part }
  }

  for groups in of(movements) {
    each_span(groups, count, (start, end) => movements[start..end].fill(vector.zero))
  }

  expect movements.all(movement => movement == vector.zero)
}
