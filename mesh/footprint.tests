test "each group has a bit, and -0 doesn't count as a movement" {
  var movements: List<Vector> = List.filled(260, [0.0, -0.0, 0.0])
  for vertex in [17, 47, 64, 259] { movements[vertex][2] = 1.0 }
  expect of(movements) == [0b10110, 1]
}

type Place = Int where 0 <= it <= 3 * strip_size

test "a footprint covers every movement" (count: Place, moved: List<(Place, vector.Axis, F32)>) {
  var movements = List.filled(count, vector.zero)
  for (vertex, axis, part) in moved {
    if vertex < count { movements[vertex][Int(axis)] = part }
  }

  strips = of(movements)
  for vertex, movement in movements {
    if movement != vector.zero { expect expressions_near([vertex], [strips]) == [0] }
  }

  for strip, groups in strips {
    edit members = movements.chunk_up_to(strip, strip_size)
    var done: Size = 0
    while next_span(groups, done, members.size) is some((start, end)) {
      members[start..end].fill(vector.zero)
      done = end
    }
  }

  expect movements.all(movement => movement == vector.zero)
}
