import random

fn plain_original(face: Face, vertex: Int) -> Int {
  for other in 0..vertex {
    is_copy = not face.pinned.has(vertex)
      and not face.pinned.has(other)
      and face.neutral[other] == face.neutral[vertex]
      and face.expressions.all(movements => movements[other] == movements[vertex])

    if is_copy { return other }
  }

  vertex
}

test "copies are found as by comparing every two vertices" (seed: Int) {
  var rng = random.new(seed)
  count = rng.below(40)
  parts = [F32(0), -0.0, 0.0, -0.0, 1.0, F32.from_bits(1)]
  lists: List<List<Vector>> = List.filled_by(1 + rng.below(4), _ => {
    List.filled_by(count, _ => [parts[rng.below(2)], parts[rng.below(5)], parts[rng.below(6)]])
  })

  pinned = List.filled_by(count / 8, _ => rng.below(count))
  face = Face { neutral: lists[0], expressions: lists[1..], pinned }
  expect originals_of(face) == List.filled_by(count, vertex => plain_original(face, vertex))
}

// Comparing every two of these would take hours.
test "many vertices at one spot are told apart quickly" {
  count = 200_000
  movements: List<Vector> = List.filled_by(count, vertex => [F32(vertex / 2), 0.0, 0.0])
  face = Face { neutral: List.filled(count, vector.zero), expressions: [movements] }
  expect originals_of(face) == List.filled_by(count, vertex => vertex / 2 * 2)
}
