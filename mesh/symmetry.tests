import random

test "twins are found across any axis, wherever the face is, even if it's a little lopsided" {
  mirror_axis = each(Axis.all)
  center = each(F32(0), F32(-40))
  places: [(F32, F32); 5] = [(2.0, 1.0), (0.0, 3.0), (-1.1, 6.0), (-2.0, 1.0), (1.0, 6.1)]
  positions = places.map(((across, along)) => {
    var position: Vector = [along; 3]
    position[Int(mirror_axis)] = center + across
    position
  })

  expect find_twins(positions, mirror_axis) == [3, 1, 4, 0, 2]
}

test "an earring has no twin, and doesn't disturb the rest" {
  positions: [Vector; 5] = [
    [-1.0, 0.0, 0.0],
    [1.0, 0.0, 0.0],
    [0.0, 1.0, 0.0],
    [0.0, 2.0, 0.0],
    [30.0, 0.0, 0.0],
  ]
  expect find_twins(positions, :x) == [1, 0, 2, 3, 4]
}

test "a vertex is its twin's twin, even among ties" (points: List<[i8; 3]>, mirror_axis: Axis) {
  positions: List<Vector> =
    points.map(point => [F32(point[0] % 3), F32(point[1] % 3), F32(point[2])])
  twins = find_twins(positions, mirror_axis)
  expect twins.size == points.size
  for vertex, twin in twins { expect twins[twin] == vertex }
}

test "the sweep finds the same point as a search of them all" (seed: Int) {
  var rng = random.new(seed)
  points: List<Point> =
    List.filled_by(1 + rng.below(60), _ => [rng.normal(), rng.normal(), rng.normal()])
  wanted: Point = [rng.normal(), rng.normal(), rng.normal()]
  expect Sweep(points).nearest(wanted) == points.find_min_by(point => {
    (point[0] - wanted[0]).hypot(point[1] - wanted[1]).hypot(point[2] - wanted[2])
  })
}
