import random

test "the tree finds the same point as a search of them all" (seed: Int) {
  var rng = random.new(seed)
  points: List<Point> =
    List.filled_by(1 + rng.below(300), _ => [rng.normal(), rng.normal(), rng.normal()])
  wanted: Point = [rng.normal(), rng.normal(), rng.normal()]
  expect Tree(points).nearest(wanted) == points.find_min_by(point => {
    (point[0] - wanted[0]).hypot(point[1] - wanted[1]).hypot(point[2] - wanted[2])
  })
}

test "among ties and repeats, no point is nearer than the one that's found" (seed: Int) {
  var rng = random.new(seed)
  points: List<Point> =
    List.filled_by(1 + rng.below(300), _ => [F64(rng.below(3)), F64(rng.below(3)), 0.0])
  wanted: Point = [F64(rng.below(9)) / 2.0, F64(rng.below(9)) / 2.0, F64(rng.below(2))]
  found = squared_distance(points[Tree(points).nearest(wanted)], wanted)
  expect points.all(point => squared_distance(point, wanted) >= found)
}

// Each cut takes off only one or two of these, so the tree is hundreds of nodes deep.
test "points at every power of two along each axis are all found" {
  var points = List<Point>()
  for power in -149..128 {
    for axis in 0..3 {
      var point = [0.0; 3]
      point[axis] = F64(2).powi(power)
      points.push(point)
    }
  }

  tree = Tree(points)
  for index, point in points { expect tree.nearest(point) == index }
}
