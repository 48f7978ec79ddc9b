// Finds each vertex's twin, which is its counterpart on the other side of the face. A wrong twin
// can only make a block larger, since a mirrored patch is tested against the true movements.

import parallel
import ./vector { Axis, Vector }

// Returns each vertex's twin. Two vertices are twins if each is the nearest to the other's mirror
// image. A vertex on the center line, or with no counterpart, is its own twin.
pub fn find_twins(positions: [Vector], mirror_axis: Axis) -> List<Int> {
  require positions.all(vector.is_finite)

  if positions.is_empty() { return [] }
  axis = Int(mirror_axis)

  // Unlike the mean, the median isn't pulled off the center line by something like one earring.
  across = positions.map(position => F64(position[axis])).sorted_by(part => part)
  twice_center = across[(across.size - 1) / 2] + across[across.size / 2]

  points: List<Point> = positions.map(position => [position[0], position[1], position[2]])
  sweep = Sweep(points)
  nearest = parallel.map(points, point => {
    var image = point
    image[axis] = twice_center - point[axis]
    sweep.nearest(image)
  })

  List.filled_by(points.size, vertex => if nearest[nearest[vertex]] == vertex {
    nearest[vertex]
  } else {
    vertex
  })
}

type Point = [F64; 3]
type Entry { depth: F64, point: Point, vertex: Int }

// Points in order of their depth along one direction. Two points are at least as far apart as their
// depths are, so a search only has to look at nearby entries.
type Sweep { entries: List<Entry> }

// The direction is a unit vector. It's oblique, because a mesh's rows often line up with an axis.
fn depth_of(point: Point) -> F64 { 0.48 * point[0] + 0.64 * point[1] + 0.6 * point[2] }

fn Sweep.new(points: [Point]) -> Sweep {
  var entries = List<Entry>()
  for vertex, point in points {
    entries.push(Entry { depth: depth_of(point), point, vertex })
  }

  entries.sort_by(entry => entry.depth)
  Sweep { entries }
}

fn Sweep.nearest(self, point: Point) -> Int {
  depth = depth_of(point)
  start = @entries.partition_point(entry => entry.depth < depth)
  var best = @entries[0].vertex, best_squared = F64.infinity()
  for (first, direction) in [(start, 1), (start - 1, -1)] {
    var index = first
    while @entries.get(index) is some(entry) and square(entry.depth - depth) < best_squared {
      var squared = 0.0
      for axis in 0..3 { squared += square(entry.point[axis] - point[axis]) }
      if squared < best_squared { (best, best_squared) = (entry.vertex, squared) }
      index += direction
    }
  }

  best
}

fn square(x: F64) -> F64 { x * x }
