// Finds each vertex's twin, which is its counterpart on the other side of the face. A wrong twin
// can only make a block larger, since a mirrored patch is tested against the true movements.

import parallel
import ./nearest { Point, Tree, squared_distance }
import ./vector { Axis, Vector }

// Returns each vertex's twin. Two vertices are twins if each is the nearest to the other's mirror
// image. Where several have one position, they're paired with the other side's in order. A vertex
// on the center line, or with no counterpart, is its own twin.
pub fn find_twins(positions: [Vector], mirror_axis: Axis) -> List<Int> {
  require positions.all(vector.is_finite)

  if positions.is_empty() { return [] }
  places = vertices_by_place(positions)
  points = places.map(vertices => point_of(positions[vertices[0]]))
  counts = places.map(vertices => vertices.size)
  nearest = best_reflection(points, counts, Int(mirror_axis)).nearest

  var twins = List.filled_by(positions.size, vertex => vertex)
  for place, opposite in nearest {
    if nearest[opposite] != place { continue }
    for rank, vertex in places[place] { twins[vertex] = places[opposite].get(rank) else vertex }
  }

  twins
}

fn point_of(position: Vector) -> Point { [position[0], position[1], position[2]] }

// Groups the vertices that have the same position, as those along a seam do.
fn vertices_by_place(positions: [Vector]) -> List<List<Int>> {
  vertices = List.filled_by(positions.size, vertex => vertex)
  vertices.group_by(vertex => vector.key_of(positions[vertex])).values()
}

// The point that's nearest to each point's mirror image, and for each vertex, the gap between the
// two.
type Reflection { nearest: List<Int>, gaps: List<F64> }

fn Reflection.new(
  points: [Point],
  counts: [Int],
  tree: Tree,
  axis: Int,
  center: F64,
) -> Reflection {
  images = points.map(point => mirrored(point, axis, center))
  nearest = parallel.map(images, image => tree.nearest(image))
  gaps = per_vertex(counts, at => squared_distance(images[at], points[nearest[at]]).sqrt())
  Reflection { nearest, gaps }
}

// There are two guesses at the center line. The median point is on it if both sides have equally
// many points, however rough they are and however they're split. A vote finds it in spite of
// something like an earring, as long as most vertices are level with their twins. The guess that
// lands more vertices' images on a point wins. `counts` has the number of vertices at each point.
fn best_reflection(points: [Point], counts: [Int], axis: Int) -> Reflection {
  tree = Tree(points)
  middle = median(points.map(point => point[axis]))
  elected = elected_center(points, counts, axis)
  by_middle = Reflection(points, counts, tree, axis, middle)
  if elected == middle { return by_middle }
  by_vote = Reflection(points, counts, tree, axis, elected)

  // An image may be off by a few times the face's roughness, or the rounding of its positions.
  roughness = min(median(by_middle.gaps), median(by_vote.gaps))
  rounding = F64(F32.epsilon()) * median(per_vertex(counts, at => points[at][axis].abs()))
  slack = 3.0 * (roughness + rounding)
  lands_more = by_vote.gaps.count(gap => gap <= slack) > by_middle.gaps.count(gap => gap <= slack)
  if lands_more { by_vote } else { by_middle }
}

// Repeats each point's value for each of its vertices. An ornament may have most of the points,
// though it has few of the vertices.
fn per_vertex<T: Plain>(counts: [Int], value_at: fn(Int) -> T) -> List<T> {
  var values = List<T>()
  for at, count in counts { values.grow_by(count, value_at(at)) }
  values
}

fn median(numbers: [F64]) -> F64 {
  in_order = numbers.sorted_by(number => number)
  (in_order[(numbers.size - 1) / 2] + in_order[numbers.size / 2]) / 2.0
}

fn mirrored(point: Point, axis: Int, center: F64) -> Point {
  var image = point
  image[axis] = 2.0 * center - point[axis]
  image
}

const voter_count = 63

// The voters are vertices, spread evenly from ear to ear, so an ornament gets only its share of the
// votes.
fn elected_center(points: [Point], counts: [Int], axis: Int) -> F64 {
  in_order = per_vertex(counts, at => points[at]).sorted_by(point => point[axis])
  median(parallel.filled_by(voter_count, voter => {
    vote_of(in_order[(2 * voter + 1) * in_order.size / (2 * voter_count)], points, axis)
  }))
}

// Returns the middle of a point and those that are most nearly level with it, as seen along the
// axis. That's usually just its twin, but may be a whole row.
fn vote_of(own: Point, points: [Point], axis: Int) -> F64 {
  (up, forward) = ((axis + 1) % 3, (axis + 2) % 3)
  var least = F64.infinity(), low = own[axis], high = own[axis]
  for point in points {
    squared = square(point[up] - own[up]) + square(point[forward] - own[forward])
    if squared > least or point == own { continue }
    if squared < least { (least, low, high) = (squared, own[axis], own[axis]) }
    (low, high) = (min(low, point[axis]), max(high, point[axis]))
  }

  (low + high) / 2.0
}

fn square(x: F64) -> F64 { x * x }
