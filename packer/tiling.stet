// Groups vertices into tiles of close neighbors. An expression then touches few tiles, and moves
// each tile's vertices alike, whatever order the mesh lists them in. A tile is stored as precisely
// as its strictest vertex needs, so vertices are first sorted into grades of similar tolerances.

import ../format/patch { tile_size }
import ../mesh/input { Face }
import ../mesh/symmetry
import ../mesh/vector { Vector }

// How many times the least of a grade's tolerances the others may be. Narrow grades spare the loose
// vertices near a tight region, but on a mottled map they scatter each tile across the face.
const grade_ratios = [2.0, 8.0, F64.infinity()]

// A pair's two tiles have twins in the same slots. In a single tile, each vertex stands in for its
// own twin, as those on the center line do.
pub type Group = pair(List<Int>, List<Int>) | single(List<Int>)

// Returns the ways to tile a face that are worth trying, narrowest grades first. A face without
// regions has just one. A pinned vertex is in no tile, so no patch can reach it. Nor is a copy, for
// which its original stands.
pub fn tilings_of(face: Face, originals: [Int], tolerances: [F64]) -> List<List<Group>> {
  pinned = Set.of(face.pinned)
  twins = twins_of_originals(face, originals, pinned)
  axis = Int(face.mirror_axis)
  var one_side = List<Int>(), singles = List<Int>()
  for vertex, twin in twins {
    if pinned.has(vertex) or originals[vertex] != vertex { continue }
    if twin == vertex {
      singles.push(vertex)
    } else if (face.neutral[vertex][axis], vertex) < (face.neutral[twin][axis], twin) {
      one_side.push(vertex)
    }
  }

  var tilings = List<List<Group>>()
  for ratio in grade_ratios {
    grading = Grading { tolerances, ratio }
    tilings.push_unique(groups_of(one_side, singles, twins, face.neutral, grading))
    if is_one_grade(tolerances, ratio) { break }
  }

  tilings
}

// Pairs two unpinned originals if they or any of their copies are twins, and neither is paired yet.
fn twins_of_originals(face: Face, originals: [Int], pinned: Set<Int>) -> List<Int> {
  twins = face.twins else symmetry.find_twins(face.neutral, face.mirror_axis)
  var paired = List.filled_by(twins.size, vertex => vertex)
  for vertex, twin in twins {
    (own, other) = (originals[vertex], originals[twin])
    if pinned.has(own) or pinned.has(other) { continue }
    if paired[own] == own and paired[other] == other { paired.swap(own, other) }
  }

  paired
}

fn groups_of(
  one_side: [Int],
  singles: [Int],
  twins: [Int],
  positions: [Vector],
  grading: Grading,
) -> List<Group> {
  var groups = List<Group>()
  for alike in grading.grades(one_side, vertex => vertex) {
    // Twins stay paired even if their tolerances differ, so that they can still share patches.
    for vertices in grading.grades(alike, vertex => twins[vertex]) {
      for tile in into_tiles(vertices, positions) {
        groups.push(:pair(tile, tile.map(vertex => twins[vertex])))
      }
    }
  }

  for vertices in grading.grades(singles, vertex => vertex) {
    for tile in into_tiles(vertices, positions) { groups.push(:single(tile)) }
  }

  groups
}

type Grading { tolerances: [F64], ratio: F64 }

fn is_one_grade(tolerances: [F64], ratio: F64) -> Bool {
  least = tolerances.min_by(tolerance => tolerance) else return true
  not tolerances.any(tolerance => tolerance > ratio * least)
}

// Each vertex is graded by the tolerance of `judge(vertex)`, which is itself or its twin.
fn Grading.grades(self, vertices: [Int], judge: fn(Int) -> Int) -> List<List<Int>> {
  if is_one_grade(vertices.map(vertex => @tolerances[judge(vertex)]), @ratio) {
    return [copy vertices]
  }

  var grades = List<List<Int>>(), least = 0.0
  for vertex in vertices.sorted_by(vertex => @tolerances[judge(vertex)]) {
    tolerance = @tolerances[judge(vertex)]
    if grades.is_empty() or tolerance > @ratio * least {
      grades.push([])
      least = tolerance
    }

    grades[grades.size - 1].push(vertex)
  }

  grades
}

// Puts each of the vertices in one tile. All the tiles but the last are full.
fn into_tiles(take vertices: List<Int>, positions: [Vector]) -> List<List<Int>> {
  arrange(edit vertices, positions)
  vertices.chunks(tile_size).map(tile => copy tile)
}

// Cuts the vertices in half across their longest side, at a tile's edge, and does the same to each
// half.
fn arrange(edit vertices: [Int], positions: [Vector]) {
  decreases vertices.size

  if vertices.size <= tile_size { return }
  axis = longest_side(vertices, positions)
  vertices.sort_by(vertex => positions[vertex][axis])
  middle = vertices.size.ceil_div(tile_size) / 2 * tile_size
  arrange(edit vertices[..middle], positions)
  arrange(edit vertices[middle..], positions)
}

fn longest_side(vertices: [Int], positions: [Vector]) -> Int {
  var longest = 0, longest_length = F32(0)
  for axis in 0..3 {
    var low = F32.infinity(), high = -F32.infinity()
    for vertex in vertices {
      low = min(low, positions[vertex][axis])
      high = max(high, positions[vertex][axis])
    }

    if high - low > longest_length { (longest, longest_length) = (axis, high - low) }
  }

  longest
}
