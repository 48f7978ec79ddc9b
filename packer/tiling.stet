// Groups vertices into tiles of close neighbors. An expression then touches few tiles, and moves
// each tile's vertices alike, whatever order the mesh lists them in.

import ../format/patch { tile_size }
import ../mesh/face as input { Face }
import ../mesh/symmetry
import ../mesh/vector { Vector }

// A pair's two tiles have twins in the same slots. In a single tile, each vertex stands in for its
// own twin, as those on the center line do.
pub type Group = pair(List<Int>, List<Int>) | single(List<Int>)

// Tiles a face. A pinned vertex is in no tile, so no patch can reach it.
pub fn groups_of(face: Face) -> List<Group> {
  twins = face.twins else symmetry.find_twins(face.neutral, face.mirror_axis)
  pinned = Set.of(face.pinned)
  axis = Int(face.mirror_axis)
  var one_side = List<Int>(), singles = List<Int>()
  for vertex, twin in twins {
    if pinned.has(vertex) { continue }
    if twin == vertex or pinned.has(twin) {
      singles.push(vertex)
    } else if (face.neutral[vertex][axis], vertex) < (face.neutral[twin][axis], twin) {
      one_side.push(vertex)
    }
  }

  var groups = List<Group>()
  for tile in into_tiles(one_side, face.neutral) {
    groups.push(:pair(tile, tile.map(vertex => twins[vertex])))
  }

  for tile in into_tiles(singles, face.neutral) { groups.push(:single(tile)) }
  groups
}

// Puts each of the vertices in one tile. All the tiles but the last are full.
fn into_tiles(take vertices: List<Int>, positions: [Vector]) -> List<List<Int>> {
  arrange(edit vertices, positions)
  vertices.chunks(tile_size).map(tile => copy tile)
}

// Cuts the vertices in half across their longest side, at a tile's edge, and does the same to each
// half.
fn arrange(edit vertices: [Int], positions: [Vector]) {
  decreases vertices.size

  if vertices.size <= tile_size { return }
  axis = longest_side(vertices, positions)
  vertices.sort_by(vertex => positions[vertex][axis])
  middle = vertices.size.ceil_div(tile_size) / 2 * tile_size
  arrange(edit vertices[..middle], positions)
  arrange(edit vertices[middle..], positions)
}

fn longest_side(vertices: [Int], positions: [Vector]) -> Int {
  var longest = 0, longest_length = F32(0)
  for axis in 0..3 {
    var low = F32.infinity(), high = -F32.infinity()
    for vertex in vertices {
      low = min(low, positions[vertex][axis])
      high = max(high, positions[vertex][axis])
    }

    if high - low > longest_length { (longest, longest_length) = (axis, high - low) }
  }

  longest
}
