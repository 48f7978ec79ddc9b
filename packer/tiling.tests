import random

test "each vertex is in exactly one tile" (count: u8, seed: Int) {
  var rng = random.new(seed)
  positions: List<Vector> = List.filled_by(count, _ => [F32(rng.below(4)), F32(rng.below(4)), 0.0])
  vertices = List.filled_by(count, vertex => vertex)
  tiles = into_tiles(vertices, positions)
  expect tiles.flat_map(tile => tile).sorted() == vertices
  expect tiles.size == Int(count).ceil_div(32) and tiles.all(tile => tile.size <= 32)
}

test "neighbors share a tile, even if the mesh lists them far apart" {
  corners: [Vector; 4] = [[0.0, 0.0, 0.0], [0.0, 9.0, 0.0], [0.0, 0.0, 5.0], [0.0, 9.0, 5.0]]
  positions = List.filled_by(128, vertex => corners[vertex % 4])
  for tile in into_tiles(List.filled_by(128, vertex => vertex), positions) {
    expect tile.all(vertex => positions[vertex] == positions[tile[0]])
  }
}

test "a pair has one side in each tile, and a pinned vertex leaves its twin single" {
  across: [F32; 7] = [-1.0, 1.0, 2.0, -2.0, 0.0, 3.0, -3.0]
  face = Face { neutral: across.map(x => [x, 0.0, 0.0]), expressions: [], pinned: [5] }
  expect tilings_of(face, [0, 1, 2, 3, 4, 5, 6], List.filled(7, each(0.0, 0.1)))
    == [[:pair([0, 3], [1, 2]), :single([4, 6])]]
}

test "a tight vertex is tried apart from loose ones, and keeps its twin" {
  across: [F32; 6] = [-1.0, 1.0, -2.0, 2.0, -3.0, 3.0]
  face = Face { neutral: across.map(x => [x, 0.0, 0.0]), expressions: [] }
  expect tilings_of(face, [0, 1, 2, 3, 4, 5], [0.5, 0.5, 0.5, each(0.0, -0.0, 0.02), 0.5, 0.5])
    == [[:pair([2], [3]), :pair([0, 4], [1, 5])], [:pair([0, 2, 4], [1, 3, 5])]]
}

test "a copy is in no tile, and lends its twin to its original" {
  across: [F32; 5] = [-1.0, -1.0, 1.0, 0.0, 0.0]
  face = Face { neutral: across.map(x => [x, 0.0, 0.0]), expressions: [], twins: [0, 2, 1, 4, 3] }
  expect tilings_of(face, [0, 0, 2, 3, 3], [0.1; 5]) == [[:pair([0], [2]), :single([3])]]
}
