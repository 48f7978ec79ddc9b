// Left and right mirror pairs, which are stored once.

import facepack { Axis, Block, Face, Region, Storage, Vector, pack }
import random
import ../demo/athlete { Muscle }
import ./faces { smile_combinations, smiles }
import ./model { meets_own_tolerances, mirrors_in, worst_error }

const side = 64
const tolerance = 0.01

// Returns random vectors for one side of a face, and their mirror images for the other.
fn two_sides(axis: Axis, seed: Int) -> (List<Vector>, List<Vector>) {
  var rng = random.new(seed)
  left: List<Vector> =
    List.filled_by(side, _ => [F32(rng.float()), F32(rng.float()), F32(rng.float())])
  var right = copy left
  for edit image in right { image[Int(axis)] *= -1.0 }
  (left, right)
}

// A symmetric face with a left wink and a right wink.
fn winking(axis: Axis) -> Face {
  (left, right) = two_sides(axis, 1)
  (left_wink, right_wink) = two_sides(axis, 2)
  still: List<Vector> = List.filled(side, [0.0; 3])
  Face {
    neutral: left + right,
    expressions: [left_wink + still, still + right_wink],
    mirror_axis: axis,
  }
}

fn checked_size(face: Face) -> Int {
  bytes = pack(face, [[1.0, 1.0]], tolerance)
  for weights in [[F32(1), 0.0], [0.0, 1.0], [1.0, 1.0]] {
    expect worst_error(bytes, face, weights) <= tolerance
  }

  bytes.size
}

// Returns how many patches mirroring saved. Each is about 90 bytes.
fn patches_saved(face: Face) -> Int {
  unpaired = Face { ..face, twins: List.filled_by(2 * side, vertex => vertex) }
  (checked_size(unpaired) - checked_size(face) + 45) / 90
}

test "a left and a right expression share their patches" {
  expect patches_saved(winking(each(Axis.all))) == 2
}

test "the two halves of a symmetric expression share their patches" {
  (left, right) = two_sides(:x, 3)
  var face = winking(:x)
  face.expressions = [left + right, List.filled(2 * side, [0.0; 3])]
  expect patches_saved(face) == 2
}

test "a pair that differs by less than the tolerance is still shared" {
  var face = winking(:x)
  for edit movement in face.expressions[1][side..] { movement[1] += 0.003 }
  expect patches_saved(face) == 2
}

test "a dimple on one side is kept, and the rest of the pair is shared" {
  var face = winking(:x)
  face.expressions[1][side + 5][2] += 0.05
  expect patches_saved(face) == 1
}

test "a lopsided face can use its template's twins" {
  var face = winking(:x)
  face.twins = facepack.find_twins(face.neutral)
  for edit position in face.neutral[side..] { position[1] += 3.0 }
  expect patches_saved(face) == 2
}

test "a template has to be finite" {
  expect facepack.find_twins([[0.0, F32.nan(), 0.0]]) fails :bad_position(0)
}

test "storage tells apart a pair, and symmetric, one-sided and negligible expressions" {
  (left, right) = two_sides(:x, 3)
  var face = winking(:x)
  face.expressions.push(left + right)
  face.expressions.push(two_sides(:x, 4).0 + face.expressions[0][side..])
  face.expressions.push(List.filled(2 * side, [0.0001; 3]))
  bytes = pack(face, [List.filled(5, F32(1))], tolerance)
  expect Block.open(bytes).storage() == [
    Storage { patch_count: 2, shared_count: 2, mirror: 1 },
    Storage { patch_count: 2, shared_count: 2, mirror: 0 },
    Storage { patch_count: 4, shared_count: 4, mirror: 2 },
    Storage { patch_count: 2, shared_count: 0, mirror: none },
    Storage { patch_count: 0, shared_count: 0, mirror: none },
  ]
}

test "a pair is recognized on the center line" {
  face = Face { neutral: [[0.0, 1.0, 2.0]], expressions: [[[3.0, 1.0, 0.0]], [[-3.0, 1.0, 0.0]]] }
  bytes = pack(face, [[1.0, 0.0], [0.0, 1.0]], tolerance)
  expect mirrors_in(bytes) == [1, 0]
}

// Packs the smiles at 0.00005, with another x for the right one, and checks the tolerances.
fn pack_tightly(right_x: F32) -> List<u8> {
  (loosest, tight_vertices) = each((0.00005, List<Int>()), (0.5, [0, 1]))
  var face = Face { ..smiles, regions: [Region { vertices: tight_vertices, tolerance: 0.00005 }] }
  face.expressions[1][1][0] = right_x
  bytes = pack(face, smile_combinations, loosest)
  for weights in smile_combinations { expect meets_own_tolerances(bytes, face, weights, loosest) }
  bytes
}

test "a float's last bit doesn't split a pair, at a very tight tolerance" {
  bytes = pack_tightly(each(F32(3), 3.0000002))
  expect mirrors_in(bytes) == [1, 0]
  expect bytes.size <= 766
}

test "a difference well above a very tight tolerance splits a pair" {
  bytes = pack_tightly(3.001)
  expect Block.open(bytes).storage().all(storage => storage.mirror is none)
}

test "where rounding could use up the tolerance, only equal sides are shared" {
  equal = pack(smiles, smile_combinations, 0.000001)
  expect equal.size == 766 and mirrors_in(equal) == [1, 0]

  var face = smiles
  face.expressions[1][1][0] = 3.0000002
  unequal = pack(face, smile_combinations, 0.000001)
  expect unequal.size == 1152 and mirrors_in(unequal) == [none, none]
}

test "a pair stays shared at any tolerance, whichever of one side's last bits change" (seed: Int) {
  var rng = random.new(seed), face = winking(Axis.all[rng.below(3)])
  for edit movement in face.expressions[1][side..] {
    for edit part in movement { part = F32.from_bits(part.bits() ^ u32(rng.below(2))) }
  }

  // Blending these winks in F32s may round away up to 1.1e-6.
  tight = F64(10).pow(-5.8 + 4.0 * rng.float())
  bytes = pack(face, [[1.0, 1.0]], tight)
  expect worst_error(bytes, face, [1.0, 1.0]) <= tight
  expect Block.open(bytes).storage().all(storage => storage.shared_count == 2)
}

// A symmetric mask with a smile on each side.
fn smiling(columns: Size) -> Face {
  smile = Muscle { x: 25.0, y: -45.0, radius: 35.0, pull: [7.0, 9.0, -3.0] }
  neutral = athlete.blank_face(columns).neutral
  expressions = [smile, smile.opposite()].map(muscle => athlete.expression(neutral, [muscle]))
  Face { neutral, expressions }
}

fn mirrors_of(face: Face) -> List<Int?> { mirrors_in(pack(face, [[1.0, 1.0]], tolerance)) }

// An earring on one side, which the smiles never move.
fn earring(link_count: Size) -> Face {
  neutral: List<Vector> = List.filled_by(link_count, link => {
    [80.0, -20.0 + 5.0 * F32(link).sin(), 5.0 * F32(link).cos()]
  })

  Face { neutral, expressions: List.filled(2, List.filled(link_count, [0.0; 3])) }
}

fn wearing(take face: Face, ornament: Face) -> Face {
  face.neutral.extend(ornament.neutral)
  for index, edit movements in face.expressions { movements.extend(ornament.expressions[index]) }
  face
}

// An exporter gives each triangle its own corners where normals or textures differ.
fn split(face: Face, ways: Size) -> Face {
  Face {
    neutral: face.neutral.flat_map(position => List.filled(ways, position)),
    expressions: face.expressions.map(
      movements => movements.flat_map(movement => List.filled(ways, movement))
    ),
  }
}

test "an earring on one side doesn't hide a pair of smiles" {
  expect mirrors_of(wearing(smiling(each(30, 31)), earring(100))) == [1, 0]
}

test "vertices that are split in three don't hide a pair of smiles" {
  expect mirrors_of(split(smiling(30), 3)) == [1, 0]
}

test "split vertices and an earring of up to a third of the vertices don't hide a pair of smiles" {
  (mask_ways, link_count, earring_ways) =
    each((6, 1000, 1), (6, 2699, 1), (6, 2700, 1), (3, 1349, 1), (1, 60, 6))
  face = wearing(split(smiling(30), mask_ways), split(earring(link_count), earring_ways))
  expect mirrors_of(face) == [1, 0]
}
