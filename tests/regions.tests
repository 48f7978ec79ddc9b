// Vertices that have tolerances of their own.

import facepack { Block, Combination, Face, Miss, Region, Vector, pack }
import random
import ./faces { smile_combinations, smiles, still }
import ./generators { any_combination, any_face, any_regions }
import ./model { errors, keeps_pins_still, meets_own_tolerances, mirrors_in }

fn region(take vertices: List<Int>, tolerance: F64) -> Region { Region { vertices, tolerance } }

fn tugged_pin(take regions: List<Region>) -> Face {
  Face { ..smiles, expressions: [[still, still, [0.0, 0.25, 0.0]]], regions }
}

test "a pin goes by its own tolerance" {
  (loose, tight) = (region([2], 0.5), region([2, 2], 0.125))
  expect keeps_pins_still(pack(tugged_pin([loose]), [[1.0]], 0.125), tugged_pin([]), [1.0])

  refused: List<List<Region>> = [[], [loose, tight], [tight, loose]]
  _ = pack(tugged_pin(each(refused)), [[1.0]], 0.125) catch :pinned_vertex_moves(miss) {
    expect miss == Miss { combination: 0, vertex: 2, distance: 0.25 }
    return
  }

  panic("it should have been refused")
}

fn pack_three_regions(vertex: Int, tolerance: F64) -> List<u8> {
  face = tugged_pin([region([], 0.1), region([vertex], 0.1), region([0], tolerance)])
  pack(face, [[1.0]], 0.5)
}

test "the first bad region is named" {
  expect pack_three_regions(each(3, -1), -1.0) fails :bad_region(1)
  expect pack_three_regions(1, each(-1.0, F64.nan(), F64.infinity())) fails :bad_region(2)
  expect pack(tugged_pin([region([], -1.0)]), [], 0.5) fails :bad_region(0)
  _ = pack_three_regions(1, each(0.0, -0.0))
}

test "what's negligible depends on the vertex" {
  nudge: Vector = [0.0, 0.01, 0.0]
  var face = Face { neutral: smiles.neutral[..2], expressions: [[nudge, still], [still, nudge]] }
  without = pack(face, [[1.0, 1.0]], 0.5)
  expect Block.open(without).storage().map(storage => storage.patch_count) == [0, 0]

  face.regions = [region([1], 0.001)]
  bytes = pack(face, [[1.0, 1.0]], 0.5)
  expect Block.open(bytes).storage().map(storage => storage.patch_count) == [0, 1]
  expect errors(bytes, face, each([F32(1), 1.0], [0.0, 1.0], [0.5, 0.5]))[1] <= 0.001
}

test "a region on one side keeps the mirror pair" {
  face = Face { ..smiles, regions: [region([each(0, 1)], 0.001)] }
  bytes = pack(face, smile_combinations, 0.5)
  expect meets_own_tolerances(bytes, face, [1.0, 0.25], 0.5)
  expect mirrors_in(bytes) == [1, 0]
}

test "the tight side's movement serves a loose side that differs, even if it's stored exactly" {
  tight = each(0, 1)
  var face = Face { ..smiles, regions: [region([tight], each(0.0, 1e-5, 0.001))] }
  face.expressions[1 - tight][1 - tight][2] += each(F32(0.1), 0.49)
  bytes = pack(face, [[1.0, 1.0]], 0.5)
  expect meets_own_tolerances(bytes, face, [1.0, 1.0], 0.5)
  expect mirrors_in(bytes) == [1, 0]
}

test "a faint movement that only the tight side keeps doesn't take another's mirror" {
  (faint, clear): (Vector, Vector) = ([0.0, 0.4, 0.0], [0.0, 0.6, 0.0])
  face = Face {
    neutral: smiles.neutral[..2],
    expressions: [[faint, still], [still, faint], [clear, still], [still, clear]],
    regions: [region([each(0, 1)], 0.001)],
  }

  bytes = pack(face, [], 0.5)
  expect mirrors_in(bytes) == [none, none, 3, 2]
}

test "beside a tight region, a rough pair is still shared and a faint movement still dropped" {
  face = Face {
    neutral: smiles.neutral[..2] + [[-30.0, 0.0, 0.0], [30.0, 0.0, 0.0]],
    expressions: [
      [[-3.0, 4.0, 0.0], still, [-3.0, 4.1, 0.0], still],
      [still, [3.0, 4.0, 0.0], still, [3.0, 3.9, 0.0]],
      [still, still, [0.0, 0.1, 0.0], still],
    ],
    regions: [region([0, 1], 0.01)],
  }

  bytes = pack(face, [], 0.5)
  storage = Block.open(bytes).storage()
  expect storage.map(entry => entry.mirror) == [1, 0, none] and storage[2].patch_count == 0
}

test "rounding is held against each vertex's own tolerance" {
  var face = Face { ..smiles, regions: [region([1], 0.0)] }
  expect pack(face, [[0.1, 0.1]], 0.5) fails :tolerance_missed(Miss { vertex: 1, .. })

  face.regions = [region([0, 1], 0.5)]
  expect meets_own_tolerances(pack(face, [[0.1, 0.1]], 0.0), face, [0.1, 0.1], 0.0)
}

test "each vertex meets its own tolerance in combinations, in fades and played alone" (seed: Int) {
  var rng = random.new(seed)
  var face = any_face(0.1, edit rng)
  face.regions = any_regions(face, 0.1, edit rng)
  start = any_combination(face, edit rng)
  end = any_combination(face, edit rng)
  bytes = pack(face, [start, end], 0.1)

  count = start.size
  progress = F32(rng.float())
  var mixes: List<Combination> = [
    start,
    end,
    start.map(weight => weight * F32(rng.float())),
    List.filled_by(count, index => start[index] * (1.0 - progress) + end[index] * progress),
  ]

  for alone in 0..count {
    mixes.push(List.filled_by(count, index => F32(Int(index == alone))))
  }

  for weights in mixes { expect meets_own_tolerances(bytes, face, weights, 0.1) }
}
