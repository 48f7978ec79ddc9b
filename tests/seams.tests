// Copies of a vertex, which have to stay together.

import facepack { Block, Face, Miss, Region, Vector, pack }
import random
import ./faces { append_copy, athlete_with_combinations }
import ./generators { any_combination, any_face, any_regions, any_twins }
import ./model {
  bits_of, error_of, errors, gives_neutral_back, keeps_pins_still, meets_own_tolerances,
  worst_error,
}

test "a seam down a cheek stays closed, and meets the smallest of its copies' tolerances" {
  set_time_limit(120s)
  var rng = random.new(1)
  var (face, combinations) = athlete_with_combinations(edit rng)
  seam = List.filled_by(70, row => 71 * (row + 1) + 25) + List.filled(40, 71 * 30 + 25)
  for vertex in seam { append_copy(edit face, vertex) }
  appended = List.filled_by(seam.size, index => 71 * 71 + index)
  has_region = each(false, true)
  if has_region {
    face.regions = [Region { vertices: appended, tolerance: 0.02 }]
  }

  bytes = pack(face, combinations, 0.5)
  block = Block.open(bytes)
  for weights in combinations + [List.filled(150, F32(3)), List.filled(150, F32(-1))] {
    positions = block.blended(weights)
    for index, vertex in seam { expect positions[appended[index]] == positions[vertex] }
  }

  if not has_region { return }
  for weights in combinations {
    positions = block.blended(weights)
    for vertex in seam {
      expect error_of(face, weights, vertex, positions[vertex]) <= 0.02
    }
  }
}

const lips: Vector = [0.0, -40.0, 80.0]

test "closed lips part" {
  face = Face { neutral: [lips, lips], expressions: [[[0.0, 2.0, 0.0], [0.0, -2.0, 0.0]]] }
  expect worst_error(pack(face, [[1.0]], 0.5), face, [1.0]) <= 0.5
}

test "a pinned vertex is nobody's copy" {
  pin = each(0..3)
  face = Face {
    neutral: [lips, lips, lips],
    expressions: [List.filled(3, [0.0, 0.25, 0.0])],
    pinned: [pin],
    regions: [Region { vertices: [(pin + 1) % 3], tolerance: 0.01 }],
  }

  bytes = pack(face, [[1.0]], 0.5)
  expect keeps_pins_still(bytes, face, [1.0])
  expect errors(bytes, face, [1.0]).count(error => error <= 0.01) == 2
}

test "0 equals -0, and yet each copy gets its own neutral position back" {
  face = Face {
    neutral: [[0.0, 1.0, 2.0], [-0.0, 1.0, 2.0]],
    expressions: [[[-0.0, 3.3, 0.0], [0.0, 3.3, -0.0]]],
    regions: [Region { vertices: [1], tolerance: 0.001 }],
  }

  bytes = pack(face, [[1.0]], 0.5)
  positions = Block.open(bytes).blended([7.0])
  expect bits_of(positions[0]) == bits_of(positions[1])
  expect gives_neutral_back(bytes, face)
}

test "a miss names the copy whose own tolerance is out of reach" {
  face = Face {
    neutral: [lips, lips],
    expressions: [List.filled(2, [0.0, 0.1, 0.0])],
    regions: [Region { vertices: [1], tolerance: 0.0 }],
  }

  expect pack(face, [[0.1]], 0.5) fails :tolerance_missed(Miss { vertex: 1, .. })
}

test "copies stay together and meet their tolerances, whatever the twins and weights" (seed: Int) {
  var rng = random.new(seed)
  var face = any_face(0.1, edit rng), pairs = List<(Int, Int)>()
  for vertex in 0..face.neutral.size {
    if face.pinned.has(vertex) or rng.chance(0.7) { continue }
    for _ in 0..if rng.chance(0.05) { 70 } else { 1 } {
      pairs.push((vertex, face.neutral.size))
      append_copy(edit face, vertex)
    }
  }

  if rng.chance(0.5) { face.twins = any_twins(face.neutral.size, edit rng) }
  if rng.chance(0.5) { face.regions = any_regions(face, 0.1, edit rng) }
  supplied = any_combination(face, edit rng)
  bytes = pack(face, [supplied], 0.1)

  expect meets_own_tolerances(bytes, face, supplied, 0.1) and gives_neutral_back(bytes, face)
  wild = face.expressions.map(_ => [F32(-7), 1e30, F32.infinity(), F32.nan()][rng.below(4)])
  for weights in [supplied, any_combination(face, edit rng), wild] {
    expect keeps_pins_still(bytes, face, weights)
    positions = Block.open(bytes).blended(weights)
    for (a, b) in pairs { expect bits_of(positions[a]) == bits_of(positions[b]) }
  }
}
