// What `measure` reports.

import facepack { Block, Combination, Face, Region, Report, Vector, Worst, measure, pack }
import random
import ./model { errors }

// Nothing moves, so each error is the whole of a weighted movement.
const pinned_row = Face {
  neutral: [[0.0, 0.0, 0.0], [10.0, 0.0, 0.0], [20.0, 0.0, 0.0], [30.0, 0.0, 0.0]],
  expressions: [[[0.0, 0.25, 0.0], [0.0, 0.0, 0.25], [0.125, 0.0, 0.0], [0.375, 0.5, 0.0]]],
  pinned: [0, 1, 2, 3],
  regions: [
    Region { vertices: [1, 0], tolerance: 0.5 },
    Region { vertices: [1, 2], tolerance: 0.5 },
    Region { vertices: [], tolerance: 0.01 },
  ],
}

// Measures the row's block against a face.
fn report_of(face: Face, mixes: [Combination]) -> Report {
  bytes = pack(pinned_row, [[1.0]], 1.0)
  measure(Block.open(bytes), face, mixes)
}

test "each region has its largest distance, and ties go to the lowest mix and vertex" {
  expect report_of(pinned_row, [[0.5], [-2.0], [2.0]]) == Report {
    regions: [
      Worst { distance: 0.5, mix: 1, vertex: 0 },
      Worst { distance: 0.5, mix: 1, vertex: 1 },
      none,
    ],
    rest: Worst { distance: 1.25, mix: 1, vertex: 3 },
  }
}

test "no mixes leave nothing to measure, but a distance of zero is measured" {
  expect report_of(pinned_row, []) == Report { regions: [none, none, none], rest: none }
  expect report_of(pinned_row, [[0.0], [0.0]]).rest == Worst { distance: 0.0, mix: 0, vertex: 3 }
}

test "a malformed mix or face is refused" {
  expect report_of(pinned_row, [[1.0, 1.0]]) fails :bad_combination(0)
  expect report_of(pinned_row, [[1.0], [F32.nan()]]) fails :bad_combination(1)
  expect report_of(Face { ..pinned_row, pinned: [4] }, []) fails :bad_pin(4)

  var face = pinned_row
  face.regions[2].vertices = [4]
  expect report_of(face, []) fails :bad_region(2)
}

test "another face's block is refused" {
  lips = Face {
    neutral: List.filled(2, [0.0, -40.0, 80.0]),
    expressions: [[[0.0, 2.0, 0.0], [0.0, -2.0, 0.0]]],
  }

  bytes = pack(lips, [[1.0]], 0.5)
  expect measure(Block.open(bytes), pinned_row, [[1.0]]) fails :wrong_block
  expect report_of(Face { ..pinned_row, expressions: [] }, []) fails :wrong_block
}

test "a distance that isn't a number counts as infinite" {
  face = Face { neutral: [[0.0; 3]], expressions: [[[3e30, 0.0, 0.0]], [[-3e30, 0.0, 0.0]]] }
  bytes = pack(face, [], 1e28)
  (not_a_number, infinite): (Combination, Combination) = ([1e30, 1e30], [1e30, 0.0])
  expect Block.open(bytes).blended(not_a_number)[0][0].is_nan()
  expect measure(Block.open(bytes), face, [[1.0, 0.0], not_a_number, infinite]).rest
    == Worst { distance: F64.infinity(), mix: 1, vertex: 0 }
}

// `distances` has a list for each mix.
fn plain_worst(distances: [List<F64>], counts: fn(Int) -> Bool) -> Worst? {
  var worst: Worst? = none
  for mix, row in distances {
    for vertex, distance in row {
      if counts(vertex) and distance > (worst?.distance else -1.0) {
        worst = Worst { distance, mix, vertex }
      }
    }
  }

  worst
}

// Whole numbers make ties common, and the sums exact in any order. There may be several strips of
// vertices and several batches of mixes.
test "the report is that of a plain version" (seed: Int) {
  var rng = random.new(seed)
  count = rng.below(600)
  lists: List<List<Vector>> = List.filled_by(4, _ => {
    density = rng.float().powi(4)
    List.filled_by(count, _ => [F32(if rng.chance(density) { rng.below(9) } else { 0 }); 3])
  })

  regions = List.filled_by(rng.below(4), _ => {
    Region { vertices: List.filled_by(rng.below(count + 1), _ => rng.below(count)), tolerance: 9.0 }
  })

  var face = Face { neutral: lists[0], expressions: lists[1..], regions }
  mixes = List.filled_by(rng.below(14), _ => List.filled_by(3, _ => F32(rng.below(5) - 2)))
  bytes = pack(face, [], 2.0)
  if count > 0 and rng.chance(0.3) { face.neutral[rng.below(count)][0] += 20.0 }

  distances = mixes.map(weights => errors(bytes, face, weights))
  listed = regions.map(region => Set.of(region.vertices))
  expect measure(Block.open(bytes), face, mixes) == Report {
    regions: listed.map(members => plain_worst(distances, vertex => members.has(vertex))),
    rest: plain_worst(distances, vertex => not listed.any(members => members.has(vertex))),
  }
}
