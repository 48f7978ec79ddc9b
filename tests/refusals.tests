// Input that `pack` refuses before it tries to pack.

import facepack { Combination, Face, Region, pack }
import ./faces { lifted, smiles }
import ./model { worst_error }

// Returns the words of the refusal, or none if the face packs.
fn refusal_of(face: Face, combinations: [Combination], tolerance: F64, cutoff: F32) -> Text? {
  _ = pack(face, combinations, tolerance, cutoff) catch refusal { return "{refusal}" }
  none
}

test "eight faults at once are named one at a time, in a fixed order" {
  var face = Face {
    ..smiles,
    pinned: [3],
    twins: [1, 1, 2],
    regions: [Region { vertices: [3], tolerance: 0.1 }],
  }

  face.neutral[1][0] = F32.nan()
  face.expressions[1][1][0] = F32.nan()
  spoiled: List<Combination> = [[F32.nan(), 1.0]]
  expect refusal_of(face, spoiled, -1.0, 2.0) == "the cutoff has to be a number from 0 to 1"
  expect refusal_of(face, spoiled, -1.0, 0.0)
    == "the tolerance has to be finite, and can't be negative"
  expect refusal_of(face, spoiled, 0.01, 0.0) == "vertex 1 of the neutral face isn't finite"
  face.neutral = smiles.neutral
  expect refusal_of(face, spoiled, 0.01, 0.0)
    == "expression 1 needs one finite movement for each vertex"
  face.expressions = smiles.expressions
  expect refusal_of(face, spoiled, 0.01, 0.0)
    == "vertex 3 is pinned, but the face has no such vertex"
  face.pinned = [2]
  expect refusal_of(face, spoiled, 0.01, 0.0)
    == "each vertex needs one twin, and has to be that twin's twin"
  face.twins = [1, 0, 2]
  expect refusal_of(face, spoiled, 0.01, 0.0)
    == "region 0 needs a finite tolerance that isn't negative, and vertices of the face"
  face.regions = []
  expect refusal_of(face, spoiled, 0.01, 0.0)
    == "combination 0 needs one finite weight for each expression"
  expect refusal_of(face, [[1.0, 1.0]], 0.01, 0.0) is none
}

test "too many expressions are named only after a bad combination" {
  face = lifted(List.filled(65_537, F32(0)))
  expect pack(face, [[F32.nan()] + List.filled(65_536, F32(0))], 0.01) fails :bad_combination(0)
  expect refusal_of(face, [], 0.01, 0.0) == "a block can hold at most 65,536 expressions"
}

test "input that makes no sense is refused" {
  var face = Face { ..lifted([1.0]), pinned: [1] }
  expect pack(face, [], 0.1) fails :bad_pin(1)
  expect face.clear_pinned_movements() fails :bad_pin(1)
}

test "a block holds 65,536 expressions, and no more" {
  set_time_limit(120s)
  last_only = List.filled(65_535, F32(0)) + [1.0]
  face = lifted(last_only)
  expect worst_error(pack(face, [last_only], 0.01), face, last_only) <= 0.01
  expect pack(lifted(last_only + [0.0]), [], 0.01) fails :too_many_expressions
}
