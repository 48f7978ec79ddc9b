// Faces that are built by hand, for the tests of this folder. This file has no tests of its own.

import facepack { Combination, Face, Vector }
import random { Rng }
import ../demo/athlete

pub const still: Vector = [0.0; 3]

// README.md's face with two smiles.
pub const smiles = Face {
  neutral: [[-20.0, 0.0, 0.0], [20.0, 0.0, 0.0], [0.0, -50.0, 0.0]],
  expressions: [[[-3.0, 4.0, 0.0], still, still], [still, [3.0, 4.0, 0.0], still]],
  pinned: [2],
}

pub const smile_combinations: List<Combination> = [[1.0, 1.0], [1.0, 0.25]]

// A row of vertices, and an expression for each height that lifts them all by that much.
pub fn lifted(heights: [F32], vertex_count: Size = 1) -> Face {
  Face {
    neutral: List.filled_by(vertex_count, vertex => [-0.0, 0.0, F32(vertex)]),
    expressions: heights.map(height => List.filled(vertex_count, [0.0, height, 0.0])),
  }
}

pub fn append_copy(edit face: Face, vertex: Int) {
  face.neutral.push(face.neutral[vertex])
  for edit movements in face.expressions { movements.push(movements[vertex]) }
}

// One of the demo's invented faces, of `side` by `side` vertices, and its combinations. Each plays
// 20 expressions, at weights between `least` and 1.
pub fn athlete_with_combinations(
  edit rng: Rng,
  side: Size = 71,
  expression_count: Size = 150,
  combination_count: Size = 300,
  least: F64 = 0.0,
) -> (Face, List<Combination>) {
  face = athlete.any_face(side, expression_count, edit rng)
  combinations = List.filled_by(combination_count, _ => {
    athlete.any_combination(expression_count, 20, edit rng, least)
  })

  (face, combinations)
}
