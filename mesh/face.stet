// What the packer is given, and the reasons for which it may refuse.

import ./vector { Vector }

pub data Face {
  // Each vertex's position at rest.
  neutral: List<Vector>,
  // For each expression, how far it moves each vertex at weight 1.
  expressions: List<List<Vector>>,
  // The vertices that must never move, in any order.
  pinned: List<Int> = [],
}

// One weight for each expression.
pub type Combination = List<F32>

pub type PackError =
  | bad_tolerance
  | bad_position(Int)
  | bad_expression(Int)
  | bad_combination(Int)
  | bad_pin(Int)

pub PackError is Shown {
  fn text(self) -> Text {
    match self {
      :bad_tolerance => "the tolerance has to be finite, and can't be negative"
      :bad_position(vertex) => "vertex {vertex} of the neutral face isn't finite"
      :bad_expression(index) => "expression {index} needs one finite movement for each vertex"
      :bad_combination(index) => "combination {index} needs one finite weight for each expression"
      :bad_pin(vertex) => "vertex {vertex} is pinned, but the face has no such vertex"
    }
  }
}

pub fn validate(face: Face, combinations: [Combination], tolerance: F64) fails PackError {
  if not tolerance.is_finite() or tolerance < 0.0 { fail :bad_tolerance }
  for vertex, position in face.neutral {
    if not vector.is_finite(position) { fail :bad_position(vertex) }
  }

  for index, movements in face.expressions {
    if movements.size != face.neutral.size or not movements.all(vector.is_finite) {
      fail :bad_expression(index)
    }
  }

  for index, weights in combinations {
    if weights.size != face.expressions.size or not weights.all(weight => weight.is_finite()) {
      fail :bad_combination(index)
    }
  }

  for vertex in face.pinned {
    if not (0 <= vertex < face.neutral.size) { fail :bad_pin(vertex) }
  }
}
