// The spec's three promises, written from its words and using only the package's public names.

import facepack { Block, Face, Vector }

// Returns the greatest distance of any vertex from its original blended position.
pub fn worst_error(bytes: [u8], face: Face, weights: [F32]) -> F64 {
  positions = Block.open(bytes).blended(weights)
  var worst = 0.0
  for vertex, rest in face.neutral {
    var squared = 0.0
    for axis in 0..3 {
      var wanted = F64(rest[axis])
      for expression, weight in weights {
        wanted += F64(weight) * F64(face.expressions[expression][vertex][axis])
      }

      squared += (F64(positions[vertex][axis]) - wanted).powi(2)
    }

    if squared.is_nan() { return F64.infinity() }
    worst = max(worst, squared.sqrt())
  }

  worst
}

pub fn gives_neutral_back(bytes: [u8], face: Face) -> Bool {
  positions = Block.open(bytes).blended(List.filled(face.expressions.size, F32(0)))
  positions.map(bits_of) == face.neutral.map(bits_of)
}

pub fn keeps_pins_still(bytes: [u8], face: Face, weights: [F32]) -> Bool {
  positions = Block.open(bytes).blended(weights)
  face.pinned.all(vertex => bits_of(positions[vertex]) == bits_of(face.neutral[vertex]))
}

fn bits_of(position: Vector) -> List<u32> { position.map(part => part.bits()) }
