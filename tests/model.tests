// The promises, written from the owner's words and using only the package's public names. This
// file has no tests of its own.

import facepack { Block, Face, Vector }

// Returns the distance from a position to a vertex's true position.
pub fn error_of(face: Face, weights: [F32], vertex: Int, position: Vector) -> F64 {
  var squared = 0.0
  for axis in 0..3 {
    var wanted = F64(face.neutral[vertex][axis])
    for expression, weight in weights {
      wanted += F64(weight) * F64(face.expressions[expression][vertex][axis])
    }

    squared += (F64(position[axis]) - wanted).powi(2)
  }

  if squared.is_nan() { F64.infinity() } else { squared.sqrt() }
}

pub fn errors(bytes: [u8], face: Face, weights: [F32]) -> List<F64> {
  positions = Block.open(bytes).blended(weights)
  List.filled_by(face.neutral.size, vertex => error_of(face, weights, vertex, positions[vertex]))
}

pub fn worst_error(bytes: [u8], face: Face, weights: [F32]) -> F64 {
  errors(bytes, face, weights).max_by(error => error) else 0.0
}

pub fn own_tolerance(face: Face, tolerance: F64, vertex: Int) -> F64 {
  listing = face.regions.filter(region => region.vertices.has(vertex))
  listing.min_by(region => region.tolerance)?.tolerance else tolerance
}

pub fn meets_own_tolerances(bytes: [u8], face: Face, weights: [F32], tolerance: F64) -> Bool {
  for vertex, error in errors(bytes, face, weights) {
    if error > own_tolerance(face, tolerance, vertex) { return false }
  }

  true
}

// The weights that a blend is to play, with zero for each one that it skips.
pub fn without_faint(weights: [F32], cutoff: F32) -> List<F32> {
  weights.map(weight => if -cutoff < weight < cutoff { 0.0 } else { weight })
}

pub fn gives_neutral_back(bytes: [u8], face: Face) -> Bool {
  positions = Block.open(bytes).blended(List.filled(face.expressions.size, F32(0)))
  positions.map(bits_of) == face.neutral.map(bits_of)
}

pub fn keeps_pins_still(bytes: [u8], face: Face, weights: [F32]) -> Bool {
  positions = Block.open(bytes).blended(weights)
  face.pinned.all(vertex => bits_of(positions[vertex]) == bits_of(face.neutral[vertex]))
}

// The mirror that `storage` names for each expression.
pub fn mirrors_in(bytes: [u8]) -> List<Int?> {
  Block.open(bytes).storage().map(storage => storage.mirror)
}

pub fn bits_of(position: Vector) -> List<u32> { position.map(part => part.bits()) }
