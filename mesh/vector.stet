// Positions and movements in space.

pub type Vector = [F32; 3]
pub type Axis = x | y | z

pub const zero: Vector = [0.0, 0.0, 0.0]

pub fn is_finite(vector: Vector) -> Bool { vector.all(part => part.is_finite()) }

pub spec fn is_zero(vector: Vector) -> Bool {
  vector[0] == 0.0 and vector[1] == 0.0 and vector[2] == 0.0
}

// Equal vectors have the same key, since adding 0 turns -0 into 0.
pub fn key_of(vector: Vector) -> [u32; 3] {
  [(vector[0] + 0.0).bits(), (vector[1] + 0.0).bits(), (vector[2] + 0.0).bits()]
}

pub proof fn equal_keys(a: Vector, b: Vector) {
  require a == b
  claim key_of(a) == key_of(b)

  equal_bits(a[0], b[0])
  equal_bits(a[1], b[1])
  equal_bits(a[2], b[2])
}

proof fn equal_bits(a: F32, b: F32) {
  require a == b
  claim (a + 0.0).bits() == (b + 0.0).bits()
}

pub simd fn are_finite(vectors: [Vector]) -> Bool {
  claim result == every vector in vectors { is_finite(vector) }

  var faults = u32(0)
  for index in 0..vectors.size {
    for axis in 0..3 {
      faults |= if vectors[index][axis].is_finite() { 0 } else { 1 }
    }
  }

  faults == 0
}

// A line of the cache holds a little more than this many vectors.
pub const per_line = 5

// Starts loading some vectors into the cache.
pub inline fn fetch(vectors: [Vector]) {
  for index in 0..vectors.size by per_line { vectors.prefetch(index) }
}
