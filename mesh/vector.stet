// Positions and movements in space.

pub type Vector = [F32; 3]
pub type Axis = x | y | z

pub const zero: Vector = [0.0, 0.0, 0.0]

pub fn is_finite(vector: Vector) -> Bool { vector.all(part => part.is_finite()) }

pub simd fn are_finite(vectors: [Vector]) -> Bool {
  var faults = u32(0)
  for index in 0..vectors.size {
    for axis in 0..3 {
      faults |= if vectors[index][axis].is_finite() { 0 } else { 1 }
    }
  }

  faults == 0
}

// A line of the cache holds a little more than this many vectors.
pub const per_line = 5

// Starts loading some vectors into the cache.
pub inline fn fetch(vectors: [Vector]) {
  for index in 0..vectors.size by per_line { vectors.prefetch(index) }
}

pub fn mirrored(vector: Vector, axis: Axis) -> Vector {
  var image = vector
  image[Int(axis)] = -vector[Int(axis)]
  image
}

// Lengths are F64s, in which the square of an F32 can neither overflow nor vanish.
pub fn squared_distance(a: Vector, b: Vector) -> F64 {
  x = F64(a[0]) - F64(b[0])
  y = F64(a[1]) - F64(b[1])
  z = F64(a[2]) - F64(b[2])
  x * x + y * y + z * z
}

// Returns the length of the longest vector, or 0 if there are none.
pub fn longest(vectors: [Vector]) -> F64 {
  var largest = 0.0
  for vector in vectors { largest = max(largest, squared_distance(vector, zero)) }
  largest.sqrt()
}

expect squared_distance([1.0, 2.0, 3.0], [2.0, 4.0, 6.0]) == 14.0
expect longest([[1.0, 0.0, 0.0], [0.0, -3.0, 4.0]]) == 5.0
