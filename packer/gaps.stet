// Measures how far apart two patches' movements are. Lengths are F64s, in which the square of an
// F32 can neither overflow nor vanish.

import ../format/patch { Movements, tile_size }

pub const lanes = 8

// Whether every slot's squared distance is within a limit. `part_of(axis, slot)` gives the other
// patch's movements. Most patches that are too far fail in the first row, so this stops early.
pub inline fn is_within(
  movements: Movements,
  squared_limit: F64,
  part_of: fn(Int, Int) -> F32,
) -> Bool {
  for row in 0..tile_size / lanes {
    squares = squared_distances(movements, row, part_of)
    var misses = 0
    for lane in 0..lanes {
      misses |= if squares[lane] <= squared_limit { 0 } else { 1 }
    }

    if misses != 0 { return false }
  }

  true
}

// Returns the greatest distance in any slot.
pub simd fn between(a: Movements, b: Movements) -> F64 {
  greatest_distance(a, (axis, slot) => b[axis][slot])
}

// Returns the length of the longest movement.
pub simd fn reach(movements: Movements) -> F64 { greatest_distance(movements, (_, _) => 0.0) }

inline fn greatest_distance(movements: Movements, part_of: fn(Int, Int) -> F32) -> F64 {
  var largest = [0.0; lanes]
  for row in 0..tile_size / lanes {
    squares = squared_distances(movements, row, part_of)
    for lane in 0..lanes { largest[lane] = larger(largest[lane], squares[lane]) }
  }

  largest_of(largest).sqrt()
}

inline fn squared_distances(
  movements: Movements,
  row: Int,
  part_of: fn(Int, Int) -> F32,
) -> [F64; lanes] {
  require 0 <= row < tile_size / lanes

  var squares = [0.0; lanes]
  for axis in 0..3 {
    // With both sides widened in one loop, the AVX2 version would go a lane at a time.
    var parts = [0.0; lanes]
    for lane in 0..lanes { parts[lane] = F64(part_of(axis, lanes * row + lane)) }
    for lane in 0..lanes {
      difference = parts[lane] - F64(movements[axis][lanes * row + lane])
      squares[lane] += difference * difference
    }
  }

  squares
}

// Unlike `max`, this is one instruction, since it takes no care over NaN or -0.
pub inline fn larger(a: F64, b: F64) -> F64 {
  if a > b { a } else { b }
}

pub inline fn largest_of(squares: [F64; lanes]) -> F64 {
  var largest = 0.0
  for lane in 0..lanes { largest = larger(largest, squares[lane]) }
  largest
}

test "a gap and a reach are straight-line distances" {
  var movements: Movements = [[1.0; tile_size]; 3]
  slot = each(0, 13, 31)
  for axis, part in [F32(2), -3.0, 6.0] { movements[axis][slot] = part }
  expect reach(movements) == 7.0
  expect between(movements, [[2.0; tile_size], [0.0; tile_size], [2.0; tile_size]]) == 5.0
}
