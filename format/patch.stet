// A patch holds the movements that one expression gives to one tile of 32 vertices.
//
// In a quantized patch, a movement along an axis is (base + code) * step. Its bytes are:
//
//   u16      the step, as the top half of an F32. It's never 0
//   u16      the width in bits of the codes of x, y and z, from 0 to 16, in 5 bits each
//   3 x i16  the bases of x, y and z
//   codes    32 for x, then y, then z, lowest bit first. Codes wider than 8 bits are in two
//            layers: the low 8 bits of all 32, and then the rest of each
//
// Where 16 bits aren't precise enough, the patch is exact: a u16 of 0, and then x, y and z as F32s
// for each vertex. All numbers are little-endian.

part proofs/headers

import ../mesh/vector { Vector }

pub const tile_size = 32
pub const max_width = 16
pub const layer_width = 8
pub const header_size = 10
pub const exact_size = 2 + 12 * tile_size

// For each axis, how far each vertex moves.
pub type Movements = [[F32; tile_size]; 3]

// How many steps each vertex moves along one axis.
pub type Levels = [i16; tile_size]

pub type StepCode = u16 where it != 0
pub data Quantized { step_code: StepCode, levels: [Levels; 3] }
pub type Patch = exact(Movements) | quantized(Quantized)

pub fn movement_of(movements: Movements, slot: Int) -> Vector {
  require 0 <= slot < tile_size

  [movements[0][slot], movements[1][slot], movements[2][slot]]
}

pub fn step_of(code: u16) -> F32 { F32.from_bits(u32(code) << 16) }

// Returns one axis's field of a header's widths, which is above max_width only in a damaged patch.
fn width_of(widths: u16, axis: Int) -> Int {
  require 0 <= axis < 3

  Int((widths >> (5 * axis)) & 31)
}

// A stored patch's first two numbers. In an exact patch, only the first means anything.
pub type Header { step_code: u16, widths: u16 }

// `bytes` starts with the patch.
pub inline fn load_header(bytes: [u8]) -> Header {
  require bytes.size >= 4

  Header { step_code: bytes.load_le16(0), widths: bytes.load_le16(2) }
}

pub inline fn Header.is_exact(self) -> Bool { @step_code == 0 }
pub inline fn Header.step(self) -> F32 { step_of(@step_code) }

pub inline fn Header.width(self, axis: Int) -> Int {
  require 0 <= axis < 3

  width_of(@widths, axis)
}

// Gives a width that's known to be under 16, so that a table of 16 rows needs no guard.
pub inline fn Header.narrow_width(self, axis: Int) -> Int {
  require 0 <= axis < 3

  (Int(@widths) >> (5 * axis)) & 15
}

// Rounds a step down to one that can be stored, or returns none if it's too small for that.
pub fn step_code_of(wanted_step: F64) -> StepCode? {
  require wanted_step >= 0.0

  StepCode.of(u16(F32(wanted_step).bits() >> 16))
}

// Returns the nearest whole number of steps.
pub inline fn level_of(part: F32, step: F32) -> F32 { (part / step).round_half_even() }

// Rounds the movements to the nearest multiples of a step, which is itself first rounded to one
// that can be stored. Returns none if the step is too fine for movements of this size.
pub simd fn quantize(movements: Movements, wanted_step: F64) -> Patch? {
  require wanted_step >= 0.0

  step_code = try step_code_of(wanted_step)
  var levels = [[i16(0); tile_size]; 3], misfits = u32(0)
  for axis in 0..3 {
    for slot in 0..tile_size {
      level = level_of(movements[axis][slot], step_of(step_code))
      stored = level.to_int_clamped(i16.min_value(), i16.max_value())
      levels[axis][slot] = i16(stored)
      misfits |= if F32(stored) == level { 0 } else { 1 }
    }
  }

  if misfits != 0 { return none }
  :quantized(Quantized { step_code, levels })
}

// The number of bytes that `write` adds.
pub simd fn Patch.size(self) -> Int {
  match self {
    :exact(_) => exact_size
    :quantized(patch) =>
      header_size + patch.levels.sum(levels => codes_size(range_of(levels).width))
  }
}

pub simd fn Patch.write(self, edit bytes: List<u8>) {
  match self {
    :exact(movements) => {
      bytes.put_le16(0)
      for slot in 0..tile_size { put_vector(movement_of(movements, slot), edit bytes) }
    }
    :quantized(Quantized { step_code, levels }) => {
      ranges = [range_of(levels[0]), range_of(levels[1]), range_of(levels[2])]
      bytes.put_le16(step_code)
      bytes.put_le16(u16(ranges[0].width | (ranges[1].width << 5) | (ranges[2].width << 10)))
      for range in ranges { bytes.put_le16(u16.wrap(range.base)) }
      for axis, range in ranges { put_codes(levels[axis], range, edit bytes) }
    }
  }
}

// Returns the size of the patch at an offset, or none if no whole and possible patch is there.
pub fn size_at(bytes: [u8], at: Size) -> Size? {
  var size = exact_size
  if (try bytes.le16(at)) != 0 {
    widths = try bytes.le16(at + 2)
    size = header_size
    for axis in 0..3 {
      if width_of(widths, axis) > max_width { return none }
      size += codes_size(width_of(widths, axis))
    }
  }

  if size <= bytes.size - at { size } else { none }
}

pub fn codes_size(width: Int) -> Int { width * (tile_size / 8) }

pub fn put_vector(parts: Vector, edit bytes: List<u8>) {
  for part in parts { bytes.put_le32(part.bits()) }
}

pub inline fn load_vector(bytes: [u8], at: Int) -> Vector {
  require 0 <= at <= bytes.size - 12

  [
    F32.from_bits(bytes.load_le32(at)),
    F32.from_bits(bytes.load_le32(at + 4)),
    F32.from_bits(bytes.load_le32(at + 8)),
  ]
}

// Neighboring vertices move alike, so their distances above the lowest level need few bits.
type Range { base: i16, width: Int }

fn range_of(levels: Levels) -> Range {
  var low = levels[0], high = levels[0]
  for level in levels {
    low = min(low, level)
    high = max(high, level)
  }

  Range { base: low, width: u64(Int(high) - low).bit_width() }
}

fn put_codes(levels: Levels, range: Range, edit bytes: List<u8>) {
  var low = [u8(0); tile_size], high = [u8(0); tile_size]
  for slot in 0..tile_size {
    code = u16(Int(levels[slot]) - range.base)
    (low[slot], high[slot]) = (u8.wrap(code), u8(code >> layer_width))
  }

  put_layer(low, min(range.width, layer_width), edit bytes)
  if range.width > layer_width { put_layer(high, range.width - layer_width, edit bytes) }
}

fn put_layer(codes: [u8], width: Int, edit bytes: List<u8>) {
  var pending = u64(0), pending_bits = 0

  // 32 codes of any width fill a whole number of words, so nothing is left pending.
  for code in codes {
    pending |= u64(code) << pending_bits
    pending_bits += width
    if pending_bits >= 32 {
      bytes.put_le32(u32.wrap(pending))
      pending >>= 32
      pending_bits -= 32
    }
  }
}
