// Turns a patch's numbers into rows of floats. Each loop over a row becomes a vector instruction or
// two, so look at `stet asm` after rewording one.
//
// Nothing is shifted or converted. A code's bits stay where they are in its lane, and are put into
// an anchor, which is the power of two in which the lowest of those bits is worth 1. That makes the
// float anchor + code, and subtracting anchor - base then gives the level exactly.

import ./patch { layer_width }

pub const lanes = 16

pub type Row = [F32; lanes]

// The tables have room for any 4 bits, so that an index from a header needs no guard. Only widths
// up to layer_width are filled in.
pub type Width = Int where 0 <= it < 16

type Words = [u32; lanes]

// For each byte of a row, which of 16 bytes it gets.
type Picks = [u8; 4 * lanes]

// The pick for a byte that's to be 0.
const blank: u8 = 128

// 2^23 + 2^15. Flipping the bits of an i16 in it adds that number.
const base_anchor: F32 = 8_421_376.0

const high_half: u32 = 0xffff_0000

type Tables {
  step_picks: Picks = [blank; 64],
  picks: [Picks; 16] = [[blank; 64]; 16],
  // The low half of each has the code's bits set, and the high half is the anchor.
  masks: [Words; 16] = [[0; lanes]; 16],
  // Each anchor plus base_anchor.
  anchor_sums: [Row; 16] = [[0.0; lanes]; 16],
}

const tables = make_tables()

fn make_tables() -> Tables {
  var made = Tables {}
  for lane in 0..lanes {
    made.step_picks[4 * lane + 2] = 0
    made.step_picks[4 * lane + 3] = 1
    for width in 0..=layer_width {
      (byte, bit) = (width * lane / 8, width * lane % 8)
      anchor = F32(1 << (23 - bit))
      made.picks[width][4 * lane] = u8(byte)
      if bit + width > 8 { made.picks[width][4 * lane + 1] = u8(byte + 1) }
      made.masks[width][lane] = u32(((1 << width) - 1) << bit) | anchor.bits()
      made.anchor_sums[width][lane] = anchor + base_anchor
    }
  }

  made
}

// Returns the step in every lane. Here and below, `bytes` starts with the patch.
pub inline fn steps(bytes: [u8]) -> Row {
  require bytes.size >= 16

  claim every lane in 0..lanes { identical(result[lane], patch.step_in(bytes)) }

  words = pick(bytes, 0, tables.step_picks)
  var row = [F32(0); lanes]
  for lane in 0..lanes { row[lane] = F32.from_bits(words[lane]) }
  row
}

// Returns anchor + code, for each of the 16 codes at an offset.
pub inline fn anchored_codes(bytes: [u8], at: Int, width: Width) -> Row {
  words = pick(bytes, at, tables.picks[width])
  var row = [F32(0); lanes]
  for lane in 0..lanes {
    row[lane] = F32.from_bits((words[lane] | high_half) & tables.masks[width][lane])
  }

  row
}

pub inline fn codes(bytes: [u8], at: Int, width: Width) -> Row {
  var row = anchored_codes(bytes, at, width)
  for lane in 0..lanes {
    row[lane] -= F32.from_bits(tables.masks[width][lane] & high_half)
  }

  row
}

// Returns anchor - base, which is what an anchored code would be at level 0.
pub inline fn origins(bytes: [u8], axis: Int, width: Width) -> Row {
  var words = [u32(0); lanes], row = [F32(0); lanes]
  for lane in 0..lanes { words[lane] = bytes.load_le32(4 + 2 * axis) }
  for lane in 0..lanes {
    anchored_base = F32.from_bits((words[lane] & 0xffff) ^ base_anchor.bits())
    row[lane] = tables.anchor_sums[width][lane] - anchored_base
  }

  row
}

// Builds a row from the 16 bytes at an offset. This wording is one load and one shuffle, with
// either AVX2 or AVX-512.
inline fn pick(bytes: [u8], at: Int, picks: Picks) -> Words {
  require 0 <= at <= bytes.size - 16

  var copies = [u8(0); 64], picked = [u8(0); 64], words = [u32(0); lanes]
  for byte in 0..64 { copies[byte] = bytes[at + byte % 16] }
  for byte in 0..64 {
    found = copies[byte / 16 * 16 + Int(picks[byte] & 15)]
    picked[byte] = if picks[byte] < blank { found } else { 0 }
  }

  for lane in 0..lanes { words[lane] = picked.load_le32(4 * lane) }
  words
}
