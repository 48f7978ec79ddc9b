// The inner loop of blending, which adds weighted patches to one tile's movements. Each loop over 8
// lanes becomes vector instructions, and none of them branches on a patch's widths.

import ../mesh/vector { Vector }
import ./patch { max_width, tile_size }

const lanes = 8

type Row = [F32; lanes]
type Words = [u32; lanes]

// Each axis has four rows: the even slots of the first 16, the odd ones, and the same for the rest.
pub type Sums = [[Row; 4]; 3]

pub const zero: Sums = [[[0.0; lanes]; 4]; 3]

// Two neighboring codes fit in 32 bits, so a lane unpacks a pair. At a given width, these say which
// word each lane's pair starts in, and at which bit.
type PairStarts { words: Words, bits: Words }

const pair_starts = all_pair_starts()

fn all_pair_starts() -> [PairStarts; max_width + 1] {
  var starts = [PairStarts { words: [0; lanes], bits: [0; lanes] }; max_width + 1]
  for width in 0..=max_width {
    for lane in 0..lanes {
      starts[width].words[lane] = u32(2 * width * lane / 32)
      starts[width].bits[lane] = u32(2 * width * lane % 32)
    }
  }

  starts
}

pub inline fn movement(sums: Sums, slot: Int) -> Vector {
  require 0 <= slot < tile_size

  row = slot / 16 * 2 + slot % 2
  lane = slot % 16 / 2
  [sums[0][row][lane], sums[1][row][lane], sums[2][row][lane]]
}

// Adds the patch at an offset. There's a weight for each axis, so that mirroring is just a sign.
// It reads up to 36 bytes past the end of the patch.
pub inline fn add_patch(edit sums: Sums, bytes: [u8], at: Size, weights: Vector) {
  step_code = bytes.load_le16(at)
  if step_code == 0 {
    add_exact(edit sums, bytes[at..at + patch.exact_size], weights)
    return
  }

  header = bytes[at..at + patch.header_size]
  var codes_at = at + patch.header_size
  for axis in 0..3 {
    width = patch.width_of(header.load_le16(2), axis)
    base = i32(i16.wrap(header.load_le16(4 + 2 * axis)))
    scale = patch.step_of(step_code) * weights[axis]
    mask = (u32(1) << width) - 1
    for half in 0..2 {
      pairs = load_pairs(bytes[codes_at..codes_at + 36], width)
      for lane in 0..lanes {
        sums[axis][2 * half][lane] += F32(i32.wrap(pairs[lane] & mask) +% base) * scale
      }

      for lane in 0..lanes {
        sums[axis][2 * half + 1][lane] += F32(i32.wrap((pairs[lane] >> width) & mask) +% base)
          * scale
      }

      codes_at += 2 * width
    }
  }
}

// Returns 16 codes, two in the low bits of each lane. The bits above them are junk.
inline fn load_pairs(codes: [u8], width: Int) -> Words {
  require codes.size == 36, 0 <= width <= max_width

  var words = [u32(0); lanes], next_words = [u32(0); lanes], pairs = [u32(0); lanes]
  for lane in 0..lanes { words[lane] = codes.load_le32(4 * lane) }
  for lane in 0..lanes { next_words[lane] = codes.load_le32(4 * lane + 4) }
  for lane in 0..lanes {
    word = Int(pair_starts[width].words[lane] & 7)
    bit = Int(pair_starts[width].bits[lane] & 31)

    // The left shift is in two parts, since it may be by all 32 bits.
    pairs[lane] = (words[word] >> bit) | ((next_words[word] <<% 1) <<% (31 - bit))
  }

  pairs
}

inline fn add_exact(edit sums: Sums, exact: [u8], weights: Vector) {
  require exact.size == patch.exact_size

  for axis in 0..3 {
    for row in 0..4 {
      var parts = [F32(0); lanes]
      for lane in 0..lanes {
        slot = row / 2 * 16 + 2 * lane + row % 2
        parts[lane] = F32.from_bits(exact.load_le32(2 + 12 * slot + 4 * axis))
      }

      for lane in 0..lanes { sums[axis][row][lane] += parts[lane] * weights[axis] }
    }
  }
}
