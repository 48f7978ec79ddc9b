// The inner loop of blending, which adds weighted patches to one tile's movements. Each loop over 8
// lanes becomes vector instructions, and none of them branches on a patch's widths.

import ../mesh/vector { Vector }
import ./patch { layer_width, tile_size }

const lanes = 8

type Row = [F32; lanes]
type Words = [u32; lanes]
type Levels = [[i32; lanes]; 4]

// Each axis has four rows, and each lane has four slots, one in each row.
pub type Sums = [[Row; 4]; 3]

pub const zero: Sums = [[[0.0; lanes]; 4]; 3]

// Four neighboring codes of a layer fit in 32 bits, so a lane unpacks four. At a given width, these
// say which word each lane's codes start in, and at which bit.
type LaneStarts { words: Words, bits: Words }

const lane_starts = all_lane_starts()

fn all_lane_starts() -> [LaneStarts; layer_width + 1] {
  var starts = [LaneStarts { words: [0; lanes], bits: [0; lanes] }; layer_width + 1]
  for width in 0..=layer_width {
    for lane in 0..lanes {
      starts[width].words[lane] = u32(4 * width * lane / 32)
      starts[width].bits[lane] = u32(4 * width * lane % 32)
    }
  }

  starts
}

pub inline fn movement(sums: Sums, slot: Int) -> Vector {
  require 0 <= slot < tile_size

  row = slot % 4
  lane = slot / 4
  [sums[0][row][lane], sums[1][row][lane], sums[2][row][lane]]
}

// Adds the patch at an offset. There's a weight for each axis, so that mirroring is just a sign.
// It reads up to 36 bytes past the end of the patch.
pub inline fn add_patch(edit sums: Sums, bytes: [u8], at: Size, weights: Vector) {
  step_code = bytes.load_le16(at)
  if step_code == 0 {
    add_exact(edit sums, bytes[at..at + patch.exact_size], weights)
    return
  }

  widths_and_bases = bytes.load_le64(at + 2)
  var codes_at = at + patch.header_size
  for axis in 0..3 {
    width = patch.width_of(u16.wrap(widths_and_bases), axis)
    base = i32.wrap(widths_and_bases >> (16 * axis)) >> 16
    var levels: Levels = [[base; lanes]; 4]
    add_layer(edit levels, bytes, codes_at, min(width, layer_width), 0)
    if width > layer_width {
      high_at = codes_at + patch.codes_size(layer_width)
      add_layer(edit levels, bytes, high_at, width - layer_width, layer_width)
    }

    scale = patch.step_of(step_code) * weights[axis]
    for row in 0..4 {
      for lane in 0..lanes { sums[axis][row][lane] += F32(levels[row][lane]) * scale }
    }

    codes_at += patch.codes_size(width)
  }
}

// Adds the 32 codes at an offset, each shifted left by `place`.
inline fn add_layer(edit levels: Levels, bytes: [u8], at: Int, width: Int, place: Int) {
  require 0 <= width <= layer_width, 0 <= place <= layer_width

  window = bytes[at..at + 36]
  var words = [u32(0); lanes], next_words = [u32(0); lanes], codes = [u32(0); lanes]
  for lane in 0..lanes { words[lane] = window.load_le32(4 * lane) }
  for lane in 0..lanes { next_words[lane] = window.load_le32(4 * lane + 4) }
  for lane in 0..lanes {
    word = Int(lane_starts[width].words[lane] & 7)
    bit = Int(lane_starts[width].bits[lane] & 31)

    // The left shift is in two parts, since it may be by all 32 bits.
    codes[lane] = (words[word] >> bit) | ((next_words[word] <<% 1) <<% (31 - bit))
  }

  // A base and a code have 16 bits each, so the sum never wraps. Saying `+%` spares it a guard.
  mask = (u32(1) << width) - 1
  for row in 0..4 {
    for lane in 0..lanes {
      levels[row][lane] = levels[row][lane] +% i32.wrap((codes[lane] & mask) <<% place)
      codes[lane] >>= width
    }
  }
}

inline fn add_exact(edit sums: Sums, exact: [u8], weights: Vector) {
  require exact.size == patch.exact_size

  for axis in 0..3 {
    for row in 0..4 {
      var parts = [F32(0); lanes]
      for lane in 0..lanes {
        slot = 4 * lane + row
        parts[lane] = F32.from_bits(exact.load_le32(2 + 12 * slot + 4 * axis))
      }

      for lane in 0..lanes { sums[axis][row][lane] += parts[lane] * weights[axis] }
    }
  }
}
