// The proof of the blend takes the unpacking of a patch's levels as given, so these tests try every
// base, and every value of each layer of a code in every slot.

type Numbers { width: Int, base: Int, codes: List<Int> }

// Writes a patch with a step of 1 a bit at a time, as patch.stet describes it.
fn plain_patch(axes: [Numbers]) -> List<u8> {
  var bytes = List<u8>()
  bytes.put_le16(0x3f80)
  bytes.put_le16(u16(axes[0].width + 32 * axes[1].width + 1024 * axes[2].width))
  for numbers in axes { bytes.put_le16(u16.wrap(numbers.base)) }
  var at = 8 * bytes.size
  bytes.grow_to(256, 0)
  for numbers in axes {
    for (low, high) in [(0, min(numbers.width, 8)), (8, numbers.width)] {
      for code in numbers.codes {
        for bit in low..high {
          bytes[at / 8] |= u8((code >> bit) & 1) << (at % 8)
          at += 1
        }
      }
    }
  }

  bytes[at / 8..].fill(0xff)
  bytes
}

fn check_levels(axes: [Numbers]) {
  bytes = plain_patch(axes)
  levels = axes.flat_map(numbers => numbers.codes.map(code => F32(numbers.base + code)))
  var sums = List.filled(per_tile, F32(0))
  if is_narrow(bytes) {
    add_narrow(edit sums, bytes[..window_size], _ => 1.0)
    expect sums == levels
    sums.fill(0.0)
  }

  // A narrow patch goes this way too, if it's near the end of its block.
  size = patch.size_at(bytes, 0) else panic("the patch is whole")
  add_any(edit sums, bytes[..size + 16], [1.0; 3])
  expect sums == levels
}

fn rotated(width: Int, base: Int, turn: Int) -> Numbers {
  codes = List.filled_by(tile_size, slot => {
    ((turn + 37 * slot) % 256 + 256 * (turn + 101 * slot)) % (1 << width)
  })

  Numbers { width, base, codes }
}

test "every value of a layer is unpacked, in every slot and at every width" {
  width = each(0..=16)
  for turn in 0..256 {
    check_levels([
      rotated(width, -32_768, turn),
      rotated(width * 5 % 9, 32_767, turn),
      rotated(width, -1, turn),
    ])
  }
}

test "every base is added exactly" {
  first = -32_768 + 4096 * each(0..16)
  for base in first..first + 4096 by 2 {
    check_levels([rotated(1, base, base & 1), rotated(0, 0, 0), rotated(1, base + 1, 0)])
  }
}
