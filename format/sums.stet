// The inner loop of blending, which adds a weighted patch to a tile's sums. Those are how far each
// of its slots moves along x, then y, then z.
//
// `bytes` starts with the patch, and up to 16 bytes past its end are read. There's a weight for
// each axis, so that mirroring is just a sign.

part proofs/terms

import ../mesh/vector { Vector }
import ./patch { layer_width, tile_size }
import ./unpacking { lanes }

pub const per_tile = 3 * tile_size

pub type AxisNumber = Int where 0 <= it < 3

// Enough for widths of any 4 bits, so that one guard covers all of `add_narrow`'s loads.
pub const window_size = 176

// Whether `add_narrow` can be used for a patch, as it can for nearly all of a usual face's.
pub fn is_narrow(bytes: [u8]) -> Bool {
  if bytes.size < window_size { return false }
  header = patch.load_header(bytes)
  if header.is_exact() { return false }
  widest = max(header.width(0), max(header.width(1), header.width(2)))
  widest <= layer_width
}

// Whether the bytes start with a possible patch, and have all that `add_any` will read.
pub spec fn is_whole(bytes: [u8]) -> Bool {
  if bytes.size < patch.header_size { return false }
  if patch.is_exact(bytes) { return bytes.size >= patch.exact_size }
  x = patch.width_in(bytes, 0)
  y = patch.width_in(bytes, 1)
  z = patch.width_in(bytes, 2)
  max(x, max(y, z)) <= patch.max_width and bytes.size >= patch.header_size + 4 * (x + y + z) + 16
}

// Adds a quantized patch whose codes are all in one layer, without a branch.
pub inline fn add_narrow(edit sums: [F32], bytes: [u8], weight_along: fn(AxisNumber) -> F32) {
  require sums.size == per_tile, bytes.size == window_size
  proved require is_narrow(bytes)

  spec weights = [weight_along(0), weight_along(1), weight_along(2)]

  claim has_terms(old sums, sums, per_tile, bytes, weights)

  steps = unpacking.steps(bytes)
  header = patch.load_header(bytes)
  var at = patch.header_size
  for axis in 0..3 {
    invariant at == codes_at(bytes, axis),
      has_terms(old sums, sums, tile_size * axis, bytes, weights)

    width = header.narrow_width(axis)
    prove width == patch.width_in(bytes, axis) by { cases axis }
    origins = unpacking.origins(bytes, axis, width)
    var scales = [F32(0); lanes]
    weight = weight_along(axis)
    for lane in 0..lanes { scales[lane] = steps[lane] * weight }
    prove every lane in 0..lanes {
      identical(scales[lane], patch.step_in(bytes) * weights[axis])
    }

    for half in 0..2 {
      invariant at == codes_at(bytes, axis) + 2 * width * half
      invariant has_terms(old sums, sums, tile_size * axis + lanes * half, bytes, weights)

      codes = unpacking.anchored_codes(bytes, at, width)
      for lane in 0..lanes {
        invariant has_terms(old sums, sums, tile_size * axis + lanes * half + lane, bytes, weights)

        prove identical(
          term(bytes, tile_size * axis + lanes * half + lane, weight),
          (codes[lane] - origins[lane]) * scales[lane],
        ) by {
          prove bytes[..window_size] == bytes
          cases half
        }

        sums[tile_size * axis + lanes * half + lane] += (codes[lane] - origins[lane]) * scales[lane]
      }

      at += 2 * width
    }
  }
}

pub inline fn add_any(edit sums: [F32], bytes: [u8], weights: Vector) {
  require sums.size == per_tile
  proved require is_whole(bytes), not is_narrow(bytes)

  claim never panics
  claim has_terms(old sums, sums, per_tile, bytes, weights)

  if patch.load_header(bytes).is_exact() {
    add_exact(edit sums, bytes[..patch.exact_size], weights)
  } else {
    add_wide(edit sums, bytes, weights)
  }
}

inline fn add_wide(edit sums: [F32], bytes: [u8], weights: Vector) {
  require sums.size == per_tile
  proved require is_whole(bytes), not is_narrow(bytes), not patch.is_exact(bytes)

  claim has_terms(old sums, sums, per_tile, bytes, weights)

  header = patch.load_header(bytes)
  step = header.step()
  var at = patch.header_size
  for axis in 0..3 {
    invariant at == codes_at(bytes, axis),
      has_terms(old sums, sums, tile_size * axis, bytes, weights)

    width = header.width(axis)
    low_width = min(width, layer_width)
    high_width = width - low_width
    high_at = at + patch.codes_size(low_width)
    origins = unpacking.origins(bytes, axis, low_width)
    scale = step * weights[axis]
    for half in 0..2 {
      invariant has_terms(old sums, sums, tile_size * axis + lanes * half, bytes, weights)

      low = unpacking.anchored_codes(bytes, at + 2 * low_width * half, low_width)
      high = unpacking.codes(bytes, high_at + 2 * high_width * half, high_width)
      for lane in 0..lanes {
        invariant has_terms(old sums, sums, tile_size * axis + lanes * half + lane, bytes, weights)

        level = low[lane] - origins[lane] + F32(1 << layer_width) * high[lane]
        prove identical(
          term(bytes, tile_size * axis + lanes * half + lane, weights[axis]),
          level * scale,
        ) by {
          cases half
        }

        sums[tile_size * axis + lanes * half + lane] += level * scale
      }
    }

    at += patch.codes_size(width)
  }
}

inline fn add_exact(edit sums: [F32], bytes: [u8], weights: Vector) {
  require sums.size == per_tile, bytes.size == patch.exact_size

  claim every at in 0..per_tile {
    identical(
      sums[at],
      (old sums)[at]
        + patch.load_vector(bytes, 2 + 12 * (at % tile_size))[at / tile_size]
          * weights[at / tile_size],
    )
  }

  for slot in 0..tile_size {
    movement = patch.load_vector(bytes, 2 + 12 * slot)
    for axis in 0..3 {
      sums[tile_size * axis + slot] += movement[axis] * weights[axis]
    }
  }
}
