// What a patch adds to each of a tile's sums, one number at a time.

part of sums

// What a weighted patch adds to one of a tile's sums. It takes the unpacking of levels as given.
pub spec fn term(bytes: [u8], at: Int, weight: F32) -> F32 {
  opaque

  if not (bytes.size <= Size.max_items() and is_whole(bytes) and 0 <= at < per_tile) { return 0.0 }
  (axis, slot) = (at / tile_size, at % tile_size)
  if patch.is_exact(bytes) {
    return patch.load_vector(bytes, 2 + 12 * slot)[axis] * weight
  }

  level = if is_narrow(bytes) {
    narrow_level(bytes[..window_size], axis, slot)
  } else {
    wide_level(bytes, axis, slot)
  }

  level * (patch.step_in(bytes) * weight)
}

spec fn narrow_level(window: [u8], axis: Int, slot: Int) -> F32 {
  require window.size == window_size, is_narrow(window), 0 <= axis < 3, 0 <= slot < tile_size

  width = patch.width_in(window, axis)
  codes =
    unpacking.anchored_codes(window, codes_at(window, axis) + 2 * width * (slot / lanes), width)
  codes[slot % lanes] - unpacking.origins(window, axis, width)[slot % lanes]
}

spec fn wide_level(bytes: [u8], axis: Int, slot: Int) -> F32 {
  require is_whole(bytes), not patch.is_exact(bytes), 0 <= axis < 3, 0 <= slot < tile_size

  width = patch.width_in(bytes, axis)
  (low_width, high_width) = (min(width, layer_width), width - min(width, layer_width))
  (at, half, lane) = (codes_at(bytes, axis), slot / lanes, slot % lanes)
  low = unpacking.anchored_codes(bytes, at + 2 * low_width * half, low_width)
  high = unpacking.codes(bytes, at + 4 * low_width + 2 * high_width * half, high_width)
  low[lane] - unpacking.origins(bytes, axis, low_width)[lane] + F32(1 << layer_width) * high[lane]
}

spec fn codes_at(bytes: [u8], axis: Int) -> Int {
  require bytes.size >= patch.header_size

  patch.header_size
    + (if axis > 0 { 4 * patch.width_in(bytes, 0) } else { 0 })
    + (if axis > 1 { 4 * patch.width_in(bytes, 1) } else { 0 })
    + (if axis > 2 { 4 * patch.width_in(bytes, 2) } else { 0 })
}

// Whether the first `count` sums have got their terms, and the rest haven't changed.
pub spec fn has_terms(
  before: [F32],
  after: [F32],
  count: Int,
  bytes: [u8],
  weights: Vector,
) -> Bool {
  before.size == per_tile and after.size == per_tile and every at in 0..per_tile {
    identical(
      after[at],
      if at < count { before[at] + term(bytes, at, weights[at / tile_size]) } else { before[at] },
    )
  }
}
