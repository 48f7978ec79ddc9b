// A plain blend, which reads a block's bytes as block.stet describes them and uses no index. It's
// only for claims, so it's never run.

import ./block { Layout }

// The expressions whose bits are set in a tile's mask.
pub spec fn expressions_of(bytes: [u8], layout: Layout, tile: Int) -> [Int] {
  mask_at = layout.masks_at() + 8 * layout.mask_words() * tile
  range_list(0, layout.expression_count).filter(expression => is_set(bytes, mask_at, expression))
}

pub spec fn is_set(bytes: [u8], mask_at: Int, bit: Int) -> Bool {
  at = mask_at + 8 * (bit / 64)
  0 <= at <= bytes.size - 8 and has_bit(bytes.load_le64(at), bit % 64)
}

pub spec fn references_before(bytes: [u8], layout: Layout, tile: Int) -> Int {
  range_list(0, tile).sum(earlier => expressions_of(bytes, layout, earlier).size)
}

// A tile's reference for an expression, if that moves it.
pub spec fn reference_of(bytes: [u8], layout: Layout, tile: Int, expression: Int) -> u32? {
  rank = try expressions_of(bytes, layout, tile).find(expression)
  at = layout.references_at() + 4 * (references_before(bytes, layout, tile) + rank)
  if 0 <= at <= bytes.size - 4 { bytes.load_le32(at) } else { none }
}
