// A plain blend, which reads a block's bytes as block.stet describes them and uses no index. It's
// only for claims, so it's never run. It shares the unpacking of a patch's levels with the real
// one.

import ../mesh/vector { Axis, Vector }
import ./block { Layout }
import ./patch { tile_size }
import ./sums

// The expressions whose bits are set in a tile's mask.
pub spec fn expressions_of(bytes: [u8], layout: Layout, tile: Int) -> [Int] {
  mask_at = layout.masks_at() + 8 * layout.mask_words() * tile
  range_list(0, layout.expression_count).filter(expression => is_set(bytes, mask_at, expression))
}

pub spec fn is_set(bytes: [u8], mask_at: Int, bit: Int) -> Bool {
  at = mask_at + 8 * (bit / 64)
  0 <= at <= bytes.size - 8 and has_bit(bytes.load_le64(at), bit % 64)
}

pub spec fn references_before(bytes: [u8], layout: Layout, tile: Int) -> Int {
  range_list(0, tile).sum(earlier => expressions_of(bytes, layout, earlier).size)
}

// A tile's reference for an expression, if that moves it.
pub spec fn reference_of(bytes: [u8], layout: Layout, tile: Int, expression: Int) -> u32? {
  rank = try expressions_of(bytes, layout, tile).find(expression)
  at = layout.references_at() + 4 * (references_before(bytes, layout, tile) + rank)
  if 0 <= at <= bytes.size - 4 { bytes.load_le32(at) } else { none }
}

// What some weights count as. One whose size is below the cutoff counts as zero, and any other
// keeps its full value, even if it isn't a number. Both zeros count as the same one.
pub spec fn counted(weights: [F32], cutoff: F32) -> [F32] {
  weights.map(weight => if weight == 0.0 or -cutoff < weight < cutoff { 0.0 } else { weight })
}

// A block, and what the weights to blend it with count as.
pub spec data Frame { bytes: List<u8>, layout: Layout, mirror_axis: Axis, weights: List<F32> }

// Whether an expression has a weight, and a patch for a tile.
pub spec fn Frame.plays(self, tile: Int, expression: Int) -> Bool {
  0 <= expression < @weights.size
    and @weights[expression] != 0.0
    and reference_of(@bytes, @layout, tile, expression) is not none
}

// Adds an expression's weighted patch to one of a tile's sums.
pub spec fn Frame.add(self, sum: F32, tile: Int, at: Int, expression: Int) -> F32 {
  if not @plays(tile, expression) { return sum }
  reference = reference_of(@bytes, @layout, tile, expression) else never
  is_negated = reference & 1 != 0 and at / tile_size == Int(@mirror_axis)
  weight = if is_negated { -@weights[expression] } else { @weights[expression] }
  sum + sums.term(@bytes[min(block.patch_offset(reference), @bytes.size)..], at, weight)
}

// One of a tile's sums, after the first `count` expressions.
pub spec fn Frame.sum(self, tile: Int, at: Int, count: Int) -> F32 {
  claim @moves(tile, count) or identical(result, 0.0)

  if count <= 0 { 0.0 } else { @add(@sum(tile, at, count - 1), tile, at, count - 1) }
}

// Whether any of the first `count` expressions plays in a tile.
pub spec fn Frame.moves(self, tile: Int, count: Int) -> Bool {
  count > 0 and (@moves(tile, count - 1) or @plays(tile, count - 1))
}

// How far a tile moves one of its slots. Adding -0 changes no float.
pub spec fn Frame.movement(self, tile: Int, slot: Int) -> Vector {
  count = @layout.expression_count
  if not @moves(tile, count) { return [-0.0, -0.0, -0.0] }
  [
    @sum(tile, slot, count),
    @sum(tile, tile_size + slot, count),
    @sum(tile, 2 * tile_size + slot, count),
  ]
}

pub spec fn is_still(movement: Vector) -> Bool {
  identical(movement[0], -0.0) and identical(movement[1], -0.0) and identical(movement[2], -0.0)
}

pub spec fn plus(position: Vector, movement: Vector) -> Vector {
  claim if is_still(movement) { identical(result, position) }

  [position[0] + movement[0], position[1] + movement[1], position[2] + movement[2]]
}
