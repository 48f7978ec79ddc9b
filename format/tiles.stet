// Reads and checks a block's tiles as it's opened. They're only kept until its index is built.

import masks
import ./block { Layout, spare_slot }
import ./patch { tile_size }
import ./sums

// Each expression that moves the tile has the reference at the same index.
pub type Tile {
  pub readonly number: Size,
  pub readonly slots: List<u32>,
  // The number after the highest vertex.
  pub readonly vertex_end: Size,
  pub readonly expressions: List<u16>,
  pub readonly references: List<u32>,
}
  claim @slots.size == tile_size, @references.size == @expressions.size
  claim is_rising(@expressions)

spec fn is_rising(expressions: [u16]) -> Bool {
  every later in 0..expressions.size {
    every earlier in 0..later { expressions[earlier] < expressions[later] }
  }
}

// How many of the tile's references are for an expression.
pub spec fn Tile.uses(self, expression: Int) -> Int {
  claim 0 <= result <= 1 by { at_most_once(@expressions, expression) }

  @expressions.count(each => each == expression)
}

proof fn at_most_once(expressions: [u16], expression: Int) {
  require is_rising(expressions)
  claim expressions.count(each => each == expression) <= 1
}

// Returns none unless all the tiles are sound, and the masks have a bit for each reference.
pub fn read_all(bytes: [u8], layout: Layout) -> List<Tile>? {
  require layout.patches_at() <= bytes.size - block.trailer_size

  claim never panics
  claim if result is some(tiles) {
    (every tile in tiles {
      tile.has_slots_of(bytes, layout) and tile.fits(bytes, layout)
    }) and tiles.sum(tile => tile.expressions.size) == layout.reference_count
  }

  var tiles = List<Tile>(), used = 0
  for number in 0..layout.tile_count {
    invariant used == tiles.sum(tile => tile.expressions.size), used <= layout.reference_count

    mask = bytes[layout.masks_at()..].chunk(number, 8 * layout.mask_words())
    expressions = try expressions_in(mask, layout.expression_count)
    if expressions.size > layout.reference_count - used { return none }
    references = words_at(bytes, layout.references_at() + 4 * used, expressions.size)
    slots = words_at(bytes, layout.slots_at() + 4 * tile_size * number, tile_size)
    tile = Tile { number, vertex_end: vertex_end(slots), slots, expressions, references }
    if not tile.is_sound(bytes, layout) { return none }
    used += tile.references.size
    tiles.push(tile)
  }

  if used == layout.reference_count { tiles } else { none }
}

pub spec fn Tile.has_slots_of(self, bytes: [u8], layout: Layout) -> Bool {
  require layout.patches_at() <= bytes.size

  claim if result {
    every vertex in @slots { block.is_listed(bytes, layout, vertex) }
  }

  @number < layout.tile_count and every slot, vertex in @slots {
    vertex == bytes.load_le32(layout.slots_at() + 4 * (tile_size * @number + slot))
  }
}

// Whether the block has all the vertices, expressions and patches that the tile names.
pub spec fn Tile.fits(self, bytes: [u8], layout: Layout) -> Bool {
  (every expression in @expressions { expression < layout.expression_count })
    and (every vertex in @slots { vertex < layout.vertex_count or vertex == spare_slot })
    and every reference in @references { has_patch(bytes, reference) }
}

pub spec fn has_patch(bytes: [u8], reference: u32) -> Bool {
  block.patch_offset(reference) <= bytes.size
    and sums.is_whole(bytes[block.patch_offset(reference)..])
}

fn vertex_end(slots: [u32]) -> Size {
  var end: Size = 0
  for vertex in slots {
    if vertex != spare_slot { end = max(end, Int(vertex) + 1) }
  }

  end
}

fn Tile.is_sound(self, bytes: [u8], layout: Layout) -> Bool {
  require bytes.size >= block.trailer_size

  claim if result {
    (every vertex in @slots { vertex < layout.vertex_count or vertex == spare_slot })
      and every reference in @references { has_patch(bytes, reference) }
  }

  @slots.all(vertex => vertex < layout.vertex_count or vertex == spare_slot)
    and @references.all(reference => is_sound_reference(reference, bytes, layout))
}

fn is_sound_reference(reference: u32, bytes: [u8], layout: Layout) -> Bool {
  require bytes.size >= block.trailer_size

  claim if result { has_patch(bytes, reference) }

  at = block.patch_offset(reference)
  at >= layout.patches_at()
    and patch.size_at(bytes[..bytes.size - block.trailer_size], at) is not none
}

// Returns the positions of a mask's set bits, or none if one of them has no expression.
fn expressions_in(mask: [u8], expression_count: block.ExpressionCount) -> List<u16>? {
  claim if result is some(expressions) {
    is_rising(expressions) and every expression in expressions { expression < expression_count }
  }

  var expressions = List<u16>()
  for word in 0..mask.size / 8 {
    var bits = mask.load_le64(8 * word)
    while bits != 0 {
      invariant every expression in expressions {
        expression < min(64 * word + masks.first_set_bit(bits), expression_count)
      }

      expression = 64 * word + masks.first_set_bit(bits)
      if expression >= expression_count { return none }
      expressions.push(u16(expression))
      bits = masks.clear_first_set_bit(bits)
    }
  }

  expressions
}

fn words_at(bytes: [u8], at: Size, count: Size) -> List<u32> {
  require at + 4 * count <= bytes.size

  claim result.size == count
  claim every index, word in result { word == bytes.load_le32(at + 4 * index) }

  bytes[at..at + 4 * count].load_le32s(word => word)
}
