// Reads and checks a block's tiles as it's opened. They're only kept until its index is built.

part proofs/reading

import masks
import ./block { Layout, spare_slot }
import ./patch { tile_size }
import ./plain
import ./sums

// Each expression that moves the tile has the reference at the same index.
pub type Tile {
  pub readonly number: Size,
  pub readonly slots: List<u32>,
  // The number after the highest vertex.
  pub readonly vertex_end: Size,
  pub readonly expressions: List<u16>,
  pub readonly references: List<u32>,
}
  claim @slots.size == tile_size, @references.size == @expressions.size
  claim is_rising(@expressions)

spec fn is_rising(expressions: [u16]) -> Bool {
  every later in 0..expressions.size {
    every earlier in 0..later { expressions[earlier] < expressions[later] }
  }
}

// Returns none unless all the tiles are sound, and the masks have a bit for each reference.
pub fn read_all(bytes: [u8], layout: Layout) -> List<Tile>? {
  require layout.patches_at() <= bytes.size - block.trailer_size

  claim never panics
  claim if result is some(tiles) {
    are_all_of(tiles, bytes, layout)
      and tiles.sum(tile => tile.expressions.size) == layout.reference_count
      and every tile in tiles { tile.fits(bytes, layout) }
  }

  var tiles = List<Tile>(), used = 0
  for number in 0..layout.tile_count {
    invariant used == tiles.sum(tile => tile.expressions.size), used <= layout.reference_count
    invariant used == plain.references_before(bytes, layout, number), tiles.size == number
    invariant every done, tile in tiles {
      tile.number == done
        and tile.has_slots_of(bytes, layout)
        and tile.has_references_of(bytes, layout)
    }

    expressions = try expressions_of(bytes, layout, number)
    if expressions.size > layout.reference_count - used { return none }
    references = words_at(bytes, layout.references_at() + 4 * used, expressions.size)
    slots = words_at(bytes, layout.slots_at() + 4 * tile_size * number, tile_size)
    tile = Tile { number, vertex_end: vertex_end(slots), slots, expressions, references }
    if not tile.is_sound(bytes, layout) { return none }
    prove tile.has_references_of(bytes, layout)
    used += tile.references.size
    tiles.push(tile)
  }

  if used == layout.reference_count { tiles } else { none }
}

// Whether the block has all the vertices, expressions and patches that the tile names.
pub spec fn Tile.fits(self, bytes: [u8], layout: Layout) -> Bool {
  (every expression in @expressions { expression < layout.expression_count })
    and (every vertex in @slots { vertex < layout.vertex_count or vertex == spare_slot })
    and every reference in @references { has_patch(bytes, reference) }
}

pub spec fn has_patch(bytes: [u8], reference: u32) -> Bool {
  block.patch_offset(reference) <= bytes.size
    and sums.is_whole(bytes[block.patch_offset(reference)..])
}

fn vertex_end(slots: [u32]) -> Size {
  var end: Size = 0
  for vertex in slots {
    if vertex != spare_slot { end = max(end, Int(vertex) + 1) }
  }

  end
}

fn Tile.is_sound(self, bytes: [u8], layout: Layout) -> Bool {
  require bytes.size >= block.trailer_size

  claim if result {
    (every vertex in @slots { vertex < layout.vertex_count or vertex == spare_slot })
      and every reference in @references { has_patch(bytes, reference) }
  }

  @slots.all(vertex => vertex < layout.vertex_count or vertex == spare_slot)
    and @references.all(reference => is_sound_reference(reference, bytes, layout))
}

fn is_sound_reference(reference: u32, bytes: [u8], layout: Layout) -> Bool {
  require bytes.size >= block.trailer_size

  claim if result { has_patch(bytes, reference) }

  at = block.patch_offset(reference)
  at >= layout.patches_at()
    and patch.size_at(bytes[..bytes.size - block.trailer_size], at) is not none
}

// Returns the positions of the set bits in a tile's mask, or none if one has no expression.
fn expressions_of(bytes: [u8], layout: Layout, tile: Size) -> List<u16>? {
  proved require layout.patches_at() <= bytes.size, tile < layout.tile_count

  claim never panics
  claim if result is some(expressions) {
    is_rising(expressions)
      and every expression in expressions { expression < layout.expression_count }
  }

  claim if result is some(expressions) {
    expressions.map(each => Int(each)) == plain.expressions_of(bytes, layout, tile)
  }

  mask_at = layout.masks_at() + 8 * layout.mask_words() * tile
  var expressions = List<u16>()
  for word in 0..layout.mask_words() {
    invariant is_rising(expressions),
      every each in expressions { each < min(64 * word, layout.expression_count) }
    invariant are_set_below(expressions, bytes, mask_at, 64 * word)

    var bits = bytes.load_le64(mask_at + 8 * word)
    spec var done = 0
    while bits != 0 {
      invariant 0 <= done <= 64, is_rising(expressions)
      invariant every each in expressions { each < min(64 * word + done, layout.expression_count) }
      invariant are_set_below(expressions, bytes, mask_at, 64 * word + done)
      invariant every bit in 0..64 {
        has_bit(bits, bit) == (bit >= done and plain.is_set(bytes, mask_at, 64 * word + bit))
      }

      expression = 64 * word + masks.first_set_bit(bits)
      if expression >= layout.expression_count { return none }
      proof skip_clear_bits(bytes, mask_at, 64 * word + done, expression)
      expressions.push(u16(expression))
      spec done = masks.first_set_bit(bits) + 1
      bits = masks.clear_first_set_bit(bits)
    }

    proof skip_clear_bits(bytes, mask_at, 64 * word + done, 64 * word + 64)
  }

  prove every bit in 0..64 * layout.mask_words() {
    if plain.is_set(bytes, mask_at, bit) { bit < layout.expression_count }
  } by {
    prove expressions.map(each => Int(each)).has(bit)
  }

  proof skip_clear_bits(bytes, mask_at, layout.expression_count, 64 * layout.mask_words())
  expressions
}

fn words_at(bytes: [u8], at: Size, count: Size) -> List<u32> {
  require at + 4 * count <= bytes.size

  claim result.size == count
  claim every index, word in result { word == bytes.load_le32(at + 4 * index) }

  bytes[at..at + 4 * count].load_le32s(word => word)
}
