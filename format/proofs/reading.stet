// How the tiles that are read relate to the block's bytes.

part of tiles

// Whether these are the block's tiles, each once, in any order.
pub spec fn are_all_of(tiles: [Tile], bytes: [u8], layout: Layout) -> Bool {
  require layout.patches_at() <= bytes.size

  (every tile in tiles {
    tile.has_slots_of(bytes, layout) and tile.has_references_of(bytes, layout)
  })
    and (every number in 0..layout.tile_count {
      any tile in tiles { tile.number == number }
    })
    and every later in 0..tiles.size {
      every earlier in 0..later { tiles[earlier].number != tiles[later].number }
    }
}

spec fn Tile.has_slots_of(self, bytes: [u8], layout: Layout) -> Bool {
  require layout.patches_at() <= bytes.size

  @number < layout.tile_count and every slot, vertex in @slots {
    vertex == bytes.load_le32(layout.slots_at() + 4 * (tile_size * @number + slot))
  }
}

pub spec fn Tile.has_references_of(self, bytes: [u8], layout: Layout) -> Bool {
  (every at, expression in @expressions {
    plain.reference_of(bytes, layout, @number, expression) == @references[at]
  })
    and every expression in 0..layout.expression_count {
      @uses(expression) == 1 or plain.reference_of(bytes, layout, @number, expression) is none
    }
}

// How many of the tile's references are for an expression.
pub spec fn Tile.uses(self, expression: Int) -> Int {
  claim 0 <= result <= 1 by { at_most_once(@expressions, expression) }

  @expressions.count(each => each == expression)
}

proof fn at_most_once(expressions: [u16], expression: Int) {
  require is_rising(expressions)
  claim expressions.count(each => each == expression) <= 1
}

spec fn set_below(bytes: [u8], mask_at: Int, end: Int) -> [Int] {
  range_list(0, end).filter(bit => plain.is_set(bytes, mask_at, bit))
}

spec fn are_set_below(expressions: [u16], bytes: [u8], mask_at: Int, end: Int) -> Bool {
  expressions.map(each => Int(each)) == set_below(bytes, mask_at, end)
}

proof fn skip_clear_bits(bytes: [u8], mask_at: Int, from: Int, to: Int) {
  require 0 <= from <= to, every bit in from..to { not plain.is_set(bytes, mask_at, bit) }
  claim set_below(bytes, mask_at, to) == set_below(bytes, mask_at, from)
}
