// Why the index has room for every reference. It's built by a counting sort.

part of bands

spec fn total_uses(tiles: [Tile]) -> Int { tiles.sum(tile => tile.expressions.size) }

spec fn uses(tiles: [Tile], expression: Int) -> Int {
  claim result >= 0

  tiles.sum(tile => tile.uses(expression))
}

spec fn uses_below(expressions: [u16], limit: Int) -> Int {
  expressions.count(each => each < limit)
}

// Where an expression's references begin in the index.
spec fn start_of(tiles: [Tile], expression: Int) -> Int {
  claim 0 <= result <= total_uses(tiles)

  tiles.sum(tile => uses_below(tile.expressions, expression))
}

// Whether the cursors are just past the references of the first `done` tiles.
spec fn are_cursors(cursors: [u32], tiles: [Tile], done: Int) -> Bool {
  0 <= done <= tiles.size and every expression, cursor in cursors {
    cursor == start_of(tiles, expression) + uses(tiles[..done], expression)
  }
}

proof fn next_start(tiles: [Tile], expression: Int) {
  claim start_of(tiles, expression + 1) == start_of(tiles, expression) + uses(tiles, expression)
}

proof fn fits_in_total(tiles: [Tile], done: Int, expression: Int) {
  require 0 <= done < tiles.size
  claim start_of(tiles, expression) + uses(tiles[..done], expression) + tiles[done].uses(expression)
    <= start_of(tiles, expression + 1)
}

proof fn has_room(cursors: [u32], tiles: [Tile], done: Int) {
  require done < tiles.size, are_cursors(cursors, tiles, done)
  claim every expression, cursor in cursors {
    cursor + tiles[done].uses(expression) <= total_uses(tiles)
  } by {
    fits_in_total(tiles, done, expression)
  }
}
