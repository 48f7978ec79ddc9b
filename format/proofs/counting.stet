// Where each reference goes in the index. It's built by a counting sort.

part of bands

spec fn total_uses(tiles: [Tile]) -> Int { tiles.sum(tile => tile.expressions.size) }

spec fn uses(tiles: [Tile], expression: Int) -> Int {
  claim result >= 0

  tiles.sum(tile => tile.uses(expression))
}

spec fn uses_below(expressions: [u16], limit: Int) -> Int {
  expressions.count(each => each < limit)
}

// Where an expression's references begin in the index.
spec fn start_of(tiles: [Tile], expression: Int) -> Int {
  claim 0 <= result <= total_uses(tiles)

  tiles.sum(tile => uses_below(tile.expressions, expression))
}

// Where an expression's next reference goes, after those of the first `done` tiles.
pub spec fn position(tiles: [Tile], done: Int, expression: Int) -> Int {
  require 0 <= done <= tiles.size

  start_of(tiles, expression) + uses(tiles[..done], expression)
}

// Whether the cursors are just past the references of the first `done` tiles.
spec fn are_cursors(cursors: [u32], tiles: [Tile], done: Int) -> Bool {
  0 <= done <= tiles.size
    and every expression, cursor in cursors { cursor == position(tiles, done, expression) }
}

proof fn next_start(tiles: [Tile], expression: Int) {
  claim start_of(tiles, expression + 1) == start_of(tiles, expression) + uses(tiles, expression)
}

proof fn fits_in_total(tiles: [Tile], done: Int, expression: Int) {
  require 0 <= done < tiles.size
  claim start_of(tiles, expression) + uses(tiles[..done], expression) + tiles[done].uses(expression)
    <= start_of(tiles, expression + 1)
}

// Two references never get the same position.
proof fn positions_differ(tiles: [Tile], first: Int, first_at: Int, second: Int, second_at: Int) {
  require 0 <= first <= second < tiles.size, first < second or first_at < second_at
  require 0 <= first_at < tiles[first].expressions.size,
    0 <= second_at < tiles[second].expressions.size

  spec a = tiles[first].expressions[first_at]
  spec b = tiles[second].expressions[second_at]

  claim position(tiles, first, a) != position(tiles, second, b)

  prove tiles[first].uses(a) == 1, tiles[second].uses(b) == 1
  fits_in_total(tiles, first, a)
  fits_in_total(tiles, second, b)
  if a < b { starts_rise(tiles, a + 1, b) }
  if b < a { starts_rise(tiles, b + 1, a) }
  if a == b {
    prove uses(tiles[..first + 1], a) <= uses(tiles[..second], a)
  }
}

proof fn starts_rise(tiles: [Tile], low: Int, high: Int) {
  require low <= high
  claim start_of(tiles, low) <= start_of(tiles, high)
}

proof fn position_is_free(tiles: [Tile], number: Int, at: Int) {
  require 0 <= number < tiles.size, 0 <= at < tiles[number].expressions.size

  spec free = position(tiles, number, tiles[number].expressions[at])

  claim 0 <= free < total_uses(tiles) by {
    fits_in_total(tiles, number, tiles[number].expressions[at])
  }

  claim every earlier in 0..=number {
    every other, expression in tiles[earlier].expressions {
      if earlier < number or other < at { position(tiles, earlier, expression) != free }
    }
  } by {
    positions_differ(tiles, earlier, other, number, at)
  }
}
