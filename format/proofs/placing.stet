// Why the bands' routes leave each vertex where the plain blend puts it.

part of block

// A move for each slot of the index's first `count` tiles.
spec fn Block.moves(self, weights: [F32], count: Int) -> [Move] {
  range_list(0, tile_size * min(count, @index.tiles.size)).map(slot => Move {
    vertex: @index.tiles[slot / tile_size].slots[slot % tile_size],
    movement: @frame(weights).movement(@index.tiles[slot / tile_size].number, slot % tile_size),
  })
}

// Where a vertex is after the index's first `count` tiles.
spec fn Block.position_after(self, weights: [F32], count: Int, vertex: Int) -> Vector {
  opaque

  require 0 <= vertex < @vertex_count()

  route.after_moves(@neutral(vertex), @moves(weights, count), vertex)
}

proof fn moves_join(start: Vector, first: [Move], second: [Move], vertex: Int) {
  claim identical(
    route.after_moves(start, first + second, vertex),
    route.after_moves(route.after_moves(start, first, vertex), second, vertex),
  )
}

proof fn stays_put(start: Vector, moves: [Move], vertex: Int) {
  require every move in moves { move.vertex != vertex or plain.is_still(move.movement) }
  claim identical(route.after_moves(start, moves, vertex), start)

  if moves.size > 0 { stays_put(start, moves[..moves.size - 1], vertex) }
}

proof fn moves_once(start: Vector, moves: [Move], vertex: Int, only: Int) {
  require 0 <= only < moves.size,
    every at, move in moves { (move.vertex == vertex) == (at == only) }
  claim identical(route.after_moves(start, moves, vertex), plain.plus(start, moves[only].movement))

  earlier = moves[..moves.size - 1]
  if only < earlier.size { moves_once(start, earlier, vertex, only) }
}

// A band takes each vertex from where the earlier tiles left it to where its own tiles do.
proof fn band_moves_on(packed: Block, weights: [F32], band: Int, band_sums: [F32], moved: u64) {
  require 0 <= band < packed.index.bands.size
  require are_plain_sums(band_sums, moved, packed.frame(weights), packed.index.members(band))

  spec moves = route.moves_of(packed.index.bands[band].route.slots, band_sums, moved)
  spec first = band_size * band

  claim every vertex in 0..packed.vertex_count() {
    identical(
      packed.position_after(weights, first + band_size, vertex),
      route.after_moves(packed.position_after(weights, first, vertex), moves, vertex),
    )
  }

  claim if moved == 0 {
    every vertex in 0..packed.vertex_count() {
      identical(
        packed.position_after(weights, first + band_size, vertex),
        packed.position_after(weights, first, vertex),
      )
    }
  }

  members = packed.index.members(band)
  prove every slot, move in moves {
    identical(
      move.movement,
      packed.frame(weights).movement(members[slot / tile_size].number, slot % tile_size),
    )
  } by {
    slot_gets_its_sums(band_sums, moved, packed.frame(weights), members, slot)
  }

  prove identical(packed.moves(weights, first + band_size), packed.moves(weights, first) + moves)
  prove every vertex in 0..packed.vertex_count() {
    identical(
      packed.position_after(weights, first + band_size, vertex),
      route.after_moves(packed.position_after(weights, first, vertex), moves, vertex),
    )
  } by {
    moves_join(packed.neutral(vertex), packed.moves(weights, first), moves, vertex)
  }

  if moved == 0 {
    prove every vertex in 0..packed.vertex_count() {
      identical(
        packed.position_after(weights, first + band_size, vertex),
        packed.position_after(weights, first, vertex),
      )
    } by {
      stays_put(packed.position_after(weights, first, vertex), moves, vertex)
    }
  }
}

proof fn slot_gets_its_sums(
  band_sums: [F32],
  moved: u64,
  frame: Frame,
  members: [tiles.Tile],
  slot: Int,
) {
  require are_plain_sums(band_sums, moved, frame, members),
    0 <= slot < tile_size * min(members.size, band_size)

  spec movement = frame.movement(members[slot / tile_size].number, slot % tile_size)

  claim identical(route.interleaved(band_sums, moved, 3 * slot), movement[0])
  claim identical(route.interleaved(band_sums, moved, 3 * slot + 1), movement[1])
  claim identical(route.interleaved(band_sums, moved, 3 * slot + 2), movement[2])
}

proof fn rests_without_weights(packed: Block, weights: [F32], vertex: Int) {
  require 0 <= vertex < packed.vertex_count(), packed.is_at_rest(weights)
  claim identical(packed.tiled_position(weights, vertex), packed.neutral(vertex))

  prove every tile in packed.index.tiles {
    not packed.frame(weights).moves(tile.number, packed.layout.expression_count)
  }

  stays_put(packed.neutral(vertex), packed.moves(weights, packed.index.tiles.size), vertex)
}

proof fn unlisted_vertex_rests(packed: Block, weights: [F32], vertex: Int) {
  require 0 <= vertex < packed.vertex_count(), packed.is_in_no_tile(vertex)
  claim identical(packed.tiled_position(weights, vertex), packed.neutral(vertex))

  moves = packed.moves(weights, packed.index.tiles.size)

  stays_put(packed.neutral(vertex), moves, vertex)
}

proof fn move_is_of_slot(packed: Block, weights: [F32], at: Int) {
  require 0 <= at < tile_size * packed.index.tiles.size

  spec slot = tile_size * packed.index.tiles[at / tile_size].number + at % tile_size

  claim slot < packed.slot_count()
    and packed.moves(weights, packed.index.tiles.size)[at].vertex == packed.vertex_in(slot)
}

proof fn listed_vertex_moves_plainly(packed: Block, weights: [F32], vertex: Int, slot: Int) {
  require 0 <= vertex < packed.vertex_count(), packed.is_only_in(vertex, slot)
  claim identical(
    packed.tiled_position(weights, vertex),
    packed.plain_position(weights, vertex, slot),
  )

  moves = packed.moves(weights, packed.index.tiles.size)
  if packed.index.tiles.find_where(tile => tile.number == slot / tile_size) is some(rank) {
    only = tile_size * rank + slot % tile_size
    prove every at, move in moves { (move.vertex == vertex) == (at == only) } by {
      move_is_of_slot(packed, weights, at)
    }

    moves_once(packed.neutral(vertex), moves, vertex, only)
  }
}

// A blend depends only on what its weights count as.
pub proof fn counts_alike(packed: Block, a: [F32], b: [F32], vertex: Int) {
  require 0 <= vertex < packed.vertex_count()
  require identical(plain.counted(a, packed.cutoff()), plain.counted(b, packed.cutoff()))
  claim identical(packed.position(a, vertex), packed.position(b, vertex))

  prove packed.is_at_rest(a) == packed.is_at_rest(b)
  prove identical(
    packed.moves(a, packed.index.tiles.size),
    packed.moves(b, packed.index.tiles.size),
  )
}
