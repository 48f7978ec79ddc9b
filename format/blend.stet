// Blends expressions straight from a block's bytes. It goes a band of tiles at a time, and it never
// looks at a patch whose weight is zero.

part of block

// Sets `positions` to the neutral face plus each expression's movements times its weight. A weight
// that isn't finite spoils the vertices near those that its expression moves, but no pinned one.
pub fn Block.blend(self, weights: [F32], edit positions: [Vector]) {
  require weights.size == @expression_count(), positions.size == @vertex_count()

  // Zero weights give the neutral face, and no weights can move a vertex that's in no tile.
  tested claim if weights.all(weight => weight == 0.0) {
    every vertex in 0..positions.size { identical(positions[vertex], @neutral(vertex)) }
  }

  tested claim every vertex in 0..positions.size {
    if @is_in_no_tile(vertex) { identical(positions[vertex], @neutral(vertex)) }
  }

  claim never allocates

  @add_movements(weights, edit positions)
}

// Does the same as `blend`, into a new list.
pub fn Block.blended(self, weights: [F32]) -> List<Vector> {
  require weights.size == @expression_count()

  claim result.size == @vertex_count()
  claim if weights.all(weight => weight == 0.0) {
    every vertex in 0..result.size { identical(result[vertex], @neutral(vertex)) }
  }

  claim every vertex in 0..result.size {
    if @is_in_no_tile(vertex) { identical(result[vertex], @neutral(vertex)) }
  }

  var positions = List.filled(@layout.vertex_count, vector.zero)
  @blend(weights, edit positions)
  positions
}

simd fn copy_neutral(neutral: [u8], edit positions: [Vector]) {
  require neutral.size == 12 * positions.size

  claim every vertex in 0..positions.size {
    identical(positions[vertex], patch.load_vector(neutral, 12 * vertex))
  }

  for vertex in 0..positions.size { positions[vertex] = patch.load_vector(neutral, 12 * vertex) }
}

simd fn Block.add_movements(self, weights: [F32], edit positions: [Vector]) {
  neutral = @bytes[header_size..@layout.slots_at()]
  var band_sums = [F32(0); band_size * sums.per_tile], waiting = Queue()
  var copied = 0, fetched = 0
  for band in @bands {
    for tile in band.tiles {
      @bytes.prefetch(@layout.slots_at() + 4 * tile_size * tile)
      @bytes.prefetch(@layout.slots_at() + 4 * tile_size * tile + 64)
    }

    var next_run = 0, moved = u64(0)
    while next_run < band.runs.size {
      next_run = waiting.refill(band, next_run, weights, @mirror_axis)
      moved |= waiting.add_to(edit band_sums, @bytes, neutral[12 * fetched..], positions[fetched..])
      fetched = min(fetched + queue.vertices_per_line * waiting.size, positions.size)
    }

    copy_neutral(
      neutral[12 * copied..12 * band.vertex_end],
      edit positions[copied..band.vertex_end],
    )
    copied = band.vertex_end
    fetched = max(fetched, copied)
    while moved != 0 {
      place = moved.trailing_zeros()
      moved &= moved - 1
      edit tile_sums = band_sums.chunk(place, sums.per_tile)
      @move_tile(band.tiles[place], tile_sums, edit positions)
      for index in 0..sums.per_tile { tile_sums[index] = 0.0 }
    }
  }

  copy_neutral(neutral[12 * copied..], edit positions[copied..])
}

inline fn Block.move_tile(self, tile: Count, tile_sums: [F32], edit positions: [Vector]) {
  require tile < @layout.tile_count

  claim every vertex in 0..positions.size {
    if @is_in_no_tile(vertex) { identical(positions[vertex], (old positions)[vertex]) }
  }

  slots = @bytes[@layout.slots_at() + 4 * tile_size * tile..][..4 * tile_size]
  for slot in 0..tile_size {
    vertex = slots.load_le32(4 * slot)
    if vertex == spare_slot { continue }
    for axis in 0..3 {
      positions[vertex][axis] += tile_sums[tile_size * axis + slot]
    }
  }
}
