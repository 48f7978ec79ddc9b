// Blends expressions straight from a block's bytes. It goes a tile at a time, so that a tile's sums
// stay in registers, and it never looks at a patch whose weight is zero.

part of block

// Sets `positions` to the neutral face plus each expression's movements times its weight. A weight
// that isn't finite spoils the vertices near those that its expression moves, but no pinned one.
pub fn Block.blend(self, weights: [F32], edit positions: [Vector]) {
  require weights.size == @expression_count(), positions.size == @vertex_count()

  // Zero weights give the neutral face, and no weights can move a vertex that's in no tile.
  claim if weights.all(weight => weight == 0.0) {
    every vertex in 0..positions.size { identical(positions[vertex], @neutral(vertex)) }
  }

  claim every vertex in 0..positions.size {
    if @is_in_no_tile(vertex) { identical(positions[vertex], @neutral(vertex)) }
  }

  claim never allocates

  copy_neutral(@bytes[header_size..@layout.slots_at()], edit positions)
  if weights.all(weight => weight == 0.0) { return }
  @add_movements(weights, edit positions)
}

// Does the same as `blend`, into a new list.
pub fn Block.blended(self, weights: [F32]) -> List<Vector> {
  require weights.size == @expression_count()

  claim result.size == @vertex_count()
  claim if weights.all(weight => weight == 0.0) {
    every vertex in 0..result.size { identical(result[vertex], @neutral(vertex)) }
  }

  claim every vertex in 0..result.size {
    if @is_in_no_tile(vertex) { identical(result[vertex], @neutral(vertex)) }
  }

  var positions = List.filled(@layout.vertex_count, vector.zero)
  @blend(weights, edit positions)
  positions
}

simd fn copy_neutral(neutral: [u8], edit positions: [Vector]) {
  require neutral.size == 12 * positions.size

  claim every vertex in 0..positions.size {
    identical(positions[vertex], patch.load_vector(neutral, 12 * vertex))
  }

  for vertex in 0..positions.size { positions[vertex] = patch.load_vector(neutral, 12 * vertex) }
}

simd fn Block.add_movements(self, weights: [F32], edit positions: [Vector]) {
  claim every vertex in 0..positions.size {
    if @is_in_no_tile(vertex) { identical(positions[vertex], (old positions)[vertex]) }
  }

  var playing = [u64(0); max_expressions / 64]
  for expression, weight in weights {
    if weight != 0.0 { playing[expression / 64] |= u64(1) << (expression % 64) }
  }

  masks = @bytes[@layout.masks_at()..@layout.references_at()]
  references = @bytes[@layout.references_at()..@layout.patches_at()]
  word_count = @layout.mask_words()
  var signs: [Vector; 2] = [[1.0; 3]; 2]
  signs[1][Int(@mirror_axis)] = -1.0

  var references_passed = 0
  for tile in 0..@layout.tile_count {
    var tile_sums = sums.zero, is_moved = false
    for word in 0..word_count {
      stored = masks.load_le64(8 * (tile * word_count + word))
      var wanted = stored & playing[word]
      while wanted != 0 {
        bit = wanted.trailing_zeros()
        wanted &= wanted - 1
        index = references_passed + (stored & ((u64(1) << bit) - 1)).count_ones()
        reference = references.load_le32(4 * index)
        weight = weights[64 * word + bit]
        sign = signs[reference & 1]
        signed = [weight * sign[0], weight * sign[1], weight * sign[2]]
        sums.add_patch(edit tile_sums, @bytes, patch_offset(reference), signed)
        is_moved = true
      }

      references_passed += stored.count_ones()
    }

    if is_moved { @move_tile(tile, tile_sums, edit positions) }
  }
}

inline fn Block.move_tile(self, tile: Count, tile_sums: sums.Sums, edit positions: [Vector]) {
  require tile < @layout.tile_count

  claim every vertex in 0..positions.size {
    if @is_in_no_tile(vertex) { identical(positions[vertex], (old positions)[vertex]) }
  }

  slots = @bytes[@layout.slots_at() + 4 * tile_size * tile..][..4 * tile_size]
  for slot in 0..tile_size {
    vertex = slots.load_le32(4 * slot)
    if vertex == spare_slot { continue }
    movement = sums.movement(tile_sums, slot)
    for axis in 0..3 { positions[vertex][axis] += movement[axis] }
  }
}
