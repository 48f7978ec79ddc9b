// Blends expressions straight from a block's bytes. It goes a band of tiles at a time, and it never
// looks at a patch whose weight is zero.

part of block

// Sets `positions` to the neutral face plus each expression's movements times its weight. A weight
// that isn't finite spoils the vertices near those that its expression moves, but no pinned one.
pub fn Block.blend(self, weights: [F32], edit positions: [Vector]) {
  require weights.size == @expression_count(), positions.size == @vertex_count()

  // Zero weights give the neutral face, and no weights can move a vertex that's in no tile.
  claim if weights.all(weight => weight == 0.0) {
    every vertex in 0..positions.size { identical(positions[vertex], @neutral(vertex)) }
  }

  claim every vertex in 0..positions.size {
    if @is_in_no_tile(vertex) { identical(positions[vertex], @neutral(vertex)) }
  }

  claim never panics
  claim never allocates

  neutral = @bytes[header_size..@layout.slots_at()]
  is_at_rest = weights.all(weight => weight == 0.0)
  ready = if is_at_rest { 0 } else { @blend_bands(weights, neutral, edit positions) }
  route.copy_neutral(neutral, edit positions, ready, positions.size)
}

// Writes the first positions, as far as the last that moves, and returns how many that is.
fn Block.blend_bands(self, weights: [F32], neutral: [u8], edit positions: [Vector]) -> Size {
  proved require neutral.size == 12 * positions.size, positions.size == @vertex_count()
  proved require weights.size == @expression_count()

  claim never panics
  claim result <= positions.size
  claim every vertex in 0..positions.size {
    if @is_in_no_tile(vertex) {
      identical(
        route.so_far(positions, neutral, result, vertex),
        patch.load_vector(neutral, 12 * vertex),
      )
    }
  }

  var band_sums = route.new_sums(), waiting = Queue()
  spec mix = queue.Mix { index: @index, weights, mirror_axis: @mirror_axis }

  // How many of the first positions have been written, and how many have been fetched.
  var ready = 0, fetched = 0
  for number, band in @index.bands {
    proof bands.band_is_safe(@index, number, @bytes, @layout)
    var next_run = 0, moved = u64(0)
    while next_run < band.runs.size {
      taken = waiting.refill(band.runs[next_run..], @index, weights, @mirror_axis)
      proof queue.jobs_can_be_added(mix, band.runs[next_run..][..taken], @bytes)
      next_run += taken
      moved |= waiting.add_to(edit band_sums, @bytes, neutral[12 * fetched..], positions[fetched..])
      fetched = min(fetched + vector.per_line * waiting.size, positions.size)
    }

    if moved == 0 { continue }
    ready = band.route.deliver(edit band_sums, moved, neutral, edit positions, ready)
    fetched = max(fetched, ready)
  }

  ready
}

// Does the same as `blend`, into a new list.
pub fn Block.blended(self, weights: [F32]) -> List<Vector> {
  require weights.size == @expression_count()

  claim never panics
  claim result.size == @vertex_count()
  claim if weights.all(weight => weight == 0.0) {
    every vertex in 0..result.size { identical(result[vertex], @neutral(vertex)) }
  }

  claim every vertex in 0..result.size {
    if @is_in_no_tile(vertex) { identical(result[vertex], @neutral(vertex)) }
  }

  var positions = List.filled(@layout.vertex_count, vector.zero)
  @blend(weights, edit positions)
  positions
}
