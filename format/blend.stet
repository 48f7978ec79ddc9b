// Blends expressions straight from a block's bytes. It goes a band of tiles at a time, and it never
// looks at a patch whose weight is zero or is skipped.

part of block

// Sets `positions` to the neutral face plus each expression's movements times its weight. A weight
// that isn't finite spoils the vertices near those that its expression moves, but no pinned one.
// One whose size is below the block's cutoff is skipped, and counts as zero.
pub fn Block.blend(self, weights: [F32], edit positions: [Vector]) {
  require weights.size == @expression_count(), positions.size == @vertex_count()

  // Weights that are all zero or skipped give the neutral face, and no weights can move a vertex
  // whose source is in no tile.
  claim if @is_at_rest(weights) {
    every vertex in 0..positions.size { identical(positions[vertex], @neutral(vertex)) }
  }

  claim every vertex in 0..positions.size {
    if @is_in_no_tile(@source(weights, vertex)) {
      identical(positions[vertex], @neutral(@source(weights, vertex)))
    }
  } by {
    unlisted_vertex_rests(self, weights, @source(weights, vertex))
  }

  // Any other vertex goes where a plain blend puts its source, bit for bit.
  claim every vertex in 0..positions.size {
    every slot in 0..@slot_count() {
      if @is_only_in(@source(weights, vertex), slot) {
        identical(positions[vertex], @plain_position(weights, @source(weights, vertex), slot))
      }
    }
  } by {
    listed_vertex_moves_plainly(self, weights, @source(weights, vertex), slot)
  }

  // What was in `positions` makes no difference, even for a forged block.
  claim every vertex in 0..positions.size {
    identical(positions[vertex], @position(weights, vertex))
  }

  claim never panics
  claim terminates
  claim never allocates

  neutral = @bytes[header_size..@layout.slots_at()]
  is_at_rest = weights.all(weight => not queue.is_playing(weight, @weight_cutoff))
  ready = if is_at_rest { 0 } else { @blend_bands(weights, neutral, edit positions) }
  route.copy_neutral(neutral, edit positions, ready, positions.size)
  prove every vertex in 0..positions.size {
    identical(positions[vertex], @tiled_position(weights, vertex))
  } by {
    if is_at_rest { rests_without_weights(self, weights, vertex) }
  }

  if not is_at_rest { links.follow(@links, edit positions) }
}

// Whether every weight counts as zero.
pub spec fn Block.is_at_rest(self, weights: [F32]) -> Bool {
  every weight in weights { weight == 0.0 or weight.abs() < @cutoff() }
}

// The vertex whose position a blend gives to a vertex. That's its original, except at rest, when a
// copy keeps its own bits: it may have -0 where its original has 0.
pub spec fn Block.source(self, weights: [F32], vertex: Int) -> Int {
  if @is_at_rest(weights) { vertex } else { @original_of(vertex) }
}

// Where a blend puts a vertex.
pub spec fn Block.position(self, weights: [F32], vertex: Int) -> Vector {
  require 0 <= vertex < @vertex_count()

  @tiled_position(weights, @source(weights, vertex))
}

// A vertex's neutral position, plus the movement that plain.stet works out for its slot.
pub spec fn Block.plain_position(self, weights: [F32], vertex: Int, slot: Int) -> Vector {
  require 0 <= vertex < @vertex_count()

  plain.plus(@neutral(vertex), @frame(weights).movement(slot / tile_size, slot % tile_size))
}

// A vertex's neutral position, plus the movement of each slot that it's in.
pub spec fn Block.tiled_position(self, weights: [F32], vertex: Int) -> Vector {
  require 0 <= vertex < @vertex_count()

  @position_after(weights, @index.tiles.size, vertex)
}

// Writes the first positions, as far as the last that moves, and returns how many that is.
fn Block.blend_bands(self, weights: [F32], neutral: [u8], edit positions: [Vector]) -> Size {
  proved require neutral.size == 12 * positions.size, positions.size == @vertex_count()
  proved require weights.size == @expression_count(),
    neutral == @bytes[header_size..@layout.slots_at()]

  claim never panics
  claim result <= positions.size
  claim every vertex in 0..positions.size {
    identical(route.so_far(positions, neutral, result, vertex), @tiled_position(weights, vertex))
  }

  var band_sums = route.new_sums(), waiting = Queue()

  // How many of the first positions have been written, and how many have been fetched.
  var ready = 0, fetched = 0
  for number, band in @index.bands {
    invariant every vertex in 0..positions.size {
      identical(
        route.so_far(positions, neutral, ready, vertex),
        @position_after(weights, band_size * number, vertex),
      )
    }

    moved =
      @sum_band(number, weights, edit band_sums, edit waiting, neutral, positions, edit fetched)

    proof band_moves_on(self, weights, number, band_sums, moved)
    if moved == 0 { continue }
    ready = band.route.deliver(edit band_sums, moved, neutral, edit positions, ready)
    fetched = max(fetched, ready)
  }

  ready
}

// Adds up a band's weighted patches, and returns a bit for each tile that they move.
inline fn Block.sum_band(
  self,
  number: Size,
  weights: [F32],
  edit band_sums: BandSums,
  edit waiting: Queue,
  neutral: [u8],
  positions: [Vector],
  edit fetched: Int,
) -> u64 {
  proved require number < @index.bands.size, weights.size == @expression_count()
  proved require neutral.size == 12 * positions.size, 0 <= fetched <= positions.size
  proved require every at in 0..band_size * per_tile { identical(band_sums[at], 0.0) }

  claim never panics
  claim 0 <= fetched <= positions.size
  claim are_plain_sums(band_sums, result, @frame(weights), @index.members(number))

  runs = @index.bands[number].runs[..]
  spec recipe = @recipe(weights)
  proof bands.band_is_safe(@index, number, @bytes, @layout)
  var next_run = 0, moved = u64(0)
  while next_run < runs.size {
    decreases runs.size - next_run
    invariant every at in 0..band_size * per_tile {
      identical(band_sums[at], queue.add_jobs(0.0, recipe.jobs(runs[..next_run]), @bytes, at))
    }

    invariant every place in 0..band_size {
      has_bit(moved, place) == queue.moves(recipe.jobs(runs[..next_run]), place)
    }

    taken = waiting.refill(runs[next_run..], @index, weights, @weight_cutoff, @mirror_axis)
    proof queue.jobs_can_be_added(recipe, runs[next_run..][..taken], @bytes)
    proof runs_join(recipe, runs, next_run, taken)
    moved |= waiting.add_to(edit band_sums, @bytes, neutral[12 * fetched..], positions[fetched..])
    prove every at in 0..band_size * per_tile {
      identical(
        band_sums[at],
        queue.add_jobs(0.0, recipe.jobs(runs[..next_run + taken]), @bytes, at),
      )
    } by {
      jobs_join(0.0, recipe.jobs(runs[..next_run]), waiting.jobs(), @bytes, at)
    }

    next_run += taken
    fetched = min(fetched + vector.per_line * waiting.size, positions.size)
  }

  proof band_gives_plain_sums(self, weights, number, band_sums, moved)
  moved
}

// Does the same as `blend`, into a new list.
pub fn Block.blended(self, weights: [F32]) -> List<Vector> {
  require weights.size == @expression_count()

  claim never panics
  claim result.size == @vertex_count()
  claim if @is_at_rest(weights) {
    every vertex in 0..result.size { identical(result[vertex], @neutral(vertex)) }
  }

  claim every vertex in 0..result.size {
    if @is_in_no_tile(@source(weights, vertex)) {
      identical(result[vertex], @neutral(@source(weights, vertex)))
    }
  }

  claim every vertex in 0..result.size { identical(result[vertex], @position(weights, vertex)) }

  var positions = List.filled(@layout.vertex_count, vector.zero)
  @blend(weights, edit positions)
  positions
}
