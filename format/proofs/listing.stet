// What an index says about its tiles, and why that makes it safe to follow.

part of bands

// Whether the index lists each of its tiles' references once, in the right run, with its slots in
// the right route.
pub spec fn Index.is_right(self, bytes: [u8], layout: Layout) -> Bool {
  (every tile in @tiles { tile.fits(bytes, layout) })
    and @references.size == @places.size == total_uses(@tiles) + lanes
    and are_listed(@tiles, @tiles.size, @references, @places, bytes)
    and @bands.size == (@tiles.size + band_size - 1) / band_size
    and every number, band in @bands { band.is_right(@tiles, number, layout) }
}

// A band's tiles.
pub spec fn Index.members(self, band: Int) -> [Tile] {
  @tiles[(band_size * band).clamp(0, @tiles.size)..(band_size * (band + 1)).clamp(0, @tiles.size)]
}

pub spec fn Band.is_right(self, tiles: [Tile], number: Int, layout: Layout) -> Bool {
  (first, end) = (band_size * number, min(band_size * (number + 1), tiles.size))
  0 <= first <= end
    and are_runs(@runs, tiles, first, end, layout.expression_count)
    and @route.stays_below(layout.vertex_count)
    and @route.slots.size == tile_size * (end - first)
    and every slot, vertex in @route.slots {
      vertex == tiles[first + slot / tile_size].slots[slot % tile_size]
    }
}

// Whether there's a run for each expression that moves a tile from `first` to `end`.
pub spec fn are_runs(
  runs: [Run],
  tiles: [Tile],
  first: Int,
  end: Int,
  expression_count: Int,
) -> Bool {
  0 <= first <= end <= tiles.size
    and are_in_order(runs)
    and (every run in runs {
      run.expression < expression_count
        and run.first == position(tiles, first, run.expression)
        and run.first + run.count == position(tiles, end, run.expression)
    })
    and every expression in 0..expression_count {
      position(tiles, first, expression) == position(tiles, end, expression)
        or any run in runs { run.expression == expression }
    }
}

spec fn are_in_order(runs: [Run]) -> Bool {
  every later in 0..runs.size {
    every earlier in 0..later { runs[earlier].expression < runs[later].expression }
  }
}

spec fn are_listed(tiles: [Tile], done: Int, references: [u32], places: [u8], bytes: [u8]) -> Bool {
  done <= tiles.size and every number in 0..done {
    every at in 0..tiles[number].expressions.size {
      is_listed(tiles, number, at, references, places, bytes)
    }
  }
}

// Whether one of a tile's references is at its position.
spec fn is_listed(
  tiles: [Tile],
  number: Int,
  at: Int,
  references: [u32],
  places: [u8],
  bytes: [u8],
) -> Bool {
  require 0 <= number < tiles.size, 0 <= at < tiles[number].expressions.size

  entry = position(tiles, number, tiles[number].expressions[at])
  0 <= entry < references.size == places.size
    and references[entry] == tiles[number].references[at]
    and places[entry] % band_size == number % band_size
    and can_add(bytes, block.patch_offset(references[entry]), places[entry])
}

// Whether a blend of any weights can follow the band, without leaving the index, block or face.
pub spec fn Index.is_safe(self, band: Band, bytes: [u8], layout: Layout) -> Bool {
  band.route.stays_below(layout.vertex_count) and every run in band.runs {
    run.expression < layout.expression_count
      and @has_room_for(run)
      and every at in run.first..run.first + run.count { @is_safe_at(at, bytes) }
  }
}

pub spec fn Index.has_room_for(self, run: Run) -> Bool {
  run.first + run.count + lanes <= @references.size == @places.size
}

pub spec fn Index.is_safe_at(self, at: Int, bytes: [u8]) -> Bool {
  0 <= at < @references.size == @places.size
    and can_add(bytes, block.patch_offset(@references[at]), @places[at])
}

// Whether the patch at an offset can be added in the way that its place says. Any real list is
// within the limit on size, but a proof's needn't be, and `is_narrow` takes only real ones.
pub spec fn can_add(bytes: [u8], offset: Int, place: Int) -> Bool {
  0 <= offset <= bytes.size <= Size.max_items()
    and place < 2 * band_size
    and sums.is_whole(bytes[offset..])
    and (place < band_size) == sums.is_narrow(bytes[offset..])
}

pub proof fn band_is_safe(index: Index, number: Int, bytes: [u8], layout: Layout) {
  require index.is_right(bytes, layout), 0 <= number < index.bands.size
  claim index.is_safe(index.bands[number], bytes, layout)

  first = band_size * number
  end = min(first + band_size, index.tiles.size)
  prove every run in index.bands[number].runs {
    index.has_room_for(run)
      and every at in run.first..run.first + run.count { index.is_safe_at(at, bytes) }
  } by {
    run_is_safe(index, end, run.expression, bytes)
    next_start(index.tiles, run.expression)
  }
}

proof fn run_is_safe(index: Index, done: Int, expression: Int, bytes: [u8]) {
  require 0 <= done <= index.tiles.size
  require are_listed(index.tiles, index.tiles.size, index.references, index.places, bytes)
  claim every at in start_of(index.tiles, expression)..position(index.tiles, done, expression) {
    index.is_safe_at(at, bytes)
  }

  if done > 0 { run_is_safe(index, done - 1, expression, bytes) }
}
