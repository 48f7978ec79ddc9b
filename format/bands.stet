// The index that a block gets when it's opened. The block lists patches by tile, but a blend wants
// only a few expressions, and would waste its time skipping the rest. So the tiles are grouped into
// bands, whose sums fit in the processor's first cache, and a band lists its patches by expression.

part proofs/counting

import ./block { Layout }
import ./patch { tile_size }
import ./route { Route }
import ./sums
import ./tiles { Tile }
import ./unpacking { lanes }

pub const band_size = 64

// The references that one expression has in one band.
pub data Run { first: u32, expression: u16, count: u8 where it <= band_size }

// The runs are in the order of their expressions, which is the order in which they're added.
pub data Band { runs: List<Run>, route: Route }

pub spec fn Band.stays_in_tiles(self, bytes: [u8], layout: Layout) -> Bool {
  require layout.patches_at() <= bytes.size

  every vertex: Int {
    if @route.reaches(vertex) { block.is_listed(bytes, layout, vertex) }
  }
}

pub data Index {
  bands: List<Band>,
  // The block's references, by expression and then by band. This list and the next end with spare
  // items, so that a whole row can be loaded from the last run.
  references: List<u32>,
  // The number within its band of each reference's tile, plus band_size if the patch isn't narrow.
  places: List<u8>,
}

// Whether a blend of any weights can follow the band, without leaving the index, block or face.
pub spec fn Index.is_safe(self, band: Band, bytes: [u8], layout: Layout) -> Bool {
  band.route.stays_below(layout.vertex_count) and every run in band.runs {
    run.expression < layout.expression_count
      and @has_room_for(run)
      and every at in run.first..run.first + run.count { @is_safe_at(at, bytes) }
  }
}

pub spec fn Index.has_room_for(self, run: Run) -> Bool {
  run.first + run.count + lanes <= @references.size == @places.size
}

pub spec fn Index.is_safe_at(self, at: Int, bytes: [u8]) -> Bool {
  0 <= at < @references.size == @places.size
    and can_add(bytes, block.patch_offset(@references[at]), @places[at])
}

// Whether the patch at an offset can be added in the way that its place says.
pub spec fn can_add(bytes: [u8], offset: Int, place: Int) -> Bool {
  0 <= offset <= bytes.size
    and place < 2 * band_size
    and sums.is_whole(bytes[offset..])
    and (place < band_size) == sums.is_narrow(bytes[offset..])
}

pub fn Index.new(bytes: [u8], layout: Layout, take tiles: List<Tile>) -> Index {
  proved require layout.patches_at() <= bytes.size
  proved require every tile in tiles {
    tile.has_slots_of(bytes, layout) and tile.fits(bytes, layout)
  }

  proved require total_uses(tiles) == layout.reference_count

  claim never panics
  claim every band in result.bands { band.stays_in_tiles(bytes, layout) }
  claim every band in result.bands { result.is_safe(band, bytes, layout) }

  // In this order, a blend goes through the positions from start to end.
  tiles.sort_by_int(tile => tile.vertex_end)

  size = layout.reference_count + lanes
  var index = Index { bands: [], references: List.filled(size, 0), places: List.filled(size, 0) }
  var cursors = expression_starts(tiles, layout.expression_count)
  for first in 0..tiles.size by band_size {
    end = min(first + band_size, tiles.size)
    runs = index.add_runs(bytes, layout, tiles, first, end, edit cursors)
    band = Band { runs, route: route_of(tiles[first..end], layout) }
    index.bands.push(band)
  }

  index
}

// Lists the references of the tiles from `first` to `end`, which make up a band.
fn Index.add_runs(
  edit self,
  bytes: [u8],
  layout: Layout,
  tiles: [Tile],
  first: Size,
  end: Size,
  edit cursors: [u32],
) -> List<Run> {
  proved require first <= end <= min(first + band_size, tiles.size)
  proved require every tile in tiles { tile.fits(bytes, layout) }
  proved require cursors.size == layout.expression_count, are_cursors(cursors, tiles, first)
  proved require @references.size == @places.size == total_uses(tiles) + lanes,
    total_uses(tiles) == layout.reference_count

  claim never panics
  claim are_cursors(cursors, tiles, end)
  claim @extends(old self, bytes)
  claim every run in result {
    run.expression < layout.expression_count
      and @has_room_for(run)
      and every at in run.first..run.first + run.count { @is_safe_at(at, bytes) }
  }

  starts = copy cursors
  for place, tile in tiles[first..end] {
    invariant are_cursors(cursors, tiles, first + place)

    proof has_room(cursors, tiles, first + place)
    @add_tile(bytes, layout, tile, place, edit cursors)
  }

  prove every expression, cursor in cursors { cursor <= layout.reference_count } by {
    next_start(tiles, expression)
  }

  runs_between(starts, cursors)
}

spec fn Index.extends(self, earlier: Index, bytes: [u8]) -> Bool {
  identical(@bands, earlier.bands)
    and @references.size == earlier.references.size
    and @places.size == earlier.places.size
    and every at in 0..@references.size {
      if earlier.is_safe_at(at, bytes) { @is_safe_at(at, bytes) }
    }
}

// `cursors` says where each expression's next reference goes.
fn Index.add_tile(
  edit self,
  bytes: [u8],
  layout: Layout,
  tile: Tile,
  place: Size,
  edit cursors: [u32],
) {
  proved require tile.fits(bytes, layout),
    place < band_size,
    cursors.size == layout.expression_count
  proved require @references.size == @places.size >= layout.reference_count
  proved require every expression, cursor in cursors {
    cursor + tile.uses(expression) <= layout.reference_count
  }

  claim never panics
  claim every expression, cursor in cursors {
    cursor == (old cursors)[expression] + tile.uses(expression)
  }

  claim @extends(old self, bytes)
  claim every expression, cursor in cursors {
    every at in (old cursors)[expression]..cursor { @is_safe_at(at, bytes) }
  }

  for number, expression in tile.expressions {
    invariant every each, cursor in cursors {
      cursor == (old cursors)[each] + tile.expressions[..number].count(other => other == each)
    }

    reference = tile.references[number]
    is_narrow = sums.is_narrow(bytes[block.patch_offset(reference)..])
    @references[cursors[expression]] = reference
    @places[cursors[expression]] = u8(if is_narrow { place } else { place + band_size })
    cursors[expression] += 1
  }
}

fn runs_between(starts: [u32], ends: [u32]) -> List<Run> {
  proved require starts.size == ends.size <= block.max_expressions
  proved require every expression, start in starts {
    start <= ends[expression] <= start + band_size
  }

  claim never panics
  claim every run in result {
    run.expression < starts.size
      and run.first == starts[run.expression]
      and run.first + run.count == ends[run.expression]
  }

  var runs = List<Run>()
  for expression, first in starts {
    count = u8(ends[expression] - first)
    if count > 0 { runs.push(Run { first, expression: u16(expression), count }) }
  }

  runs
}

fn route_of(members: [Tile], layout: Layout) -> Route {
  require members.size <= band_size
  proved require every tile in members {
    every vertex in tile.slots { vertex < layout.vertex_count or vertex == block.spare_slot }
  }

  claim never panics
  claim result.slots.size == tile_size * members.size
  claim every slot, vertex in result.slots {
    vertex == members[slot / tile_size].slots[slot % tile_size]
  }

  claim result.stays_below(layout.vertex_count)
  claim every vertex: Int {
    if result.reaches(vertex) {
      any tile in members {
        any slot in tile.slots { slot == vertex }
      }
    }
  }

  var slots = List<u32>()
  for done, tile in members {
    invariant slots.size == tile_size * done

    slots.extend(tile.slots)
  }

  Route(slots)
}

fn expression_starts(tiles: [Tile], expression_count: Size) -> List<u32> {
  proved require total_uses(tiles) <= block.max_size, expression_count <= block.max_expressions
  proved require every tile in tiles {
    every expression in tile.expressions { expression < expression_count }
  }

  claim never panics
  claim result.size == expression_count, are_cursors(result, tiles, 0)

  var starts = List.filled(expression_count, u32(0)), total = u32(0)
  for done, tile in tiles {
    for number, expression in tile.expressions {
      invariant every each, count in starts {
        count
          == uses(tiles[..done], each) + tile.expressions[..number].count(other => other == each)
      }

      starts[expression] += 1
    }
  }

  for expression in 0..expression_count {
    invariant starts.size == expression_count, total == start_of(tiles, expression)
    invariant every each, start in starts {
      start == if each < expression { start_of(tiles, each) } else { uses(tiles, each) }
    }

    proof next_start(tiles, expression)
    total += replace(edit starts[expression], total)
  }

  starts
}
