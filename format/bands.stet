// The index that a block gets when it's opened. The block lists patches by tile, but a blend wants
// only a few expressions, and would waste its time skipping the rest. So the tiles are grouped into
// bands, whose sums fit in the processor's first cache, and a band lists its patches by expression.

part proofs/counting, proofs/listing

import ./block { Layout }
import ./patch { tile_size }
import ./route { Route }
import ./sums
import ./tiles { Tile }
import ./unpacking { lanes }

pub const band_size = 64

// The references that one expression has in one band.
pub data Run { first: u32, expression: u16, count: u8 where it <= band_size }

// The runs are in the order of their expressions, which is the order in which they're added.
pub data Band { runs: List<Run>, route: Route }

pub data Index {
  bands: List<Band>,
  // The block's references, by expression and then by band. This list and the next end with spare
  // items, so that a whole row can be loaded from the last run.
  references: List<u32>,
  // The number within its band of each reference's tile, plus band_size if the patch isn't narrow.
  places: List<u8>,
  // The tiles that the bands were made from, in their order.
  tiles: ProofOnly<List<Tile>>,
}

// `tiles` has all of the block's tiles.
pub fn Index.new(bytes: [u8], layout: Layout, take tiles: List<Tile>) -> Index {
  proved require every tile in tiles { tile.fits(bytes, layout) }
  proved require total_uses(tiles) == layout.reference_count

  claim never panics
  claim is_permutation(result.tiles, tiles), result.is_right(bytes, layout)

  // In this order, a blend goes through the positions from start to end.
  tiles.sort_by_int(tile => tile.vertex_end)
  prove every tile in tiles { tile.fits(bytes, layout) }

  size = layout.reference_count + lanes
  var references = List.filled(size, u32(0)), places = List.filled(size, u8(0))
  var bands = List<Band>(), cursors = expression_starts(tiles, layout.expression_count)
  for first in 0..tiles.size by band_size {
    invariant every number, band in bands { band.is_right(tiles, number, layout) }

    end = min(first + band_size, tiles.size)
    starts = copy cursors
    for number in first..end {
      invariant are_cursors(cursors, tiles, number),
        are_listed(tiles, number, references, places, bytes)

      list_tile(bytes, layout, tiles, number, edit references, edit places, edit cursors)
    }

    band = Band { runs: runs_between(starts, cursors), route: route_of(tiles[first..end], layout) }
    prove are_runs(band.runs, tiles, first, end, layout.expression_count)
    prove band.is_right(tiles, bands.size, layout)
    bands.push(band)
  }

  Index { bands, references, places, tiles: proof_only(tiles) }
}

// `cursors` says where each expression's next reference goes.
fn list_tile(
  bytes: [u8],
  layout: Layout,
  tiles: [Tile],
  number: Size,
  edit references: [u32],
  edit places: [u8],
  edit cursors: [u32],
) {
  proved require number < tiles.size, tiles[number].fits(bytes, layout)
  proved require references.size == places.size >= total_uses(tiles) == layout.reference_count
  proved require cursors.size == layout.expression_count, are_cursors(cursors, tiles, number)
  proved require are_listed(tiles, number, references, places, bytes)

  claim never panics
  claim are_cursors(cursors, tiles, number + 1)
  claim are_listed(tiles, number + 1, references, places, bytes)

  tile = tiles[number]
  place = number % band_size
  for at, expression in tile.expressions {
    invariant every each, cursor in cursors {
      cursor == (old cursors)[each] + tile.expressions[..at].count(other => other == each)
    }

    invariant are_listed(tiles, number, references, places, bytes)
    invariant every done in 0..at { is_listed(tiles, number, done, references, places, bytes) }

    prove cursors[expression] == position(tiles, number, expression)
    proof position_is_free(tiles, number, at)
    reference = tile.references[at]
    is_narrow = sums.is_narrow(bytes[block.patch_offset(reference)..])
    references[cursors[expression]] = reference
    places[cursors[expression]] = u8(if is_narrow { place } else { place + band_size })
    cursors[expression] += 1
  }
}

fn runs_between(starts: [u32], ends: [u32]) -> List<Run> {
  proved require starts.size == ends.size <= block.max_expressions
  proved require every expression, start in starts {
    start <= ends[expression] <= start + band_size
  }

  claim never panics
  claim are_in_order(result)
  claim every expression, start in starts {
    start == ends[expression] or any run in result { run.expression == expression }
  }

  claim every run in result {
    run.expression < starts.size
      and run.first == starts[run.expression]
      and run.first + run.count == ends[run.expression]
  }

  var runs = List<Run>()
  for expression, first in starts {
    count = u8(ends[expression] - first)
    if count > 0 { runs.push(Run { first, expression: u16(expression), count }) }
  }

  runs
}

fn route_of(members: [Tile], layout: Layout) -> Route {
  require members.size <= band_size
  proved require every tile in members {
    every vertex in tile.slots { vertex < layout.vertex_count or vertex == block.spare_slot }
  }

  claim never panics
  claim result.slots.size == tile_size * members.size
  claim every slot, vertex in result.slots {
    vertex == members[slot / tile_size].slots[slot % tile_size]
  }

  claim result.stays_below(layout.vertex_count)

  var slots = List<u32>()
  for done, tile in members {
    invariant slots.size == tile_size * done

    slots.extend(tile.slots)
  }

  Route(slots)
}

fn expression_starts(tiles: [Tile], expression_count: Size) -> List<u32> {
  proved require total_uses(tiles) <= block.max_size, expression_count <= block.max_expressions
  proved require every tile in tiles {
    every expression in tile.expressions { expression < expression_count }
  }

  claim never panics
  claim result.size == expression_count, are_cursors(result, tiles, 0)

  var starts = List.filled(expression_count, u32(0)), total = u32(0)
  for done, tile in tiles {
    for number, expression in tile.expressions {
      invariant every each, count in starts {
        count
          == uses(tiles[..done], each) + tile.expressions[..number].count(other => other == each)
      }

      starts[expression] += 1
    }
  }

  for expression in 0..expression_count {
    invariant starts.size == expression_count, total == start_of(tiles, expression)
    invariant every each, start in starts {
      start == if each < expression { start_of(tiles, each) } else { uses(tiles, each) }
    }

    proof next_start(tiles, expression)
    total += replace(edit starts[expression], total)
  }

  starts
}
