// The index that a block gets when it's opened. The block lists patches by tile, but a blend wants
// only a few expressions, and would waste its time skipping the rest. So the tiles are grouped into
// bands, whose sums fit in the processor's first cache, and a band lists its patches by expression.

import ./block { Layout }
import ./patch { tile_size }
import ./route { Route }
import ./sums
import ./unpacking { lanes }

pub const band_size = 64

// The references that one expression has in one band.
pub data Run { first: u32, expression: u16, count: u8 where it <= band_size }

// The runs are in the order of their expressions, which is the order in which they're added.
pub data Band { runs: List<Run>, route: Route }

pub spec fn Band.stays_in_tiles(self, bytes: [u8], layout: Layout) -> Bool {
  require layout.patches_at() <= bytes.size

  every vertex: Int {
    if @route.reaches(vertex) { block.is_listed(bytes, layout, vertex) }
  }
}

pub data Index {
  bands: List<Band>,
  // The block's references, by expression and then by band. This list and the next end with spare
  // items, so that a whole row can be loaded from the last run.
  references: List<u32>,
  // The number within its band of each reference's tile, plus band_size if the patch isn't narrow.
  places: List<u8>,
}

type Member { tile: Size, references_at: Size, vertex_end: Size }

// The block has to be sound.
pub fn Index.new(bytes: [u8], layout: Layout) -> Index {
  proved require layout.patches_at() <= bytes.size

  claim every band in result.bands { band.stays_in_tiles(bytes, layout) }

  size = layout.reference_count + lanes
  var index = Index { bands: [], references: List.filled(size, 0), places: List.filled(size, 0) }
  var cursors = expression_starts(bytes, layout)
  members = members_of(bytes, layout)
  for chunk in members.chunks(band_size) { index.add_band(bytes, layout, chunk, edit cursors) }
  index
}

// `cursors` says where each expression's next reference goes.
fn Index.add_band(edit self, bytes: [u8], layout: Layout, members: [Member], edit cursors: [u32]) {
  proved require layout.patches_at() <= bytes.size
  proved require every member in members { member.tile < layout.tile_count }
  proved require every band in @bands { band.stays_in_tiles(bytes, layout) }

  claim every band in @bands { band.stays_in_tiles(bytes, layout) }

  starts = copy cursors
  for place, member in members {
    var at = member.references_at
    each_expression(bytes, layout, member.tile, expression => {
      reference = bytes.load_le32(at)
      is_narrow = sums.is_narrow(bytes[block.patch_offset(reference)..])
      @references[cursors[expression]] = reference
      @places[cursors[expression]] = u8(if is_narrow { place } else { place + band_size })
      cursors[expression] += 1
      at += 4
    })
  }

  var runs = List<Run>()
  for expression, first in starts {
    count = u8(cursors[expression] - first)
    if count > 0 { runs.push(Run { first, expression: u16(expression), count }) }
  }

  var slots = List<u32>()
  for member in members {
    invariant every vertex in slots { block.is_listed(bytes, layout, vertex) }

    slots.append(slots_of(bytes, layout, member.tile))
  }

  @bands.push(Band { runs, route: Route(slots) })
}

fn expression_starts(bytes: [u8], layout: Layout) -> List<u32> {
  var starts = List.filled(layout.expression_count, u32(0)), total = u32(0)
  for tile in 0..layout.tile_count {
    each_expression(bytes, layout, tile, expression => { starts[expression] += 1 })
  }

  for edit start in starts { total += replace(edit start, total) }
  starts
}

// Puts the tiles in the order of their vertices, so that a blend goes through the positions from
// start to end.
fn members_of(bytes: [u8], layout: Layout) -> List<Member> {
  proved require layout.patches_at() <= bytes.size

  claim every member in result { member.tile < layout.tile_count }

  var members = List<Member>(), references_at = layout.references_at()
  for tile in 0..layout.tile_count {
    var vertex_end = 0
    for vertex in slots_of(bytes, layout, tile) {
      if vertex != block.spare_slot { vertex_end = max(vertex_end, Int(vertex) + 1) }
    }

    members.push(Member { tile, references_at, vertex_end })
    each_expression(bytes, layout, tile, _ => { references_at += 4 })
  }

  members.sort_by_int(member => member.vertex_end)
  members
}

fn slots_of(bytes: [u8], layout: Layout, tile: Size) -> List<u32> {
  proved require layout.patches_at() <= bytes.size, tile < layout.tile_count

  claim result.size == tile_size
  claim every slot in 0..tile_size {
    result[slot] == bytes.load_le32(layout.slots_at() + 4 * (tile_size * tile + slot))
  }

  bytes[layout.slots_at()..].chunk(tile, 4 * tile_size).load_le32s(vertex => vertex)
}

// Visits the expressions that move a tile, in the order of its references.
inline fn each_expression(bytes: [u8], layout: Layout, tile: Size, visit: fn(Int)) {
  mask = bytes[layout.masks_at()..].chunk(tile, 8 * layout.mask_words())
  for word in 0..layout.mask_words() {
    var bits = mask.load_le64(8 * word)
    while bits != 0 {
      visit(64 * word + bits.trailing_zeros())
      bits &= bits - 1
    }
  }
}
