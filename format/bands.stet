// The index that a block gets when it's opened. The block lists patches by tile, but a blend wants
// only a few expressions, and would waste its time skipping the rest. So the tiles are grouped into
// bands, whose sums fit in the processor's first cache, and a band lists its patches by expression.

import ./block { Layout }
import ./patch { tile_size }
import ./sums

pub const band_size = 64
pub const run_size = 16

// Some of a band's references, which all belong to one expression.
pub data Run { first: u32, expression: u16, count: u8 where it <= run_size }

pub data Band {
  tiles: List<u32>,
  // One more than the highest vertex in this band or an earlier one.
  vertex_end: Size,
  runs: List<Run>,
  // These two end with spare items, so that a whole row can be loaded from the last run.
  references: List<u32>,
  // Each reference's index in `tiles`, plus band_size if its patch isn't narrow.
  places: List<u8>,
}

type Member { tile: u32, references_at: Size, vertex_end: Size }
type Entry { reference: u32, expression: u16, place: u8 }

// The block has to be sound. Tiles are taken in the order of their vertices, so that a blend goes
// through the positions from start to end.
pub fn bands_of(bytes: [u8], layout: Layout) -> List<Band> {
  var members = List<Member>(), references_at = layout.references_at()
  for tile in 0..layout.tile_count {
    var vertex_end = 0
    for slot in 0..tile_size {
      vertex = bytes.load_le32(layout.slots_at() + 4 * (tile_size * tile + slot))
      if vertex != block.spare_slot { vertex_end = max(vertex_end, Int(vertex) + 1) }
    }

    members.push(Member { tile: u32(tile), references_at, vertex_end })
    references_at += 4 * mask_of(bytes, layout, tile).sum(byte => byte.count_ones())
  }

  members.sort_by_int(member => member.vertex_end)
  members.chunks(band_size).map(chunk => band_of(bytes, layout, chunk))
}

fn mask_of(bytes: [u8], layout: Layout, tile: Int) -> [u8] {
  bytes[layout.masks_at()..].chunk(tile, 8 * layout.mask_words())
}

fn band_of(bytes: [u8], layout: Layout, members: [Member]) -> Band {
  var entries = entries_of(bytes, layout, members)
  entries.sort_by_int(entry => entry.expression)
  runs = runs_of(entries)
  entries.grow_by(run_size, Entry { reference: 0, expression: 0, place: 0 })
  Band {
    tiles: members.map(member => member.tile),
    vertex_end: members[members.size - 1].vertex_end,
    runs,
    references: entries.map(entry => entry.reference),
    places: entries.map(entry => entry.place),
  }
}

fn entries_of(bytes: [u8], layout: Layout, members: [Member]) -> List<Entry> {
  var entries = List<Entry>()
  for index, member in members {
    mask = mask_of(bytes, layout, member.tile)
    var at = member.references_at
    for word in 0..layout.mask_words() {
      var bits = mask.load_le64(8 * word)
      while bits != 0 {
        reference = bytes.load_le32(at)
        is_narrow = sums.is_narrow(bytes[block.patch_offset(reference)..])
        entries.push(Entry {
          reference,
          expression: u16(64 * word + bits.trailing_zeros()),
          place: u8(if is_narrow { index } else { index + band_size }),
        })

        bits &= bits - 1
        at += 4
      }
    }
  }

  entries
}

fn runs_of(entries: [Entry]) -> List<Run> {
  var runs = List<Run>(), first = 0
  for alike in entries.chunks_by(entry => entry.expression) {
    for run in alike.chunks(run_size) {
      runs.push(Run { first: u32(first), expression: run[0].expression, count: u8(run.size) })
      first += run.size
    }
  }

  runs
}
