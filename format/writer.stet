// Lays tiles and patches out as a block, in the format that block.stet describes.

import crc
import ../mesh/vector { Axis, Vector }
import ./block { Count, ExpressionCount, Layout }
import ./links { Link }
import ./patch { Patch, tile_size }

// `patch` is the number that its section's `add_patch` returned.
pub data Reference { patch: u32, expression: u16, is_mirrored: Bool = false }

// A tile has at most 32 vertices, and at most one reference for each expression.
pub data Tile { vertices: List<Int>, references: List<Reference> }

// Some tiles and the patches that they use. Sections are independent, so they can be made on
// several cores.
pub type Section { tiles: List<Tile> = [], patches: List<Entry> = [], encoded: List<u8> = [] }

// `owner` is the expression that uses the patch without mirroring it.
type Entry { owner: u16, size: u16 }

pub fn Section.new() -> Section { Section {} }

pub fn Section.add_patch(edit self, added: Patch, owner: u16) -> u32 {
  start = @encoded.size
  added.write(edit @encoded)
  @patches.push(Entry { owner, size: u16(@encoded.size - start) })
  u32(@patches.size - 1)
}

// A tile that nothing moves is left out.
pub fn Section.add_tile(edit self, take tile: Tile) {
  if tile.references.is_empty() { return }
  tile.references.sort_by_int(reference => reference.expression)
  @tiles.push(tile)
}

// Returns none if the block would be larger than the format allows.
pub fn write(
  neutral: [Vector],
  expression_count: ExpressionCount,
  mirror_axis: Axis,
  sections: [Section],
  links: [Link] = [],
  cutoff: F32 = 0.0,
) -> List<u8>? {
  layout = Layout {
    vertex_count: try Count.of(neutral.size),
    expression_count,
    tile_count: try Count.of(sections.sum(section => section.tiles.size)),
    reference_count: try Count.of(sections.sum(section => section.reference_count())),
    link_count: try Count.of(links.size),
    has_cutoff: cutoff > 0.0,
  }

  patches_end = layout.patches_at() + sections.sum(section => section.encoded.size)
  size = patches_end + block.padding_size + block.checksum_size
  if size > block.max_size { return none }

  version = layout.version()
  var bytes = List<u8>()
  bytes.reserve_exact(size)
  bytes.extend(version.magic)
  bytes.put_le32(u32(Int(mirror_axis)))
  bytes.put_le32(u32(layout.vertex_count))
  bytes.put_le32(u32(layout.expression_count))
  bytes.put_le32(u32(layout.tile_count))
  bytes.put_le32(u32(layout.reference_count))
  for position in neutral { patch.put_vector(position, edit bytes) }
  for section in sections {
    for tile in section.tiles { put_slots(tile, edit bytes) }
  }

  for section in sections {
    for tile in section.tiles { put_mask(tile, layout.mask_words(), edit bytes) }
  }

  bytes.grow_to(layout.links_at(), 0)
  if version.has_links { put_links(links, edit bytes) }
  if version.has_cutoff { bytes.put_le32(cutoff.bits()) }
  bytes.grow_to(patches_end + block.padding_size, 0)
  place_patches(sections, layout, edit bytes)
  bytes.put_le32(crc.crc32(0, bytes))
  bytes
}

fn Section.reference_count(self) -> Int { @tiles.sum(tile => tile.references.size) }

// Fills in the patches, and the references to them.
fn place_patches(sections: [Section], layout: Layout, edit bytes: [u8]) {
  var cursors = owner_starts(sections, layout), reference_at = layout.references_at()
  for section in sections {
    var offsets = List<Int>(), rest = section.encoded[..]
    for entry in section.patches {
      offsets.push(cursors[entry.owner])
      bytes[cursors[entry.owner]..][..entry.size].copy_from(rest[..entry.size])
      cursors[entry.owner] += entry.size
      rest = rest[entry.size..]
    }

    for tile in section.tiles {
      for reference in tile.references {
        bytes.store_le32(reference_at, u32(offsets[reference.patch] + Int(reference.is_mirrored)))
        reference_at += 4
      }
    }
  }
}

// Keeps each expression's patches together, so that a blend reads a few runs of memory and not a
// scattering of it.
fn owner_starts(sections: [Section], layout: Layout) -> List<Int> {
  var sizes = List.filled(layout.expression_count, 0)
  for section in sections {
    for entry in section.patches { sizes[entry.owner] += entry.size }
  }

  var starts = List<Int>(), at: Int = layout.patches_at()
  for size in sizes {
    starts.push(at)
    at += size
  }

  starts
}

fn put_links(links: [Link], edit bytes: List<u8>) {
  bytes.put_le32(u32(links.size))
  for link in links {
    bytes.put_le32(link.vertex)
    bytes.put_le32(link.original)
  }
}

fn put_slots(tile: Tile, edit bytes: List<u8>) {
  require tile.vertices.size <= tile_size

  for vertex in tile.vertices { bytes.put_le32(u32(vertex)) }
  for _ in tile.vertices.size..tile_size { bytes.put_le32(block.spare_slot) }
}

fn put_mask(tile: Tile, word_count: Size, edit bytes: List<u8>) {
  start = bytes.size
  bytes.grow_by(8 * word_count, 0)
  for reference in tile.references {
    bytes[start + reference.expression / 8] |= u8(1) << (reference.expression % 8)
  }
}
