// The plain version of the writer, which takes a whole block's contents unencoded. Tests also use
// it to make blocks that the packer wouldn't.

import crc
import ../mesh/vector { Axis, Vector }
import ./block { Count, ExpressionCount, Layout }
import ./links { Link }
import ./patch { Patch, tile_size }

// `patch` is an index into the contents' patches.
pub data Reference { expression: Int, patch: Int, is_mirrored: Bool = false }

// A tile has at most 32 vertices, and at most one reference for each expression.
pub data Tile { vertices: List<Int>, references: List<Reference> }

pub data Contents {
  neutral: List<Vector>,
  expression_count: ExpressionCount,
  mirror_axis: Axis = :x,
  tiles: List<Tile> = [],
  patches: List<Patch> = [],
  links: List<Link> = [],
  cutoff: F32 = 0.0,
}

// Returns none if the block would be larger than the format allows.
pub fn write(contents: Contents) -> List<u8>? {
  layout = Layout {
    vertex_count: try Count.of(contents.neutral.size),
    expression_count: contents.expression_count,
    tile_count: try Count.of(contents.tiles.size),
    reference_count: try Count.of(contents.tiles.sum(tile => tile.references.size)),
    link_count: try Count.of(contents.links.size),
    has_cutoff: contents.cutoff != 0.0,
  }

  order = patch_order(contents)
  var offsets = List.filled(order.size, 0), size: Int = layout.patches_at()
  for index in order {
    offsets[index] = size
    size += contents.patches[index].size()
  }

  if size + block.padding_size + block.checksum_size > block.max_size { return none }

  version = if contents.cutoff != 0.0 { 4 } else if contents.links.is_empty() { 1 } else { 2 }
  var bytes = concat(["FPK{version}"])
  bytes.put_le32(u32(Int(contents.mirror_axis)))
  bytes.put_le32(u32(layout.vertex_count))
  bytes.put_le32(u32(layout.expression_count))
  bytes.put_le32(u32(layout.tile_count))
  bytes.put_le32(u32(layout.reference_count))
  for position in contents.neutral { patch.put_vector(position, edit bytes) }
  for tile in contents.tiles { put_slots(tile, edit bytes) }
  for tile in contents.tiles { put_mask(tile, layout.mask_words(), edit bytes) }
  for tile in contents.tiles { put_references(tile, offsets, edit bytes) }
  if version != 1 { bytes.put_le32(u32(contents.links.size)) }
  for link in contents.links {
    bytes.extend(concat([link.vertex.le_bytes(), link.original.le_bytes()]))
  }

  if version == 4 { bytes.put_le32(contents.cutoff.bits()) }
  for index in order { contents.patches[index].write(edit bytes) }
  bytes.grow_by(block.padding_size, 0)
  bytes.put_le32(crc.crc32(0, bytes))
  bytes
}

// Keeps each expression's patches together, so that a blend reads a few runs of memory and not a
// scattering of it.
fn patch_order(contents: Contents) -> List<Int> {
  var owners = List.filled(contents.patches.size, 0)
  for tile in contents.tiles {
    for reference in tile.references {
      if not reference.is_mirrored { owners[reference.patch] = reference.expression }
    }
  }

  List.filled_by(owners.size, index => index).sorted_by(index => owners[index])
}

fn put_slots(tile: Tile, edit bytes: List<u8>) {
  require tile.vertices.size <= tile_size

  for vertex in tile.vertices { bytes.put_le32(u32(vertex)) }
  for _ in tile.vertices.size..tile_size { bytes.put_le32(block.spare_slot) }
}

fn put_mask(tile: Tile, word_count: Size, edit bytes: List<u8>) {
  start = bytes.size
  bytes.grow_by(8 * word_count, 0)
  for reference in tile.references {
    bytes[start + reference.expression / 8] |= u8(1) << (reference.expression % 8)
  }
}

fn put_references(tile: Tile, offsets: [Int], edit bytes: List<u8>) {
  for reference in tile.references.sorted_by(reference => reference.expression) {
    bytes.put_le32(u32(offsets[reference.patch] + Int(reference.is_mirrored)))
  }
}
