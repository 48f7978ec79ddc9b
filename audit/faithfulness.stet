// Checks that a finished block has the face's neutral positions, leaves its pins alone and links
// its copies, so that those promises don't depend on the packer's reasoning being right.

import ../format/block { Block }
import ../mesh/input { Face }
import ../mesh/truth
import ../mesh/vector { Vector }

// Opens a block that was just written, and panics unless it has what was put in it. Only a bug in
// the packer or the writer could cause that.
pub fn open_and_check(bytes: [u8], face: Face, originals: [Int], cutoff: F32) -> Block {
  from bytes

  packed = Block.open(bytes) catch _ { panic("a block that was just written has to open") }
  if not check_faithful(packed, face) { panic("the block lost the neutral face or a pin") }
  if packed.originals() != originals { panic("the block lost a link between copies") }
  if packed.cutoff().bits() != cutoff.bits() { panic("the block lost its cutoff") }
  packed
}

// Whether a block has a face's own neutral positions, and none of its pinned vertices in a tile or
// linked to another.
pub spec fn is_faithful(packed: Block, face: Face) -> Bool {
  packed.vertex_count() == face.neutral.size
    and packed.expression_count() == face.expressions.size
    and (every vertex in 0..face.neutral.size {
      is_same(packed.neutral(vertex), face.neutral[vertex])
    })
    and (every vertex in face.pinned {
      0 <= vertex < face.neutral.size
        and packed.is_in_no_tile(vertex)
        and packed.original_of(vertex) == vertex
    })
}

fn check_faithful(packed: Block, face: Face) -> Bool {
  claim if result { is_faithful(packed, face) }

  if packed.vertex_count() != face.neutral.size { return false }
  if packed.expression_count() != face.expressions.size { return false }
  for vertex in 0..face.neutral.size {
    if not is_same(packed.neutral(vertex), face.neutral[vertex]) { return false }
  }

  pinned = Set.of(face.pinned)
  for slot in 0..packed.slot_count() {
    if pinned.has(packed.vertex_in(slot)) { return false }
  }

  originals = packed.originals()
  face.pinned.all(vertex => originals.get(vertex) == vertex)
}

pub spec fn links_all_copies(packed: Block, face: Face) -> Bool {
  every a in 0..face.neutral.size {
    every b in 0..face.neutral.size {
      if truth.are_copies(face, a, b) { packed.original_of(a) == packed.original_of(b) }
    }
  }
}

// Unlike ==, this tells 0 from -0.
fn is_same(a: Vector, b: Vector) -> Bool {
  a[0].bits() == b[0].bits() and a[1].bits() == b[1].bits() and a[2].bits() == b[2].bits()
}
