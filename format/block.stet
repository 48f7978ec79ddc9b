// A block is a whole packed face. The vertices that can move are grouped into tiles, and a tile has
// a reference to a patch for each expression that moves it. Its bytes are:
//
//   header      its version's magic. Then as u32s the mirror's axis, and the numbers of vertices,
//               expressions, tiles and references
//   neutral     x, y and z as F32s, for each vertex
//   slots       32 u32s for each tile, which are its vertices. A spare slot has every bit set
//   masks       for each tile, a bit for each expression that moves it, in whole u64s
//   references  a u32 for each set bit of the masks, in order. It's the offset of a patch in the
//               block, which is even, plus 1 if the patch is to be negated along the mirror's axis
//   links       if its version has them, a u32 for their number, and then two for each: a vertex
//               that's a copy, and its original
//   cutoff      if its version has one, an F32 that's finite and above 0
//   patches     as patch.stet describes
//   padding     36 zeros, so that blending can load whole vectors from the last patch
//   checksum    the CRC-32 of all the above
//
// All numbers are little-endian.

part blend, storage, proofs/summing, proofs/placing

import crc
import ../mesh/vector { Axis, Vector }
import ./bands { Index, Run, band_size }
import ./links { Link }
import ./patch { tile_size }
import ./plain { Frame }
import ./queue { Job, Queue, Recipe }
import ./route { BandSums, Move }
import ./sums { per_tile }
import ./tiles

// The versions of the format, and the parts that each has. There's no "FPK3", which one flipped bit
// would make of "FPK1" or "FPK2".
pub table Version | magic: Str | has_links: Bool | has_cutoff: Bool {
  basic           | "FPK1"     | false           | false
  with_links      | "FPK2"     | true            | false
  with_cutoff     | "FPK4"     | true            | true
}

pub const header_size = 24
pub const padding_size = 36
pub const checksum_size = 4
pub const trailer_size = padding_size + checksum_size
pub const spare_slot: u32 = 0xffff_ffff

// An opened block's index gives an expression's number 16 bits.
pub const max_expressions = 65_536

// A reference has 32 bits.
pub const max_size = 0xffff_ffff

pub type Count = Int where 0 <= it <= max_size
pub type ExpressionCount = Int where 0 <= it <= max_expressions

// A block's counts, from which the place of everything but the patches follows.
pub data Layout {
  vertex_count: Count,
  expression_count: ExpressionCount,
  tile_count: Count,
  reference_count: Count,
  link_count: Count = 0,
  has_cutoff: Bool = false,
}

// A block is always in the earliest version that can hold it.
pub fn Layout.version(self) -> Version {
  if @has_cutoff { :with_cutoff } else if @link_count > 0 { :with_links } else { :basic }
}

pub fn Layout.mask_words(self) -> Size { (@expression_count + 63) / 64 }
pub fn Layout.slots_at(self) -> Size { header_size + 12 * @vertex_count }
pub fn Layout.masks_at(self) -> Size { @slots_at() + 4 * tile_size * @tile_count }
pub fn Layout.references_at(self) -> Size { @masks_at() + 8 * @mask_words() * @tile_count }
pub fn Layout.links_at(self) -> Size { @references_at() + 4 * @reference_count }

pub fn Layout.cutoff_at(self) -> Size {
  @links_at() + if @version().has_links { 4 + 8 * @link_count } else { 0 }
}

pub fn Layout.patches_at(self) -> Size {
  @cutoff_at() + if @version().has_cutoff { 4 } else { 0 }
}

// A packed face that's ready to blend. It borrows its bytes and owns an index into them. No patch
// is unpacked.
pub type Block {
  bytes: [u8],
  layout: Layout,
  mirror_axis: Axis,
  index: Index,
  links: List<Link>,
  weight_cutoff: F32,
}
  claim @layout.patches_at() <= @bytes.size
  claim @index.is_right(@bytes, @layout)
  claim tiles.are_all_of(@index.tiles, @bytes, @layout)
  claim links.stay_below(@links, @layout.vertex_count)

pub type OpenError = not_a_block | bad_checksum | malformed

pub OpenError is Shown {
  fn text(self) -> Text {
    match self {
      :not_a_block => "this isn't a packed face, or it's in another version of the format"
      :bad_checksum => "the packed face has been damaged or cut short"
      :malformed => "the packed face has a correct checksum, but impossible contents"
    }
  }
}

pub fn Block.open(bytes: [u8]) -> Block fails OpenError {
  claim never panics
  claim terminates

  (layout, mirror_axis) = read_header(bytes)
  found = tiles.read_all(bytes, layout) else fail :malformed
  linked = links.read_all(bytes, layout) else fail :malformed
  weight_cutoff = read_cutoff(bytes, layout) else fail :malformed
  index = Index(bytes, layout, found)
  Block { bytes, layout, mirror_axis, index, links: linked, weight_cutoff }
}

// Returns what the header says, if the checksum is right and the block has room for all that.
fn read_header(bytes: [u8]) -> (Layout, Axis) fails OpenError {
  claim never panics
  claim if succeeds { result.0.patches_at() <= bytes.size - trailer_size }

  version = Version.all.first_where(each => bytes.starts_with(each.magic)) else fail :not_a_block
  if bytes.size < header_size + trailer_size { fail :bad_checksum }
  checksum_at = bytes.size - checksum_size
  if crc.crc32(0, bytes[..checksum_at]) != bytes.load_le32(checksum_at) { fail :bad_checksum }

  mirror_axis = Axis.all.get(bytes.load_le32(4)) else fail :malformed
  var layout = Layout {
    vertex_count: bytes.load_le32(8),
    expression_count: ExpressionCount.of(bytes.load_le32(12)) else fail :malformed,
    tile_count: bytes.load_le32(16),
    reference_count: bytes.load_le32(20),
    has_cutoff: version.has_cutoff,
  }

  if version.has_links {
    layout.link_count = bytes.le32(layout.links_at()) else fail :malformed
  }

  if layout.version() != version { fail :malformed }
  if layout.patches_at() > bytes.size - trailer_size { fail :malformed }
  (layout, mirror_axis)
}

// Returns none for a cutoff that the writer wouldn't have stored.
fn read_cutoff(bytes: [u8], layout: Layout) -> F32? {
  require layout.patches_at() <= bytes.size

  if not layout.version().has_cutoff { return 0.0 }
  cutoff = F32.from_bits(bytes.load_le32(layout.cutoff_at()))
  if cutoff.is_finite() and cutoff > 0.0 { cutoff } else { none }
}

pub fn Block.vertex_count(self) -> Int { @layout.vertex_count }
pub fn Block.expression_count(self) -> Int { @layout.expression_count }

// A blend skips each weight whose size is below this. It's 0 for a block that was packed without
// one.
pub fn Block.cutoff(self) -> F32 { @weight_cutoff }

// Returns a vertex's position in the neutral face.
pub fn Block.neutral(self, vertex: Int) -> Vector {
  require 0 <= vertex < @vertex_count()

  patch.load_vector(@bytes, header_size + 12 * vertex)
}

// The vertex that a vertex is linked to, or itself if it isn't a copy.
pub spec fn Block.original_of(self, vertex: Int) -> Int {
  claim if 0 <= vertex < @vertex_count() { 0 <= result < @vertex_count() }

  links.original_of(@links, vertex)
}

// Returns each vertex's original, which is itself unless it's stored as a copy.
pub fn Block.originals(self) -> List<Int> {
  claim result.size == @vertex_count()
  claim every vertex, original in result { original == @original_of(vertex) }

  var originals = List.filled_by(@layout.vertex_count, vertex => vertex)
  links.follow(@links, edit originals)
  originals
}

pub fn Block.slot_count(self) -> Int { tile_size * @layout.tile_count }

// Slots are numbered through all the tiles.
pub fn Block.vertex_in(self, slot: Int) -> u32 {
  require 0 <= slot < @slot_count()

  @bytes.load_le32(@layout.slots_at() + 4 * slot)
}

pub spec fn Block.is_in_no_tile(self, vertex: Int) -> Bool {
  every slot in 0..@slot_count() { @vertex_in(slot) != vertex }
}

// Only a forged block has a vertex in two slots.
pub spec fn Block.is_only_in(self, vertex: Int, slot: Int) -> Bool {
  0 <= slot < @slot_count()
    and every each in 0..@slot_count() { (@vertex_in(each) == vertex) == (each == slot) }
}

pub fn patch_offset(reference: u32) -> Size { Int(reference & ~u32(1)) }
