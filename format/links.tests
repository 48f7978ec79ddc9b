import ./block { Block }
import ./plain_writer
import ./samples { reseal, small_contents }

// The small block, with a fourth vertex that's a copy of vertex 0, and has -0 where that has 0.
fn linked_block(cutoff: F32 = 0.0) -> List<u8> {
  var contents = small_contents()
  contents.neutral.push([1.0, -0.0, 0.0])
  contents.links = [Link { vertex: 3, original: 0 }]
  contents.cutoff = cutoff
  plain_writer.write(contents) else panic("it's small")
}

// After the header, the neutral face, and two tiles' slots, masks and references.
const links_at = 24 + 4 * 12 + 2 * (128 + 8 + 4)

test "the layout with links, worked by hand" {
  bytes = linked_block()
  expect bytes.starts_with("FPK2") and bytes.size == links_at + 12 + 10 + 36 + 4
  expect bytes[links_at..links_at + 12].load_le32s(n => n) == [1, 3, 0]
  expect Block.open(bytes).originals() == [0, 1, 2, 0]
}

test "a block may have both links and a cutoff" {
  bytes = linked_block(cutoff: 0.25)
  expect bytes.starts_with("FPK4")
  expect bytes[links_at..links_at + 16].load_le32s(n => n) == [1, 3, 0, 0x3e80_0000]
  opened = Block.open(bytes)
  expect opened.originals() == [0, 1, 2, 0] and opened.cutoff() == 0.25
}

test "a copy goes where its original does, and keeps its own bits at rest" {
  bytes = linked_block()
  opened = Block.open(bytes)
  expect opened.blended([2.0, 0.0, 0.0])[3] == [3.0, 4.0, 6.0]
  expect opened.blended([0.0, -0.0, 0.0])[3][1].bits() == F32(-0.0).bits()
}

test "a copy is at rest if every weight is skipped" {
  bytes = linked_block(cutoff: 0.25)
  expect Block.open(bytes).blended([0.125, -0.125, 0.0])[3][1].bits() == F32(-0.0).bits()
}

test "forged links are refused" {
  (at, number) = each(
    (links_at, 0),
    (links_at, 2),
    (links_at, 0xffff_ffff),
    (links_at + 4, 4),  // There's no such vertex.
    (links_at + 8, 4),
    (20, 0xffff_ffff),  // The links would start past the end.
  )

  var bytes = linked_block()
  bytes.store_le32(at, u32(number))
  reseal(edit bytes)
  expect Block.open(bytes) fails :malformed
}

test "a block with links is refused if it's cut short, or has a bit flipped" {
  var bytes = linked_block()
  for size in 4..bytes.size { expect Block.open(bytes[..size]) fails :bad_checksum }
  for bit in 0..8 * bytes.size {
    bytes[bit / 8] ^= u8(1) << (bit % 8)
    if bit < 32 {
      expect Block.open(bytes) fails :not_a_block
    } else {
      expect Block.open(bytes) fails :bad_checksum
    }

    bytes[bit / 8] ^= u8(1) << (bit % 8)
  }
}
