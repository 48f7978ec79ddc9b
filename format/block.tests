import ./samples { reseal, small_block }

// Where the parts of the small block are, worked out by hand.
const slots = 24 + 3 * 12
const masks = slots + 2 * 128
const references = masks + 2 * 8
const patches = references + 2 * 4

test "the layout, worked by hand" {
  bytes = small_block()
  expect bytes.size == patches + 10 + 36 + 4
  expect bytes.starts_with("FPK1") and bytes[4..24].load_le32s(n => n) == [0, 3, 3, 2, 2]
  expect bytes[slots + 124..slots + 136].load_le32s(n => n) == [0xffff_ffff, 2, 0xffff_ffff]
  expect bytes[masks..references].load_le64s(n => n) == [0b001, 0b100]
  expect bytes[references..patches].load_le32s(n => Int(n)) == [patches, patches + 1]
}

test "the layout with a cutoff, worked by hand" {
  bytes = small_block(cutoff: 0.25)
  expect bytes.starts_with("FPK4") and bytes.size == patches + 8 + 10 + 36 + 4
  expect bytes[references..patches].load_le32s(n => Int(n)) == [patches + 8, patches + 9]
  expect bytes[patches..patches + 8].load_le32s(n => n) == [0, 0x3e80_0000]
  expect Block.open(bytes).cutoff() == 0.25
}

test "an opened block has the face that was written" {
  bytes = small_block()
  opened = Block.open(bytes)
  expect opened.vertex_count() == 3 and opened.expression_count() == 3
  expect opened.neutral(2) == [-1.0, 0.0, 0.0] and opened.cutoff() == 0.0
}

test "a block that's cut short anywhere is refused" {
  bytes = small_block(cutoff: each(F32(0), 0.25))
  for size in 0..4 { expect Block.open(bytes[..size]) fails :not_a_block }
  for size in 4..bytes.size { expect Block.open(bytes[..size]) fails :bad_checksum }
}

test "a block with any one bit flipped is refused" {
  var bytes = small_block(cutoff: each(F32(0), 0.25))
  for bit in 0..8 * bytes.size {
    bytes[bit / 8] ^= u8(1) << (bit % 8)
    if bit < 32 {
      expect Block.open(bytes) fails :not_a_block
    } else {
      expect Block.open(bytes) fails :bad_checksum
    }

    bytes[bit / 8] ^= u8(1) << (bit % 8)
  }
}

test "a forged block is refused" {
  (at, number) = each(
    (4, 3),  // There's no fourth axis.
    (8, 0xffff_ffff),
    (12, max_expressions + 1),
    (16, 0xffff_ffff),
    (20, 1),
    (slots, 3),       // There's no such vertex.
    (masks, 0b1000),  // There's no such expression.
    (masks, 0b11),    // A bit has no reference.
    (references, patches - 2),
    (references, patches + 2),
    (patches + 2, 1),  // The codes would run into the padding.
  )

  var bytes = small_block()
  bytes.store_le32(at, u32(number))
  reseal(edit bytes)
  expect Block.open(bytes) fails :malformed
}

test "a forged cutoff is refused" {
  (at, number) = each(
    (patches, u32(0xffff_ffff)),  // So many links would put it past the end.
    (patches + 4, F32(0).bits()),
    (patches + 4, F32(-0.25).bits()),
    (patches + 4, F32.infinity().bits()),
    (patches + 4, F32.nan().bits()),
    (references, u32(patches + 4)),  // A patch would overlap it.
  )

  var bytes = small_block(cutoff: 0.25)
  bytes.store_le32(at, number)
  reseal(edit bytes)
  expect Block.open(bytes) fails :malformed
}
