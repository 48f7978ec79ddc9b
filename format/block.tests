import ./samples { reseal, small_block }

// Where the parts of the small block are, worked out by hand.
const slots = 24 + 3 * 12
const masks = slots + 2 * 128
const references = masks + 2 * 8
const patches = references + 2 * 4

test "the layout, worked by hand" {
  bytes = small_block()
  expect bytes.size == patches + 10 + 36 + 4
  expect bytes.starts_with("FPK1") and bytes[4..24].load_le32s(n => n) == [0, 3, 3, 2, 2]
  expect bytes[slots + 124..slots + 136].load_le32s(n => n) == [0xffff_ffff, 2, 0xffff_ffff]
  expect bytes[masks..references].load_le64s(n => n) == [0b001, 0b100]
  expect bytes[references..patches].load_le32s(n => Int(n)) == [patches, patches + 1]
}

test "an opened block has the face that was written" {
  bytes = small_block()
  opened = Block.open(bytes)
  expect opened.vertex_count() == 3 and opened.expression_count() == 3
  expect opened.neutral(2) == [-1.0, 0.0, 0.0]
}

test "a block that's cut short anywhere is refused" {
  bytes = small_block()
  for size in 0..4 { expect Block.open(bytes[..size]) fails :not_a_block }
  for size in 4..bytes.size { expect Block.open(bytes[..size]) fails :bad_checksum }
}

test "a block with any one bit flipped is refused" {
  var bytes = small_block()
  for bit in 0..8 * bytes.size {
    bytes[bit / 8] ^= u8(1) << (bit % 8)
    if bit < 32 {
      expect Block.open(bytes) fails :not_a_block
    } else {
      expect Block.open(bytes) fails :bad_checksum
    }

    bytes[bit / 8] ^= u8(1) << (bit % 8)
  }
}

test "a forged block is refused" {
  (at, number) = each(
    (4, 3),  // There's no fourth axis.
    (8, 0xffff_ffff),
    (12, max_expressions + 1),
    (16, 0xffff_ffff),
    (20, 1),
    (slots, 3),       // There's no such vertex.
    (masks, 0b1000),  // There's no such expression.
    (masks, 0b11),    // A bit has no reference.
    (references, patches - 2),
    (references, patches + 2),
    (patches + 2, 1),  // The codes would run into the padding.
  )

  var bytes = small_block()
  bytes.store_le32(at, u32(number))
  reseal(edit bytes)
  expect Block.open(bytes) fails :malformed
}
