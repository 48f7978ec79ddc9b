import ../format/links { Link }
import ../format/plain_writer
import ../format/samples { small_block, small_contents, small_face }

test "a changed neutral position, a wrong count or a pin in a tile is noticed" {
  bytes = small_block()
  packed = Block.open(bytes)
  var face = small_face()
  expect check_faithful(packed, face)
  expect not check_faithful(packed, Face { ..face, pinned: [1, 2] })
  expect not check_faithful(packed, Face { ..face, neutral: face.neutral[..2] })
  expect not check_faithful(packed, Face { ..face, expressions: [] })
  face.neutral[1][0] = 0.0  // The block has -0.
  expect not check_faithful(packed, face)
}

test "a pin that's linked to another vertex is noticed" {
  var contents = small_contents()
  contents.links = [Link { vertex: 1, original: 0 }]
  bytes = try plain_writer.write(contents)
  expect not check_faithful(Block.open(bytes), small_face())
}
