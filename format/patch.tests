import ./samples { all_alike, movements_of }

fn bytes_of(patch: Patch) -> List<u8> {
  var bytes = List<u8>()
  patch.write(edit bytes)
  bytes
}

test "the format, worked by hand" {
  // In steps of 0.5, x is always 3, y is -2 apart from a 1 and a -1, and z is always 0.
  var movements = all_alike([1.5, -1.0, 0.0])
  movements[1][0] = 0.6
  movements[1][2] = -0.4
  header: List<u8> = [0x00, 0x3f, 2 << 5, 0, 3, 0, 0xfe, 0xff, 0, 0]
  expect bytes_of(try quantize(movements, 0.5)) == header + [0b01_00_11, 0, 0, 0, 0, 0, 0, 0]
}

test "quantizing changes no number by more than half a step" (eighths: [[i16; 3]; tile_size]) {
  var movements = all_alike(vector.zero)
  for slot in 0..tile_size {
    for axis in 0..3 { movements[axis][slot] = F32(eighths[slot][axis]) / 8.0 }
  }

  rounded = movements_of(try quantize(movements, 0.75))
  for slot in 0..tile_size {
    for axis in 0..3 {
      expect (rounded[axis][slot] - movements[axis][slot]).abs() <= 0.375
    }
  }
}

test "a step that's too fine is refused" {
  expect quantize(all_alike([32_767.0, -32_768.0, 0.0]), 1.0) is not none
  expect quantize(all_alike([32_768.0, 0.0, 0.0]), 1.0) is none
  expect quantize(all_alike(vector.zero), 0.0) is none
}

test "the writer and the reader agree on a patch's size" (patch: Patch) {
  bytes = bytes_of(patch)
  expect patch.size() == bytes.size
  expect size_at(bytes, 0) == bytes.size
  expect size_at(bytes[..bytes.size - 1], 0) is none
}

test "a width above 16 is impossible" {
  var bytes = List.filled(500, u8(1))
  bytes.store_le16(2, u16(17) << each(0, 5, 10))
  expect size_at(bytes, 0) is none
}
