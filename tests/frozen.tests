// Exact blocks and positions. The numbers here may change only with a change that's meant to alter
// them.

import codec
import crc
import facepack { Block, pack }
import random
import ../demo/athlete
import ./faces { smiles }
import ./generators { any_combination, any_face, any_scale }

// Sums up all that a caller sees of one random face: its block or its failure, and its blends.
fn fingerprint(seed: Int) -> u32 {
  var rng = random.new(seed)
  face = any_face(0.1, edit rng)
  combinations = List.filled_by(rng.below(5), _ => any_combination(face, edit rng))
  bytes = pack(face, combinations, any_scale(-6.0, 0.0, edit rng)) catch failure {
    return crc.crc32(0, "{failure}")
  }

  var checksum = crc.crc32(0, bytes[..bytes.size - 4])
  for weights in combinations {
    for position in Block.open(bytes).blended(weights) {
      for part in position { checksum = crc.crc32(checksum, part.bits().le_bytes()) }
    }
  }

  checksum
}

test "sixty random faces give the recorded blocks, failures and positions" {
  expect List.filled_by(60, seed => Int(fingerprint(seed))).sum() == 136_255_227_431
}

test "an athlete's block has the recorded checksum, with or without a scan's noise" {
  set_time_limit(120s)
  (noise, checksum) = each((0.0, u32(0x6165_d4e5)), (0.02, u32(0x1873_95be)))
  var rng = random.new(1), face = athlete.any_face(50, 24, edit rng)
  athlete.add_noise(edit face, noise, edit rng)
  face.clear_pinned_movements()
  combinations = List.filled_by(10, _ => athlete.any_combination(24, 12, edit rng))
  bytes = pack(face, combinations, 0.1)
  expect bytes.load_le32(bytes.size - 4) == checksum
}

// `pack` refuses such a cutoff, so the bytes are written out. They hold the smiles, packed at 0.01
// with no combinations.
test "a shipped block whose cutoff is above 1 opens, and skips the weights below it" {
  pieces = [
    "46504b340000000003000000020000000200000002000000"
      + "0000a0c100000000000000000000a041000000000000000000000000000048c20000000000000000",
    "01000000",
    "010000000000000002000000000000005c0100005d0100000000000000008044"
      + "a33c000069ffc9000000"
      + "00".repeat(36)
      + "26dd6be2",
  ]

  bytes = try codec.from_hex(pieces.join("ff".repeat(124)))
  block = Block.open(bytes)
  expect block.cutoff() == 1024.0
  expect block.blended([1.0, 1.0]) == smiles.neutral
  expect block.blended([1024.0, 1023.0])
    == [[-3096.625, 4095.375, 0.0], smiles.neutral[1], smiles.neutral[2]]
}
