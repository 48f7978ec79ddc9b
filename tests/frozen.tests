// Exact blocks and positions. The numbers here may change only with a change that's meant to alter
// them.

import codec
import crc
import facepack { Block, Combination, Face, Region, Report, Worst, measure, pack }
import random
import ../demo/athlete
import ./faces { append_copy, smile_combinations, smiles, still }
import ./generators { any_combination, any_face, any_scale }
import ./model { mirrors_in }

// Sums up all that a caller sees of one random face: its block or its failure, and its blends.
fn fingerprint(seed: Int) -> u32 {
  var rng = random.new(seed)
  face = any_face(0.1, edit rng)
  combinations = List.filled_by(rng.below(5), _ => any_combination(face, edit rng))
  bytes = pack(face, combinations, any_scale(-6.0, 0.0, edit rng)) catch failure {
    return crc.crc32(0, "{failure}")
  }

  var checksum = crc.crc32(0, bytes[..bytes.size - 4])
  for weights in combinations {
    for position in Block.open(bytes).blended(weights) {
      for part in position { checksum = crc.crc32(checksum, part.bits().le_bytes()) }
    }
  }

  checksum
}

test "sixty random faces give the recorded blocks, failures and positions" {
  expect List.filled_by(60, seed => Int(fingerprint(seed))).sum() == 136_255_227_431
}

test "an athlete's block has the recorded checksum, with or without a scan's noise" {
  set_time_limit(120s)
  (noise, checksum) = each((0.0, u32(0x6165_d4e5)), (0.02, u32(0x1873_95be)))
  var rng = random.new(1), face = athlete.any_face(50, 24, edit rng)
  athlete.add_noise(edit face, noise, edit rng)
  face.clear_pinned_movements()
  combinations = List.filled_by(10, _ => athlete.any_combination(24, 12, edit rng))
  bytes = pack(face, combinations, 0.1)
  expect bytes.load_le32(bytes.size - 4) == checksum
}

// `pack` refuses such a cutoff, so the bytes are written out. They hold the smiles, packed at 0.01
// with no combinations.
test "a shipped block whose cutoff is above 1 opens, and skips the weights below it" {
  pieces = [
    "46504b340000000003000000020000000200000002000000"
      + "0000a0c100000000000000000000a041000000000000000000000000000048c20000000000000000",
    "01000000",
    "010000000000000002000000000000005c0100005d0100000000000000008044"
      + "a33c000069ffc9000000"
      + "00".repeat(36)
      + "26dd6be2",
  ]

  bytes = try codec.from_hex(pieces.join("ff".repeat(124)))
  block = Block.open(bytes)
  expect block.cutoff() == 1024.0
  expect block.blended([1.0, 1.0]) == smiles.neutral
  expect block.blended([1024.0, 1023.0])
    == [[-3096.625, 4095.375, 0.0], smiles.neutral[1], smiles.neutral[2]]
}

// A block's size, and its last four bytes in hex.
fn size_and_checksum(bytes: [u8]) -> (Int, Text) { (bytes.size, codec.hex(bytes.last_items(4))) }

// Skipping the third weight leaves the right side a tighter tolerance than the left.
test "a weight that's skipped on one side keeps the mirror pair, in the recorded block" {
  face = Face {
    neutral: [[-20.0, 0.0, 0.0], [20.0, 0.0, 0.0], [-30.0, 0.0, 0.0], [30.0, 0.0, 0.0]],
    expressions: [
      [[-3.0, 4.0, 0.0], still, [-1.0, 2.0, 0.0], still],
      [still, [3.0625, 4.0, 0.0], still, [1.0, 2.0, 0.0]],
      [still, [0.0, 0.0, 4.0], still, still],
    ],
  }

  (third, size, checksum) = each((F32(0), 452, "4537050f"), (F32(1.0 / 32.0), 456, "5c8aacba"))
  bytes = pack(face, [[1.0, 1.0, third]], 0.5, cutoff: 1.0 / 16.0)
  expect Block.open(bytes).cutoff() == 1.0 / 16.0 and mirrors_in(bytes)[..2] == [1, 0]
  expect size_and_checksum(bytes) == (size, checksum)
}

// Vertex 3 is a copy of vertex 1, and is the only one in a region.
fn smiles_with_tight_copy() -> Face {
  var face = Face { ..smiles, regions: [Region { vertices: [3], tolerance: 0.01 }] }
  append_copy(edit face, 1)
  face
}

test "a copy in a region gives the recorded block, with or without a cutoff" {
  (cutoff, magic, size, checksum) =
    each((F32(0), "FPK2", 414, "bd25aa30"), (F32(1.0 / 1024.0), "FPK4", 418, "a8848fd0"))
  bytes = pack(smiles_with_tight_copy(), smile_combinations, 0.5, cutoff)
  expect bytes.starts_with(magic) and mirrors_in(bytes) == [1, 0]
  expect size_and_checksum(bytes) == (size, checksum)
}

test "a copy in a region lowers the cutoff, and gives the recorded block and report" {
  face = smiles_with_tight_copy()
  fading: List<Combination> = [[1.0, 1.0 / 2048.0], [1.0, 1.0 / 1024.0]]
  bytes = pack(face, smile_combinations + fading, 0.5, cutoff: 1.0 / 256.0)
  block = Block.open(bytes)
  expect block.cutoff() == 1.0 / 1024.0 and mirrors_in(bytes) == [1, 0]
  expect size_and_checksum(bytes) == (418, "55104fa2")
  expect measure(block, face, [[0.0, 1.0 / 4096.0]]) == Report {
    regions: [Worst { distance: 5.0 / 4096.0, mix: 0, vertex: 3 }],
    rest: Worst { distance: 5.0 / 4096.0, mix: 0, vertex: 1 },
  }
}
