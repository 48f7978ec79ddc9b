// Times a match: ten faces are packed, and then each is blended in every frame. The checksums that
// it prints show whether a change has kept the blocks and the positions.

import crc
import facepack { Block, Combination, Vector }
import random
import ./athlete

const athlete_count = 10
const side = 155
const expression_count = 500
const combination_count = 1000
const tolerance = 0.1
const scan_noise = 0.005
const frame_count = 18_000
const frames_per_fade = frame_count / combination_count

type Asset { bytes: List<u8>, combinations: List<Combination> }

fn main() {
  assets = List.filled_by(athlete_count, build_asset)
  play(assets)
}

// The first athlete's face was scanned.
fn build_asset(number: Int) -> Asset {
  var rng = random.new(number)
  var face = athlete.any_face(side, expression_count, edit rng)
  if number == 0 { athlete.add_noise(edit face, scan_noise, edit rng) }
  combinations = List.filled_by(combination_count, _ => {
    athlete.any_combination(expression_count, 10 + rng.below(51), edit rng)
  })

  start = Clock.monotonic()
  bytes = facepack.pack(face, combinations, tolerance)
  Log.line("packed face {number} in {Clock.monotonic() - start}")
  checksum = crc.crc32(0, bytes[..bytes.size - 4])
  Console.print("face {number}: {bytes.size.with_commas()} bytes, checksum {checksum.hex(8)}")
  Asset { bytes, combinations }
}

fn play(assets: [Asset]) {
  opening = Clock.monotonic()
  blocks = assets.map(asset => Block.open(asset.bytes))
  Log.line("opened the blocks in {Clock.monotonic() - opening}")

  var meshes = blocks.map(block => List<Vector>.filled(block.vertex_count(), [0.0; 3]))
  var weights = List.filled(expression_count, F32(0)), checksum = u32(0)
  start = Clock.monotonic()
  for frame in 0..frame_count {
    for number, block in blocks {
      edit positions = meshes[number]
      cross_fade(assets[number].combinations, frame, edit weights)
      block.blend(weights, edit positions)
      for part in positions[frame * 7919 % positions.size] {
        checksum = crc.crc32(checksum, part.bits().le_bytes())
      }
    }
  }

  Log.line("played {frame_count} frames in {Clock.monotonic() - start}")
  Console.print("sampled positions: checksum {checksum.hex(8)}")
}

fn cross_fade(combinations: [Combination], frame: Size, edit weights: [F32]) {
  from = combinations[frame / frames_per_fade]
  to = combinations[(frame / frames_per_fade + 1) % combination_count]
  progress = F32(frame % frames_per_fade) / F32(frames_per_fade)
  for index in 0..weights.size {
    weights[index] = from[index] * (1.0 - progress) + to[index] * progress
  }
}
