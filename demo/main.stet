// Packs one athlete's face as an asset tool would, and then plays a wink as the game would.

import facepack { Block, Combination, Storage, Vector }
import ./athlete { Muscle }

const smile = Muscle { x: 25.0, y: -45.0, radius: 35.0, pull: [7.0, 9.0, -3.0] }
const blink = Muscle { x: 30.0, y: 25.0, radius: 18.0, pull: [0.0, -8.0, 1.0] }
const jaw = Muscle { x: 0.0, y: -75.0, radius: 60.0, pull: [0.0, -22.0, -6.0] }
const sneer = Muscle { x: 12.0, y: -20.0, radius: 22.0, pull: [1.0, 6.0, 2.0] }
const twitch = Muscle { x: 45.0, y: 0.0, radius: 20.0, pull: [0.0, 0.004, 0.0] }

const rig: List<(Text, List<Muscle>)> = [
  ("smile left", [smile]),
  ("smile right", [smile.opposite()]),
  ("blink left", [blink]),
  ("blink right", [blink.opposite()]),
  ("jaw open", [jaw]),
  ("sneer", [sneer]),
  ("twitch", [twitch]),
]

const cheer: Combination = [1.0, 1.0, 0.3, 0.3, 1.0, 0.0, 0.0]
const wink: Combination = [0.8, 0.3, 1.0, 0.0, 0.0, 0.0, 1.0]
const strain: Combination = [-0.4, -0.4, 1.0, 1.0, 0.2, 1.0, 1.0]

fn main() {
  bytes = build_asset()
  block = Block.open(bytes)
  for index, storage in block.storage() {
    Console.print("  {rig[index].0.pad_end(12)} {describe(storage)}")
  }

  play_wink(block)
}

fn build_asset() -> List<u8> {
  var face = athlete.blank_face(71)
  face.expressions = rig.map(((_, muscles)) => athlete.expression(face.neutral, muscles))
  face.clear_pinned_movements()  // The jaw would tug at the neck.

  bytes = facepack.pack(face, [cheer, wink, strain], 0.05)
  unpacked_size = 12 * face.neutral.size * (1 + rig.size)
  Console.print("Packed {unpacked_size.with_commas()} bytes into {bytes.size.with_commas()}.")
  bytes
}

fn describe(storage: Storage) -> Text {
  if storage.patch_count == 0 { return "dropped" }
  mirror = storage.mirror else return "{storage.patch_count} patches"
  "{storage.patch_count} patches, {storage.shared_count} mirrored with {rig[mirror].0}"
}

fn play_wink(block: Block) {
  // These buffers are made once, so that a frame allocates nothing.
  var positions: List<Vector> = List.filled(block.vertex_count(), [0.0; 3])
  var weights = List.filled(block.expression_count(), F32(0))
  eyelid = 42 * 71 + 46
  neck = 35
  for frame in 0..=4 {
    for index, weight in wink { weights[index] = weight * F32(frame) / 4.0 }
    block.blend(weights, edit positions)
    heights = [eyelid, neck].map(vertex => positions[vertex][1].to_fixed(2))
    Console.print("Frame {frame} of a wink: eyelid at {heights[0]} mm, neck at {heights[1]} mm")
  }
}
