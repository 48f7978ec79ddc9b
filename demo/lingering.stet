// Times blends whose idle weights linger above zero, in a block that has a cutoff. It exits with 1
// if they take half as long again as with zeros. Played, they'd take three times as long or more.

import facepack { Block, Combination }
import random
import ./athlete

const faint_weights: [F32; 3] = [0.0, 0.000001, 1e-40]

fn main() -> u8 {
  var rng = random.new(1), face = athlete.any_face(71, 150, edit rng)
  combinations = List.filled_by(300, _ => athlete.any_combination(150, 20, edit rng, least: 0.1))
  bytes = facepack.pack(face, combinations, 0.1, cutoff: 1.0 / 65_536.0)
  block = Block.open(bytes)

  // Only a blend's best time counts, so that a busy machine makes little difference.
  var positions = copy face.neutral, totals = [0s; 3]
  for weights in combinations {
    var best = [1h; 3]
    for _ in 0..10 {
      for index, faint in faint_weights {
        mix = athlete.lingering(weights, faint)
        start = Clock.monotonic()
        block.blend(mix, edit positions)
        best[index] = min(best[index], Clock.monotonic() - start)
      }
    }

    for index, time in best { totals[index] += time }
  }

  for index, total in totals {
    Console.print("idle weights at {faint_weights[index]}: {total}")
  }

  if totals.all(total => total * 2 < totals[0] * 3) { 0 } else { 1 }
}
