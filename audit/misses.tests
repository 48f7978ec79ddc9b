import random
import ../facepack
import ../format/samples { small_block, small_face }
import ../mesh/vector { Vector }

test "a miss is a straight-line distance, and one right at the tolerance is allowed" {
  bytes = small_block()
  packed = Block.open(bytes)
  var face = small_face()
  face.expressions[2][2] = [1.0, 5.0, 9.0]  // This is off by (2, 3, 6), whose length is 7.
  combinations: List<Combination> = [[1.0, 0.0, 0.5], [0.0, 0.0, -1.0]]
  footprints = face.expressions.map(movements => footprint.of(movements))
  expect first_miss(packed, face, footprints, combinations, [0.0, 0.0, 7.0]) is none
  expect first_miss(packed, face, footprints, combinations, [7.0, 7.0, 6.99])
    == Miss { combination: 1, vertex: 2, distance: 7.0 }
}

fn plain_first_miss(
  packed: Block,
  face: Face,
  combinations: [Combination],
  tolerances: [F64],
) -> Miss? {
  for combination, weights in combinations {
    for vertex, position in packed.blended(weights) {
      var squared = 0.0
      for axis in 0..3 {
        var travel = 0.0
        for expression, weight in weights {
          travel += F64(weight) * F64(face.expressions[expression][vertex][axis])
        }

        error = F64(position[axis]) - F64(face.neutral[vertex][axis]) - travel
        squared += error * error
      }

      distance = squared.sqrt()
      if not (distance <= tolerances[vertex]) { return Miss { combination, vertex, distance } }
    }
  }

  none
}

test "the audit finds the same miss as a plain one" (seed: Int) {
  var rng = random.new(seed)
  neutral: List<Vector> = List.filled_by(1 + rng.below(300), _ => [F32(rng.normal()); 3])
  var face = Face { neutral, expressions: List.filled(3, neutral.map(_ => vector.zero)) }
  for edit movements in face.expressions {
    movements[rng.below(neutral.size)] = [F32(rng.normal()); 3]
  }

  quiet_count = rng.below(64)
  combinations = List.filled_by(quiet_count + 3, index => {
    List.filled_by(3, _ => F32(if index < quiet_count { 0.0 } else { rng.normal() }))
  })

  // The audit is then shown a face that has gained or lost movements.
  bytes = facepack.pack(face, [], 0.01)
  face.expressions[rng.below(3)][rng.below(neutral.size)][rng.below(3)] += F32(rng.normal())
  if rng.chance(0.3) { face.expressions[0].fill(vector.zero) }

  packed = Block.open(bytes)
  footprints = face.expressions.map(movements => footprint.of(movements))
  choices = [0.0, 0.005, 0.1, 1.0, 1e200]
  (usual, odd_share) = (choices[rng.below(5)], try rng.choice([0.0, 0.5]))
  tolerances = neutral.map(_ => if rng.chance(odd_share) { choices[rng.below(5)] } else { usual })
  expect first_miss(packed, face, footprints, combinations, tolerances)
    == plain_first_miss(packed, face, combinations, tolerances)
}
