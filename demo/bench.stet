// Times packing and blending at a game's size. The argument is how many athletes to pack.

import facepack { Block, Combination, Face, Vector }
import random
import extra/timing
import ./athlete

const side = 155
const expression_count = 500
const combination_count = 1000
const playing_at_once = 30
const tolerance = 0.1

fn main() -> u8 {
  athlete_count = (Env.args().first() else "1").to_int() else {
    Log.line("usage: bench [ATHLETES]")
    return 2
  }

  var packing_time = 0s, total_size = 0
  for seed in 0..athlete_count {
    var rng = random.new(seed)
    face = athlete.any_face(side, expression_count, edit rng)
    combinations = List.filled_by(combination_count, _ => {
      athlete.any_combination(expression_count, playing_at_once, edit rng)
    })

    start = Clock.monotonic()
    bytes = facepack.pack(face, combinations, tolerance)
    packing_time += Clock.monotonic() - start
    total_size += bytes.size
    if seed == 0 { compare_with_floats(bytes, face, combinations) }
  }

  Console.print(
    "athletes: {athlete_count}, packed into {total_size.with_commas()} bytes in {packing_time}"
  )
  0
}

// The usual way to store an expression is as a list of the vertices that it moves.
type Moved { vertex: u32, movement: Vector }

fn sparse(movements: [Vector]) -> List<Moved> {
  var moved = List<Moved>()
  for vertex, movement in movements {
    if movement.any(part => part != 0.0) { moved.push(Moved { vertex: u32(vertex), movement }) }
  }

  moved
}

simd fn blend_sparse(
  neutral: [Vector],
  expressions: [List<Moved>],
  weights: [F32],
  edit positions: [Vector],
) {
  positions.copy_from(neutral)
  for index, weight in weights {
    if weight == 0.0 { continue }
    for moved in expressions[index] {
      for axis in 0..3 {
        positions[moved.vertex][axis] += weight * moved.movement[axis]
      }
    }
  }
}

fn compare_with_floats(bytes: [u8], face: Face, combinations: [Combination]) {
  expressions = face.expressions.map(sparse)
  neutral_size = 12 * face.neutral.size
  sparse_size = neutral_size + 16 * expressions.sum(moved => moved.size)
  Console.print("dense floats: {(neutral_size * (1 + expression_count)).with_commas()} bytes")
  Console.print("sparse floats: {sparse_size.with_commas()} bytes")
  Console.print("packed: {bytes.size.with_commas()} bytes")

  start = Clock.monotonic()
  block = Block.open(bytes)
  Console.print("opened in {Clock.monotonic() - start}")

  var positions = copy face.neutral
  inputs = timing.inputs(combinations)
  report = timing.run((edit bench) => {
    bench.time("sparse floats", inputs, weights => {
      blend_sparse(face.neutral, expressions, weights, edit positions)
      positions[0]
    })

    bench.time("packed", inputs, weights => {
      block.blend(weights, edit positions)
      positions[0]
    })
  })

  Console.print(report.comparison_text("sparse floats"))
}
