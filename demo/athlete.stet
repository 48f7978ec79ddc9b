// Invents faces for the demo and the benchmarks, where a game would load them from its art. Lengths
// are in millimeters. x runs from ear to ear, y is up, and z is forward.

import facepack { Combination, Face, Vector }
import random { Rng }

// Pulls the skin around a point, less and less out to its radius, and wrinkles it.
pub data Muscle { x: F32, y: F32, radius: F32, pull: Vector }

pub fn Muscle.opposite(self) -> Muscle {
  Muscle { ..self, x: -@x, pull: [-@pull[0], @pull[1], @pull[2]] }
}

// Returns a mask of `side` by `side` vertices, which has no expressions yet. Its bottom row is
// pinned, since that's where it joins the neck.
pub fn blank_face(side: Size) -> Face {
  require side >= 2

  var neutral = List<Vector>()
  for row in 0..side {
    for column in 0..side {
      around = 1.4 * F32(2 * column - (side - 1)) / F32(side - 1)
      up = 1.1 * F32(2 * row - (side - 1)) / F32(side - 1)
      neutral.push([
        75.0 * around.sin() * up.cos(),
        115.0 * up.sin(),
        90.0 * around.cos() * up.cos(),
      ])
    }
  }

  Face { neutral, expressions: [], pinned: List.filled_by(side, column => column) }
}

pub fn expression(neutral: [Vector], muscles: [Muscle]) -> List<Vector> {
  neutral.map(position => {
    var movement: Vector = [0.0; 3]
    for muscle in muscles {
      across = (position[0] - muscle.x) / muscle.radius
      up = (position[1] - muscle.y) / muscle.radius
      closeness = 1.0 - across * across - up * up
      if closeness <= 0.0 { continue }
      for axis in 0..3 { movement[axis] += closeness * closeness * muscle.pull[axis] }
      movement[2] += 0.08 * closeness * muscle.pull[1] * position[1].sin()
    }

    movement
  })
}

// The expressions come in pairs, of which a quarter are too lopsided to be mirrored.
pub fn any_face(side: Size, expression_count: Size, edit rng: Rng) -> Face {
  var face = blank_face(side)
  for _ in 0..expression_count / 2 {
    left = any_muscle(edit rng)
    var right = left.opposite()
    if rng.chance(0.25) { right.radius *= 1.1 }
    for muscle in [left, right] { face.expressions.push(expression(face.neutral, [muscle])) }
  }

  face.clear_pinned_movements()
  face
}

fn any_muscle(edit rng: Rng) -> Muscle {
  Muscle {
    x: F32(50.0 * rng.float()),
    y: F32(160.0 * rng.float() - 85.0),
    radius: F32(12.0 + 35.0 * rng.float()),
    pull: [F32(3.0 * rng.normal()), F32(3.0 * rng.normal()), F32(2.0 * rng.normal())],
  }
}

// Adds up to `size` either way to every part of every movement, as a scanner would.
pub fn add_noise(edit face: Face, size: F64, edit rng: Rng) {
  for edit movements in face.expressions {
    for edit movement in movements {
      for edit part in movement { part += F32(size * (2.0 * rng.float() - 1.0)) }
    }
  }
}

// The weights that play are between `least` and 1.
pub fn any_combination(
  expression_count: Size,
  playing_count: Size,
  edit rng: Rng,
  least: F64 = 0.0,
) -> Combination {
  var weights = List.filled(expression_count, F32(0))
  for edit weight in weights[..playing_count] { weight = F32(least + (1.0 - least) * rng.float()) }
  rng.shuffle(edit weights)
  weights
}

// Gives a faint weight to each expression that isn't playing, as smoothing would.
pub fn lingering(weights: [F32], faint: F32) -> Combination {
  weights.map(weight => if weight == 0.0 { faint } else { weight })
}
