// Tolerances that are close to the rounding of floats, and floats at the ends of their range.

import facepack { Combination, Face, Miss, Vector, pack }
import random
import ./faces { lifted }
import ./generators { any_combination, any_face, any_scale, any_vector }
import ./model { gives_neutral_back, worst_error }

test "a tolerance of zero is met where the floats are exact, and refused where they aren't" {
  face = lifted([0.1, 1000.0], vertex_count: 3)
  expect worst_error(pack(face, [[0.5, 0.0]], 0.0), face, [0.5, 0.0]) == 0.0
  expect pack(face, [[0.5, 0.0], [1.0, 1.0]], 0.0) fails :tolerance_missed(Miss {
    combination: 1,
    ..,
  })
}

test "a blend that overflows is refused" {
  face = lifted([3e38, -3e38])
  expect pack(face, [[2.0, each(0.0, 2.0)]], 1.0) fails :tolerance_missed(_)
}

test "a tolerance near the largest float doesn't make a blend overflow" {
  face = lifted([1.5e38])
  expect worst_error(pack(face, [[2.0]], 2e38), face, [2.0]) <= 2e38
}

test "a tolerance among the subnormal floats is met, where unpacked floats would meet it" {
  face = lifted([1.96e-36])
  expect worst_error(pack(face, [[0.99]], 5e-41), face, [0.99]) <= 5e-41
}

// How far off a blend of the unpacked movements is, if it's done in F32s.
fn error_without_packing(face: Face, weights: [F32]) -> F64 {
  var worst = 0.0
  for vertex, rest in face.neutral {
    var squared = 0.0
    for axis in 0..3 {
      var rounded = F32(0), exact = 0.0
      for expression, weight in weights {
        rounded += weight * face.expressions[expression][vertex][axis]
        exact += F64(weight) * F64(face.expressions[expression][vertex][axis])
      }

      squared += (F64(rest[axis] + rounded) - F64(rest[axis]) - exact).powi(2)
    }

    worst = max(worst, squared.sqrt())
  }

  worst
}

test "a tolerance close to the rounding of floats is still met" (seed: Int) {
  var rng = random.new(seed)
  face = any_face(0.1, edit rng)
  weights = any_combination(face, edit rng)
  tolerance = error_without_packing(face, weights) * any_scale(0.001, 3.0, edit rng)
  expect worst_error(pack(face, [weights], tolerance), face, weights) <= tolerance
}

test "a cutoff doesn't put a tolerance close to the rounding of floats out of reach" (seed: Int) {
  var rng = random.new(seed)
  face = any_face(0.1, edit rng)
  weights = any_combination(face, edit rng).map(weight => {
    if rng.chance(0.5) { weight } else { F32(any_scale(-9.0, -4.0, edit rng)) }
  })

  tolerance = error_without_packing(face, weights) * any_scale(0.001, 1.0, edit rng)
  expect worst_error(pack(face, [weights], tolerance, 0.001), face, weights) <= tolerance
}

// Skipping opposite movements takes nothing from a tolerance, but changes how a blend rounds.
test "a face that packs with no cutoff packs with any, even if faint movements cancel" (seed: Int) {
  var rng = random.new(seed)
  pull = any_vector(any_scale(0.0, 1.0, edit rng), edit rng)
  movements =
    List.filled_by(4, _ => any_vector(1.0, edit rng)) + [pull, [-pull[0], -pull[1], -pull[2]]]
  face = Face { neutral: [[0.0; 3]], expressions: movements.map(movement => [movement]) }
  faint = F32(0.5 * rng.float())
  weights = List.filled_by(4, _ => F32(0.5 + rng.float())) + [faint, faint]
  tolerance = error_without_packing(face, weights) * any_scale(0.001, 0.1, edit rng)
  for cutoff in [F32(0), F32(rng.float()), 1.0] {
    expect worst_error(pack(face, [weights], tolerance, cutoff), face, weights) <= tolerance
  }
}

type Finite = F32 where it.is_finite()
type Point { x: Finite, y: Finite, z: Finite }
type Tolerance = F64 where 0.0 <= it <= F64.max_value()

fn Point.vector(self) -> Vector { [@x, @y, @z] }
fn Point.mirrored(self) -> Vector { [-@x, @y, @z] }

// These include the largest floats and the subnormal ones, which `any_face` never gives.
test "a face of any finite floats is packed, unless blending in F32s misses the tolerance" (
  rest: Point,
  near: Point,
  far: Point,
  left_weight: Finite,
  right_weight: Finite,
  any_tolerance: Tolerance,
) {
  face = Face {
    neutral: [rest.vector(), rest.mirrored()],
    expressions: [[near.vector(), far.vector()], [far.mirrored(), near.mirrored()]],
  }

  weights: Combination = [left_weight, right_weight]
  rounding = error_without_packing(face, weights)
  tolerance = each(any_tolerance, rounding, 8.0 * rounding, 1000.0 * rounding)
  if not tolerance.is_finite() { return }
  bytes = pack(face, [weights], tolerance) catch :tolerance_missed(_) {
    expect not (rounding <= tolerance)
    return
  }

  expect gives_neutral_back(bytes, face)
}

// With so many vertices moving along one axis, some use up nearly all of a patch's allowance.
test "a face is packed at every scale that F32s have" (seed: Int) {
  var rng = random.new(seed)
  for power in -149..108 {
    tolerance = F64(2).powi(power) * (1.0 + rng.float())
    reach = tolerance * any_scale(3.0, 5.0, edit rng)
    face = Face {
      neutral: List.filled(32, [0.0; 3]),
      expressions: [List.filled_by(32, _ => [0.0, F32(reach * rng.float()), 0.0])],
    }

    weights: Combination = [F32(2.0 * rng.float())]
    expect worst_error(pack(face, [weights], tolerance), face, weights) <= tolerance
  }
}
