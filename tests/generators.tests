// Draws random faces of every scale, for the tests of this folder. This file has no tests of its
// own.

import facepack { Axis, Combination, Face, Region, Vector }
import random { Rng }

pub fn any_vector(scale: F64, edit rng: Rng) -> Vector {
  [F32(scale * rng.normal()), F32(scale * rng.normal()), F32(scale * rng.normal())]
}

// Any size between two powers of ten, with each power as likely as the next.
pub fn any_scale(low: F64, high: F64, edit rng: Rng) -> F64 {
  F64(10).pow(low + (high - low) * rng.float())
}

// Reflects what's at each vertex's twin, and adds some noise.
fn rough_mirror(
  vectors: [Vector],
  twins: [Int],
  axis: Axis,
  noise: F64,
  edit rng: Rng,
) -> List<Vector> {
  twins.map(twin => {
    var image = vectors[twin]
    image[Int(axis)] *= -1.0
    for edit part in image { part += F32(noise * rng.normal()) }
    image
  })
}

// Movements range from negligible to thousands of tolerances, and mirror pairs from exact to loose.
pub fn any_face(tolerance: F64, edit rng: Rng) -> Face {
  mirror_axis = Axis.all[rng.below(3)]
  var neutral = List<Vector>(), twins = List<Int>()
  for pair in 0..rng.below(40) {
    var position = any_vector(1000.0 * tolerance, edit rng)
    neutral.push(position)
    position[Int(mirror_axis)] *= -1.0
    neutral.push(position)
    twins.extend([2 * pair + 1, 2 * pair])
  }

  for _ in 0..rng.below(6) {
    var position = any_vector(1000.0 * tolerance, edit rng)
    position[Int(mirror_axis)] = -0.0
    twins.push(neutral.size)
    neutral.push(position)
  }

  var expressions = List<List<Vector>>()
  for _ in 0..rng.below(5) {
    scale = tolerance * any_scale(-2.0, 3.0, edit rng)
    density = rng.float()
    movements =
      neutral.map(_ => any_vector(if rng.chance(density) { scale } else { 0.0 }, edit rng))
    noise = if rng.chance(0.3) { 0.0 } else { tolerance * any_scale(-3.0, 0.0, edit rng) }
    expressions.push(rough_mirror(movements, twins, mirror_axis, noise, edit rng))
    expressions.push(movements)
  }

  rng.shuffle(edit expressions)
  pinned = twins.filter_map(vertex => if rng.chance(0.1) { vertex } else { none })
  var face = Face { neutral, expressions, pinned, mirror_axis }
  face.clear_pinned_movements()
  face
}

pub fn any_combination(face: Face, edit rng: Rng) -> Combination {
  face.expressions.map(_ => F32([0.0, 1.0, rng.float(), 2.0 * rng.normal()][rng.below(4)]))
}

// The regions overlap, repeat vertices and hold pins. Some faces get a painted map too.
pub fn any_regions(face: Face, tolerance: F64, edit rng: Rng) -> List<Region> {
  count = face.neutral.size
  var lists = List.filled_by(rng.below(5), _ => {
    List.filled_by(rng.below(count + 1), _ => rng.below(count))
  })

  if rng.chance(0.3) {
    for vertex in 0..count { lists.push([vertex]) }
  }

  lists.map(vertices => Region { vertices, tolerance: tolerance * any_scale(-1.0, 2.0, edit rng) })
}

// Pairs the vertices up at random, leaving some as their own twins.
pub fn any_twins(count: Size, edit rng: Rng) -> List<Int> {
  var twins = List.filled_by(count, vertex => vertex), order = copy twins
  rng.shuffle(edit order)
  for pair in order.chunks(2) {
    if pair.size == 2 and rng.chance(0.8) { twins.swap(pair[0], pair[1]) }
  }

  twins
}
