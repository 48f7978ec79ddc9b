// The three promises, on random faces of every scale.

import crc
import facepack { Axis, Block, Combination, Face, Region, Vector, pack }
import random { Rng }
import ../demo/athlete
import ./faces { append_copy }
import ./model {
  bits_of, gives_neutral_back, keeps_pins_still, meets_own_tolerances, worst_error, error_of,
  own_tolerance, without_faint,
}

fn any_vector(scale: F64, edit rng: Rng) -> Vector {
  [F32(scale * rng.normal()), F32(scale * rng.normal()), F32(scale * rng.normal())]
}

// Any size between two powers of ten, with each power as likely as the next.
fn any_scale(low: F64, high: F64, edit rng: Rng) -> F64 {
  F64(10).pow(low + (high - low) * rng.float())
}

// Reflects what's at each vertex's twin, and adds some noise.
fn rough_mirror(
  vectors: [Vector],
  twins: [Int],
  axis: Axis,
  noise: F64,
  edit rng: Rng,
) -> List<Vector> {
  twins.map(twin => {
    var image = vectors[twin]
    image[Int(axis)] *= -1.0
    for edit part in image { part += F32(noise * rng.normal()) }
    image
  })
}

// Movements range from negligible to thousands of tolerances, and mirror pairs from exact to loose.
fn any_face(tolerance: F64, edit rng: Rng) -> Face {
  mirror_axis = Axis.all[rng.below(3)]
  var neutral = List<Vector>(), twins = List<Int>()
  for pair in 0..rng.below(40) {
    var position = any_vector(1000.0 * tolerance, edit rng)
    neutral.push(position)
    position[Int(mirror_axis)] *= -1.0
    neutral.push(position)
    twins.extend([2 * pair + 1, 2 * pair])
  }

  for _ in 0..rng.below(6) {
    var position = any_vector(1000.0 * tolerance, edit rng)
    position[Int(mirror_axis)] = -0.0
    twins.push(neutral.size)
    neutral.push(position)
  }

  var expressions = List<List<Vector>>()
  for _ in 0..rng.below(5) {
    scale = tolerance * any_scale(-2.0, 3.0, edit rng)
    density = rng.float()
    movements =
      neutral.map(_ => any_vector(if rng.chance(density) { scale } else { 0.0 }, edit rng))
    noise = if rng.chance(0.3) { 0.0 } else { tolerance * any_scale(-3.0, 0.0, edit rng) }
    expressions.push(rough_mirror(movements, twins, mirror_axis, noise, edit rng))
    expressions.push(movements)
  }

  rng.shuffle(edit expressions)
  pinned = twins.filter_map(vertex => if rng.chance(0.1) { vertex } else { none })
  var face = Face { neutral, expressions, pinned, mirror_axis }
  face.clear_pinned_movements()
  face
}

fn any_combination(face: Face, edit rng: Rng) -> Combination {
  face.expressions.map(_ => F32([0.0, 1.0, rng.float(), 2.0 * rng.normal()][rng.below(4)]))
}

test "a sound face is packed, and keeps all three promises" (seed: Int) {
  var rng = random.new(seed)
  tolerance = any_scale(-20.0, 20.0, edit rng)
  face = any_face(tolerance, edit rng)
  combinations = List.filled_by(rng.below(5), _ => any_combination(face, edit rng))
  bytes = pack(face, combinations, tolerance)

  expect gives_neutral_back(bytes, face)
  for weights in combinations { expect worst_error(bytes, face, weights) <= tolerance }
  wild = face.expressions.map(_ => [F32(-7), 1e30, F32.infinity(), F32.nan()][rng.below(4)])
  expect keeps_pins_still(bytes, face, wild)
}

// The proof that a blend agrees with a plain one is about such vertices.
test "a packed face has no vertex in two slots" (seed: Int) {
  var rng = random.new(seed)
  bytes = pack(any_face(0.1, edit rng), [], 0.1)
  block = Block.open(bytes)
  slots = List.filled_by(block.slot_count(), slot => block.vertex_in(slot))
  listed = slots.filter(vertex => vertex < block.vertex_count())
  expect Set.of(listed).size == listed.size
}

test "the tolerance holds while weights fade, and between two combinations" (seed: Int) {
  var rng = random.new(seed)
  face = any_face(0.1, edit rng)
  start = any_combination(face, edit rng)
  end = any_combination(face, edit rng)
  bytes = pack(face, [start, end], 0.1)

  expect worst_error(bytes, face, start.map(weight => weight * F32(rng.float()))) <= 0.1
  progress = F32(rng.float())
  between =
    List.filled_by(start.size, index => start[index] * (1.0 - progress) + end[index] * progress)
  expect worst_error(bytes, face, between) <= 0.1
}

// The regions overlap, repeat vertices and hold pins. Some faces get a painted map too.
fn any_regions(face: Face, tolerance: F64, edit rng: Rng) -> List<Region> {
  count = face.neutral.size
  var lists = List.filled_by(rng.below(5), _ => {
    List.filled_by(rng.below(count + 1), _ => rng.below(count))
  })

  if rng.chance(0.3) {
    for vertex in 0..count { lists.push([vertex]) }
  }

  lists.map(vertices => Region { vertices, tolerance: tolerance * any_scale(-1.0, 2.0, edit rng) })
}

test "each vertex meets its own tolerance in combinations, in fades and played alone" (seed: Int) {
  var rng = random.new(seed)
  var face = any_face(0.1, edit rng)
  face.regions = any_regions(face, 0.1, edit rng)
  start = any_combination(face, edit rng)
  end = any_combination(face, edit rng)
  bytes = pack(face, [start, end], 0.1)

  count = start.size
  progress = F32(rng.float())
  var mixes: List<Combination> = [
    start,
    end,
    start.map(weight => weight * F32(rng.float())),
    List.filled_by(count, index => start[index] * (1.0 - progress) + end[index] * progress),
  ]

  for alone in 0..count {
    mixes.push(List.filled_by(count, index => F32(Int(index == alone))))
  }

  for weights in mixes { expect meets_own_tolerances(bytes, face, weights, 0.1) }
}

// Whether skipping moves no unpinned vertex by more than a quarter of its own tolerance.
fn can_skip(face: Face, combinations: [Combination], cutoff: F32) -> Bool {
  for weights in combinations {
    skipped = weights.map(weight => if weight.abs() < cutoff { weight } else { 0.0 })
    for vertex, rest in face.neutral {
      if face.pinned.has(vertex) { continue }
      if error_of(face, skipped, vertex, rest) > own_tolerance(face, 0.1, vertex) / 4.0 {
        return false
      }
    }
  }

  true
}

test "any cutoff keeps the tolerances, and is the largest that skips at most a quarter" (
  seed: Int,
) {
  var rng = random.new(seed)
  var face = any_face(0.1, edit rng)
  if rng.chance(0.5) { face.regions = any_regions(face, 0.1, edit rng) }
  combinations = List.filled_by(1 + rng.below(4), _ => {
    any_combination(face, edit rng).map(weight => weight * F32(any_scale(-4.0, 0.0, edit rng)))
  })

  wanted = F32(any_scale(-4.0, 0.0, edit rng))
  bytes = pack(face, combinations, 0.1, wanted)
  cutoff = Block.open(bytes).cutoff()
  expect 0.0 < cutoff <= wanted and gives_neutral_back(bytes, face)
  for weights in combinations {
    expect meets_own_tolerances(bytes, face, weights, 0.1)
    fading = weights.map(weight => weight * F32(rng.float()))
    expect meets_own_tolerances(bytes, face, without_faint(fading, cutoff), 0.1)
  }

  // Rounding takes well under a hundredth of these tolerances, so a quarter can always be spared.
  sizes = combinations.flat_map(weights => weights.map(weight => weight.abs())) + [wanted]
  affordable = sizes.filter(size => size <= wanted and can_skip(face, combinations, size))
  expect affordable.max_by(size => size) == cutoff
}

test "any cutoff is either refused as wrong, or lets each expression play alone" (
  seed: Int,
  cutoff: F32,
) {
  var rng = random.new(seed)
  face = any_face(0.1, edit rng)
  combinations = List.filled_by(rng.below(3), _ => any_combination(face, edit rng))
  bytes = pack(face, combinations, 0.1, cutoff) catch :bad_cutoff {
    expect not (0.0 <= cutoff <= 1.0)
    return
  }

  count = face.expressions.size
  for alone in 0..count {
    expect worst_error(bytes, face, List.filled_by(count, index => F32(Int(index == alone)))) <= 0.1
  }
}

test "a cutoff costs a scan less than giving up a third of its tolerance would" (seed: Int) {
  var rng = random.new(seed), face = athlete.any_face(12, 12, edit rng)
  face.expressions.push(List.filled(face.neutral.size, [0.0, -10.0, 0.0]))
  athlete.add_noise(edit face, any_scale(-3.0, -2.0, edit rng), edit rng)
  face.clear_pinned_movements()
  combinations = List.filled_by(4, _ => {
    athlete.any_combination(12, 6, edit rng, least: 0.1) + [F32(0.012 * rng.float())]
  })

  bytes = pack(face, combinations, 0.09, F32(any_scale(-3.0, 0.0, edit rng)))
  expect bytes.size <= pack(face, combinations, 0.06).size + 8
}

// Pairs the vertices up at random, leaving some as their own twins.
fn any_twins(count: Size, edit rng: Rng) -> List<Int> {
  var twins = List.filled_by(count, vertex => vertex), order = copy twins
  rng.shuffle(edit order)
  for pair in order.chunks(2) {
    if pair.size == 2 and rng.chance(0.8) { twins.swap(pair[0], pair[1]) }
  }

  twins
}

test "copies stay together and meet their tolerances, whatever the twins and weights" (seed: Int) {
  var rng = random.new(seed)
  var face = any_face(0.1, edit rng), pairs = List<(Int, Int)>()
  for vertex in 0..face.neutral.size {
    if face.pinned.has(vertex) or rng.chance(0.7) { continue }
    for _ in 0..if rng.chance(0.05) { 70 } else { 1 } {
      pairs.push((vertex, face.neutral.size))
      append_copy(edit face, vertex)
    }
  }

  if rng.chance(0.5) { face.twins = any_twins(face.neutral.size, edit rng) }
  if rng.chance(0.5) { face.regions = any_regions(face, 0.1, edit rng) }
  supplied = any_combination(face, edit rng)
  bytes = pack(face, [supplied], 0.1)

  expect meets_own_tolerances(bytes, face, supplied, 0.1) and gives_neutral_back(bytes, face)
  wild = face.expressions.map(_ => [F32(-7), 1e30, F32.infinity(), F32.nan()][rng.below(4)])
  for weights in [supplied, any_combination(face, edit rng), wild] {
    expect keeps_pins_still(bytes, face, weights)
    positions = Block.open(bytes).blended(weights)
    for (a, b) in pairs { expect bits_of(positions[a]) == bits_of(positions[b]) }
  }
}

// How far off a blend of the unpacked movements is, if it's done in F32s.
fn error_without_packing(face: Face, weights: [F32]) -> F64 {
  var worst = 0.0
  for vertex, rest in face.neutral {
    var squared = 0.0
    for axis in 0..3 {
      var rounded = F32(0), exact = 0.0
      for expression, weight in weights {
        rounded += weight * face.expressions[expression][vertex][axis]
        exact += F64(weight) * F64(face.expressions[expression][vertex][axis])
      }

      squared += (F64(rest[axis] + rounded) - F64(rest[axis]) - exact).powi(2)
    }

    worst = max(worst, squared.sqrt())
  }

  worst
}

test "a tolerance close to the rounding of floats is still met" (seed: Int) {
  var rng = random.new(seed)
  face = any_face(0.1, edit rng)
  weights = any_combination(face, edit rng)
  tolerance = error_without_packing(face, weights) * any_scale(0.001, 3.0, edit rng)
  expect worst_error(pack(face, [weights], tolerance), face, weights) <= tolerance
}

test "a cutoff doesn't put a tolerance close to the rounding of floats out of reach" (seed: Int) {
  var rng = random.new(seed)
  face = any_face(0.1, edit rng)
  weights = any_combination(face, edit rng).map(weight => {
    if rng.chance(0.5) { weight } else { F32(any_scale(-9.0, -4.0, edit rng)) }
  })

  tolerance = error_without_packing(face, weights) * any_scale(0.001, 1.0, edit rng)
  expect worst_error(pack(face, [weights], tolerance, 0.001), face, weights) <= tolerance
}

// Skipping opposite movements takes nothing from a tolerance, but changes how a blend rounds.
test "a face that packs with no cutoff packs with any, even if faint movements cancel" (seed: Int) {
  var rng = random.new(seed)
  pull = any_vector(any_scale(0.0, 1.0, edit rng), edit rng)
  movements =
    List.filled_by(4, _ => any_vector(1.0, edit rng)) + [pull, [-pull[0], -pull[1], -pull[2]]]
  face = Face { neutral: [[0.0; 3]], expressions: movements.map(movement => [movement]) }
  faint = F32(0.5 * rng.float())
  weights = List.filled_by(4, _ => F32(0.5 + rng.float())) + [faint, faint]
  tolerance = error_without_packing(face, weights) * any_scale(0.001, 0.1, edit rng)
  for cutoff in [F32(0), F32(rng.float()), 1.0] {
    expect worst_error(pack(face, [weights], tolerance, cutoff), face, weights) <= tolerance
  }
}

// Sums up all that a caller sees of one random face: its block or its failure, and its blends.
fn fingerprint(seed: Int) -> u32 {
  var rng = random.new(seed)
  face = any_face(0.1, edit rng)
  combinations = List.filled_by(rng.below(5), _ => any_combination(face, edit rng))
  bytes = pack(face, combinations, any_scale(-6.0, 0.0, edit rng)) catch failure {
    return crc.crc32(0, "{failure}")
  }

  var checksum = crc.crc32(0, bytes[..bytes.size - 4])
  for weights in combinations {
    for position in Block.open(bytes).blended(weights) {
      for part in position { checksum = crc.crc32(checksum, part.bits().le_bytes()) }
    }
  }

  checksum
}

// This number has to change only with a change that's meant to alter blocks or positions.
test "blocks, failures and positions are those of the first version, which wasn't tuned" {
  expect List.filled_by(60, seed => Int(fingerprint(seed))).sum() == 136_255_227_431
}

test "an athlete's block is the first version's too, with or without a scan's noise" {
  set_time_limit(120s)
  (noise, checksum) = each((0.0, u32(0x6165_d4e5)), (0.02, u32(0x1873_95be)))
  var rng = random.new(1), face = athlete.any_face(50, 24, edit rng)
  athlete.add_noise(edit face, noise, edit rng)
  face.clear_pinned_movements()
  combinations = List.filled_by(10, _ => athlete.any_combination(24, 12, edit rng))
  bytes = pack(face, combinations, 0.1)
  expect bytes.load_le32(bytes.size - 4) == checksum
}

type Finite = F32 where it.is_finite()
type Point { x: Finite, y: Finite, z: Finite }
type Tolerance = F64 where 0.0 <= it <= F64.max_value()

fn Point.vector(self) -> Vector { [@x, @y, @z] }
fn Point.mirrored(self) -> Vector { [-@x, @y, @z] }

// These include the largest floats and the subnormal ones, which `any_face` never gives.
test "a face of any finite floats is packed, unless blending in F32s misses the tolerance" (
  rest: Point,
  near: Point,
  far: Point,
  left_weight: Finite,
  right_weight: Finite,
  any_tolerance: Tolerance,
) {
  face = Face {
    neutral: [rest.vector(), rest.mirrored()],
    expressions: [[near.vector(), far.vector()], [far.mirrored(), near.mirrored()]],
  }

  weights: Combination = [left_weight, right_weight]
  rounding = error_without_packing(face, weights)
  tolerance = each(any_tolerance, rounding, 8.0 * rounding, 1000.0 * rounding)
  if not tolerance.is_finite() { return }
  bytes = pack(face, [weights], tolerance) catch :tolerance_missed(_) {
    expect not (rounding <= tolerance)
    return
  }

  expect gives_neutral_back(bytes, face)
}

// With so many vertices moving along one axis, some use up nearly all of a patch's allowance.
test "a face is packed at every scale that F32s have" (seed: Int) {
  var rng = random.new(seed)
  for power in -149..108 {
    tolerance = F64(2).powi(power) * (1.0 + rng.float())
    reach = tolerance * any_scale(3.0, 5.0, edit rng)
    face = Face {
      neutral: List.filled(32, [0.0; 3]),
      expressions: [List.filled_by(32, _ => [0.0, F32(reach * rng.float()), 0.0])],
    }

    weights: Combination = [F32(2.0 * rng.float())]
    expect worst_error(pack(face, [weights], tolerance), face, weights) <= tolerance
  }
}
