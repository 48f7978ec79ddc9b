// Weights that are too faint to play, and how a block's cutoff is chosen.

import facepack { Block, Combination, Face, PackError, Region, measure, pack }
import random
import ../demo/athlete
import ./faces { append_copy, athlete_with_combinations, lifted, smile_combinations, smiles }
import ./generators { any_combination, any_face, any_regions, any_scale }
import ./model {
  bits_of, error_of, gives_neutral_back, meets_own_tolerances, mirrors_in, own_tolerance,
  without_faint, worst_error,
}

const cutoff: F32 = 1.0 / 1024.0

fn blended_bits(block: Block, weights: [F32]) -> List<u32> {
  block.blended(weights).flat_map(position => bits_of(position))
}

test "faint weights are skipped" {
  bytes = pack(smiles, smile_combinations, 0.5, cutoff)
  block = Block.open(bytes)
  expect block.cutoff() == cutoff
  faint = each(cutoff / 2.0, -cutoff / 2.0, 1e-40)
  expect blended_bits(block, [1.0, faint]) == blended_bits(block, [1.0, 0.0])
}

test "a weight at the cutoff plays, and so does one that isn't a number" {
  bytes = pack(smiles, smile_combinations, 0.5, cutoff)
  block = Block.open(bytes)
  expect 3.5 / 1024.0 <= block.blended([1.0, cutoff])[1][1] <= 4.5 / 1024.0
  expect -4.5 / 1024.0 <= block.blended([1.0, -cutoff])[1][1] <= -3.5 / 1024.0
  spoiled = block.blended([1.0, F32.nan()])
  expect spoiled[1][1].is_nan() and bits_of(spoiled[2]) == bits_of([0.0, -50.0, 0.0])
}

test "once everything has faded, the neutral face is back, with a copy's -0" {
  var face = smiles
  append_copy(edit face, 1)
  face.neutral[3] = [20.0, -0.0, 0.0]
  bytes = pack(face, smile_combinations, 0.5, cutoff)
  block = Block.open(bytes)
  expect block.blended([cutoff / 2.0, -cutoff / 2.0]).map(bits_of) == face.neutral.map(bits_of)
  expect blended_bits(block, [cutoff / 2.0, 1.0]) == blended_bits(block, [0.0, 1.0])
  positions = block.blended([cutoff / 2.0, 1.0])
  expect bits_of(positions[1]) == bits_of(positions[3])
}

test "a cutoff that's negative or not finite is refused" {
  bad = each(-cutoff, F32.nan(), F32.infinity(), -F32.infinity())
  expect pack(smiles, smile_combinations, 0.5, bad) fails :bad_cutoff
  expect "{PackError.bad_cutoff}".contains("cutoff")
}

test "a cutoff above 1 is refused, whatever the combinations" {
  expect pack(
    smiles,
    each([], smile_combinations),
    0.01,
    each(F32(1024), 1.0000001),
  ) fails :bad_cutoff
}

test "under a cutoff of exactly 1, expressions still play at weight 1" {
  bytes = pack(smiles, [], 0.01, 1.0)
  expect Block.open(bytes).cutoff() == 1.0
  expect meets_own_tolerances(bytes, smiles, [1.0, 1.0], 0.01)
}

test "with no cutoff, or one of 0, a face gets the same block, which skips nothing" {
  bytes = pack(smiles, smile_combinations, 0.5)
  expect bytes.size == 390 and bytes.load_le32(386) == 0x0613_bb0f
  expect pack(smiles, smile_combinations, 0.5, each(F32(0), -0.0)) == bytes
  block = Block.open(bytes)
  expect block.cutoff().bits() == 0
  expect 3.5 / 2048.0 <= block.blended([1.0, 1.0 / 2048.0])[1][1] <= 4.5 / 2048.0
}

test "the report counts the movement that's skipped" {
  bytes = pack(smiles, smile_combinations, 0.5, cutoff)
  worst = try measure(Block.open(bytes), smiles, [[0.0, 1.0 / 2048.0]]).rest
  expect worst.vertex == 1 and worst.distance == 5.0 / 2048.0
}

// Packs a face, checks its combinations, and returns the block's cutoff.
fn cutoff_used(face: Face, combinations: [Combination], tolerance: F64, wanted: F32) -> F32 {
  bytes = pack(face, combinations, tolerance, wanted)
  for weights in combinations { expect meets_own_tolerances(bytes, face, weights, tolerance) }
  Block.open(bytes).cutoff()
}

test "a supplied combination that can do without its faint weights leaves the cutoff alone" {
  faint = each(cutoff / 2.0, -0.000001, 1e-40)
  expect cutoff_used(smiles, [[1.0, faint]], 0.5, cutoff) == cutoff
  expect cutoff_used(smiles, [], 0.5, 1.0) == 1.0
}

test "a supplied combination that needs a faint weight lowers the cutoff, just far enough" {
  expect cutoff_used(smiles, smile_combinations + [[0.2, 1e-40], [0.05, 0.0]], 2.0, 0.5) == 0.2
  expect cutoff_used(smiles, [[1.0, -0.25]], 0.5, 1.0) == 0.25
  expect cutoff_used(smiles, [[1.0, 0.5]], 0.0, 0.75) == 0.5
}

test "faint weights that are harmless alone lower the cutoff if they add up" {
  expect cutoff_used(lifted([4.0, 4.0, 4.0]), [[0.05, 0.06, 0.07]], 2.0, 0.1) == 0.07
}

test "skipped movements that cancel are checked again once another combination parts them" {
  face = lifted([10.0, -12.5, 100.0])
  expect cutoff_used(face, [[0.1, 0.08, 0.0]], 0.5, 0.2) == 0.2
  expect cutoff_used(face, [[0.1, 0.08, 0.0], [0.0, 0.0, 0.09]], 0.5, 0.2) == 0.08
}

test "what's skipped is measured against each vertex's own tolerance, and never against a pin's" {
  faint: Combination = [1.0, cutoff / 2.0]
  face = Face { ..smiles, regions: [Region { vertices: [each(0, 1)], tolerance: 0.001 }] }
  is_tight = face.regions[0].vertices == [1]
  expect cutoff_used(face, [faint], 0.5, cutoff) == if is_tight { cutoff / 2.0 } else { cutoff }

  pinned = Face { ..lifted([1.0, -100.0]), pinned: [0] }
  expect cutoff_used(pinned, [[1.0, 0.01]], 0.5, 0.1) == 0.1
}

// The weight 1/32 moves vertex 1 by 5/32, which is exactly a quarter of 0.625.
test "the skipped weights may use a quarter of a vertex's own tolerance, and no more" {
  fading: List<Combination> = [[1.0, 1.0], [1.0, 1.0 / 32.0], [1.0, 1.0 / 64.0]]
  expect cutoff_used(smiles, fading, 0.5, 1.0 / 16.0) == 1.0 / 32.0
  expect cutoff_used(smiles, fading, 0.625, 1.0 / 16.0) == 1.0 / 16.0
  (tight, lowered) = each((1, F32(1.0 / 64.0)), (0, F32(1.0 / 32.0)))
  face = Face { ..smiles, regions: [Region { vertices: [tight], tolerance: 0.25 }] }
  expect cutoff_used(face, fading, 0.5, 1.0 / 16.0) == lowered
}

// With no cutoff, the first expression would be dropped as negligible.
test "the rest is stored more precisely to make up for what's skipped, up to a whole quarter" {
  faint = each(F32(0.1), 0.125)
  expect cutoff_used(lifted([1.8, 4.0]), [[1.0, faint]], 2.0, 0.25) == 0.25
}

// Floats near 100 are 7.6e-6 apart. The second weight takes only a fifth of the tolerance, but
// without it the sum rounds down and misses. The third moves nothing, and is still skipped.
test "the cutoff gives way if skipping leaves too little for rounding" {
  face = Face { ..lifted([3.5e-6, 4.0, 0.0]), neutral: [[0.0, 100.0, 0.0]] }
  expect cutoff_used(face, [[1.0, 2e-7, 1e-40]], 4e-6, 0.25) == 2e-7
  expect cutoff_used(face, [[1.0, 2e-7, 1e-40]], 5e-6, 0.25) == 0.25
}

// The faint movements cancel exactly, so skipping them takes nothing from the tolerance. But
// played, they round the first movement away, just as adding up the true movements does.
test "a face that only packs if its faint weights play isn't refused" {
  face = lifted([1e-20, 4.0, -4.0])
  expect cutoff_used(face, [[1.0, 0.25, 0.25]], 0.0, each(F32(0), 0.5)) == 0.0
}

test "a face that can't be packed is refused as it is with no cutoff" {
  face = lifted([0.1, 1000.0, 1.0])
  expect pack(face, [[1.0, 1.0, 1e-10]], 1e-9, cutoff) fails :tolerance_missed(_)
  expect pack(
    Face { ..face, pinned: [0] },
    [[0.0, cutoff, 0.0]],
    0.5,
    0.1,
  ) fails :pinned_vertex_moves(_)
}

// test/lingering.sh times these blends.
test "an athlete's lingering weights are skipped, in a block of about the same size" {
  set_time_limit(120s)
  var rng = random.new(1)
  (face, combinations) = athlete_with_combinations(edit rng, least: 0.1)
  bytes = pack(face, combinations, 0.1, cutoff: 1.0 / 65_536.0)
  block = Block.open(bytes)
  expect block.cutoff() == 1.0 / 65_536.0
  expect 100 * bytes.size <= 102 * pack(face, combinations, 0.1).size
  for weights in combinations {
    clean = blended_bits(block, weights)
    for faint in [F32(0.000001), 1e-40] {
      expect blended_bits(block, athlete.lingering(weights, faint)) == clean
    }
  }
}

fn mirror_count(bytes: [u8]) -> Int { mirrors_in(bytes).count(mirror => mirror is not none) }

test "a scan whose jaw fades out keeps its size and its mirror pairs" {
  set_time_limit(120s)
  var rng = random.new(1)
  var (face, combinations) = athlete_with_combinations(edit rng, least: 0.1)
  for vertex, edit movement in face.expressions[0] {
    movement = [0.0, if 1 <= vertex / 71 <= 29 { -10.0 } else { 0.0 }, 0.0]
  }

  athlete.add_noise(edit face, 0.005, edit rng)
  face.clear_pinned_movements()
  var frame = List.filled(150, F32(0))
  frame[0] = 1.0
  for _ in 0..100 {
    combinations.push(frame)
    frame[0] *= 0.9
  }

  whole = pack(face, combinations, 0.1)
  expect whole.size == 211_046 and mirror_count(whole) == 123
  needed = combinations[300 + 56][0]
  expect 0.002738 < needed < 0.002740
  for wanted in [F32(1.0 / 64.0), 1.0 / 128.0] {
    bytes = pack(face, combinations, 0.1, wanted)
    expect Block.open(bytes).cutoff() == needed
    expect 100 * bytes.size <= 106 * whole.size and mirror_count(bytes) == 123
  }

  expect Block.open(pack(face, combinations, 0.1, cutoff)).cutoff() == cutoff
}

// Whether skipping moves no unpinned vertex by more than a quarter of its own tolerance.
fn can_skip(face: Face, combinations: [Combination], tried: F32) -> Bool {
  for weights in combinations {
    skipped = weights.map(weight => if weight.abs() < tried { weight } else { 0.0 })
    for vertex, rest in face.neutral {
      if face.pinned.has(vertex) { continue }
      if error_of(face, skipped, vertex, rest) > own_tolerance(face, 0.1, vertex) / 4.0 {
        return false
      }
    }
  }

  true
}

test "any cutoff keeps the tolerances, and is the largest that skips at most a quarter" (
  seed: Int,
) {
  var rng = random.new(seed)
  var face = any_face(0.1, edit rng)
  if rng.chance(0.5) { face.regions = any_regions(face, 0.1, edit rng) }
  combinations = List.filled_by(1 + rng.below(4), _ => {
    any_combination(face, edit rng).map(weight => weight * F32(any_scale(-4.0, 0.0, edit rng)))
  })

  wanted = F32(any_scale(-4.0, 0.0, edit rng))
  bytes = pack(face, combinations, 0.1, wanted)
  chosen = Block.open(bytes).cutoff()
  expect 0.0 < chosen <= wanted and gives_neutral_back(bytes, face)
  for weights in combinations {
    expect meets_own_tolerances(bytes, face, weights, 0.1)
    fading = weights.map(weight => weight * F32(rng.float()))
    expect meets_own_tolerances(bytes, face, without_faint(fading, chosen), 0.1)
  }

  // Rounding takes well under a hundredth of these tolerances, so a quarter can always be spared.
  sizes = combinations.flat_map(weights => weights.map(weight => weight.abs())) + [wanted]
  affordable = sizes.filter(size => size <= wanted and can_skip(face, combinations, size))
  expect affordable.max_by(size => size) == chosen
}

test "any cutoff is either refused as wrong, or lets each expression play alone" (
  seed: Int,
  wanted: F32,
) {
  var rng = random.new(seed)
  face = any_face(0.1, edit rng)
  combinations = List.filled_by(rng.below(3), _ => any_combination(face, edit rng))
  bytes = pack(face, combinations, 0.1, wanted) catch :bad_cutoff {
    expect not (0.0 <= wanted <= 1.0)
    return
  }

  count = face.expressions.size
  for alone in 0..count {
    expect worst_error(bytes, face, List.filled_by(count, index => F32(Int(index == alone)))) <= 0.1
  }
}

test "a cutoff costs a scan less than giving up a third of its tolerance would" (seed: Int) {
  var rng = random.new(seed), face = athlete.any_face(12, 12, edit rng)
  face.expressions.push(List.filled(face.neutral.size, [0.0, -10.0, 0.0]))
  athlete.add_noise(edit face, any_scale(-3.0, -2.0, edit rng), edit rng)
  face.clear_pinned_movements()
  combinations = List.filled_by(4, _ => {
    athlete.any_combination(12, 6, edit rng, least: 0.1) + [F32(0.012 * rng.float())]
  })

  bytes = pack(face, combinations, 0.09, F32(any_scale(-3.0, 0.0, edit rng)))
  expect bytes.size <= pack(face, combinations, 0.06).size + 8
}
