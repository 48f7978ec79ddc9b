// Why the distances that choose a cutoff are the true losses, though they leave out the expressions
// that don't move a strip.

part of cutoffs

spec fn skipped_in(strip: Int, footprints: [Footprint], plays: [Play], cutoff: F32) -> [Play] {
  plays.filter(play => play.weight.abs() < cutoff and touches(footprints, play.expression, strip))
}

spec fn touches(footprints: [Footprint], expression: Int, strip: Int) -> Bool {
  strips = footprints.get(expression) else return false
  (strips.get(strip) else 0) != 0
}

spec fn moved(face: Face, plays: [Play], vertex: Int) -> F64 {
  x = travel.played_travel(face, plays, vertex, 0)
  y = travel.played_travel(face, plays, vertex, 1)
  z = travel.played_travel(face, plays, vertex, 2)
  (x * x + y * y + z * z).sqrt()
}

spec fn is_affordable(strip: Int, face: Face, plays: [Play], limits: [F64]) -> Bool {
  every offset, limit in limits { moved(face, plays, strip * strip_size + offset) <= limit }
}

proof fn nothing_is_skipped(face: Face, weights: [F32], vertex: Int, count: Int) {
  claim every axis in 0..3 {
    identical(truth.skipped_travel(face, weights, 0.0, vertex, axis, count), 0.0)
  }

  if count > 0 { nothing_is_skipped(face, weights, vertex, count - 1) }
}

spec fn faint_among(weights: [F32], count: Int, wanted: F32) -> [Play] {
  require 0 <= count <= weights.size <= u32.max_value()

  input.plays_among(weights, count).filter(play => play.weight.abs() < wanted)
}

proof fn is_the_loss(
  face: Face,
  footprints: [Footprint],
  weights: [F32],
  wanted: F32,
  cutoff: F32,
  vertex: Int,
) {
  require face.has_footprints(footprints), face.accepts(weights), weights.size <= u32.max_value()
  require 0 <= vertex < face.neutral.size, cutoff <= wanted
  claim identical(
    moved(
      face,
      skipped_in(
        vertex / strip_size,
        footprints,
        faint_among(weights, weights.size, wanted),
        cutoff,
      ),
      vertex,
    ),
    truth.loss(face, weights, cutoff, vertex),
  )

  is_the_travel(face, footprints, weights, wanted, cutoff, vertex, 0, weights.size)
  is_the_travel(face, footprints, weights, wanted, cutoff, vertex, 1, weights.size)
  is_the_travel(face, footprints, weights, wanted, cutoff, vertex, 2, weights.size)
}

proof fn is_the_travel(
  face: Face,
  footprints: [Footprint],
  weights: [F32],
  wanted: F32,
  cutoff: F32,
  vertex: Int,
  axis: Int,
  count: Int,
) {
  require face.has_footprints(footprints),
    face.accepts(weights),
    0 <= count <= weights.size <= u32.max_value()
  require 0 <= vertex < face.neutral.size, cutoff <= wanted, 0 <= axis < 3
  claim identical(
    travel.played_travel(
      face,
      skipped_in(vertex / strip_size, footprints, faint_among(weights, count, wanted), cutoff),
      vertex,
      axis,
    ),
    truth.skipped_travel(face, weights, cutoff, vertex, axis, count),
  )

  if count > 0 {
    is_the_travel(face, footprints, weights, wanted, cutoff, vertex, axis, count - 1)
    earlier =
      skipped_in(vertex / strip_size, footprints, faint_among(weights, count - 1, wanted), cutoff)
    all = skipped_in(vertex / strip_size, footprints, faint_among(weights, count, wanted), cutoff)
    play = Play { expression: u32(count - 1), weight: weights[count - 1] }
    is_listed = play.weight != 0.0
      and play.weight.abs() < cutoff
      and touches(footprints, count - 1, vertex / strip_size)
    prove identical(all, if is_listed { earlier + [play] } else { earlier })

    // An expression that's left out doesn't move this vertex.
    if not touches(footprints, count - 1, vertex / strip_size) {
      still_adds_nothing(
        travel.played_travel(face, earlier, vertex, axis),
        play.weight,
        truth.part_of(face, count - 1, vertex, axis),
      )
    }
  }
}

proof fn still_adds_nothing(sum: F64, weight: F32, part: F64) {
  require not identical(sum, -0.0), weight.is_finite(), part == 0.0
  claim identical(sum + F64(weight) * part, sum)
}
