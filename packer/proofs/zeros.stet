// Why the audit's sums are the true ones, though it leaves out zero weights and zero movements.

part of audit

// What `add_up` gives for one of a strip's vertices. It's never -0, so adding a 0 doesn't change
// it.
spec fn total(terms: [Term], offset: Int, axis: Int) -> F64 {
  claim not identical(result, -0.0)

  term = terms.last() else return 0.0
  earlier = total(terms[..terms.size - 1], offset, axis)
  if not (0 <= offset - term.start < term.movements.size and 0 <= axis < 3) { return earlier }
  earlier + term.weight * F64(term.movements[offset - term.start][axis])
}

spec fn all_fit(terms: [Term], size: Int) -> Bool {
  every term in terms { 0 <= term.start <= size - term.movements.size }
}

pub spec fn played_travel(face: Face, plays: [Play], vertex: Int, axis: Int) -> F64 {
  claim not identical(result, -0.0)

  play = plays.last() else return 0.0
  played_travel(face, plays[..plays.size - 1], vertex, axis)
    + F64(play.weight) * truth.part_of(face, play.expression, vertex, axis)
}

proof fn only_plays_count(
  face: Face,
  footprints: [Footprint],
  weights: [F32],
  vertex: Int,
  axis: Int,
  count: Int,
) {
  require face.has_footprints(footprints), 0 <= count <= weights.size <= block.max_expressions
  claim identical(
    played_travel(face, input.plays_among(weights, count), vertex, axis),
    truth.travel(face, weights, vertex, axis, count),
  )

  if count > 0 {
    only_plays_count(face, footprints, weights, vertex, axis, count - 1)
    earlier = input.plays_among(weights, count - 1)
    part = truth.part_of(face, count - 1, vertex, axis)
    if weights[count - 1] == 0.0 {
      zero_weight_adds_nothing(played_travel(face, earlier, vertex, axis), weights[count - 1], part)
    }
  }
}

proof fn zero_weight_adds_nothing(sum: F64, weight: F32, part: F64) {
  require not identical(sum, -0.0), weight == 0.0, part.is_finite()
  claim identical(sum + F64(weight) * part, sum)
}

spec fn Pose.is_of(self, face: Face) -> Bool {
  face.accepts(@weights)
    and @weights.size <= block.max_expressions
    and identical(@plays, input.plays_among(@weights, @weights.size))
    and @positions.size == face.neutral.size
}

spec fn Pose.shows(self, packed: Block, face: Face, weights: [F32]) -> Bool {
  @is_of(face)
    and identical(@weights, weights)
    and @positions.size == packed.vertex_count()
    and every vertex, position in @positions {
      identical(position, packed.position(weights, vertex))
    }
}
