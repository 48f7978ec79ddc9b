// Why the audit's sums are the original ones, though it skips zero weights and zero movements.

part of audit

// What `add_up` gives for one of a strip's vertices. It's never -0, so adding a 0 doesn't change
// it.
spec fn total(terms: [Term], offset: Int, axis: Int) -> F64 {
  claim not identical(result, -0.0)

  term = terms.last() else return 0.0
  earlier = total(terms[..terms.size - 1], offset, axis)
  if not (0 <= offset - term.start < term.movements.size and 0 <= axis < 3) { return earlier }
  earlier + term.weight * F64(term.movements[offset - term.start][axis])
}

spec fn all_fit(terms: [Term], size: Int) -> Bool {
  every term in terms { 0 <= term.start <= size - term.movements.size }
}

pub spec fn played_travel(original: Face, plays: [Play], vertex: Int, axis: Int) -> F64 {
  claim not identical(result, -0.0)

  play = plays.last() else return 0.0
  played_travel(original, plays[..plays.size - 1], vertex, axis)
    + F64(play.weight) * truth.part_of(original, play.expression, vertex, axis)
}

proof fn only_plays_count(
  original: Face,
  footprints: [Footprint],
  weights: [F32],
  vertex: Int,
  axis: Int,
  count: Int,
) {
  require original.has_footprints(footprints), 0 <= count <= weights.size <= block.max_expressions
  claim identical(
    played_travel(original, face.plays_among(weights, count), vertex, axis),
    truth.travel(original, weights, vertex, axis, count),
  )

  if count > 0 {
    only_plays_count(original, footprints, weights, vertex, axis, count - 1)
    earlier = face.plays_among(weights, count - 1)
    part = truth.part_of(original, count - 1, vertex, axis)
    if weights[count - 1] == 0.0 {
      zero_weight_adds_nothing(
        played_travel(original, earlier, vertex, axis),
        weights[count - 1],
        part,
      )
    }
  }
}

proof fn zero_weight_adds_nothing(sum: F64, weight: F32, part: F64) {
  require not identical(sum, -0.0), weight == 0.0, part.is_finite()
  claim identical(sum + F64(weight) * part, sum)
}

spec fn Pose.is_of(self, original: Face) -> Bool {
  original.accepts(@weights)
    and @weights.size <= block.max_expressions
    and identical(@plays, face.plays_among(@weights, @weights.size))
    and @positions.size == original.neutral.size
}

spec fn Pose.shows(self, packed: Block, original: Face, weights: [F32]) -> Bool {
  @is_of(original)
    and identical(@weights, weights)
    and @positions.size == packed.vertex_count()
    and every vertex, position in @positions {
      identical(position, packed.position(weights, vertex))
    }
}
