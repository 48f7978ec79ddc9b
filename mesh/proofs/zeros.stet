// Why the sums of movements are the true ones, though they leave out zero weights and zero
// movements.

part of travel

// What `add_up` gives for one of a strip's vertices. It's never -0, so adding a 0 doesn't change
// it.
pub spec fn total(terms: [Term], offset: Int, axis: Int) -> F64 {
  claim not identical(result, -0.0)

  term = terms.last() else return 0.0
  earlier = total(terms[..terms.size - 1], offset, axis)
  if not (0 <= offset - term.start < term.movements.size and 0 <= axis < 3) { return earlier }
  earlier + term.weight * F64(term.movements[offset - term.start][axis])
}

pub spec fn all_fit(terms: [Term], size: Int) -> Bool {
  every term in terms { 0 <= term.start <= size - term.movements.size }
}

pub spec fn played_travel(face: Face, plays: [Play], vertex: Int, axis: Int) -> F64 {
  claim not identical(result, -0.0)

  play = plays.last() else return 0.0
  played_travel(face, plays[..plays.size - 1], vertex, axis)
    + F64(play.weight) * truth.part_of(face, play.expression, vertex, axis)
}

pub proof fn only_plays_count(
  face: Face,
  footprints: [Footprint],
  weights: [F32],
  vertex: Int,
  axis: Int,
  count: Int,
) {
  require face.has_footprints(footprints), 0 <= count <= weights.size <= u32.max_value()
  claim identical(
    played_travel(face, input.plays_among(weights, count), vertex, axis),
    truth.travel(face, weights, vertex, axis, count),
  )

  if count > 0 {
    only_plays_count(face, footprints, weights, vertex, axis, count - 1)
    earlier = input.plays_among(weights, count - 1)
    part = truth.part_of(face, count - 1, vertex, axis)
    if weights[count - 1] == 0.0 {
      zero_weight_adds_nothing(played_travel(face, earlier, vertex, axis), weights[count - 1], part)
    }
  }
}

proof fn zero_weight_adds_nothing(sum: F64, weight: F32, part: F64) {
  require not identical(sum, -0.0), weight == 0.0, part.is_finite()
  claim identical(sum + F64(weight) * part, sum)
}
