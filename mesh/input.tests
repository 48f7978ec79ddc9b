const up: Vector = [0.0, 1.0, 0.0]
const sound = Face { neutral: [vector.zero, up], expressions: [[up, up]] }

test "a sound face is accepted, and so is an empty one" {
  _ = validate(Face { ..sound, pinned: [1, 0, 1] }, [[-2.0], [0.0]], 0.0)
  _ = validate(Face { neutral: [], expressions: [] }, [], 0.1)
}

test "a tolerance has to be a distance" {
  expect validate(sound, [], each(-0.1, F64.infinity(), F64.nan())) fails :bad_tolerance
}

test "a number that isn't finite is refused wherever it is" {
  bad = each(F32.nan(), F32.infinity(), -F32.infinity())
  var point = up
  point[each(0..3)] = bad
  expect validate(Face { ..sound, neutral: [up, point] }, [], 0.1) fails :bad_position(1)
  expect validate(Face { ..sound, expressions: [[up, point]] }, [], 0.1) fails :bad_expression(0)
  expect validate(sound, [[1.0], [bad]], 0.1) fails :bad_combination(1)
}

test "a list of the wrong size is refused" {
  movements = List.filled(each(1, 3), up)
  expect validate(Face { ..sound, expressions: [movements] }, [], 0.1) fails :bad_expression(0)
  expect validate(sound, [List.filled(each(0, 2), F32(1))], 0.1) fails :bad_combination(0)
}

test "a pin has to name a vertex" {
  expect validate(Face { ..sound, pinned: [0, 2] }, [], 0.1) fails :bad_pin(2)
  expect validate(Face { ..sound, pinned: [-1] }, [], 0.1) fails :bad_pin(-1)
}

test "twins have to pair the vertices up" {
  _ = validate(Face { ..sound, twins: each([0, 1], [1, 0]) }, [], 0.1)
  wrong: List<List<Int>> = [[0], [0, 1, 2], [1, 1], [0, 2], [-1, 1]]
  expect validate(Face { ..sound, twins: each(wrong) }, [], 0.1) fails :bad_twins
}

test "the first bad expression is named, wherever its bad number is among the zeros" {
  still = List.filled(50, vector.zero)
  var broken = copy still
  broken[each(0, 15, 16, 47, 49)][each(0..3)] = each(F32.nan(), -F32.infinity())
  face = Face { neutral: still, expressions: [still, broken, []] }
  expect validate(face, [], 0.1) fails :bad_expression(1)
}
