import random { Rng }
import ../demo/athlete

test "twins are found across any axis, wherever the face is, even if it's a little lopsided" {
  mirror_axis = each(Axis.all)
  center = each(F32(0), F32(-40))
  places: [(F32, F32); 5] = [(2.0, 1.0), (0.0, 3.0), (-1.1, 6.0), (-2.0, 1.0), (1.0, 6.1)]
  positions = places.map(((across, along)) => {
    var position: Vector = [along; 3]
    position[Int(mirror_axis)] = center + across
    position
  })

  expect find_twins(positions, mirror_axis) == [3, 1, 4, 0, 2]
}

test "an earring has no twin, and doesn't disturb the rest" {
  positions: [Vector; 5] = [
    [-1.0, 0.0, 0.0],
    [1.0, 0.0, 0.0],
    [0.0, 1.0, 0.0],
    [0.0, 2.0, 0.0],
    [30.0, 0.0, 0.0],
  ]
  expect find_twins(positions, :x) == [1, 0, 2, 3, 4]
}

// A vertex, and where its twin has to be, unless it's an ornament.
type Planted { position: Vector, image: Vector? }

// Adds between `low` and `high` to each part.
fn scattered(point: Point, low: F64, high: F64, edit rng: Rng) -> Vector {
  var position = vector.zero
  for axis, part in point {
    position[axis] = F32(part + low + (high - low) * rng.float())
  }

  position
}

// Returns a symmetric face around the center, whose rows are flat or curved, and which may have
// no vertex on the center line. Each vertex is then moved by up to `roughness`.
fn any_symmetric_face(center: F64, roughness: F64, edit rng: Rng) -> List<Planted> {
  (columns, rows) = (6 + rng.below(10), 6 + rng.below(10))
  (inset, curve) = (0.5 * F64(rng.below(2)), 0.1 * F64(rng.below(2)))
  var planted = List<Planted>()
  for row in 0..rows {
    for column in 0..columns {
      across = inset + F64(column)
      sides = [center - across, center + across].map(x => {
        scattered([x, F64(row), curve * across * across], -roughness, roughness, edit rng)
      })

      if across == 0.0 {
        planted.push(Planted { position: sides[0], image: sides[0] })
      } else {
        planted.push(Planted { position: sides[0], image: sides[1] })
        planted.push(Planted { position: sides[1], image: sides[0] })
      }
    }
  }

  planted
}

// Returns `count` vertices in a cloud of any size, which is behind the face and on either side.
fn any_ornament(count: Size, center: F64, edit rng: Rng) -> List<Planted> {
  (across, size) = (center + 30.0 * rng.normal(), 10.0 * rng.float())
  List.filled_by(count, _ => Planted {
    position: scattered([across, 0.0, -12.0], 0.0, size, edit rng),
    image: none,
  })
}

// Looks for twins in any order of vertices and across any axis, and expects the planted ones.
fn expect_twins(take planted: List<Planted>, edit rng: Rng) {
  rng.shuffle(edit planted)
  mirror_axis = Axis.all[rng.below(3)]
  positions = planted.map(vertex => {
    var position = vertex.position
    position.swap(0, Int(mirror_axis))
    position
  })

  for vertex, twin in find_twins(positions, mirror_axis) {
    if planted[vertex].image is some(image) { expect planted[twin].position == image }
  }
}

test "a symmetric face keeps its twins, whatever ornament it wears" (seed: Int) {
  var rng = random.new(seed)
  center = try rng.choice([0.0, 100.0 * rng.normal()])
  face = any_symmetric_face(center, 0.0, edit rng)
  expect_twins(face + any_ornament(rng.below(face.size / 2), center, edit rng), edit rng)
}

test "a face that's only roughly symmetric has its twins" (seed: Int) {
  var rng = random.new(seed)
  expect_twins(any_symmetric_face(100.0 * rng.normal(), 0.1 * rng.float(), edit rng), edit rng)
}

// Splits each vertex up to six ways, either evenly or with a limit for each side.
fn any_splitting(whole: [Planted], edit rng: Rng) -> List<Planted> {
  (most_left, most_right, is_even) = (1 + rng.below(6), 1 + rng.below(6), rng.chance(0.5))
  whole.flat_map(vertex => {
    is_left = vertex.image is some(image) and vertex.position[0] < image[0]
    most = if is_left { most_left } else { most_right }
    List.filled(if is_even { most_left } else { 1 + rng.below(most) }, vertex)
  })
}

// Expects each of the face's vertices to have a twin, as far as the other side has as many.
fn expect_split_twins(take planted: List<Planted>, edit rng: Rng) {
  rng.shuffle(edit planted)
  positions = planted.map(vertex => vertex.position)
  twins = find_twins(positions, :x)
  for vertex, twin in twins {
    expect twins[twin] == vertex
    image = planted[vertex].image else continue
    if twin != vertex {
      expect positions[twin] == image and image != positions[vertex]
    } else if image != positions[vertex] {
      for other, position in positions {
        if position == image { expect twins[other] != other }
      }
    }
  }
}

test "split vertices all have twins, as far as the other side has as many" (seed: Int) {
  var rng = random.new(seed)
  face = any_symmetric_face(try rng.choice([0.0, 100.0 * rng.normal()]), 0.0, edit rng)
  expect_split_twins(any_splitting(face, edit rng), edit rng)
}

test "a rough face's split vertices have twins, however unevenly it's split" (seed: Int) {
  var rng = random.new(seed)
  face = any_symmetric_face(100.0 * rng.normal(), 0.1 * rng.float(), edit rng)
  expect_split_twins(any_splitting(face, edit rng), edit rng)
}

test "an ornament may have a third of the vertices, however it and the face are split" (seed: Int) {
  var rng = random.new(seed)
  center = try rng.choice([0.0, 100.0 * rng.normal()])
  face = any_splitting(any_symmetric_face(center, 0.0, edit rng), edit rng)
  count = try rng.choice([face.size / 2, rng.below(face.size / 2)])
  var ornament = any_splitting(any_ornament(count, center, edit rng), edit rng)
  ornament.truncate(count)
  expect_split_twins(face + ornament, edit rng)
}

test "vertices at one position are paired in order, and -0 is the same place as 0" {
  positions: [Vector; 5] = [
    [-1.0, 0.0, 0.0],
    [-1.0, -0.0, 0.0],
    [1.0, 0.0, 0.0],
    [1.0, 0.0, 0.0],
    [1.0, 0.0, 0.0],
  ]
  expect find_twins(positions, :x) == [2, 3, 0, 1, 4]
}

test "a vertex is its twin's twin, even among ties" (points: List<[i8; 3]>, mirror_axis: Axis) {
  positions: List<Vector> =
    points.map(point => [F32(point[0] % 3), F32(point[1] % 3), F32(point[2])])
  twins = find_twins(positions, mirror_axis)
  expect twins.size == points.size
  for vertex, twin in twins { expect twins[twin] == vertex }
}

// This fails by running out of time.
test "a dense scan that's mirrored across the wrong axis doesn't take long" {
  twins = find_twins(athlete.blank_face(350).neutral, :z)
  expect twins.size == 122_500
}

type Awkward = half | turned | slanted_sheet | two_sheets | far_clump

fn Awkward.reshape(self, position: Vector, vertex: Int) -> Vector {
  [x, y, z] = position
  match self {
    :half => [x.abs() + 0.01 * x, y, z]
    :turned => [0.8 * x + 0.6 * z, y, 0.8 * z - 0.6 * x]
    :slanted_sheet => [x, y, -(0.48 * x + 0.64 * y) / 0.6]
    :two_sheets => [F32(50 * (vertex % 3 / 2)) + z / 1e3, x, y]
    :far_clump => if vertex % 2 == 0 { position } else { [500.0 + x / 1e3, y / 1e3, z / 1e3] }
  }
}

// This fails by running out of time. Few of these meshes' mirror images are near a vertex.
test "no shape of mesh makes the search compare most pairs of vertices" {
  shape = each(Awkward.all)
  neutral = athlete.blank_face(300).neutral
  twins = find_twins(List.filled_by(neutral.size, at => shape.reshape(neutral[at], at)), :x)
  for vertex, twin in twins { expect twins[twin] == vertex }
}
