// What regions save, on the demo's invented face.

import facepack { Combination, Face, Region, Vector, pack }
import random
import ../demo/athlete
import ./faces { athlete_with_combinations }

type Scan { face: Face, combinations: List<Combination> }

fn Scan.new(side: Size, expression_count: Size, combination_count: Size) -> Scan {
  var rng = random.new(1)
  var (face, combinations) =
    athlete_with_combinations(edit rng, side, expression_count, combination_count)
  athlete.add_noise(edit face, 0.005, edit rng)
  face.clear_pinned_movements()
  Scan { face, combinations }
}

fn Scan.vertices(self) -> List<Int> { List.filled_by(@face.neutral.size, vertex => vertex) }

fn Scan.size_at(self, tolerance: F64, take regions: List<Region> = []) -> Int {
  pack(Face { ..@face, regions }, @combinations, tolerance).size
}

// Cuts some vertices out, as a face of their own.
fn Scan.only(self, vertices: [Int]) -> Scan {
  face = Face {
    neutral: vertices.map(vertex => @face.neutral[vertex]),
    expressions: @face.expressions.map(movements => vertices.map(vertex => movements[vertex])),
    pinned: @face.pinned.filter_map(pin => vertices.find(pin)),
  }

  Scan { face, combinations: @combinations }
}

// The size of two faces, one of the tight vertices at 0.02 and one of the rest at 0.5.
fn Scan.size_when_cut(self, tight: [Int]) -> Int {
  rest = @vertices().filter(vertex => not tight.has(vertex))
  @only(tight).size_at(0.02) + @only(rest).size_at(0.5)
}

fn Scan.painted(self, tolerance_at: fn(Vector) -> F64) -> List<Region> {
  @vertices().map(vertex => {
    Region { vertices: [vertex], tolerance: tolerance_at(@face.neutral[vertex]) }
  })
}

test "a region of lips saves about as much as cutting them out" {
  set_time_limit(120s)
  scan = Scan(71, 150, 300)
  lips = scan.vertices().filter(vertex => {
    position = scan.face.neutral[vertex]
    -28.0 <= position[0] <= 28.0 and -58.0 <= position[1] <= -32.0
  })

  expect lips.size == 168
  expect 10 * scan.size_at(0.5, [Region { vertices: lips, tolerance: 0.02 }])
    <= 11 * scan.size_when_cut(lips)
}

test "a painted map takes at most a quarter of the room of the whole face at its tightest" {
  set_time_limit(120s)
  scan = Scan(71, 150, 300)
  map = scan.painted(position => 0.02 + F64(position[0]).hypot(F64(position[1]) + 45.0) / 300.0)
  expect 4 * scan.size_at(0.5, map) <= scan.size_at(0.02)
}

test "tight vertices don't make their neighbors pay, if they're scattered or on one side" {
  set_time_limit(120s)
  scan = Scan(41, 60, 60)
  is_scattered = each(true, false)
  tight = scan.vertices().filter(vertex => {
    if is_scattered { vertex % 37 == 0 } else { vertex % 41 < 10 }
  })

  expect 10 * scan.size_at(0.5, [Region { vertices: tight, tolerance: 0.02 }])
    <= 11 * scan.size_when_cut(tight)
}

test "a mottled map costs no more than the whole face at its tightest" {
  set_time_limit(120s)
  var rng = random.new(2)
  scan = Scan(41, 60, 60)
  expect scan.size_at(0.5, scan.painted(_ => 0.1 + 0.4 * rng.float())) <= scan.size_at(0.1)
}
