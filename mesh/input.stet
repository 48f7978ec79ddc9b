// What the packer is given, and the reasons for which it may refuse.

import parallel
import ../format/block
import ./footprint { Footprint }
import ./vector { Axis, Vector }

pub data Face {
  // Each vertex's position at rest.
  neutral: List<Vector>,
  // For each expression, how far it moves each vertex at weight 1.
  expressions: List<List<Vector>>,
  // The vertices that must never move, in any order.
  pinned: List<Int> = [],
  // The axis that runs from ear to ear.
  mirror_axis: Axis = :x,
  // Each vertex's counterpart on the other side, or itself if it has none. By default they're found
  // from `neutral`. For a lopsided face, call `find_twins` on the symmetric mesh that it was
  // sculpted from.
  twins: List<Int>? = none,
  // The parts of the face that have tolerances of their own. They may overlap.
  regions: List<Region> = [],
}

// Some vertices, in any order, and a tolerance that may be tighter or looser than the face's.
pub data Region { vertices: List<Int>, tolerance: F64 }

// Returns each vertex's own tolerance, which is the smallest among the regions that list it, or the
// face's if none does.
pub fn own_tolerances(face: Face, tolerance: F64) -> List<F64> {
  proved require face.has_sound_regions()

  claim result.size == face.neutral.size
  claim every region in face.regions {
    every vertex in region.vertices { result[vertex] <= region.tolerance }
  }

  claim every vertex, own in result {
    if face.is_in_no_region(vertex) {
      identical(own, tolerance)
    } else {
      any region in face.regions { region.vertices.has(vertex) and own == region.tolerance }
    }
  }

  var smallest: List<F64?> = List.filled(face.neutral.size, none)
  for done, region in face.regions {
    invariant every vertex, own in smallest { is_smallest(own, face.regions[..done], vertex) }

    spec before = smallest
    for listed, vertex in region.vertices {
      invariant every each, own in smallest {
        if region.vertices[..listed].has(each) {
          own == min(before[each] else region.tolerance, region.tolerance)
        } else {
          identical(own, before[each])
        }
      }

      smallest[vertex] = min(smallest[vertex] else region.tolerance, region.tolerance)
    }
  }

  smallest.map(own => own else tolerance)
}

// Whether a tolerance is the smallest among the regions that list a vertex, or is none if none
// does.
spec fn is_smallest(tolerance: F64?, regions: [Region], vertex: Int) -> Bool {
  least = tolerance else return every region in regions { not region.vertices.has(vertex) }
  (every region in regions {
    if region.vertices.has(vertex) { least <= region.tolerance }
  }) and any region in regions { region.vertices.has(vertex) and least == region.tolerance }
}

pub spec fn Face.is_in_no_region(self, vertex: Int) -> Bool {
  every region in @regions { not region.vertices.has(vertex) }
}

// Returns the vertices that no region lists.
pub fn outside_regions(face: Face) -> List<Int> {
  claim every vertex in result {
    0 <= vertex < face.neutral.size and face.is_in_no_region(vertex)
  }

  claim every vertex in 0..face.neutral.size {
    if face.is_in_no_region(vertex) { result.has(vertex) }
  }

  var is_listed = List.filled(face.neutral.size, false)
  for done, region in face.regions {
    invariant every vertex, listed in is_listed {
      listed == any earlier in face.regions[..done] { earlier.vertices.has(vertex) }
    }

    spec before = is_listed
    for count, vertex in region.vertices {
      invariant every each, listed in is_listed {
        listed == (before[each] or region.vertices[..count].has(each))
      }

      is_listed[vertex] = true
    }
  }

  List.filled_by(face.neutral.size, vertex => vertex).filter(vertex => not is_listed[vertex])
}

// Takes the pinned vertices out of every expression, for a face whose pins should overrule them.
pub fn Face.clear_pinned_movements(edit self) fails PackError {
  _ = validate_face(self)
  for edit movements in @expressions {
    for vertex in @pinned { movements[vertex] = vector.zero }
  }
}

// One weight for each expression.
pub type Combination = List<F32>

// An expression whose weight in a combination isn't zero.
pub data Play { expression: u32, weight: F32 }

pub fn plays_of(weights: [F32]) -> List<Play> {
  claim if weights.size <= u32.max_value() { identical(result, plays_among(weights, weights.size)) }

  var plays = List<Play>()
  for expression, weight in weights {
    if weight != 0.0 { plays.push(Play { expression: u32(expression), weight }) }
  }

  plays
}

pub spec fn plays_among(weights: [F32], count: Int) -> [Play] {
  require 0 <= count <= weights.size <= u32.max_value()

  claim every play in result {
    play.expression < count and identical(play.weight, weights[play.expression])
  }

  if count == 0 { return [] }
  earlier = plays_among(weights, count - 1)
  if weights[count - 1] == 0.0 { return earlier }
  earlier + [Play { expression: u32(count - 1), weight: weights[count - 1] }]
}

// A vertex that a combination would put too far from its true position.
pub data Miss { combination: Int, vertex: Int, distance: F64 }

pub type PackError =
  | bad_tolerance
  | bad_position(Int)
  | bad_expression(Int)
  | bad_combination(Int)
  | bad_pin(Int)
  | bad_twins
  | bad_region(Int)
  | too_many_expressions
  | too_large
  | pinned_vertex_moves(Miss)
  | tolerance_missed(Miss)
  | wrong_block
  | bad_cutoff

pub PackError is Shown {
  fn text(self) -> Text {
    match self {
      :bad_tolerance => "the tolerance has to be finite, and can't be negative"
      :bad_position(vertex) => "vertex {vertex} of the neutral face isn't finite"
      :bad_expression(index) => "expression {index} needs one finite movement for each vertex"
      :bad_combination(index) => "combination {index} needs one finite weight for each expression"
      :bad_pin(vertex) => "vertex {vertex} is pinned, but the face has no such vertex"
      :bad_twins => "each vertex needs one twin, and has to be that twin's twin"
      :bad_region(index) =>
        "region {index} needs a finite tolerance that isn't negative, and vertices of the face"
      :too_many_expressions => "a block can hold at most 65,536 expressions"
      :too_large => "a block has to be smaller than 4 GiB"
      :pinned_vertex_moves(Miss { combination, vertex, distance }) =>
        "vertex {vertex} is pinned, but combination {combination} moves it by {distance}"
      :tolerance_missed(Miss { combination, vertex, distance }) => "combination {combination}, blended in 32-bit floats, puts vertex {vertex} off by {distance}"
      :wrong_block => "the block's numbers of vertices and expressions have to be the face's"
      :bad_cutoff => "the cutoff has to be a number from 0 to 1"
    }
  }
}

// Checks all of `pack`'s input. If several things are wrong, the first one here is named. Returns
// each expression's footprint, which is found on the way.
pub fn validate(
  face: Face,
  combinations: [Combination],
  tolerance: F64,
  cutoff: F32 = 0.0,
) -> List<Footprint> fails PackError {
  claim if succeeds {
    0.0 <= cutoff <= 1.0
      and is_tolerance(tolerance)
      and face.has_footprints(result)
      and face.has_sound_regions()
      and face.expressions.size <= block.max_expressions
      and every weights in combinations { face.accepts(weights) }
  }

  if not (0.0 <= cutoff <= 1.0) { fail :bad_cutoff }
  if not is_tolerance(tolerance) { fail :bad_tolerance }
  footprints = validate_face(face)
  validate_combinations(face, combinations)
  if face.expressions.size > block.max_expressions { fail :too_many_expressions }
  footprints
}

// Returns each expression's footprint.
pub fn validate_face(face: Face) -> List<Footprint> fails PackError {
  claim if succeeds { face.has_footprints(result) and face.has_sound_regions() }

  validate_positions(face.neutral)
  footprints = parallel.filled_by(face.expressions.size, index => validate_expression(face, index))

  for vertex in face.pinned {
    if not (0 <= vertex < face.neutral.size) { fail :bad_pin(vertex) }
  }

  if face.twins is some(twins) {
    if twins.size != face.neutral.size { fail :bad_twins }
    for vertex, twin in twins {
      if twins.get(twin) != vertex { fail :bad_twins }
    }
  }

  for index, region in face.regions {
    is_on_face = region.vertices.all(vertex => 0 <= vertex < face.neutral.size)
    if not is_on_face or not is_tolerance(region.tolerance) { fail :bad_region(index) }
  }

  footprints
}

pub fn validate_combinations(face: Face, combinations: [Combination]) fails PackError {
  claim if succeeds {
    every weights in combinations { face.accepts(weights) }
  }

  for index, weights in combinations {
    if weights.size != face.expressions.size or not weights.all(weight => weight.is_finite()) {
      fail :bad_combination(index)
    }
  }
}

pub fn validate_positions(positions: [Vector]) fails PackError {
  for vertex, position in positions {
    if not vector.is_finite(position) { fail :bad_position(vertex) }
  }
}

fn validate_expression(face: Face, index: Int) -> Footprint fails PackError {
  require 0 <= index < face.expressions.size

  claim if succeeds {
    face.expressions[index].size == face.neutral.size
      and footprint.covers(result, face.expressions[index])
      and every movement in face.expressions[index] { vector.is_finite(movement) }
  }

  movements = face.expressions[index]
  if movements.size != face.neutral.size { fail :bad_expression(index) }
  strips = footprint.of(movements)
  for strip, groups in strips {
    if groups != 0 and not vector.are_finite(movements.chunk_up_to(strip, footprint.strip_size)) {
      fail :bad_expression(index)
    }
  }

  strips
}

fn is_tolerance(distance: F64) -> Bool { distance.is_finite() and distance >= 0.0 }

// Whether each expression has a finite movement for each vertex, and a footprint that covers them.
pub spec fn Face.has_footprints(self, footprints: [Footprint]) -> Bool {
  footprints.size == @expressions.size and every index, movements in @expressions {
    movements.size == @neutral.size
      and footprint.covers(footprints[index], movements)
      and every movement in movements { vector.is_finite(movement) }
  }
}

pub spec fn Face.has_sound_regions(self) -> Bool {
  every region in @regions {
    is_tolerance(region.tolerance)
      and every vertex in region.vertices { 0 <= vertex < @neutral.size }
  }
}

pub spec fn Face.accepts(self, weights: [F32]) -> Bool {
  weights.size == @expressions.size and every weight in weights { weight.is_finite() }
}
