// Decides what a block holds: the tiles, the patches that are worth keeping, and their precision.

import parallel
import ../format/block
import ../format/links { Link }
import ../format/patch { Movements, Patch, tile_size }
import ../format/writer { Reference, Section, Tile }
import ../mesh/footprint { Footprint }
import ../mesh/input { Combination, Face }
import ../mesh/vector { Axis, Vector }
import ./budget { Budget, Demand }
import ./cutoffs
import ./fitting { Target, Tightness }
import ./gaps
import ./mirroring
import ./tiling

// A blend multiplies a patch's step by its weight, which gives up to twice the planned error. That
// and the rounded movements have to stay well short of overflowing an F32.
const max_planned_error = 1e30

// Narrow grades drop and share what each vertex's own tolerance allows, as an artist expects to see
// in `storage`. So a tiling with wider ones has to save more than this many bytes.
const trifling_size = 4096

// The input has to have passed `validate`, which gives the footprints. Each vertex has an original.
// Returns none if the block would be too large.
pub fn block_of(
  face: Face,
  footprints: [Footprint],
  combinations: [Combination],
  originals: [Int],
  choice: cutoffs.Choice,
) -> List<u8>? {
  require face.expressions.size <= block.max_expressions

  // An original stands for all its copies, so it has to meet the smallest of their tolerances.
  var links = List<Link>(), tolerances = copy choice.tolerances_left
  for vertex, original in originals {
    if original == vertex { continue }
    links.push(Link { vertex: try u32.of(vertex), original: u32(original) })
    tolerances[original] = min(tolerances[original], tolerances[vertex])
  }

  budget = Budget(face.expressions.size, combinations)
  blocks = tiling.tilings_of(face, originals, tolerances).filter_map(groups => {
    sections = parallel.map(groups, group => match group {
      :pair(left, right) => pair_section(left, right, face, footprints, tolerances, budget)
      :single(vertices) => single_section(vertices, face, footprints, tolerances, budget)
    })

    writer.write(
      face.neutral, face.expressions.size, face.mirror_axis, sections, links, choice.cutoff,
    )
  })

  smallest = try blocks.map(bytes => bytes.size).min()
  blocks.first_where(bytes => bytes.size - smallest <= trifling_size)
}

fn pair_section(
  left: [Int],
  right: [Int],
  face: Face,
  footprints: [Footprint],
  tolerances: [F64],
  budget: Budget,
) -> Section {
  // The looser tile picks the partners. A faint movement that only the tighter one keeps has no
  // true partner, and would take another's.
  left_tolerance = tile_tolerance(left, tolerances)
  right_tolerance = tile_tolerance(right, tolerances)
  (first, second) = if left_tolerance < right_tolerance { (right, left) } else { (left, right) }
  tiles: Tightness = if left_tolerance == right_tolerance { :equal } else { :unequal }

  var section = Section()
  var first_references = List<Reference>(), second_references = List<Reference>()
  var waiting = targets_of(second, face, footprints, tolerances, budget)
  for target in targets_of(first, face, footprints, tolerances, budget) {
    (own, mirrored) = add_patch(edit section, target, edit waiting, face.mirror_axis, tiles)
    first_references.push(own)
    if mirrored is some(reference) { second_references.push(reference) }
  }

  for target in waiting {
    second_references.push(store(edit section, fitting.fit(target), target))
  }

  section.add_tile(Tile { vertices: first, references: first_references })
  section.add_tile(Tile { vertices: second, references: second_references })
  section
}

fn single_section(
  vertices: [Int],
  face: Face,
  footprints: [Footprint],
  tolerances: [F64],
  budget: Budget,
) -> Section {
  var section = Section(), references = List<Reference>()
  var waiting = targets_of(vertices, face, footprints, tolerances, budget)
  while waiting.pop() is some(target) {
    (own, mirrored) = add_patch(edit section, target, edit waiting, face.mirror_axis, :equal)
    references.push(own)
    if mirrored is some(reference) { references.push(reference) }
  }

  section.add_tile(Tile { vertices, references })
  section
}

// Stores a patch for a target, and returns the reference to it. If its mirror image can serve one
// of the targets that are waiting in the twin tile, that one is removed and gets a reference too.
fn add_patch(
  edit section: Section,
  target: Target,
  edit waiting: List<Target>,
  mirror_axis: Axis,
  tiles: Tightness,
) -> (Reference, Reference?) {
  choice = mirroring.choose_patch(target, waiting, mirror_axis, tiles)
  own = store(edit section, choice.patch, target)
  partner = choice.partner else return (own, none)
  expression = u16(waiting.swap_remove(partner).expression)
  (own, Reference { patch: own.patch, expression, is_mirrored: true })
}

fn store(edit section: Section, fitted: Patch, target: Target) -> Reference {
  expression = u16(target.expression)
  Reference { patch: section.add_patch(fitted, expression), expression }
}

// Returns a target for each expression whose effect on a tile is too large to drop.
fn targets_of(
  vertices: [Int],
  face: Face,
  footprints: [Footprint],
  tolerances: [F64],
  budget: Budget,
) -> List<Target> {
  nearby = footprint.expressions_near(vertices, footprints)
  var demands = List<Demand>()
  demands.reserve_exact(nearby.size)
  for index, expression in nearby {
    if nearby.get(index + 2) is some(later) {
      for vertex in vertices { face.expressions[later].prefetch(vertex) }
    }

    movements = gather(face.expressions[expression], vertices)
    reach = gaps.reach(movements)
    if reach > 0.0 { demands.push(Demand { expression, movements, reach }) }
  }

  tolerance = tile_tolerance(vertices, tolerances)
  allowances = budget.allowances(demands, tolerance, gaps.reach(gather(face.neutral, vertices)))
  var targets = List<Target>()
  for index, allowance in allowances {
    Demand { expression, movements, reach } = demands[index]
    if reach <= allowance { continue }
    targets.push(Target { expression, movements, allowance })
  }

  targets
}

// A patch has one step for all its slots, so a tile goes by its strictest vertex.
fn tile_tolerance(vertices: [Int], tolerances: [F64]) -> F64 {
  var tolerance = max_planned_error
  for vertex in vertices { tolerance = min(tolerance, tolerances[vertex]) }
  tolerance
}

// Spare slots repeat the first vertex, so that they don't widen a patch's range.
fn gather(vectors: [Vector], vertices: [Int]) -> Movements {
  var gathered = [[F32(0); tile_size]; 3]
  for slot in 0..tile_size {
    parts = vectors[vertices[if slot < vertices.size { slot } else { 0 }]]
    for axis in 0..3 { gathered[axis][slot] = parts[axis] }
  }

  gathered
}
