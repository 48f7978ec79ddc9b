// Decides what a block holds: the tiles, the patches that are worth keeping, and their precision.

import ../format/block
import ../format/patch { Movements, tile_size }
import ../format/writer { Contents, Reference, Tile }
import ../mesh/face as input { Combination, Face }
import ../mesh/vector { Vector }
import ./budget as budgets { Budget, Demand }
import ./fitting { Target }
import ./gaps
import ./mirroring
import ./tiling

// The input has to have passed `validate`.
pub fn contents_of(face: Face, combinations: [Combination], tolerance: F64) -> Contents {
  require face.expressions.size <= block.max_expressions

  budget = Budget(face.expressions.size, combinations, tolerance)
  var contents = Contents {
    neutral: face.neutral,
    expression_count: face.expressions.size,
    mirror_axis: face.mirror_axis,
  }

  for group in tiling.groups_of(face) {
    match group {
      :pair(left, right) => add_pair(edit contents, left, right, face, budget)
      :single(vertices) => add_single(edit contents, vertices, face, budget)
    }
  }

  contents.tiles.retain(tile => not tile.references.is_empty())
  contents
}

fn add_pair(edit contents: Contents, left: [Int], right: [Int], face: Face, budget: Budget) {
  var left_references = List<Reference>(), right_references = List<Reference>()
  var waiting = targets_of(right, face, budget)
  for target in targets_of(left, face, budget) {
    (own, mirrored) = add_patch(edit contents, target, edit waiting)
    left_references.push(own)
    if mirrored is some(reference) { right_references.push(reference) }
  }

  for target in waiting {
    right_references.push(Reference { expression: target.expression, patch: contents.patches.size })
    contents.patches.push(fitting.fit(target))
  }

  contents.tiles.push(Tile { vertices: left, references: left_references })
  contents.tiles.push(Tile { vertices: right, references: right_references })
}

fn add_single(edit contents: Contents, vertices: [Int], face: Face, budget: Budget) {
  var references = List<Reference>(), waiting = targets_of(vertices, face, budget)
  while waiting.pop() is some(target) {
    (own, mirrored) = add_patch(edit contents, target, edit waiting)
    references.push(own)
    if mirrored is some(reference) { references.push(reference) }
  }

  contents.tiles.push(Tile { vertices, references })
}

// Stores a patch for a target, and returns the reference to it. If its mirror image can serve one
// of the targets that are waiting in the twin tile, that one is removed and gets a reference too.
fn add_patch(
  edit contents: Contents,
  target: Target,
  edit waiting: List<Target>,
) -> (Reference, Reference?) {
  index = contents.patches.size
  own = Reference { expression: target.expression, patch: index }
  choice = mirroring.choose_patch(target, waiting, contents.mirror_axis)
  contents.patches.push(choice.patch)
  partner = choice.partner else return (own, none)
  expression = waiting.swap_remove(partner).expression
  (own, Reference { expression, patch: index, is_mirrored: true })
}

// Returns a target for each expression whose effect on a tile is too large to drop.
fn targets_of(vertices: [Int], face: Face, budget: Budget) -> List<Target> {
  var demands = List<Demand>()
  for expression, all_movements in face.expressions {
    movements = gather(all_movements, vertices)
    reach = gaps.reach(movements)
    if reach > 0.0 { demands.push(Demand { expression, movements, reach }) }
  }

  allowances = budget.allowances(demands, gaps.reach(gather(face.neutral, vertices)))
  var targets = List<Target>()
  for index, allowance in allowances {
    Demand { expression, movements, reach } = demands[index]
    if reach <= allowance { continue }
    targets.push(Target { expression, movements, allowance })
  }

  targets
}

// Spare slots repeat the first vertex, so that they don't widen a patch's range.
fn gather(vectors: [Vector], vertices: [Int]) -> Movements {
  var gathered = [[F32(0); tile_size]; 3]
  for slot in 0..tile_size {
    parts = vectors[vertices[if slot < vertices.size { slot } else { 0 }]]
    for axis in 0..3 { gathered[axis][slot] = parts[axis] }
  }

  gathered
}
