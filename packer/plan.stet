// Decides what a block holds: the tiles, the patches that are worth keeping, and their precision.

import ../format/block
import ../format/patch { Movements, tile_size }
import ../format/writer { Contents, Reference, Tile }
import ../mesh/face as input { Combination, Face }
import ../mesh/vector { Vector }
import ./budget as budgets { Budget, Demand }
import ./fitting { Target }
import ./tiling

// The input has to have passed `validate`.
pub fn contents_of(face: Face, combinations: [Combination], tolerance: F64) -> Contents {
  require face.expressions.size <= block.max_expressions

  budget = Budget(face.expressions.size, combinations, tolerance)
  var contents = Contents { neutral: face.neutral, expression_count: face.expressions.size }

  // A pinned vertex is in no tile, so no patch can reach it.
  pinned = Set.of(face.pinned)
  free =
    List.filled_by(face.neutral.size, vertex => vertex).filter(vertex => not pinned.has(vertex))
  for vertices in tiling.into_tiles(free, face.neutral) {
    var references = List<Reference>()
    for target in targets_of(vertices, face, budget) {
      references.push(Reference { expression: target.expression, patch: contents.patches.size })
      contents.patches.push(fitting.fit(target))
    }

    if not references.is_empty() { contents.tiles.push(Tile { vertices, references }) }
  }

  contents
}

// Returns a target for each expression whose effect on a tile is too large to drop.
fn targets_of(vertices: [Int], face: Face, budget: Budget) -> List<Target> {
  var demands = List<Demand>()
  for expression, movements in face.expressions {
    reach = vector.longest(gather(movements, vertices))
    if reach > 0.0 { demands.push(Demand { expression, reach }) }
  }

  allowances = budget.allowances(demands, vector.longest(gather(face.neutral, vertices)))
  var targets = List<Target>()
  for index, allowance in allowances {
    Demand { expression, reach } = demands[index]
    if reach <= allowance { continue }
    movements = gather(face.expressions[expression], vertices)
    targets.push(Target { expression, movements, allowance })
  }

  targets
}

// Spare slots repeat the first vertex, so that they don't widen a patch's range.
fn gather(vectors: [Vector], vertices: [Int]) -> Movements {
  var gathered = [vectors[vertices[0]]; tile_size]
  for slot, vertex in vertices { gathered[slot] = vectors[vertex] }
  gathered
}
