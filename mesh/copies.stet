// Finds the vertices that a mesh repeats, as it does along a texture seam.

import ./face { Face }
import ./vector { Vector }

// Returns each vertex's original, which is the first of its copies, or itself if it has none.
// Unpinned vertices are copies if their neutral positions are equal, and so are their movements in
// every expression. The face has to have passed `validate`.
pub fn originals_of(face: Face) -> List<Int> {
  pinned = Set.of(face.pinned)
  var originals = List.filled_by(face.neutral.size, vertex => vertex)
  var candidates = originals.filter(vertex => not pinned.has(vertex))

  // They start as one group. In most faces, the neutral positions leave few to be told apart.
  for vertex in candidates { originals[vertex] = candidates[0] }
  split(edit originals, candidates, face.neutral)
  candidates.retain(vertex => originals[vertex] != vertex)
  for movements in face.expressions { split(edit originals, candidates, movements) }
  originals
}

// Takes out of its group each candidate whose vector isn't its original's. Those that leave one
// group with equal vectors make a new one.
fn split(edit originals: [Int], candidates: [Int], vectors: [Vector]) {
  var founders = Map<(Int, [u32; 3]), Int>()
  for vertex in candidates {
    original = originals[vertex]
    if vectors[vertex] == vectors[original] { continue }
    if founders.is_empty() { founders.reserve(candidates.size) }
    originals[vertex] = founders.get_or_insert((original, vector.key_of(vectors[vertex])), vertex)
  }
}
