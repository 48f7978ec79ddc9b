// Finds the vertices that a mesh repeats, as it does along a texture seam.

import ./input { Face }
import ./truth
import ./vector { Vector }

// Returns each vertex's original, which is the first of its copies, or itself if it has none.
// Unpinned vertices are copies if their neutral positions are equal, and so are their movements in
// every expression. The face has to have passed `validate`.
pub fn originals_of(face: Face) -> List<Int> {
  proved require every movements in face.expressions { movements.size == face.neutral.size }

  claim result.size == face.neutral.size
  claim every a in 0..result.size {
    every b in 0..result.size {
      if truth.are_copies(face, a, b) { result[a] == result[b] }
    }
  }

  pinned = Set.of(face.pinned)
  var originals = List.filled_by(face.neutral.size, vertex => vertex)
  var candidates = originals.filter(vertex => not pinned.has(vertex))

  // They start as one group. In most faces, the neutral positions leave few to be told apart.
  for vertex in candidates { originals[vertex] = candidates[0] }

  // Copies are unpinned and alike at rest, so the first split doesn't part them.
  prove every a in 0..originals.size {
    every b in 0..originals.size {
      if truth.are_copies(face, a, b) {
        originals[a] == originals[b] and truth.are_alike(face.neutral, a, b)
      }
    }
  } by {
    // Neither is pinned, so both are in the first group.
    prove candidates.has(a) and candidates.has(b)
  }

  split(edit originals, candidates, face.neutral)
  candidates.retain(vertex => originals[vertex] != vertex)
  for movements in face.expressions {
    invariant every vertex, original in originals { original == vertex or candidates.has(vertex) }

    // No expression parts two copies.
    invariant every a in 0..originals.size {
      every b in 0..originals.size {
        if truth.are_copies(face, a, b) { originals[a] == originals[b] }
      }
    }

    // Copies move alike in this expression, so they leave their group together or not at all.
    prove every a in 0..originals.size {
      every b in 0..originals.size {
        if truth.are_copies(face, a, b) { truth.are_alike(movements, a, b) }
      }
    }

    split(edit originals, candidates, movements)
  }

  originals
}

// Takes out of its group each candidate whose vector isn't its original's. Those that leave one
// group with equal vectors make a new one.
fn split(edit originals: [Int], candidates: [Int], vectors: [Vector]) {
  proved require vectors.size == originals.size,
    every vertex in candidates { candidates.count(each => each == vertex) == 1 }
  proved require every vertex, original in originals {
    original == vertex or candidates.has(vertex)
  }

  claim every vertex, original in originals { original == vertex or candidates.has(vertex) }
  claim every a in 0..originals.size {
    every b in 0..originals.size {
      if (old originals)[a] == (old originals)[b] and truth.are_alike(vectors, a, b) {
        originals[a] == originals[b]
      }
    }
  }

  var founders = Map<(Int, [u32; 3]), Int>()
  for done, vertex in candidates {
    invariant every each, now in originals {
      before = (old originals)[each]
      if candidates[..done].has(each) and not truth.are_alike(vectors, each, before) {
        founders.get((before, vector.key_of(vectors[each]))) == now
      } else {
        now == before
      }
    }

    original = originals[vertex]
    if vectors[vertex] == vectors[original] { continue }
    if founders.is_empty() { founders.reserve(candidates.size) }
    originals[vertex] = founders.get_or_insert((original, vector.key_of(vectors[vertex])), vertex)
  }

  prove every a in 0..originals.size {
    every b in 0..originals.size {
      if (old originals)[a] == (old originals)[b] and truth.are_alike(vectors, a, b) {
        originals[a] == originals[b]
      }
    }
  } by {
    vector.equal_keys(vectors[a], vectors[b])
    prove truth.are_alike(vectors, a, (old originals)[a])
      == truth.are_alike(vectors, b, (old originals)[a])
    prove candidates.has(a) or truth.are_alike(vectors, a, (old originals)[a])
    prove candidates.has(b) or truth.are_alike(vectors, b, (old originals)[a])
  }
}
