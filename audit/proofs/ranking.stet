// What the report's entries and peaks are, in terms of the errors that the game would have.

part of report

// How far from its true position a blend puts a vertex.
pub spec fn error_of(packed: Block, face: Face, weights: [F32], vertex: Int) -> F64 {
  opaque

  claim result >= 0.0

  if not (0 <= vertex < face.neutral.size == packed.vertex_count()) { return F64.infinity() }
  truth.error(face, weights, vertex, packed.position(weights, vertex))
}

// Whether an entry has the largest error of any of the vertices in any mix, at the lowest mix and
// then the lowest vertex that have it, or is none since there's nothing to measure.
pub spec fn is_worst(
  entry: Worst?,
  vertices: [Int],
  packed: Block,
  face: Face,
  mixes: [Combination],
) -> Bool {
  worst = entry else return vertices.is_empty() or mixes.is_empty()
  0 <= worst.mix < mixes.size
    and vertices.has(worst.vertex)
    and worst.distance == error_of(packed, face, mixes[worst.mix], worst.vertex)
    and every vertex in vertices {
      every mix, weights in mixes {
        if mix < worst.mix or (mix == worst.mix and vertex < worst.vertex) {
          error_of(packed, face, weights, vertex) < worst.distance
        } else {
          error_of(packed, face, weights, vertex) <= worst.distance
        }
      }
    }
}

// Whether this is a vertex's peak over the first `count` mixes.
spec fn Peak.is_of(
  self,
  vertex: Int,
  packed: Block,
  face: Face,
  mixes: [Combination],
  count: Int,
) -> Bool {
  if count == 0 { return @distance == 0.0 and @mix == 0 }
  0 <= @mix < count <= mixes.size
    and @distance == error_of(packed, face, mixes[@mix], vertex)
    and every mix in 0..count {
      if mix < @mix {
        error_of(packed, face, mixes[mix], vertex) < @distance
      } else {
        error_of(packed, face, mixes[mix], vertex) <= @distance
      }
    }
}

spec fn Strip.is_of(
  self,
  strip: Int,
  packed: Block,
  face: Face,
  mixes: [Combination],
  count: Int,
) -> Bool {
  @distances.size == @mixes.size == min(strip_size, face.neutral.size - strip * strip_size)
    and every offset in 0..@mixes.size {
      Peak { distance: @distances[offset], mix: @mixes[offset] }.is_of(
        strip * strip_size + offset,
        packed,
        face,
        mixes,
        count,
      )
    }
}
