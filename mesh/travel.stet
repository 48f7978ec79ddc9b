// Adds up a face's true movements in F64s, a strip of vertices at a time.

part proofs/zeros

import ./footprint { Footprint, strip_size }
import ./input { Face, Play }
import ./truth
import ./vector { Vector }

// Some of an expression's movements, which begin `start` vertices into a strip.
pub type Term { start: Int, movements: [Vector], weight: F64 }

// How far the true movements move a vertex.
pub type Travel = [F64; 3]

// Replaces the terms with those that add up to how far some plays move a strip.
pub inline fn list_terms(
  edit terms: List<Term>,
  plays: [Play],
  strip: Size,
  face: Face,
  footprints: [Footprint],
) {
  from face

  proved require strip * strip_size < face.neutral.size, face.has_footprints(footprints)
  proved require every play in plays { play.weight.is_finite() }

  spec size = min(strip_size, face.neutral.size - strip * strip_size)

  claim all_fit(terms, size)
  claim every offset in 0..size {
    every axis in 0..3 {
      identical(
        total(terms, offset, axis),
        played_travel(face, plays, strip * strip_size + offset, axis),
      )
    }
  }

  terms.clear()
  for done, play in plays {
    invariant all_fit(terms, size)

    // The terms add up to the movement of the plays so far.
    invariant every offset in 0..size {
      every axis in 0..3 {
        identical(
          total(terms, offset, axis),
          played_travel(face, plays[..done], strip * strip_size + offset, axis),
        )
      }
    }

    movements = face.expressions[play.expression].chunk_up_to(strip, strip_size)
    push_terms(edit terms, movements, footprints[play.expression][strip], play.weight)
  }
}

// Adds a term for each part of a strip that an expression moves.
inline fn push_terms(
  edit terms: List<Term>,
  movements: [Vector],
  groups: footprint.Groups,
  weight: F32,
) {
  from movements

  proved require movements.size <= strip_size, weight.is_finite(), all_fit(terms, movements.size)
  proved require every offset, movement in movements {
    footprint.has(groups, offset) or vector.is_zero(movement)
  }

  claim all_fit(terms, movements.size)
  claim every offset, movement in movements {
    every axis in 0..3 {
      identical(
        total(terms, offset, axis),
        total(old terms, offset, axis) + F64(weight) * F64(movement[axis]),
      )
    }
  }

  var done: Size = 0
  while footprint.next_span(groups, done, movements.size) is some((start, end)) {
    invariant done % footprint.group_size == 0 or done == movements.size,
      all_fit(terms, movements.size)
    invariant every offset, movement in movements {
      every axis in 0..3 {
        identical(
          total(terms, offset, axis),
          if offset < done {
            total(old terms, offset, axis) + F64(weight) * F64(movement[axis])
          } else {
            total(old terms, offset, axis)
          },
        )
      }
    }

    terms.push(Term { start, movements: movements[start..end], weight })
    done = end
  }
}

pub simd fn add_up(terms: [Term], edit travels: [Travel]) {
  proved require all_fit(terms, travels.size)

  claim every offset, travel in travels {
    every axis in 0..3 { identical(travel[axis], total(terms, offset, axis)) }
  }

  for term in terms.first_items(2) { vector.fetch(term.movements) }
  travels.fill([0.0; 3])
  for index, term in terms {
    invariant every offset, travel in travels {
      every axis in 0..3 { identical(travel[axis], total(terms[..index], offset, axis)) }
    }

    if terms.get(index + 2) is some(later) { vector.fetch(later.movements) }
    add_weighted(edit travels[term.start..][..term.movements.size], term.movements, term.weight)
  }
}

pub inline fn add_weighted(edit travels: [Travel], movements: [Vector], weight: F64) {
  require travels.size == movements.size

  claim every vertex, travel in travels {
    every axis in 0..3 {
      identical(travel[axis], (old travels)[vertex][axis] + weight * F64(movements[vertex][axis]))
    }
  }

  for vertex in 0..travels.size {
    for axis in 0..3 {
      travels[vertex][axis] += weight * F64(movements[vertex][axis])
    }
  }
}
