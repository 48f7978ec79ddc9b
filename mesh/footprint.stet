// An expression usually moves a small part of the face. Its footprint says which part, so that the
// packer reads all those zeros only once.

import ./vector { Vector }

pub const group_size = 16
pub const strip_size = 16 * group_size

// A bit for each group of a strip's vertices.
pub type Groups = u16

// For each strip, the groups that the expression moves. A movement that isn't finite counts.
pub type Footprint = List<Groups>

// Whether a strip's groups include the one that has the vertex at an offset.
pub spec fn has(groups: Groups, offset: Int) -> Bool { has_bit(groups, offset / group_size) }

// Whether a footprint leaves out only vertices that don't move.
pub spec fn covers(strips: [Groups], movements: [Vector]) -> Bool {
  strips.size == (movements.size + strip_size - 1) / strip_size
    and every vertex, movement in movements {
      has(strips[vertex / strip_size], vertex % strip_size) or vector.is_zero(movement)
    }
}

pub simd fn of(movements: [Vector]) -> Footprint {
  claim covers(result, movements)

  var strips = List.filled(movements.size.ceil_div(strip_size), u16(0))
  for strip in 0..strips.size {
    members = movements.chunk_up_to(strip, strip_size)
    vector.fetch(movements[strip * strip_size + members.size..].first_items(strip_size))
    strips[strip] = moving_groups(members)
  }

  strips
}

inline fn moving_groups(members: [Vector]) -> Groups {
  require members.size <= strip_size

  claim every offset, movement in members { has(result, offset) or vector.is_zero(movement) }

  if is_still(members) { return 0 }
  var groups = u16(0)
  for start in 0..members.size by group_size {
    invariant every offset in 0..min(start, members.size) {
      has(groups, offset) or vector.is_zero(members[offset])
    }

    if not is_still(members[start..].first_items(group_size)) { groups |= group_of(start) }
  }

  groups
}

// Returns the expressions that may move any of these vertices.
pub fn expressions_near(vertices: [Int], footprints: [Footprint]) -> List<Int> {
  var wanted = Map<Int, Groups>()
  for vertex in vertices {
    wanted.get_or_insert(vertex / strip_size, 0) |= group_of(vertex)
  }

  var found = List<Int>()
  for expression, strips in footprints {
    if wanted.any((strip, groups) => strips[strip] & groups != 0) { found.push(expression) }
  }

  found
}

// Returns the bit of a vertex's group in its strip.
fn group_of(vertex: Size) -> Groups { u16(1) << (vertex % strip_size / group_size) }

// Returns where the next run of groups starts and ends, in a strip that has `size` vertices. `from`
// is 0, or the end of the last run.
pub inline fn next_span(groups: Groups, from: Size, size: Size) -> (Size, Size)? {
  proved require size <= strip_size, from % group_size == 0 or from == size

  claim match result {
    some((start, end)) => from <= start < end <= size
      and (end % group_size == 0 or end == size)
      and every offset in from..start { not has(groups, offset) }
    none => every offset in from..size { not has(groups, offset) }
  }

  if from >= size { return none }
  later = u32(groups) >> (from / group_size)
  skipped = later.trailing_zeros()
  start = from + group_size * skipped
  if start >= size { return none }
  (start, min(start + group_size * (~(later >> skipped)).trailing_zeros(), size))
}

inline fn is_still(movements: [Vector]) -> Bool {
  claim result == every movement in movements { vector.is_zero(movement) }

  var moves = u32(0)
  for vertex in 0..movements.size {
    for axis in 0..3 {
      moves |= if movements[vertex][axis] != 0.0 { 1 } else { 0 }
    }
  }

  moves == 0
}
