// What a route does, as a plain list of moves.

part of route

pub spec data Move { vertex: Int, movement: Vector }

// Where a vertex ends up, if each of its moves is added in turn.
pub spec fn after_moves(start: Vector, moves: [Move], vertex: Int) -> Vector {
  move = moves.last() else return start
  position = after_moves(start, moves[..moves.size - 1], vertex)
  if move.vertex == vertex { plain.plus(position, move.movement) } else { position }
}

// A move for each of a band's slots.
pub spec fn moves_of(slots: [u32], band_sums: [F32], moved: u64) -> [Move] {
  require 3 * slots.size <= band_sums.size, slots.size % tile_size == 0

  range_list(0, slots.size).map(slot => Move {
    vertex: slots[slot],
    movement: [
      interleaved(band_sums, moved, 3 * slot),
      interleaved(band_sums, moved, 3 * slot + 1),
      interleaved(band_sums, moved, 3 * slot + 2),
    ],
  })
}

// What `prepare` leaves at a place in the sums.
pub spec fn interleaved(band_sums: [F32], moved: u64, at: Int) -> F32 {
  (place, offset) = (at / sums.per_tile, at % sums.per_tile)
  if not has_bit(moved, place) { return stillness }
  band_sums.get(sums.per_tile * place + tile_size * (offset % 3) + offset / 3) else 0.0
}

spec fn sources_in(slots: [u32], vertex: Int) -> [Int] {
  last = slots.last() else return []
  earlier = sources_in(slots[..slots.size - 1], vertex)
  if last == vertex { earlier + [3 * (slots.size - 1)] } else { earlier }
}

spec fn sources_among(members: [Member], vertex: Int) -> [Int] {
  members.filter(member => member.vertex == vertex).map(member => Int(member.source))
}

spec fn range_source(start: Int, sources: [Source], vertex: Int) -> [Int] {
  if sources.get(vertex - start) is some(source) and source != stillness_at { [source] } else { [] }
}

spec fn after_sources(start: Vector, band_sums: BandSums, sources: [Int]) -> Vector {
  source = sources.last() else return start
  position = after_sources(start, band_sums, sources[..sources.size - 1])
  if 0 <= source <= stillness_at { plus(position, band_sums, u16(source)) } else { position }
}

proof fn sources_give_moves(
  start: Vector,
  band_sums: BandSums,
  slots: [u32],
  moves: [Move],
  vertex: Int,
) {
  require moves.size == slots.size <= band_size * tile_size
  require every slot, move in moves {
    move.vertex == slots[slot]
      and identical(move.movement[0], band_sums[3 * slot])
      and identical(move.movement[1], band_sums[3 * slot + 1])
      and identical(move.movement[2], band_sums[3 * slot + 2])
  }

  claim identical(
    after_sources(start, band_sums, sources_in(slots, vertex)),
    after_moves(start, moves, vertex),
  )

  if slots.size > 0 {
    sources_give_moves(start, band_sums, slots[..slots.size - 1], moves[..moves.size - 1], vertex)
  }
}

spec fn sources_rise(members: [Member]) -> Bool {
  every later in 0..members.size {
    every earlier in 0..later { members[earlier].source < members[later].source }
  }
}

// The sort is stable, so a vertex's slots stay in order.
proof fn sorting_keeps_sources(sorted: [Member], members: [Member], vertex: Int) {
  require sources_rise(members), keeps_ties(sorted, members, (a, b) => a.vertex < b.vertex)
  claim sources_among(sorted, vertex) == sources_among(members, vertex)

  prove every later in 0..sorted.size {
    every earlier in 0..later {
      sorted[earlier].vertex != sorted[later].vertex
        or sorted[earlier].source < sorted[later].source
    }
  }

  found = sorted.filter(member => member.vertex == vertex)
  wanted = members.filter(member => member.vertex == vertex)
  permutation_sorted(found, wanted, (a, b) => a.source < b.source)
}

spec fn is_in_order(members: [Member]) -> Bool {
  every later in 0..members.size {
    every earlier in 0..later { members[earlier].vertex <= members[later].vertex }
  }
}

// Whether the range's vertices before `end` have got their movements, and no other has changed.
spec fn Route.has_moved(
  self,
  band_sums: BandSums,
  neutral: [u8],
  before: [Vector],
  ready: Int,
  after: [Vector],
  end: Int,
) -> Bool {
  require neutral.size == 12 * before.size, after.size == before.size, end <= @start + @sources.size

  every vertex in 0..after.size {
    if @start <= vertex < end {
      identical(
        after[vertex],
        plus(so_far(before, neutral, ready, vertex), band_sums, @sources[vertex - @start]),
      )
    } else {
      identical(after[vertex], before[vertex])
    }
  }
}

// Whether the sums end with the movement of a vertex that isn't in the band.
spec fn is_still(band_sums: BandSums) -> Bool {
  identical(band_sums[stillness_at], stillness)
    and identical(band_sums[stillness_at + 1], stillness)
    and identical(band_sums[stillness_at + 2], stillness)
}

spec fn plus(position: Vector, band_sums: BandSums, source: Source) -> Vector {
  claim if source == stillness_at and is_still(band_sums) { identical(result, position) }

  [
    position[0] + band_sums[source],
    position[1] + band_sums[source + 1],
    position[2] + band_sums[source + 2],
  ]
}

spec fn is_staged(band_sums: BandSums, sources: [Source], stage: Stage, count: Int) -> Bool {
  count <= sources.size <= stage_size and every index in 0..count {
    identical(stage[3 * index], band_sums[sources[index]])
      and identical(stage[3 * index + 1], band_sums[sources[index] + 1])
      and identical(stage[3 * index + 2], band_sums[sources[index] + 2])
  }
}
