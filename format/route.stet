// Takes a band's finished sums to their vertices. Moving one vertex at a time is slow, so where a
// range of the mesh is mostly the band's, the sums are put in the vertices' order, and the whole
// range is moved with vector instructions.

part proofs/moves

import ../mesh/vector { Vector }
import ./bands { band_size }
import ./block { spare_slot }
import ./patch { tile_size }
import ./plain
import ./sums
import ./unpacking { lanes }

// After the tiles' sums comes the movement of a vertex that isn't in the band.
const stillness_at = band_size * sums.per_tile

// Adding this changes no float's bits, whereas adding 0 would change -0.
const stillness: F32 = -0.0

// A movement is copied as a row of 4, so these buffers have a little to spare.
pub type BandSums = [F32; stillness_at + 4]
type Stage = [F32; 3 * stage_size + 1]

// How many vertices are put in order at a time.
const stage_size = 64

// Moving a stray takes about as long as this many vertices of the range.
const stray_cost = 3

// Where a vertex's movement starts in the interleaved sums.
type Source = u16 where it <= stillness_at
type Member { vertex: u32, source: Source }

// `sources` has an item for each vertex of the range. The band's other vertices are strays.
pub type Route {
  tile_count: Size where it <= band_size,
  start: u32,
  sources: List<Source>,
  strays: List<Member>,
  pub readonly slots: ProofOnly<List<u32>>,
}
  claim @slots.size == tile_size * @tile_count, is_in_order(@strays)
  // Each vertex gets the movement of every slot that it's in, in their order.
  claim every vertex in 0..spare_slot {
    range_source(@start, @sources, vertex) + sources_among(@strays, vertex)
      == sources_in(@slots, vertex)
  }

pub spec fn Route.stays_below(self, limit: Int) -> Bool {
  @start + @sources.size <= limit and every stray in @strays { stray.vertex < limit }
}

// Where a blend has put a vertex so far, if it has written the first `ready` positions.
pub spec fn so_far(positions: [Vector], neutral: [u8], ready: Int, vertex: Int) -> Vector {
  require neutral.size == 12 * positions.size <= Size.max_items(), 0 <= vertex < positions.size

  if vertex < ready { positions[vertex] } else { patch.load_vector(neutral, 12 * vertex) }
}

// `slots` has the vertices of each of the band's tiles in turn.
pub fn Route.new(slots: [u32]) -> Route {
  require slots.size <= band_size * tile_size, slots.size % tile_size == 0

  claim never panics
  claim result.slots == slots
  claim every limit: Size {
    if slots.all(vertex => vertex < limit or vertex == spare_slot) { result.stays_below(limit) }
  }

  members = members_of(slots)
  (start, end) = best_range(members)
  var sources = List<Source>.filled(end - start, stillness_at), strays = List<Member>()
  for done, member in members {
    invariant every vertex in 0..spare_slot {
      range_source(start, sources, vertex) + sources_among(strays, vertex)
        == sources_among(members[..done], vertex)
    }

    invariant every stray in strays { sources.get(Int(stray.vertex) - start) != stillness_at }

    // Only a forged block has a vertex in two slots.
    if start <= member.vertex < end and sources[member.vertex - start] == stillness_at {
      prove sources_among(strays, member.vertex) == []
      sources[member.vertex - start] = member.source
    } else {
      strays.push(member)
    }
  }

  Route { tile_count: slots.size / tile_size, start, sources, strays, slots: proof_only(slots) }
}

fn members_of(slots: [u32]) -> List<Member> {
  require slots.size <= band_size * tile_size

  claim never panics
  claim result.size <= slots.size, is_in_order(result)
  claim every vertex in 0..spare_slot { sources_among(result, vertex) == sources_in(slots, vertex) }
  claim every member in result {
    member.source != stillness_at
      and member.vertex != spare_slot
      and any slot in slots { slot == member.vertex }
  }

  var members = List<Member>()
  for slot, vertex in slots {
    if vertex != spare_slot { members.push(Member { vertex, source: u16(3 * slot) }) }
  }

  spec unsorted = members
  members.sort_by_int(member => member.vertex)
  prove every vertex in 0..spare_slot {
    sources_among(members, vertex) == sources_among(unsorted, vertex)
  } by {
    sorting_keeps_sources(members, unsorted, vertex)
  }

  members
}

// Returns the range that saves the most time, given the members in order. It may be empty.
fn best_range(members: [Member]) -> (u32, Int) {
  require members.size <= band_size * tile_size
  proved require is_in_order(members)

  claim never panics
  claim result.0 <= result.1
  claim result.1 == 0 or any member in members { result.1 == member.vertex + 1 }

  var best = (u32(0), 0), best_saving = 0, start = u32(0), count = 0
  for member in members {
    if stray_cost * count <= Int(member.vertex) - start { (start, count) = (member.vertex, 0) }
    count += 1
    end = Int(member.vertex) + 1
    saving = stray_cost * count - (end - start)
    if saving > best_saving { (best, best_saving) = ((start, end), saving) }
  }

  best
}

pub inline fn new_sums() -> BandSums { [0.0; stillness_at + 4] }

// Adds the sums to their vertices, and clears them for the next band. `moved` has a bit for each
// tile that got a patch. Only the first `ready` positions have been written so far, and the rest
// start from the neutral face. Returns how many are ready now.
pub fn Route.deliver(
  self,
  edit band_sums: BandSums,
  moved: u64,
  neutral: [u8],
  edit positions: [Vector],
  ready: Size,
) -> Size {
  proved require neutral.size == 12 * positions.size, ready <= positions.size
  proved require @stays_below(positions.size), positions.size <= spare_slot

  spec moves = moves_of(@slots, old band_sums, moved)

  claim never panics
  claim result <= positions.size
  claim every vertex in 0..positions.size {
    identical(
      so_far(positions, neutral, result, vertex),
      after_moves(so_far(old positions, neutral, ready, vertex), moves, vertex),
    )
  }

  claim every at in 0..stillness_at {
    identical(band_sums[at], if at < 3 * @slots.size { 0.0 } else { (old band_sums)[at] })
  }

  @prepare(edit band_sums, moved)
  copy_neutral(neutral, edit positions, ready, @start)
  @move_range(band_sums, neutral, edit positions, ready)

  var now_ready = max(ready, Int(@start) + @sources.size)
  if @strays.last() is some(highest) and highest.vertex >= now_ready {
    copy_neutral(neutral, edit positions, now_ready, Int(highest.vertex) + 1)
    now_ready = Int(highest.vertex) + 1
  }

  for done, stray in @strays {
    invariant every vertex in 0..positions.size {
      identical(
        so_far(positions, neutral, now_ready, vertex),
        after_sources(
          so_far(old positions, neutral, ready, vertex),
          band_sums,
          range_source(@start, @sources, vertex) + sources_among(@strays[..done], vertex),
        ),
      )
    }

    prove stray.vertex < now_ready
    spec before = positions
    for axis in 0..3 {
      positions[stray.vertex][axis] += band_sums[Int(stray.source) + axis]
    }

    prove identical(positions[stray.vertex], plus(before[stray.vertex], band_sums, stray.source))
  }

  prove every vertex in 0..positions.size {
    identical(
      so_far(positions, neutral, now_ready, vertex),
      after_moves(so_far(old positions, neutral, ready, vertex), moves, vertex),
    )
  } by {
    sources_give_moves(
      so_far(old positions, neutral, ready, vertex),
      band_sums,
      @slots,
      moves,
      vertex,
    )
  }

  band_sums[..@tile_count * sums.per_tile].fill(0.0)
  now_ready
}

// Turns the sums into what the sources refer to, and meanwhile fetches the sources.
simd fn Route.prepare(self, edit band_sums: BandSums, moved: u64) {
  claim is_still(band_sums)
  claim every at in 0..stillness_at {
    identical(
      band_sums[at],
      if at < sums.per_tile * @tile_count {
        interleaved(old band_sums, moved, at)
      } else {
        (old band_sums)[at]
      },
    )
  }

  for lane in 0..4 { band_sums[stillness_at + lane] = stillness }
  for place in 0..@tile_count {
    @sources.prefetch(2 * tile_size * place)
    @sources.prefetch(2 * tile_size * place + tile_size)
    edit tile_sums = band_sums.chunk(place, sums.per_tile)
    if (moved >> place) & 1 != 0 { interleave(edit tile_sums) } else { tile_sums.fill(stillness) }
  }
}

simd fn Route.move_range(
  self,
  band_sums: BandSums,
  neutral: [u8],
  edit positions: [Vector],
  ready: Size,
) {
  proved require neutral.size == 12 * positions.size, @stays_below(positions.size)

  claim never panics
  claim @has_moved(band_sums, neutral, old positions, ready, positions, @start + @sources.size)

  start = Int(@start)
  end = start + @sources.size
  first_unwritten = ready.clamp(start, end)
  var stage: Stage = [0.0; 3 * stage_size + 1]
  spec var done = start
  for first in start..first_unwritten by stage_size {
    edit moving = positions[first..min(first + stage_size, first_unwritten)]
    move_written(edit moving, band_sums, @sources[first - start..][..moving.size], edit stage)
    spec done += moving.size
  }

  for first in first_unwritten..end by stage_size {
    invariant done == min(first, end)
    invariant @has_moved(band_sums, neutral, old positions, ready, positions, done)

    edit moving = positions[first..min(first + stage_size, end)]
    resting = neutral[12 * first..][..12 * moving.size]
    sources = @sources[first - start..][..moving.size]
    move_resting(edit moving, resting, band_sums, sources, edit stage)
    spec done += moving.size
  }
}

inline fn move_written(
  edit moving: [Vector],
  band_sums: BandSums,
  sources: [Source],
  edit stage: Stage,
) {
  require moving.size == sources.size <= stage_size

  claim every index in 0..moving.size {
    identical(moving[index], plus((old moving)[index], band_sums, sources[index]))
  }

  put_in_order(band_sums, sources, edit stage)
  for index in 0..moving.size {
    for axis in 0..3 { moving[index][axis] += stage[3 * index + axis] }
  }
}

inline fn move_resting(
  edit moving: [Vector],
  resting: [u8],
  band_sums: BandSums,
  sources: [Source],
  edit stage: Stage,
) {
  require moving.size == sources.size <= stage_size, resting.size == 12 * moving.size

  claim every index in 0..moving.size {
    identical(
      moving[index],
      plus(patch.load_vector(resting, 12 * index), band_sums, sources[index]),
    )
  }

  put_in_order(band_sums, sources, edit stage)
  for index in 0..moving.size {
    rest = patch.load_vector(resting, 12 * index)
    for axis in 0..3 { moving[index][axis] = rest[axis] + stage[3 * index + axis] }
  }
}

// Does nothing if `end` isn't after `start`.
pub simd fn copy_neutral(neutral: [u8], edit positions: [Vector], start: Size, end: Size) {
  require neutral.size == 12 * positions.size, end <= positions.size

  claim every vertex in start..end {
    identical(positions[vertex], patch.load_vector(neutral, 12 * vertex))
  }

  claim every vertex in 0..positions.size {
    start <= vertex < end or identical(positions[vertex], (old positions)[vertex])
  }

  for vertex in start..end { positions[vertex] = patch.load_vector(neutral, 12 * vertex) }
}

// Rearranges a tile's sums so that each slot's x, y and z are together.
inline fn interleave(edit tile_sums: [F32]) {
  require tile_sums.size == sums.per_tile

  claim every at in 0..sums.per_tile {
    identical(tile_sums[at], (old tile_sums)[tile_size * (at % 3) + at / 3])
  }

  var mixed = [[F32(0); lanes]; 6]
  for half in 0..2 {
    var x = [F32(0); lanes], y = [F32(0); lanes], z = [F32(0); lanes]
    for lane in 0..lanes { x[lane] = tile_sums[lanes * half + lane] }
    for lane in 0..lanes { y[lane] = tile_sums[tile_size + lanes * half + lane] }
    for lane in 0..lanes { z[lane] = tile_sums[2 * tile_size + lanes * half + lane] }
    for third in 0..3 {
      for lane in 0..lanes {
        slot = (lanes * third + lane) / 3
        axis = (lanes * third + lane) % 3
        mixed[3 * half + third][lane] = if axis == 0 {
          x[slot]
        } else if axis == 1 {
          y[slot]
        } else {
          z[slot]
        }
      }
    }
  }

  for row in 0..6 {
    for lane in 0..lanes { tile_sums[lanes * row + lane] = mixed[row][lane] }
  }
}

inline fn put_in_order(band_sums: BandSums, sources: [Source], edit stage: Stage) {
  require sources.size <= stage_size

  claim is_staged(band_sums, sources, stage, sources.size)

  whole = sources.size / 8 * 8
  for first in 0..whole by 8 {
    eight = sources[first..first + 8]
    edit staged = stage[3 * first..3 * first + 25]
    for index in 0..8 { copy_movement(band_sums, eight[index], edit staged, index) }
  }

  for index in whole..sources.size { copy_movement(band_sums, sources[index], edit stage, index) }
}

inline fn copy_movement(band_sums: BandSums, source: Source, edit staged: [F32], index: Int) {
  var movement = [F32(0); 4]
  for lane in 0..4 { movement[lane] = band_sums[Int(source) + lane] }
  for lane in 0..4 { staged[3 * index + lane] = movement[lane] }
}
