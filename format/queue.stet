// The patches that a blend is about to add. With several faces in play, hardly any of them is in
// the cache, so they're listed first, and each is fetched while earlier ones are being added.

part proofs/queued

import ../mesh/vector { Axis, Vector }
import ./bands { Index, Run, band_size }
import ./plain
import ./sums
import ./unpacking { lanes }

const capacity = 512

// How many patches ahead to fetch.
const lead = 16

// How many runs are looked at together.
const batch_size = 256

pub type Queue {
  weights: [[F32; capacity]; 3],
  offsets: [u32; capacity],
  places: [u8; capacity],
  pub readonly size: Int where 0 <= it <= capacity - lead,
}

pub inline fn Queue.new() -> Queue {
  Queue { weights: [[0.0; capacity]; 3], offsets: [0; capacity], places: [0; capacity], size: 0 }
}

// Whether a weight is neither zero nor skipped. One that isn't a number plays.
pub inline fn is_playing(weight: F32, cutoff: F32) -> Bool {
  weight != 0.0 and not (weight.abs() < cutoff)
}

// Replaces what's queued with the patches of the runs whose weights are playing. Returns how many
// runs it got through before it was full.
pub simd fn Queue.refill(
  edit self,
  runs: [Run],
  index: Index,
  weights: [F32],
  cutoff: F32,
  mirror_axis: Axis,
) -> Size {
  proved require every run in runs { index.has_room_for(run) and run.expression < weights.size }

  spec recipe = Recipe { index, weights: plain.counted(weights, cutoff), mirror_axis }

  claim never panics
  claim min(runs.size, 1) <= result <= runs.size
  claim identical(@jobs(), recipe.jobs(runs[..result]))

  @size = 0
  var playing = [u8(0); batch_size]
  for start in 0..runs.size by batch_size {
    invariant identical(@jobs(), recipe.jobs(runs[..min(start, runs.size)]))

    batch = runs[start..].first_items(batch_size)

    // Which runs are playing is too hard to predict, so this loop has no branch.
    var playing_count = 0
    for number, run in batch {
      invariant playing_count == recipe.playing_count(batch[..number])
      invariant every rank in 0..playing_count {
        playing[rank] < number
          and recipe.plays(batch[playing[rank]])
          and recipe.playing_count(batch[..playing[rank]]) == rank
      }

      playing[playing_count] = u8(number)
      playing_count += Int(is_playing(weights[run.expression], cutoff))
    }

    // What follows a run is the same expression's run in a later band.
    for number in playing[..playing_count] {
      first = Int(batch[number].first)
      for row in 0..4 { index.references.prefetch(first + lanes * row) }
      index.places.prefetch(first)
      index.places.prefetch(first + 4 * lanes)
    }

    spec var done = 0
    for rank, number in playing[..playing_count] {
      invariant 0 <= done <= batch.size, recipe.playing_count(batch[..done]) == rank
      invariant identical(@jobs(), recipe.jobs(runs[..start + done]))

      proof skip_idle(recipe, runs, start, batch, done, number)
      if @size + band_size > capacity - lead { return start + number }
      @push(batch[number], index, weights[batch[number].expression], mirror_axis)
      spec done = number + 1
    }

    proof skip_idle(recipe, runs, start, batch, done, batch.size)
  }

  runs.size
}

// Copies whole rows, and leaves the excess for the next run to overwrite.
inline fn Queue.push(edit self, run: Run, index: Index, weight: F32, mirror_axis: Axis) {
  require @size + band_size <= capacity - lead
  proved require index.has_room_for(run)

  claim never panics
  claim identical(@jobs(), (old self).jobs() + jobs_of(run, index, weight, mirror_axis))

  for done in 0..Int(run.count) by lanes {
    invariant every at in 0..@size { identical(@job(at), (old self).job(at)) }
    invariant every at in @size..@size + min(done, run.count) {
      identical(@job(at), job_of(index, run.first + at - @size, weight, mirror_axis))
    }

    @copy_row(index, Int(run.first) + done, @size + done, weight, mirror_axis)
  }

  @size += run.count
}

inline fn Queue.copy_row(
  edit self,
  index: Index,
  from: Size,
  to: Size,
  weight: F32,
  mirror_axis: Axis,
) {
  proved require from + lanes <= index.references.size == index.places.size, to + lanes <= capacity

  claim never panics
  claim @size == old @size
  claim every at in 0..to { identical(@job(at), (old self).job(at)) }
  claim every at in to..to + lanes {
    identical(@job(at), job_of(index, from + at - to, weight, mirror_axis))
  }

  references = index.references[from..from + lanes]
  places = index.places[from..from + lanes]
  var row = [u32(0); lanes], place_row = [u8(0); lanes]
  for lane in 0..lanes { row[lane] = references[lane] }
  for lane in 0..lanes { place_row[lane] = places[lane] }
  for lane in 0..lanes { @offsets[to + lane] = row[lane] & ~u32(1) }
  for lane in 0..lanes { @places[to + lane] = place_row[lane] }
  for axis in 0..3 {
    mirrored = if axis == Int(mirror_axis) { -weight } else { weight }
    for lane in 0..lanes {
      @weights[axis][to + lane] = if row[lane] & 1 != 0 { mirrored } else { weight }
    }
  }
}

// Adds the patches to their band's sums, and returns a bit for each tile that they move. This
// leaves the memory mostly idle, so for each patch it also fetches a line of the neutral face and
// one of the positions, which the blend will need next.
pub simd fn Queue.add_to(
  self,
  edit band_sums: [F32],
  bytes: [u8],
  neutral: [u8],
  positions: [Vector],
) -> u64 {
  require band_sums.size >= band_size * sums.per_tile
  proved require every job in @jobs() { bands.can_add(bytes, job.offset, job.place) }

  claim never panics
  claim every at in 0..band_sums.size {
    identical(band_sums[at], add_jobs((old band_sums)[at], @jobs(), bytes, at))
  }

  claim every place in 0..band_size { has_bit(result, place) == moves(@jobs(), place) }

  prove every at in 0..@size { bands.can_add(bytes, @offsets[at], @places[at]) }

  for early in 0..min(@size, lead) { fetch_patch(bytes, @offsets[early]) }
  var moved = u64(0), next = 0
  while next < @size {
    invariant 0 <= next <= @size, has_added(old band_sums, band_sums, moved, @jobs()[..next], bytes)

    // Narrow patches have a loop of their own, so that the rare kinds don't take its registers.
    while next < @size and @places[next] < band_size {
      invariant 0 <= next <= @size,
        has_added(old band_sums, band_sums, moved, @jobs()[..next], bytes)

      fetch_patch(bytes, @offsets[next + lead])
      neutral.prefetch(12 * vector.per_line * next)
      positions.prefetch(vector.per_line * next)
      (at, place) = (Int(@offsets[next]), Int(@places[next]))
      spec earlier = band_sums
      edit tile_sums = band_sums.chunk(place, sums.per_tile)
      window = bytes[at..at + sums.window_size]
      sums.add_narrow(edit tile_sums, window, axis => @weights[axis][next])
      prove every part in 0..sums.per_tile {
        every weight: F32 {
          identical(sums.term(window, part, weight), sums.term(bytes[at..], part, weight))
        }
      }

      proof one_more_job(old band_sums, earlier, band_sums, moved, @jobs(), next, bytes)
      moved |= u64(1) << place
      next += 1
    }

    if next == @size { break }
    fetch_patch(bytes, @offsets[next + lead])
    place = Int(@places[next]) - band_size
    weights = [@weights[0][next], @weights[1][next], @weights[2][next]]
    spec earlier = band_sums
    sums.add_any(edit band_sums.chunk(place, sums.per_tile), bytes[@offsets[next]..], weights)
    proof one_more_job(old band_sums, earlier, band_sums, moved, @jobs(), next, bytes)
    moved |= u64(1) << place
    next += 1
  }

  moved
}

inline fn fetch_patch(bytes: [u8], at: Size) {
  bytes.prefetch(at)
  bytes.prefetch(at + 64)
}
