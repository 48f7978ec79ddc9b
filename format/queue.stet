// The patches that a blend is about to add. With several faces in play, hardly any of them is in
// the cache, so they're listed first, and each is fetched while earlier ones are being added.

import ../mesh/vector { Axis, Vector }
import ./bands { Band, Run, band_size, run_size }
import ./sums

const capacity = 512

// How many patches ahead to fetch.
const lead = 12

// How many runs are looked at together.
const batch_size = 64

// A line of the cache holds a little more than this.
pub const vertices_per_line = 5

pub type Queue {
  weights: [[F32; capacity]; 3],
  offsets: [u32; capacity],
  places: [u8; capacity],
  pub readonly size: Int where 0 <= it <= capacity - lead,
}

pub inline fn Queue.new() -> Queue {
  Queue { weights: [[0.0; capacity]; 3], offsets: [0; capacity], places: [0; capacity], size: 0 }
}

// Replaces what's queued with a band's patches whose weights aren't zero, starting at a run.
// Returns the run to go on from.
pub simd fn Queue.refill(
  edit self,
  band: Band,
  from: Size,
  weights: [F32],
  mirror_axis: Axis,
) -> Size {
  @size = 0
  for start in from..band.runs.size by batch_size {
    batch = band.runs[start..].first_items(batch_size)
    var playing = [u8(0); batch_size], playing_count = 0
    for index, run in batch {
      playing[playing_count] = u8(index)
      playing_count += Int(weights[run.expression] != 0.0)
    }

    for index in playing[..playing_count] {
      band.references.prefetch(batch[index].first)
      band.references.prefetch(Int(batch[index].first) + run_size - 1)
      band.places.prefetch(batch[index].first)
    }

    for index in playing[..playing_count] {
      if @size + run_size > capacity - lead { return start + index }
      @push(band, batch[index], weights[batch[index].expression], mirror_axis)
    }
  }

  band.runs.size
}

// Copies a whole row whatever the run's count, since a branch on that would be hard to predict.
inline fn Queue.push(edit self, band: Band, run: Run, weight: F32, mirror_axis: Axis) {
  require @size + run_size <= capacity - lead

  at = @size
  references = band.references[run.first..Int(run.first) + run_size]
  places = band.places[run.first..Int(run.first) + run_size]
  var row = [u32(0); run_size], place_row = [u8(0); run_size]
  for lane in 0..run_size { row[lane] = references[lane] }
  for lane in 0..run_size { place_row[lane] = places[lane] }
  for lane in 0..run_size { @offsets[at + lane] = row[lane] & ~u32(1) }
  for lane in 0..run_size { @places[at + lane] = place_row[lane] }
  for axis in 0..3 {
    mirrored = if axis == Int(mirror_axis) { -weight } else { weight }
    for lane in 0..run_size {
      @weights[axis][at + lane] = if row[lane] & 1 != 0 { mirrored } else { weight }
    }
  }

  @size = at + run.count
}

// Adds the patches to their band's sums, and returns a bit for each tile that they move. This
// leaves the memory mostly idle, so for each patch it also fetches a line of the neutral face and
// one of the positions, which the blend will need next.
pub simd fn Queue.add_to(
  self,
  edit band_sums: [F32],
  bytes: [u8],
  neutral: [u8],
  positions: [Vector],
) -> u64 {
  require band_sums.size >= band_size * sums.per_tile

  for index in 0..min(@size, lead) { fetch_patch(bytes, @offsets[index]) }
  var moved = u64(0)
  for index in 0..@size {
    fetch_patch(bytes, @offsets[index + lead])
    neutral.prefetch(12 * vertices_per_line * index)
    positions.prefetch(vertices_per_line * index)

    at = Int(@offsets[index])
    place = Int(@places[index])
    if place < band_size {
      window = bytes[at..at + sums.window_size]
      sums.add_narrow(edit band_sums.chunk(place, sums.per_tile), window, @weights_of(index))
    } else {
      sums.add_any(
        edit band_sums.chunk(place - band_size, sums.per_tile),
        bytes[at..],
        @weights_of(index),
      )
    }

    moved |= u64(1) << (place % band_size)
  }

  moved
}

inline fn Queue.weights_of(self, index: Int) -> Vector {
  [@weights[0][index], @weights[1][index], @weights[2][index]]
}

inline fn fetch_patch(bytes: [u8], at: Int) {
  bytes.prefetch(at)
  bytes.prefetch(at + 64)
}
