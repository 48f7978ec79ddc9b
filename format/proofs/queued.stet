// What a queue holds, as a plain list.

part of queue

// A patch to be added, with its weight along each axis.
pub spec data Job { offset: Int, place: Int, x: F32, y: F32, z: F32 }

spec fn Queue.job(self, at: Int) -> Job {
  require 0 <= at < capacity

  Job {
    offset: @offsets[at],
    place: @places[at],
    x: @weights[0][at],
    y: @weights[1][at],
    z: @weights[2][at],
  }
}

pub spec fn Queue.jobs(self) -> [Job] { range_list(0, @size).map(at => @job(at)) }

// The job for one of an index's references.
pub spec fn job_of(index: Index, at: Int, weight: F32, mirror_axis: Axis) -> Job {
  reference = index.references.get(at) else 0
  mirrored = if reference & 1 != 0 { -weight } else { weight }
  Job {
    offset: reference & ~u32(1),
    place: index.places.get(at) else 0,
    x: if mirror_axis is :x { mirrored } else { weight },
    y: if mirror_axis is :y { mirrored } else { weight },
    z: if mirror_axis is :z { mirrored } else { weight },
  }
}

pub spec fn jobs_of(run: Run, index: Index, weight: F32, mirror_axis: Axis) -> [Job] {
  range_list(run.first, run.first + run.count).map(at => job_of(index, at, weight, mirror_axis))
}

// All that decides which jobs a run gives.
pub spec data Recipe { index: Index, weights: List<F32>, mirror_axis: Axis }

pub spec fn Recipe.plays(self, run: Run) -> Bool {
  run.expression < @weights.size and @weights[run.expression] != 0.0
}

spec fn Recipe.playing_count(self, runs: [Run]) -> Int { runs.count(run => @plays(run)) }

pub spec fn Recipe.jobs(self, runs: [Run]) -> [Job] {
  run = runs.last() else return []
  earlier = @jobs(runs[..runs.size - 1])
  if not @plays(run) { return earlier }
  earlier + jobs_of(run, @index, @weights[run.expression], @mirror_axis)
}

// Runs that aren't playing give no jobs.
proof fn skip_idle(recipe: Recipe, runs: [Run], start: Int, batch: [Run], from: Int, to: Int) {
  require 0 <= start <= runs.size - batch.size, batch == runs[start..start + batch.size]
  require 0 <= from <= batch.size, 0 <= to <= batch.size
  require recipe.playing_count(batch[..from]) == recipe.playing_count(batch[..to])
  decreases (from - to).abs()
  claim identical(recipe.jobs(runs[..start + from]), recipe.jobs(runs[..start + to]))

  if from < to { skip_idle(recipe, runs, start, batch, from, to - 1) }
  if from > to { skip_idle(recipe, runs, start, batch, from - 1, to) }
}

pub proof fn jobs_can_be_added(recipe: Recipe, runs: [Run], bytes: [u8]) {
  require every run in runs {
    every at in run.first..run.first + run.count { recipe.index.is_safe_at(at, bytes) }
  }

  claim every job in recipe.jobs(runs) { bands.can_add(bytes, job.offset, job.place) }
}

// What one of a band's sums becomes as some jobs are added to it in turn.
pub spec fn add_jobs(start: F32, jobs: [Job], bytes: [u8], at: Int) -> F32 {
  job = jobs.last() else return start
  job.add_to(add_jobs(start, jobs[..jobs.size - 1], bytes, at), bytes, at)
}

pub spec fn Job.add_to(self, sum: F32, bytes: [u8], at: Int) -> F32 {
  offset = at - sums.per_tile * (@place % band_size)
  if not (0 <= offset < sums.per_tile and 0 <= @offset <= bytes.size) { return sum }
  sum + sums.term(bytes[@offset..], offset, [@x, @y, @z][offset / 32])
}

pub spec fn moves(jobs: [Job], place: Int) -> Bool {
  jobs.any(job => job.place % band_size == place)
}

pub spec fn has_added(before: [F32], after: [F32], moved: u64, jobs: [Job], bytes: [u8]) -> Bool {
  after.size == before.size
    and (every at in 0..after.size { identical(after[at], add_jobs(before[at], jobs, bytes, at)) })
    and every place in 0..band_size { has_bit(moved, place) == moves(jobs, place) }
}

proof fn one_more_job(
  start: [F32],
  before: [F32],
  after: [F32],
  moved: u64,
  jobs: [Job],
  next: Int,
  bytes: [u8],
) {
  require 0 <= next < jobs.size, has_added(start, before, moved, jobs[..next], bytes)
  require after.size == before.size, 0 <= jobs[next].place
  require every at in 0..after.size {
    identical(after[at], jobs[next].add_to(before[at], bytes, at))
  }

  claim has_added(
    start,
    after,
    moved | (u64(1) << (jobs[next].place % band_size)),
    jobs[..next + 1],
    bytes,
  )
}
