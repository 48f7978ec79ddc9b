// Why a band's jobs give each of its tiles the plain blend's sums.

part of block

spec fn Block.counted(self, weights: [F32]) -> [F32] { plain.counted(weights, @weight_cutoff) }

spec fn Block.frame(self, weights: [F32]) -> Frame {
  Frame { bytes: @bytes, layout: @layout, mirror_axis: @mirror_axis, weights: @counted(weights) }
}

spec fn Block.recipe(self, weights: [F32]) -> Recipe {
  Recipe { index: @index, weights: @counted(weights), mirror_axis: @mirror_axis }
}

// Whether a band's sums are what the plain blend has, with 0 for those that it has no tile for.
spec fn are_plain_sums(band_sums: [F32], moved: u64, frame: Frame, members: [tiles.Tile]) -> Bool {
  count = frame.layout.expression_count
  band_sums.size >= band_size * per_tile
    and (every at in 0..band_size * per_tile {
      identical(
        band_sums[at],
        if at / per_tile < members.size {
          frame.sum(members[at / per_tile].number, at % per_tile, count)
        } else {
          0.0
        },
      )
    })
    and every place in 0..band_size {
      has_bit(moved, place) == (place < members.size and frame.moves(members[place].number, count))
    }
}

proof fn jobs_join(start: F32, first: [Job], second: [Job], bytes: [u8], at: Int) {
  claim identical(
    queue.add_jobs(start, first + second, bytes, at),
    queue.add_jobs(queue.add_jobs(start, first, bytes, at), second, bytes, at),
  )
}

proof fn runs_join(recipe: Recipe, runs: [Run], done: Int, count: Int) {
  require 0 <= done, 0 <= count <= runs.size - done
  claim identical(
    recipe.jobs(runs[..done + count]),
    recipe.jobs(runs[..done]) + recipe.jobs(runs[done..][..count]),
  )
}

// The jobs that one expression has in a band's tiles before `end` add its patch to each of those.
proof fn run_adds_patches(
  packed: Block,
  weights: [F32],
  first: Int,
  end: Int,
  expression: Int,
  at: Int,
  sum: F32,
) {
  spec index = packed.index
  spec number = first + at / per_tile

  require first % band_size == 0, 0 <= first <= end <= min(first + band_size, index.tiles.size)
  require 0 <= at < band_size * per_tile, weights.size == packed.layout.expression_count
  require 0 <= expression < weights.size, packed.counted(weights)[expression] != 0.0

  spec jobs = range_list(
    bands.position(index.tiles, first, expression),
    bands.position(index.tiles, end, expression),
  ).map(entry => queue.job_of(index, entry, weights[expression], packed.mirror_axis))
  spec frame = packed.frame(weights)

  claim identical(
    queue.add_jobs(sum, jobs, packed.bytes, at),
    if number < end {
      frame.add(sum, index.tiles[number].number, at % per_tile, expression)
    } else {
      sum
    },
  )
  claim queue.moves(jobs, at / per_tile)
    == (number < end and frame.plays(index.tiles[number].number, expression))

  if first == end { return }
  run_adds_patches(packed, weights, first, end - 1, expression, at, sum)
  tile = index.tiles[end - 1]
  entry = bands.position(index.tiles, end - 1, expression)
  earlier = range_list(bands.position(index.tiles, first, expression), entry)
    .map(each => queue.job_of(index, each, weights[expression], packed.mirror_axis))
  prove tile.has_references_of(packed.bytes, packed.layout)
  prove bands.position(index.tiles, first, expression) <= entry
  prove bands.position(index.tiles, end, expression) == entry + tile.uses(expression)
  if tile.expressions.find_where(each => each == expression) is some(rank) {
    prove index.references.get(entry) == tile.references[rank],
      (index.places.get(entry) else 0) % band_size == end - 1 - first
    prove plain.reference_of(packed.bytes, packed.layout, tile.number, expression)
      == tile.references[rank]
    prove identical(
      jobs,
      earlier + [queue.job_of(index, entry, weights[expression], packed.mirror_axis)],
    )
  } else {
    prove tile.uses(expression) == 0
  }
}

// A band's runs for the expressions below `count` are the first `done` of them.
proof fn runs_add_patches(
  packed: Block,
  weights: [F32],
  band: Int,
  done: Int,
  count: Int,
  at: Int,
) {
  spec index = packed.index
  spec number = band_size * band + at / per_tile

  require 0 <= band < index.bands.size, 0 <= at < band_size * per_tile
  require 0 <= count <= weights.size == packed.layout.expression_count

  spec runs = index.bands[band].runs

  require 0 <= done <= runs.size,
    every rank, run in runs { (rank < done) == (run.expression < count) }
  decreases count

  spec jobs = packed.recipe(weights).jobs(runs[..done])
  spec frame = packed.frame(weights)

  claim identical(
    queue.add_jobs(0.0, jobs, packed.bytes, at),
    if number < index.tiles.size {
      frame.sum(index.tiles[number].number, at % per_tile, count)
    } else {
      0.0
    },
  )
  claim queue.moves(jobs, at / per_tile)
    == (number < index.tiles.size and frame.moves(index.tiles[number].number, count))

  if count == 0 { return }

  first = band_size * band
  end = min(first + band_size, index.tiles.size)
  prove bands.are_runs(runs, index.tiles, first, end, weights.size)
  has_run = done > 0 and runs[done - 1].expression == count - 1
  earlier_done = if has_run { done - 1 } else { done }
  runs_add_patches(packed, weights, band, earlier_done, count - 1, at)
  earlier = packed.recipe(weights).jobs(runs[..earlier_done])
  if packed.counted(weights)[count - 1] != 0.0 {
    added = range_list(
      bands.position(index.tiles, first, count - 1),
      bands.position(index.tiles, end, count - 1),
    ).map(entry => queue.job_of(index, entry, weights[count - 1], packed.mirror_axis))
    prove identical(jobs, earlier + added)
    run_adds_patches(
      packed,
      weights,
      first,
      end,
      count - 1,
      at,
      queue.add_jobs(0.0, earlier, packed.bytes, at),
    )
    jobs_join(0.0, earlier, added, packed.bytes, at)
  }
}

proof fn band_gives_plain_sums(
  packed: Block,
  weights: [F32],
  band: Int,
  band_sums: [F32],
  moved: u64,
) {
  require 0 <= band < packed.index.bands.size, weights.size == packed.layout.expression_count

  spec runs = packed.index.bands[band].runs
  spec jobs = packed.recipe(weights).jobs(runs[..runs.size])

  require band_sums.size >= band_size * per_tile
  require every at in 0..band_size * per_tile {
    identical(band_sums[at], queue.add_jobs(0.0, jobs, packed.bytes, at))
  }

  require every place in 0..band_size { has_bit(moved, place) == queue.moves(jobs, place) }

  claim are_plain_sums(band_sums, moved, packed.frame(weights), packed.index.members(band))

  members = packed.index.members(band)
  prove every at in 0..band_size * per_tile {
    identical(
      band_sums[at],
      if at / per_tile < members.size {
        packed.frame(weights).sum(members[at / per_tile].number, at % per_tile, weights.size)
      } else {
        0.0
      },
    )
  } by {
    runs_add_patches(packed, weights, band, runs.size, weights.size, at)
  }

  prove every place in 0..band_size {
    has_bit(moved, place)
      == (place < members.size and packed.frame(weights).moves(members[place].number, weights.size))
  } by {
    runs_add_patches(packed, weights, band, runs.size, weights.size, per_tile * place)
  }
}
