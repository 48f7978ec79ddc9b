import random
import ./patch { Patch, Quantized }
import ./samples { reseal, small_block }
import ./plain_writer { Contents, Reference, Tile }

// Blends from what the writer was given, one number at a time.
fn plain_blend(contents: Contents, weights: [F32]) -> List<Vector> {
  var positions = contents.neutral
  for tile in contents.tiles {
    playing = tile.references.filter(reference => {
      weight = weights[reference.expression]
      weight != 0.0 and not (-contents.cutoff < weight < contents.cutoff)
    })

    if playing.is_empty() { continue }
    for slot, vertex in tile.vertices {
      for axis in 0..3 {
        var sum = F32(0)
        for reference in playing {
          is_negated = reference.is_mirrored and axis == Int(contents.mirror_axis)
          weight = if is_negated {
            -weights[reference.expression]
          } else {
            weights[reference.expression]
          }

          sum += match contents.patches[reference.patch] {
            :exact(movements) => movements[axis][slot] * weight
            :quantized(stored) =>
              F32(stored.levels[axis][slot]) * (patch.step_of(stored.step_code) * weight)
          }
        }

        positions[vertex][axis] += sum
      }
    }
  }

  positions
}

// Returns a patch whose codes need just these widths.
fn patch_of_widths(widths: [Int; 3], edit rng: random.Rng) -> Patch {
  var levels = [[i16(0); tile_size]; 3]
  for axis, width in widths {
    base = -32_768 + rng.below(65_537 - (1 << width))
    var codes = List.filled_by(tile_size - 2, _ => rng.below(1 << width)) + [0, (1 << width) - 1]
    rng.shuffle(edit codes)
    for slot, code in codes { levels[axis][slot] = i16(base + code) }
  }

  :quantized(Quantized { step_code: u16(0x3c00 + rng.below(0x400)), levels })
}

fn random_vector(edit rng: random.Rng) -> Vector {
  [F32(rng.normal()), F32(rng.normal()), F32(rng.normal())]
}

fn random_contents(expression_count: ExpressionCount, edit rng: random.Rng) -> Contents {
  var patches =
    List.filled_by(5, _ => patch_of_widths([rng.below(17), rng.below(17), rng.below(17)], edit rng))
  var exact = samples.all_alike(vector.zero)
  for edit parts in exact {
    for edit part in parts { part = F32(rng.normal()) }
  }

  patches.insert(rng.below(6), :exact(exact))

  var vertices = List.filled_by(80, vertex => vertex), tiles = List<Tile>()
  rng.shuffle(edit vertices)
  for members in vertices[..75].chunks(tile_size) {
    var references = List<Reference>()
    for expression in 0..expression_count {
      if rng.chance(0.3) {
        references.push(Reference { expression, patch: rng.below(6), is_mirrored: rng.chance(0.5) })
      }
    }

    tiles.push(Tile { vertices: members, references })
  }

  neutral = List.filled_by(80, _ => random_vector(edit rng))
  Contents { neutral, expression_count, mirror_axis: Axis.all[rng.below(3)], tiles, patches }
}

test "a blend, worked by hand" {
  bytes = small_block()
  positions = Block.open(bytes).blended([0.5, 9.0, 2.0])
  expect positions == [[1.5, 1.0, 1.5], [0.0, 5.0, 0.0], [-3.0, 4.0, 6.0]]
}

test "a blend overwrites whatever was in its buffer" {
  bytes = small_block()
  var positions = List.filled(3, [F32.nan(); 3])
  Block.open(bytes).blend([0.0, each(0.0, 1.0), -0.0], edit positions)
  expect positions == samples.small_contents().neutral
  expect positions[1][0].bits() == F32(-0.0).bits()
}

test "codes of every width are unpacked" {
  var rng = random.new(1)
  for width in 0..=16 {
    contents = Contents {
      neutral: List.filled(tile_size, vector.zero),
      expression_count: 1,
      tiles: [
        Tile {
          vertices: List.filled_by(tile_size, vertex => vertex),
          references: [Reference { expression: 0, patch: 0 }],
        },
      ],
      patches: [patch_of_widths([width, 16 - width, width], edit rng)],
    }

    bytes = try plain_writer.write(contents)
    expect Block.open(bytes).blended([1.0]) == plain_blend(contents, [1.0])
  }
}

test "blending matches a plain version" (seed: Int) {
  var rng = random.new(seed)
  expression_count = try rng.choice([0, 1, 63, 64, 65, 130])
  contents = random_contents(expression_count, edit rng)
  weights =
    List.filled_by(expression_count, _ => F32(if rng.chance(0.5) { rng.normal() } else { 0.0 }))
  bytes = try plain_writer.write(contents)
  expect Block.open(bytes).blended(weights) == plain_blend(contents, weights)
}

// Has several bands, in which a vertex's number is up to `disorder` from its place in the tiles.
// Some vertices are in no tile, and some neutral positions have a -0.
fn long_contents(disorder: F64, edit rng: random.Rng) -> Contents {
  var contents = random_contents(24, edit rng)
  count = 4000 + rng.below(1000)
  contents.neutral = List.filled_by(count, _ => [-0.0, F32(rng.float()), 0.0])
  keys = List.filled_by(count, vertex => F64(vertex) + disorder * rng.float())
  free = List.filled_by(count, vertex => vertex).filter(_ => rng.chance(0.95))
  contents.tiles = free.sorted_by(vertex => keys[vertex]).chunks(tile_size).map(vertices => {
    var references = List<Reference>()
    density = rng.float()
    for expression in 0..contents.expression_count {
      if rng.chance(density) {
        references.push(Reference { expression, patch: rng.below(6), is_mirrored: rng.chance(0.5) })
      }
    }

    Tile { vertices, references }
  })

  for edit narrow in contents.patches[..3] {
    narrow = patch_of_widths([rng.below(9), rng.below(9), rng.below(9)], edit rng)
  }

  contents
}

fn all_bits(positions: [Vector]) -> List<u32> {
  positions.flat_map(position => position.map(part => part.bits()))
}

test "a long block matches the plain version bit for bit, in any order of vertices" (seed: Int) {
  var rng = random.new(seed)
  contents = long_contents(try rng.choice([0.0, 50.0, 1000.0, 1e6]), edit rng)
  share = try rng.choice([0.0, 0.1, 1.0])
  var weights = List.filled_by(24, _ => F32(if rng.chance(share) { rng.normal() } else { 0.0 }))
  weights[rng.below(24)] = try rng.choice([F32(0), -0.0, 1e-42, F32.infinity(), F32.nan()])
  bytes = try plain_writer.write(contents)
  var positions = List.filled(contents.neutral.size, [F32.nan(); 3])
  Block.open(bytes).blend(weights, edit positions)
  expect all_bits(positions) == all_bits(plain_blend(contents, weights))
}

test "a long block with a cutoff matches the plain version, and skipping is like zero" (seed: Int) {
  var rng = random.new(seed), contents = long_contents(50.0, edit rng)
  cutoff = try rng.choice([F32.from_bits(1), 1e-40, 0.001, 2.0, F32.max_value()])
  contents.cutoff = cutoff
  faint = [F32(0), F32.from_bits(cutoff.bits() - 1), cutoff / 4.0]
  loud = [cutoff, F32.from_bits(cutoff.bits() + 1), F32.infinity(), F32.nan()]
  share = try rng.choice([0.0, 0.1, 0.5])
  var weights = List<F32>(), zeroed = List<F32>()
  for _ in 0..24 {
    (plays, sign) = (rng.chance(share), F32(if rng.chance(0.5) { 1 } else { -1 }))
    weight = sign * if plays { loud[rng.below(4)] } else { faint[rng.below(3)] }
    weights.push(weight)
    zeroed.push(if plays { weight } else { 0.0 })
  }

  bytes = try plain_writer.write(contents)
  without_cutoff = try plain_writer.write(Contents { ..contents, cutoff: 0.0 })
  bits = all_bits(Block.open(bytes).blended(weights))
  expect bits == all_bits(plain_blend(contents, weights))
  expect bits == all_bits(Block.open(without_cutoff).blended(zeroed))
}

test "a vertex that a forged block puts in two tiles gets both movements" {
  var contents = samples.small_contents()
  contents.tiles[1].vertices = [0]
  bytes = try plain_writer.write(contents)
  expect Block.open(bytes).blended([1.0, 0.0, 2.0])[0] == [0.0, 6.0, 9.0]
}

test "a forged block that opens can be blended" {
  intact = small_block(cutoff: each(F32(0), 0.25))
  var opened_count = 0
  for at in 4..intact.size - 4 {
    for change in [1, 2, 16, 128, 255] {
      var bytes = copy intact
      bytes[at] ^= u8(change)
      reseal(edit bytes)
      opened = Block.open(bytes) catch :malformed { continue }
      positions = opened.blended(List.filled(opened.expression_count(), F32(1)))
      expect positions.size == opened.vertex_count()
      opened_count += 1
    }
  }

  expect opened_count > 100
}

test "a forged block with wide and exact patches can be blended, if it opens" (seed: Int) {
  var rng = random.new(seed)
  var bytes = try plain_writer.write(random_contents(70, edit rng))
  for _ in 0..=rng.below(3) { bytes[rng.below(bytes.size)] ^= u8(1) << rng.below(8) }
  reseal(edit bytes)
  opened = Block.open(bytes) catch _ { return }
  positions = opened.blended(List.filled(opened.expression_count(), F32(1)))
  expect positions.size == opened.vertex_count()
  expect opened.storage().size == opened.expression_count()
}

// Every expression moves every one of the tiles, which are in two bands.
fn crowded_contents(expression_count: ExpressionCount, edit rng: random.Rng) -> Contents {
  var contents = random_contents(expression_count, edit rng)
  contents.patches[0] = patch_of_widths([8, 0, 3], edit rng)
  contents.neutral = List.filled_by(3 * 70, _ => random_vector(edit rng))
  contents.tiles = List.filled_by(70, tile => Tile {
    vertices: [3 * tile + 2, 3 * tile],
    references: List.filled_by(expression_count, expression => {
      Reference { expression, patch: rng.below(6), is_mirrored: rng.chance(0.5) }
    }),
  })

  contents
}

test "a band that fills the queue, or has several batches of runs, matches the plain version" {
  var rng = random.new(1)
  contents = crowded_contents(260, edit rng)
  spacing = each(1, 37, 259)
  weights = List.filled_by(260, index => F32(if index % spacing == 0 { rng.normal() } else { 0.0 }))
  bytes = try plain_writer.write(contents)
  expect all_bits(Block.open(bytes).blended(weights)) == all_bits(plain_blend(contents, weights))
}

// Unlike a flipped bit, most of these edits leave a block that opens.
type Forgery = copy_slot | any_slot | copy_reference | shift_reference | patch_byte

fn forge(edit bytes: [u8], layout: Layout, forgery: Forgery, edit rng: random.Rng) {
  slot_at = layout.slots_at() + 4 * rng.below(tile_size * layout.tile_count)
  reference_at = layout.references_at() + 4 * rng.below(layout.reference_count)
  match forgery {
    :copy_slot => bytes.copy_items(layout.slots_at(), slot_at, 4)
    :any_slot => bytes.store_le32(slot_at, u32(rng.below(layout.vertex_count + 1)))
    :copy_reference => bytes.copy_items(layout.references_at(), reference_at, 4)
    :shift_reference =>
      bytes.store_le32(reference_at, u32(bytes.size - padding_size - rng.below(500)))
    :patch_byte => bytes[bytes.size - 1 - rng.below(bytes.size - layout.patches_at())] ^= 0x11
  }
}

test "a forged block with two crowded bands can be blended, and moves only what it lists" {
  var rng = random.new(2)
  intact = try plain_writer.write(crowded_contents(9, edit rng))
  layout = Block.open(intact).layout
  forgery = each(Forgery.all)
  var opened_count = 0
  for _ in 0..20 {
    var bytes = copy intact
    for _ in 0..=rng.below(3) { forge(edit bytes, layout, forgery, edit rng) }
    reseal(edit bytes)
    opened = Block.open(bytes) catch :malformed { continue }
    listed = Set.of(List.filled_by(opened.slot_count(), slot => Int(opened.vertex_in(slot))))
    for vertex, position in opened.blended(List.filled(9, F32.infinity())) {
      if not listed.has(vertex) {
        expect all_bits([position]) == all_bits([opened.neutral(vertex)])
      }
    }

    expect opened.storage().sum(storage => storage.patch_count) == layout.reference_count
    opened_count += 1
  }

  expect opened_count > 0
}
