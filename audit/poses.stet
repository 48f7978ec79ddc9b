// Plays weights through the routine that the game will use, and works out how far off each vertex
// is. Poses are played a batch at a time, and compared with the true positions a strip at a time.

import ../format/block { Block }
import ../mesh/footprint { Footprint, strip_size }
import ../mesh/input { Combination, Face, Play }
import ../mesh/travel { Term, Travel }
import ../mesh/truth
import ../mesh/vector { Vector }

// Whether a block can be played with each of these weights, and compared with a face.
pub spec fn can_compare(
  packed: Block,
  face: Face,
  footprints: [Footprint],
  all_weights: [Combination],
) -> Bool {
  face.has_footprints(footprints)
    and packed.vertex_count() == face.neutral.size
    and packed.expression_count() == face.expressions.size
    and every weights in all_weights { face.accepts(weights) }
}

// Some weights, and where the block puts the vertices for them.
pub type Pose {
  weights: ProofOnly<List<F32>> = proof_only([]),
  plays: List<Play> = [],
  positions: List<Vector>,
}

fn Pose.play(edit self, packed: Block, weights: [F32]) {
  @weights = proof_only(weights)
  @plays = input.plays_of(weights)
  packed.blend(weights, edit @positions)
}

pub spec fn Pose.is_of(self, face: Face) -> Bool {
  face.accepts(@weights)
    and @weights.size <= block.max_expressions
    and identical(@plays, input.plays_among(@weights, @weights.size))
    and @positions.size == face.neutral.size
}

// How far a vertex is from its true position.
pub spec fn Pose.distance(self, face: Face, vertex: Int) -> F64 {
  require 0 <= vertex < face.neutral.size == @positions.size

  truth.distance(face, @weights, vertex, @positions[vertex])
}

pub spec fn Pose.shows(self, packed: Block, face: Face, weights: [F32]) -> Bool {
  @is_of(face)
    and identical(@weights, weights)
    and @positions.size == packed.vertex_count()
    and every vertex, position in @positions {
      identical(position, packed.position(weights, vertex))
    }
}

// The poses for a list of weights, from the one numbered `first`. Several are compared at a time,
// so that they share their reads of the true movements.
pub type Batch { pub readonly first: Size, pub readonly poses: List<Pose> }

// Returns the empty batch that comes before the first.
pub fn Batch.new() -> Batch { Batch { first: 0, poses: [] } }

pub fn Batch.end(self) -> Int { @first + @poses.size }

pub spec fn Batch.shows(self, packed: Block, face: Face, all_weights: [Combination]) -> Bool {
  @first + @poses.size <= all_weights.size
    and every offset, pose in @poses { pose.shows(packed, face, all_weights[@first + offset]) }
}

// Moves on to the weights that follow this batch, and reuses its memory.
pub fn Batch.play_next(edit self, packed: Block, face: Face, all_weights: [Combination]) {
  require @end() < all_weights.size
  proved require every weights in all_weights { face.accepts(weights) }
  proved require packed.vertex_count() == face.neutral.size,
    packed.expression_count() == face.expressions.size

  claim @first == (old self).end()
  claim @end() > (old self).end()
  claim @shows(packed, face, all_weights)

  first = @end()
  @first = first

  // A pose takes as much memory as an expression does, so a face with few gets small batches.
  count = min((face.expressions.size / 16).clamp(4, 32), all_weights.size - first)
  @poses.truncate(count)
  while @poses.size < count {
    @poses.push(Pose { positions: List.filled(face.neutral.size, vector.zero) })
  }

  @poses.parallel_each((offset, edit pose) => pose.play(packed, all_weights[first + offset]))
}

// Compares one strip with its true positions, in pose after pose.
pub type Gauge {
  pub readonly strip: Size,
  neutral: [Vector],
  positions: [Vector],
  travels: List<Travel>,
  terms: List<Term>,
}
  claim @neutral.size == @positions.size == @travels.size

// A new gauge has the strip at rest.
pub fn Gauge.new(strip: Size, face: Face) -> Gauge {
  neutral = face.neutral.chunk_up_to(strip, strip_size)
  travels = List.filled(neutral.size, [0.0; 3])
  Gauge { strip, neutral, positions: neutral, travels, terms: [] }
}

pub fn Gauge.size(self) -> Size { @neutral.size }

pub spec fn Gauge.is_of(self, face: Face) -> Bool {
  @strip * strip_size < face.neutral.size
    and identical(@neutral, face.neutral.chunk_up_to(@strip, strip_size))
}

pub inline fn Gauge.compare(edit self, pose: Pose, face: Face, footprints: [Footprint]) {
  from pose, face

  proved require @is_of(face), face.has_footprints(footprints), pose.is_of(face)

  spec first = (old @strip) * strip_size
  spec count = face.expressions.size

  claim @strip == old @strip, @is_of(face)
  claim every offset in 0..@size() {
    identical(@squared_error(offset).sqrt(), pose.distance(face, first + offset))
  }

  travel.list_terms(edit @terms, pose.plays, @strip, face, footprints)
  @positions = pose.positions.chunk_up_to(@strip, strip_size)
  vector.fetch(@positions)
  travel.add_up(@terms, edit @travels)
  prove every offset, moved in @travels {
    every axis in 0..3 {
      identical(moved[axis], truth.travel(face, pose.weights, first + offset, axis, count))
    }
  } by {
    travel.only_plays_count(face, footprints, pose.weights, first + offset, axis, count)
  }
}

// The square of a vertex's distance from its true position, in the pose that was last compared.
// It's inline so that a caller's loop over the strip can use vector instructions.
pub inline fn Gauge.squared_error(self, offset: Int) -> F64 {
  require 0 <= offset < @size()

  (position, rest, moved) = (@positions[offset], @neutral[offset], @travels[offset])
  x = F64(position[0]) - F64(rest[0]) - moved[0]
  y = F64(position[1]) - F64(rest[1]) - moved[1]
  z = F64(position[2]) - F64(rest[2]) - moved[2]
  x * x + y * y + z * z
}
