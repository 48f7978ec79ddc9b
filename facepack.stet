// Packs a face's expressions into a small block of bytes, and blends them straight from it.

pub module

import ./audit/faithfulness
import ./audit/misses
import ./audit/report
import ./format/block
import ./mesh/copies
import ./mesh/input
import ./mesh/symmetry
import ./mesh/vector
import ./packer/attempts { Attempt }
import ./packer/cutoffs
import ./packer/plan

pub type Vector = vector.Vector
pub type Axis = vector.Axis
pub type Face = input.Face
pub type Region = input.Region
pub type Combination = input.Combination
pub type Miss = input.Miss
pub type PackError = input.PackError
pub type Block = block.Block
pub type OpenError = block.OpenError
pub type Storage = block.Storage
pub type Report = report.Report
pub type Worst = report.Worst

// Packs a face for `Block.open`. In each of the combinations, `Block.blend` will put every vertex
// within its own tolerance of its true position, as a straight-line distance. That's the smallest
// among the regions that list the vertex, or `tolerance` if none does.
//
// A blend will skip each weight whose size is below the block's cutoff. That's `cutoff`, which has
// to be from 0 to 1, or less if skipping would cost one of the combinations more than a quarter of
// a vertex's own tolerance.
pub fn pack(face: Face, combinations: [Combination], tolerance: F64, cutoff: F32 = 0.0) -> List<u8>
    fails PackError {
  claim if succeeds { faithfulness.is_faithful(Block.open(result), face) }
  claim if succeeds { Block.open(result).cutoff() <= cutoff }
  claim if succeeds { 0.0 <= cutoff <= 1.0 }
  claim if succeeds {
    every weights in combinations {
      misses.is_within_tolerance(
        Block.open(result),
        face,
        weights,
        input.own_tolerances(face, tolerance),
      )
    }
  }

  claim if succeeds {
    every weights in combinations {
      cutoffs.loses_little(
        face,
        weights,
        Block.open(result).cutoff(),
        input.own_tolerances(face, tolerance),
      )
    }
  }

  claim if succeeds {
    face.has_sound_regions() and faithfulness.links_all_copies(Block.open(result), face)
  }

  footprints = input.validate(face, combinations, tolerance, cutoff)
  tolerances = input.own_tolerances(face, tolerance)
  originals = copies.originals_of(face)
  var attempt = Attempt.skip_a_quarter
  loop {
    decreases Attempt.all.size - Int(attempt)

    choice = cutoffs.choose(face, footprints, combinations, tolerances, cutoff, attempt)
    {
      bytes = plan.block_of(face, footprints, combinations, originals, choice)
        else fail PackError.too_large
      packed = faithfulness.open_and_check(bytes, face, originals, choice.cutoff)
      misses.check(packed, face, footprints, combinations, tolerances)
      return bytes
    } catch failure {
      attempt = attempt.next(failure, combinations, choice.cutoff) else fail failure
    }
  }
}

// Plays any mixes, supplied or not, as the game would, and reports the largest error in each of the
// face's regions and in the rest of it. An error above a tolerance isn't a failure.
pub fn measure(packed: Block, face: Face, mixes: [Combination]) -> Report fails PackError {
  claim if succeeds {
    packed.vertex_count() == face.neutral.size
      and face.has_sound_regions()
      and result.regions.size == face.regions.size
      and report.is_worst(result.rest, input.outside_regions(face), packed, face, mixes)
      and every index, region in face.regions {
        report.is_worst(result.regions[index], region.vertices, packed, face, mixes)
      }
  }

  footprints = input.validate_face(face)
  input.validate_combinations(face, mixes)
  if packed.vertex_count() != face.neutral.size { fail :wrong_block }
  if packed.expression_count() != face.expressions.size { fail :wrong_block }
  report.of(packed, face, footprints, mixes)
}

// Returns each vertex's counterpart on the other side of a symmetric mesh, for `Face.twins`.
pub fn find_twins(positions: [Vector], mirror_axis: Axis = :x) -> List<Int> fails PackError {
  input.validate_positions(positions)
  symmetry.find_twins(positions, mirror_axis)
}
