// The attempts that `pack` makes at a block, and its rule for trying again.

import ../mesh/input { Combination, PackError }

// In the order that they're tried. `share` is how much of a vertex's tolerance the skipped weights
// may use. The second is for when the first leaves too little for the rounding of floats, or needs
// too large a block. Even skipping movements that cancel changes that rounding, so the last has no
// cutoff at all.
pub table Attempt | has_cutoff: Bool | share: F64 {
  skip_a_quarter  | true             | 0.25
  skip_at_no_loss | true             | 0.0
  skip_nothing    | false            | 0.0
}

// Returns what to try after this attempt has failed with the cutoff that it chose, or none if the
// failure is final. Later attempts only skip less, so they can only help if the cutoff is to blame.
pub fn Attempt.next(
  self,
  failure: PackError,
  combinations: [Combination],
  cutoff: F32,
) -> Attempt? {
  claim if result is some(later) { Int(later) > Int(self) }

  may_be_to_blame = match failure {
    :too_large => cutoff > 0.0
    :tolerance_missed(_) => skips_any(combinations, cutoff)
    else => false
  }

  if not may_be_to_blame { return none }
  match self {
    :skip_a_quarter => :skip_at_no_loss
    :skip_at_no_loss => :skip_nothing
    :skip_nothing => none
  }
}

fn skips_any(combinations: [Combination], cutoff: F32) -> Bool {
  combinations.any(weights => weights.any(weight => 0.0 < weight.abs() < cutoff))
}
