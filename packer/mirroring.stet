// Recognizes mirror pairs. It goes by movements and not by names, and a patch at a time. So it also
// finds the two halves of a symmetric expression, and the matching parts of a pair that an artist
// has touched up on one side.

import ../format/patch { Movements, Patch }
import ../mesh/vector { Axis }
import ./fitting { Target }

// `patch` serves the target as it is, and the candidate at `index` when it's mirrored.
pub data Partner { index: Int, patch: Patch }

// Finds the candidate that's most like the target's mirror image, if sharing a patch with it keeps
// both within their allowances and saves room.
pub fn find_partner(target: Target, candidates: [Target], axis: Axis) -> Partner? {
  index = try closest(mirrored(target, axis), candidates)
  common = try fitting.fit_both(target, mirrored(candidates[index], axis))
  separate_size = fitting.fit(target).size() + fitting.fit(candidates[index]).size()
  if common.size() < separate_size { Partner { index, patch: common } } else { none }
}

fn mirrored(target: Target, axis: Axis) -> Target {
  var image = target
  for edit movement in image.movements { movement = vector.mirrored(movement, axis) }
  image
}

fn closest(target: Target, candidates: [Target]) -> Int? {
  var best: Int? = none, best_gap = F64.infinity()
  for index, candidate in candidates {
    limit = min(best_gap, target.allowance + candidate.allowance)
    if gap_within(target.movements, candidate.movements, limit) is some(gap) {
      if gap == 0.0 { return index }
      best = index
      best_gap = gap
    }
  }

  best
}

// Returns the greatest distance between two patches' movements, or none if it's above the limit.
fn gap_within(a: Movements, b: Movements, limit: F64) -> F64? {
  var squared = 0.0
  for slot, movement in a {
    squared = max(squared, vector.squared_distance(movement, b[slot]))
    if squared > limit * limit { return none }
  }

  squared.sqrt()
}
