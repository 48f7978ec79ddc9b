// Recognizes mirror pairs. It goes by movements and not by names, and a patch at a time. So it also
// finds the two halves of a symmetric expression, and the matching parts of a pair that an artist
// has touched up on one side.

import ../format/patch { Patch }
import ../mesh/vector { Axis }
import ./fitting { Target, Tightness }
import ./gaps

// `patch` serves the target as it is, and any partner among the candidates when it's mirrored.
pub data Choice { patch: Patch, partner: Int? = none }

// Fits a patch to a target. It's shared with the candidate that's most like the target's mirror
// image, if that keeps both within their allowances and saves room.
pub fn choose_patch(target: Target, candidates: [Target], axis: Axis, tiles: Tightness) -> Choice {
  alone = Choice { patch: fitting.fit(target) }
  partner = closest(mirrored(target, axis), candidates) else return alone
  common = fitting.fit_both(target, mirrored(candidates[partner], axis), tiles) else return alone
  growth = common.size() - alone.patch.size()
  saves_room = growth <= 0 or growth < fitting.fit(candidates[partner]).size()
  if saves_room { Choice { patch: common, partner } } else { alone }
}

fn mirrored(target: Target, axis: Axis) -> Target {
  var image = target
  for edit part in image.movements[Int(axis)] { part = -part }
  image
}

simd fn closest(target: Target, candidates: [Target]) -> Int? {
  var best: Int? = none, best_gap = F64.infinity()
  for index, candidate in candidates {
    limit = min(best_gap, target.allowance + candidate.allowance)
    is_near = gaps.is_within(target.movements, limit * limit, (axis, slot) => {
      candidate.movements[axis][slot]
    })

    if not is_near { continue }
    (best, best_gap) = (index, gaps.between(target.movements, candidate.movements))
    if best_gap == 0.0 { break }
  }

  best
}
