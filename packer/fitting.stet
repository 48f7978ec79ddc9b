// Finds the smallest patch that's close enough to an expression's movements.

import ../format/patch { Movements, Patch, tile_size }
import ./gaps

// The search for a step starts at twice the allowance, since rounding along just one axis may then
// use it all, and each try is a little finer. A step of 1.15 times the allowance fits one
// target, and the finer tries are for a patch that has to serve two.
const step_ratio = 0.93
const max_tries = 32

// What one expression does to one tile, and how far off the stored movements may be.
pub data Target { expression: Int, movements: Movements, allowance: F64 }

// Whether two targets' tiles have the same tolerance to share out. A region can make one tighter,
// and so can a weight that's skipped on one side.
pub type Tightness = equal | unequal

// Whether some movements are close enough, once they're rounded to a step.
inline fn Target.accepts(self, movements: Movements, step: F32) -> Bool {
  gaps.is_within(@movements, @allowance * @allowance, (axis, slot) => {
    patch.level_of(movements[axis][slot], step) * step
  })
}

pub simd fn fit(target: Target) -> Patch {
  coarsest(target.movements, target.allowance, step => target.accepts(target.movements, step))
    else :exact(target.movements)
}

// Returns one patch that serves both targets, if it can find one. It tries three kinds, cheapest
// first. The stricter target's own patch costs that target nothing. A compromise spends part of
// each allowance on the gap, so it needs a finer step. An exact patch is the largest of all.
pub simd fn fit_both(a: Target, b: Target, tiles: Tightness) -> Patch? {
  if can_use_stricter(a, b, tiles) {
    return fit(if a.allowance < b.allowance { a } else { b })
  }

  compromise(a, b) else exact_for_both(a, b)
}

// Any patch for the stricter target serves the other too, if that one's extra allowance covers the
// gap. This leaves the whole gap on one side of the face, so it's only for tiles of which one is
// meant to be looser. Equally tight tiles share the gap, unless there's none.
fn can_use_stricter(a: Target, b: Target, tiles: Tightness) -> Bool {
  if a.movements == b.movements { return true }
  tiles is :unequal and gaps.between(a.movements, b.movements) <= (a.allowance - b.allowance).abs()
}

// Quantizes movements that are between the two, where they use the same fraction of each allowance.
inline fn compromise(a: Target, b: Target) -> Patch? {
  total = a.allowance + b.allowance
  if total == 0.0 { return none }
  between = partway(a.movements, b.movements, F32(a.allowance / total))
  coarsest(
    between,
    min(a.allowance, b.allowance),
    step => a.accepts(between, step) and b.accepts(between, step),
  )
}

// An exact patch needs no room for a step, but a compromise is still rounded to F32s. So this takes
// one side's movements if they'll do, and otherwise leaves both sides equally much to spare.
fn exact_for_both(a: Target, b: Target) -> Patch? {
  gap = gaps.between(a.movements, b.movements)
  if gap <= b.allowance { return :exact(a.movements) }
  if gap <= a.allowance { return :exact(b.movements) }
  between = partway(a.movements, b.movements, F32((gap + a.allowance - b.allowance) / (2.0 * gap)))
  serves_both = gaps.between(between, a.movements) <= a.allowance
    and gaps.between(between, b.movements) <= b.allowance
  if serves_both { :exact(between) } else { none }
}

inline fn partway(start: Movements, end: Movements, fraction: F32) -> Movements {
  var between = start
  for axis in 0..3 {
    for slot in 0..tile_size {
      between[axis][slot] += (end[axis][slot] - start[axis][slot]) * fraction
    }
  }

  between
}

inline fn coarsest(movements: Movements, allowance: F64, accepts: fn(F32) -> Bool) -> Patch? {
  var step = 2.0 * allowance
  for _ in 0..max_tries {
    if patch.step_code_of(step) is some(code) and accepts(patch.step_of(code)) {
      if patch.quantize(movements, step) is some(found) { return found }
    }

    step *= step_ratio
  }

  none
}
