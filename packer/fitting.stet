// Finds the smallest patch that's close enough to an expression's movements.

import ../format/patch { Movements, Patch }
import ../mesh/vector

// The search for a step starts at twice the allowance, since rounding along just one axis may then
// use it all, and each try is a little finer. A step of 1.15 times the allowance fits one
// target, and the finer tries are for a patch that has to serve two.
const step_ratio = 0.93
const max_tries = 32

// What one expression does to one tile, and how far off the stored movements may be.
pub data Target { expression: Int, movements: Movements, allowance: F64 }

fn Target.accepts(self, movements: Movements) -> Bool {
  for slot, movement in movements {
    is_close = vector.squared_distance(movement, @movements[slot]) <= @allowance * @allowance
    if not is_close { return false }
  }

  true
}

pub fn fit(target: Target) -> Patch {
  coarsest(target.movements, target.allowance, movements => target.accepts(movements))
    else :exact(target.movements)
}

// Returns one patch that serves both targets, if it can find one.
pub fn fit_both(a: Target, b: Target) -> Patch? {
  if a.movements == b.movements {
    return fit(if a.allowance < b.allowance { a } else { b })
  }

  total = a.allowance + b.allowance
  if total == 0.0 { return none }

  // The compromise uses up the same fraction of each allowance.
  var between = a.movements
  for slot, movement in b.movements {
    for axis in 0..3 {
      between[slot][axis] += (movement[axis] - a.movements[slot][axis]) * F32(a.allowance / total)
    }
  }

  coarsest(
    between,
    min(a.allowance, b.allowance),
    movements => a.accepts(movements) and b.accepts(movements),
  )
}

fn coarsest(movements: Movements, allowance: F64, accepts: fn(Movements) -> Bool) -> Patch? {
  var step = 2.0 * allowance
  for _ in 0..max_tries {
    if patch.quantize(movements, step) is some(found) and accepts(found.movements()) {
      return found
    }

    step *= step_ratio
  }

  none
}
