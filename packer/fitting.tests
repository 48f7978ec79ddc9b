import random
import ../format/patch { Quantized }
import ../format/samples { movements_of }

fn squared_distance(a: Movements, b: Movements, slot: Int) -> F64 {
  var squared = 0.0
  for axis in 0..3 { squared += (F64(a[axis][slot]) - F64(b[axis][slot])).powi(2) }
  squared
}

fn Target.is_served_by(self, movements: Movements) -> Bool {
  for slot in 0..tile_size {
    if not (squared_distance(movements, @movements, slot) <= @allowance * @allowance) {
      return false
    }
  }

  true
}

// Movements that grow evenly from nothing to `reach` along each axis.
fn ramp(reach: F32, allowance: F64) -> Target {
  var parts = [F32(0); tile_size]
  for slot in 0..tile_size { parts[slot] = reach * F32(slot) / 31.0 }
  Target { expression: 0, movements: [parts; 3], allowance }
}

test "a patch's width follows its range and its allowance" {
  // The header takes 10 bytes, and each bit on all three axes takes 12.
  expect fit(ramp(1.0, 0.3)).size() == 10 + 2 * 12
  expect fit(ramp(1.0, 0.01)).size() <= 10 + 7 * 12
  expect fit(ramp(0.01, 0.003)).size() == 10 + 2 * 12
}

test "a patch is exact where 16 bits aren't enough" {
  target = ramp(1.0, each(0.0, 1e-7))
  expect fit(target) == :exact(target.movements)
}

test "a patch is within its allowance" (reach: i16, thousandths: u16) {
  target = ramp(F32(reach) / 7.0, F64(thousandths) / 1000.0)
  stored = movements_of(fit(target))
  for slot in 0..tile_size {
    expect squared_distance(stored, target.movements, slot).sqrt() <= target.allowance
  }
}

test "one patch serves two targets only if their allowances cover the gap" {
  strict = ramp(1.0, 0.01)
  loose = ramp(1.02, 0.04)
  shared_movements = movements_of(try fit_both(strict, loose, :equal))
  expect strict.is_served_by(shared_movements) and loose.is_served_by(shared_movements)
  expect fit_both(strict, ramp(1.02, 0.02), :equal) is none
}

test "equal targets are served at the stricter allowance" {
  expect fit_both(ramp(1.0, 0.3), ramp(1.0, 0.0), :equal) == :exact(ramp(1.0, 0.0).movements)
  expect fit_both(ramp(1.0, 0.01), ramp(1.0, 0.3), :equal) == fit(ramp(1.0, 0.01))
}

test "a tight tile's own patch serves a loose one only if that has room for its error too" {
  (tight, loose) = (ramp(1.0, 0.01), ramp(1.2, 0.36))
  expect fit_both(tight, loose, :unequal) == fit(tight)
    and fit_both(loose, tight, :unequal) == fit(tight)

  // The gap is 0.346.
  barely = ramp(1.2, each(0.34, 0.347, 0.35))
  if fit_both(tight, barely, :unequal) is some(common) {
    expect barely.is_served_by(movements_of(common))
  }
}

test "equally tight tiles share the gap, even if the stricter target's own patch would serve both" {
  (strict, loose) = (ramp(1.0, 0.01), ramp(1.2, 0.36))
  common = try fit_both(strict, loose, :equal)
  expect loose.is_served_by(movements_of(fit(strict))) and common != fit(strict)
  expect strict.is_served_by(movements_of(common)) and loose.is_served_by(movements_of(common))
}

fn plain_quantize(movements: Movements, wanted_step: F64) -> Patch? {
  step_code = try patch.StepCode.of(u16(F32(wanted_step).bits() >> 16))
  var levels = [[i16(0); tile_size]; 3]
  for axis, parts in movements {
    for slot, part in parts {
      level = try (part / patch.step_of(step_code)).round_half_even().to_int()
      levels[axis][slot] = try i16.of(level)
    }
  }

  :quantized(Quantized { step_code, levels })
}

fn plain_fit(target: Target) -> Patch {
  var step = 2.0 * target.allowance
  for _ in 0..max_tries {
    if plain_quantize(target.movements, step) is some(found) {
      if target.is_served_by(movements_of(found)) { return found }
    }

    step *= step_ratio
  }

  :exact(target.movements)
}

test "fitting matches a plain version, from the smallest floats to the largest" (seed: Int) {
  var rng = random.new(seed)
  scale = try rng.choice([1e-41, 1e-20, 1.0, 1e20, 3e38])
  var target = ramp(0.0, scale * F64(10).pow(-5.5 * rng.float()))
  for edit parts in target.movements {
    for edit part in parts { part = F32(scale * (2.0 * rng.float() - 1.0)) }
  }

  expect fit(target) == plain_fit(target)
}

// Gives one side the gap as its allowance and the other nothing, or shares it out with room for
// rounding a compromise. The gaps range from under a float's last bit to the movements' own size.
test "a patch is found for two targets whenever their allowances leave room for one" (seed: Int) {
  var rng = random.new(seed)
  scale = try rng.choice([1e-20, 1.0, 1e20])
  spread = scale * F64(10).pow(-8.0 * rng.float())
  var a = ramp(0.0, 0.0), b = ramp(0.0, 0.0)
  for axis in 0..3 {
    for slot in 0..tile_size {
      part = scale * (2.0 * rng.float() - 1.0)
      a.movements[axis][slot] = F32(part)
      b.movements[axis][slot] = F32(part + spread * rng.float())
    }
  }

  share = try rng.choice([0.0, 1.0, rng.float()])
  gap = gaps.between(a.movements, b.movements) * (1.0 + F64(10).pow(-6.0 * rng.float()))
  rounding = if 0.0 < share < 1.0 { 4.0 * F64(F32.epsilon()) * scale } else { 0.0 }
  (a.allowance, b.allowance) = (share * gap + rounding, (1.0 - share) * gap + rounding)
  common = movements_of(try fit_both(a, b, :equal))
  expect a.is_served_by(common) and b.is_served_by(common)
}
