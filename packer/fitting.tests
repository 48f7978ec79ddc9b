// Movements that grow evenly from nothing to `reach` along each axis.
fn ramp(reach: F32, allowance: F64) -> Target {
  var movements = [vector.zero; patch.tile_size]
  for slot in 0..patch.tile_size { movements[slot] = [reach * F32(slot) / 31.0; 3] }
  Target { expression: 0, movements, allowance }
}

test "a patch's width follows its range and its allowance" {
  // The header takes 10 bytes, and each bit on all three axes takes 12.
  expect fit(ramp(1.0, 0.3)).size() == 10 + 2 * 12
  expect fit(ramp(1.0, 0.01)).size() <= 10 + 7 * 12
  expect fit(ramp(0.01, 0.003)).size() == 10 + 2 * 12
}

test "a patch is exact where 16 bits aren't enough" {
  target = ramp(1.0, each(0.0, 1e-7))
  expect fit(target) == :exact(target.movements)
}

test "a patch is within its allowance" (reach: i16, thousandths: u16) {
  target = ramp(F32(reach) / 7.0, F64(thousandths) / 1000.0)
  for slot, movement in fit(target).movements() {
    expect vector.squared_distance(movement, target.movements[slot]).sqrt() <= target.allowance
  }
}

test "one patch serves two targets only if their allowances cover the gap" {
  strict = ramp(1.0, 0.01)
  loose = ramp(1.02, 0.04)
  shared_movements = (try fit_both(strict, loose)).movements()
  expect strict.accepts(shared_movements) and loose.accepts(shared_movements)
  expect fit_both(strict, ramp(1.02, 0.02)) is none
}

test "equal targets are served at the stricter allowance" {
  expect fit_both(ramp(1.0, 0.3), ramp(1.0, 0.0)) == :exact(ramp(1.0, 0.0).movements)
  expect fit_both(ramp(1.0, 0.01), ramp(1.0, 0.3)) == fit(ramp(1.0, 0.01))
}
