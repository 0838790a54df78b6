import random
import ../tests/samples { any_lattice }

test "rounding never puts two slopes out of order" (seed: u64) {
  var rng = random.new(seed)
  lattice = any_lattice(edit rng, rng.between(8, each(58, 80)))
  sign = 2 * rng.below(2) - 1
  for _ in 0..50 {
    (run, rise) = lattice.point(rng.below(9), 1 + rng.below(9))
    (other_run, other_rise) = lattice.point(rng.below(9), 1 + rng.below(9))
    if i128(sign * rise) * other_run <= i128(sign * other_rise) * run {
      expect slope_of(F64(sign * rise), F64(run))
        <= slope_of(F64(sign * other_rise), F64(other_run))
    }
  }
}

// A slope that's halfway between two F32s rounds either way if the rise or the run is rounded
// first.
test "equal slopes round alike, even halfway between two floats" (seed: u64) {
  var rng = random.new(seed)
  (rise, run) = ((1 << 24) + 2 * rng.below(1 << 23) + 1, 1 << 24)
  for _ in 0..50 {
    scale = rng.between(1, 1 << rng.below(27))
    expect slope_of(F64(scale * rise), F64(scale * run)) == slope_of(F64(rise), F64(run))
  }
}
