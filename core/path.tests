import big { Integer }
import random
import ../test_helpers/angles { any_double, any_legs }
import ../test_helpers/exact { quotient, remainder, units, whole }
import ../test_helpers/reference { scaled_length, scaled }

fn residue_of(legs: [F64], wavelength: F64) -> Residue {
  Residue.of(legs, wavelength) else panic("it's a valid path")
}

fn check_residues_of(legs: [F64], wavelength: F64) {
  residue = residue_of(legs, wavelength)
  period = scaled(wavelength)
  left = remainder(scaled_length(legs), period)
  check_residue(residue, left, period)

  rest = period.sub(left)
  distance = if left.compare(rest) <= 0 { left } else { rest }
  check_residue(residue.folded(), distance, period)
  check_residue(residue.folded().halved(), distance, period.shl(1))
}

// The residue should be left / period of a turn.
fn check_residue(residue: Residue, left: Integer, period: Integer) {
  top = whole(residue.whole).shl(64 * max_reduction_words).add(units(residue.fraction))
  expect top.mul(period) == left.mul(whole(residue.divisor)).shl(64 * max_reduction_words)
  expect units(residue.rounded_down<2>()) == quotient(left.shl(128), period)
  expect units(residue.rounded_down<max_reduction_words>())
    == quotient(left.shl(64 * max_reduction_words), period)

  quarters = quotient(left.shl(2), period)
  is_exact = quarters.mul(period) == left.shl(2)
  expect residue.quarters() == if is_exact { quarters.to_int() } else { none }
}

test "a residue agrees with long division on random paths" (seed: u64) {
  var rng = random.new(seed)
  check_residues_of(any_legs(edit rng), any_double(edit rng).abs())
}

test "a residue agrees with long division at every exponent of a leg and of a wavelength" {
  var rng = random.new(5)
  for exponent in -1074..=1023 {
    value = (1.0 + rng.float()).ldexp(exponent)
    check_residues_of([value, any_double(edit rng)], 1e-10)
    check_residues_of([any_double(edit rng), -value], value)
  }
}

test "a residue agrees with long division at the ends of the range" {
  ends = [5e-324, 1e-323, F64.smallest_normal(), 1.0, F64.max_value()]
  leg = each(ends) * each(1.0, -1.0)
  wavelength = each(ends)
  for legs in [List<F64>(), [leg], [leg, -5e-324], List.filled(1000, leg)] {
    check_residues_of(legs, wavelength)
  }
}

test "a residue is folded at exactly half a turn, whether its divisor is odd or even" {
  wavelength = each(1.0, 1.0.nextafter(2.0), 1e-323, F64.max_value())
  check_residues_of([wavelength / 2.0, each(-5e-324, 0.0, 5e-324)], wavelength)
}

test "only an exact number of quarter wavelengths counts as one" {
  count = each(-9..=9)
  wavelength = each(1.0, 360.0, 4e-323, F64(3).ldexp(1000))
  leg = F64(count) * wavelength / 4.0
  expect residue_of([leg], wavelength).quarters() == count.floor_mod(4)
  expect residue_of([leg, each(1.0, -1.0) * 5e-324], wavelength).quarters() is none
}

test "a path with a bad leg or wavelength has no residue" {
  bad = each(F64.infinity(), -F64.infinity(), F64.nan())
  expect Residue.of([1.0, bad], 1.0) is none
  expect Residue.of([1.0], each(bad, 0.0, -0.0, -5e-324, -360.0)) is none
}
