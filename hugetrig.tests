import random
import ./test_helpers/angles { any_double, double_between, hardest_double }
import ./test_helpers/exact { Ratio, bits_of }
import ./test_helpers/reference { nearest_doubles, precision, reduction, scaled }

fn all_three(angle: F64) -> List<F64> { [sin(angle), cos(angle), tan(angle)] }

fn all_four(angle: F64) -> List<F64> { all_three(angle) + [wrap(angle)] }

// This asks for the nearest double, which is stricter than one unit in the last place.
fn check_angle(angle: F64) { expect all_four(angle) == nearest_doubles(scaled(angle)) }

test "results agree with mpmath's" {
  expect all_three(1e-08) == [1e-08, 1.0, 1e-08]
  expect all_three(0.5) == [0.479425538604203, 0.8775825618903728, 0.5463024898437905]
  expect all_three(1.0) == [0.8414709848078965, 0.5403023058681398, 1.5574077246549023]
  expect all_three(1.5707963267948966) == [1.0, 6.123233995736766e-17, 1.633123935319537e16]
  expect all_three(3.141592653589793) == [1.2246467991473532e-16, -1.0, -1.2246467991473532e-16]
  expect all_three(-355.0) == [3.014435335948845e-05, -0.999999999545659, -3.0144353373184265e-05]
  expect all_three(6283185300.0) == [-0.7810847730414429, 0.6244249973558056, -1.2508864576995313]
  expect all_three(1e22) == [-0.8522008497671888, 0.523214785395139, -1.6287782256068988]
  expect all_three(-1e100) == [0.3806377310050287, 0.9247242387519338, 0.4116229628832498]
  expect all_three(5.319372648326541e255) == [1.0, -4.687165924254628e-19, -2.133485385753704e18]
  expect all_three(1.7976931348623157e308)
    == [0.004961954789184062, -0.9999876894265599, -0.004962015874444895]
}

test "results are the nearest doubles at every exponent" {
  var rng = random.new(2)
  for exponent in -1074..=1023 { check_angle(double_between(edit rng, exponent, exponent)) }
}

test "results are the nearest doubles for random angles" (seed: u64) {
  var rng = random.new(seed)
  check_angle(any_double(edit rng))
  check_angle(double_between(edit rng, -56, 0))
  check_angle(double_between(edit rng, 0, 40))
}

test "results are the nearest doubles beside the hardest double of every exponent" {
  for exponent in -52..=971 {
    angle = hardest_double(exponent)
    check_angle(angle)
    check_angle(-angle.nextafter(0.0))
  }
}

test "results are the nearest doubles around small powers of two, where the spacing changes" {
  for exponent in -60..=3 {
    angle = F64(1).ldexp(exponent)
    for nearby in [angle.nextafter(0.0), angle, angle.nextafter(10.0)] { check_angle(nearby) }
  }
}

test "an infinite or undefined angle gives NaN" {
  expect all_four(each(F64.infinity(), -F64.infinity(), F64.nan())).all(value => value.is_nan())
}

test "a zero keeps its sign" {
  zero = each(0.0, -0.0)
  expect sin(zero).bits() == zero.bits() and tan(zero).bits() == zero.bits()
  expect wrap(zero).bits() == zero.bits()
  expect cos(zero) == 1.0
}

test "an angle is wrapped to the nearest whole turn" {
  expect wrap(1e22) == -1.020177392559087
  expect wrap(1e300) == -2.1838724841522326
  expect wrap(6.283185307179586) == -2.4492935982947064e-16
  expect wrap(3.1415926535897936) == -3.141592653589793
  expect wrap(-3.1415926535897936) == 3.141592653589793
}

test "an angle within half a turn comes back unchanged" {
  angle = each(3.141592653589793, pi.nextafter(0.0), 1.0, 1e-300, 5e-324) * each(1.0, -1.0)
  expect wrap(angle) == angle
}

// Twice a double that's close to an odd number of right angles is close to a half turn, where the
// wrapped phase jumps. Four times is close to a whole turn, where it cancels.
test "results are the nearest doubles beside half turns and whole turns" {
  for exponent in -52..=969 by 3 {
    for factor in [2.0, -4.0] { check_angle(factor * hardest_double(exponent)) }
  }
}

fn all_four_of_phase(high: F64, low: F64) -> List<F64> {
  phase = Phase { high, low }
  [phase.sin(), phase.cos(), phase.tan(), phase.wrap()]
}

fn check_phase(high: F64, low: F64) {
  expected = nearest_doubles(scaled(high).add(scaled(low)))
  expect all_four_of_phase(high, low) == expected
  expect all_four_of_phase(low, high) == expected
}

test "a phase's results are the nearest doubles" (seed: u64) {
  var rng = random.new(seed)
  check_phase(any_double(edit rng), any_double(edit rng))
  check_phase(double_between(edit rng, 28, 36), double_between(edit rng, -30, -20))
  check_phase(double_between(edit rng, -57, -50), double_between(edit rng, -57, -50))
}

test "a phase's results are the nearest doubles when its low part cancels the remainder" {
  for exponent in -52..=971 by 3 {
    high = hardest_double(exponent)
    remainder = Ratio.scaled(reduction(scaled(high)).remainder, -precision)
    check_phase(high, -remainder.nearest_double())
  }
}

test "both parts of a phase may be huge" {
  expect all_four_of_phase(1e300, 1e22)
    == [0.06241662442817112, -0.998050181601603, -0.0625385632694432, 3.0791354304682668]
}

test "a phase is wrapped to the nearest whole turn" {
  expect Phase { high: 1e22, low: 0.5 }.wrap() == -0.520177392559087
  expect Phase { high: F64.max_value(), low: F64.max_value() }.wrap() == -0.009923950301574546
  expect Phase { high: 3.141592653589793, low: 2e-16 }.wrap() == -3.141592653589793
}

test "a phase that's all but half a turn is wrapped to the side that it's on" {
  rest_of_pi = 1.2246467991473532e-16
  low = each(rest_of_pi.nextafter(0.0), rest_of_pi, rest_of_pi.nextafter(1.0), 0.0, -1e-300, 2e-16)
  for factor in [1.0, -1.0, 2.0] { check_phase(factor * pi, factor * low) }
}

test "a phase's parts may cancel, or add up to more than a double holds" {
  parts = [0.0, 5e-324, 1e-300, 1.0, 1.0.nextafter(2.0), 1e300, F64.max_value()]
  check_phase(each(parts) * each(1.0, -1.0), each(parts))
}

test "a small phase on or beside a midpoint between doubles is rounded the right way" {
  exponent = each(-1021, -500, -56, -55, -54, -53, -40)
  for significand in [1.0, 1.0 + F64.epsilon(), -1.5, 2.0 - F64.epsilon()] {
    high = significand.ldexp(exponent)
    for toward in [-1.0, 1.0] {
      half_place = (high.nextafter(toward) - high) / 2.0
      for low in [half_place.nextafter(-1.0), half_place, half_place.nextafter(1.0)] {
        check_phase(high, low)
      }
    }
  }
}

test "a phase with an infinite or undefined part gives NaN" {
  bad = each(F64.infinity(), -F64.infinity(), F64.nan())
  other = each(0.0, 1.0, F64.infinity())
  expect (all_four_of_phase(bad, other) + all_four_of_phase(other, bad)).all(x => x.is_nan())
}

test "a slice gives the results that its angles do singly" (angles: List<F64>) {
  expect bits_of(sin_each(angles)) == angles.map(angle => sin(angle).bits())
  expect bits_of(cos_each(angles)) == angles.map(angle => cos(angle).bits())
  expect bits_of(tan_each(angles)) == angles.map(angle => tan(angle).bits())
  expect bits_of(wrap_each(angles)) == angles.map(angle => wrap(angle).bits())
}

test "a slice gives the results that its phases do singly" (phases: List<Phase>) {
  expect bits_of(sin_each_phase(phases)) == phases.map(phase => phase.sin().bits())
  expect bits_of(cos_each_phase(phases)) == phases.map(phase => phase.cos().bits())
  expect bits_of(tan_each_phase(phases)) == phases.map(phase => phase.tan().bits())
  expect bits_of(wrap_each_phase(phases)) == phases.map(phase => phase.wrap().bits())
}

test "an empty slice of angles or phases gives an empty list" {
  of_angles = [sin_each([]), cos_each([]), tan_each([]), wrap_each([])]
  of_phases = [sin_each_phase([]), cos_each_phase([]), tan_each_phase([]), wrap_each_phase([])]
  expect of_angles.all(results => results.is_empty())
  expect of_phases.all(results => results.is_empty())
}

test "an undefined angle doesn't spoil the rest of a slice" {
  sines = sin_each([1e22, F64.infinity(), 0.5])
  expect sines[0] == -0.8522008497671888 and sines[1].is_nan() and sines[2] == 0.479425538604203
}

test "a phase that adds up to zero has the sign of its parts' sum" {
  expect bits_of(all_four_of_phase(-0.0, -0.0)) == bits_of([-0.0, 1.0, -0.0, -0.0])
  expect bits_of(all_four_of_phase(-0.0, 0.0)) == bits_of([0.0, 1.0, 0.0, 0.0])
  expect bits_of(all_four_of_phase(-1e300, 1e300)) == bits_of([0.0, 1.0, 0.0, 0.0])
}
