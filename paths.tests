// Tests of the calls that take a path's legs and a wavelength.
import math { pi }
import random
import ./hugetrig {
  brightness_each_path, brightness_path, cos_each_path, cos_path, sin_each_path, sin_path,
  tan_each_path, tan_path, wrap_each_path, wrap_path,
}
import ./test_helpers/angles { any_double, any_legs, double_between }
import ./test_helpers/exact { Ratio, bits_of, quotient, remainder, whole }
import ./test_helpers/reference {
  scaled_length, phase_of, precision, scaled, true_brightness, true_values,
}

const infinity = F64.infinity()

fn all_five(legs: [F64], wavelength: F64) -> List<F64> {
  [
    sin_path(legs, wavelength),
    cos_path(legs, wavelength),
    tan_path(legs, wavelength),
    wrap_path(legs, wavelength),
    brightness_path(legs, wavelength),
  ]
}

fn all_five_slices(paths: [List<F64>], wavelength: F64) -> List<List<F64>> {
  [
    sin_each_path(paths, wavelength),
    cos_each_path(paths, wavelength),
    tan_each_path(paths, wavelength),
    wrap_each_path(paths, wavelength),
    brightness_each_path(paths, wavelength),
  ]
}

fn negated(legs: [F64]) -> List<F64> { legs.map(leg => -leg) }

// Swapping the beams has to give the same bits.
fn check_brightness(legs: [F64], wavelength: F64, expected: F64) {
  expect brightness_path(legs, wavelength).bits() == expected.bits()
  expect brightness_path(negated(legs), wavelength).bits() == expected.bits()
}

fn check_exactly(legs: [F64], wavelength: F64, expected: [F64]) {
  expect bits_of(all_five(legs, wavelength)) == bits_of(expected)
  check_brightness(legs, wavelength, expected[4])
}

test "a small step on a long path loses no digit" {
  expected = [
    0.87627359447182, 0.48181385163923673, 1.8186973900616275, 1.0680728291464654,
    0.7409069258196184,
  ]

  check_exactly([30.0, 17e-12], 1e-10, expected)
  check_exactly([1e300, 17e-12, -1e300, 30.0], 1e-10, expected)
  expect sin_path([30.000000000017], 1e-10) == 0.8762655705161543
}

test "a wavelength of 360 gives angles in degrees, and right angles are exact" {
  check_exactly([90.0], 360.0, [1.0, 0.0, infinity, 1.5707963267948966, 0.5])
  check_exactly([each(270.0, -90.0)], 360.0, [-1.0, 0.0, -infinity, -1.5707963267948966, 0.5])
  check_exactly([each(180.0, -180.0, -540.0)], 360.0, [0.0, -1.0, 0.0, 3.141592653589793, 0.0])
  check_exactly([], 360.0, [0.0, 1.0, 0.0, 0.0, 1.0])
  check_exactly([each(-0.0, 720.0, -720.0)], 360.0, [0.0, 1.0, 0.0, 0.0, 1.0])
  expect sin_path([30.0], 360.0) == 0.5 and tan_path([45.0], 360.0) == 1.0
}

test "a path may be huge, or too long for a double" {
  check_exactly([each(1e22, 280.0)], 360.0, [
    -0.984807753012208, 0.17364817766693036, -5.671281819617709, -1.3962634015954636,
    0.5868240888334652,
  ])
  check_exactly([1.7976931348623157e308, 1.7976931348623157e308], 11.0, [
    -0.28173255684142967, -0.9594929736144974, 0.29362649293836673, -2.8559933214452666,
    0.020253513192751305,
  ])
  check_brightness([1e300, 0.125], 1.0, 0.8535533905932737)
}

test "a path may be very near a whole number of quarter wavelengths" {
  check_exactly([1e300, 0.25, 1e-300], 1.0, [
    1.0, -6.283185307179587e-300, -1.5915494309189533e299, 1.5707963267948966, 0.5,
  ])
  check_exactly([0.5, 1e-170], 1.0, [
    -6.283185307179586e-170, -1.0, 6.283185307179586e-170, -3.141592653589793, 0.0,
  ])
  expect wrap_path([0.5, 1e-300], 1.0) == -3.141592653589793
  expect wrap_path([0.5, -1e-300], 1.0) == 3.141592653589793
  expect sin_path(List.filled(10, 0.1), 1.0) == 3.487868498008632e-16
}

test "a result outside the range of normal doubles keeps its sign" {
  check_exactly([0.25, 5e-324], 1.0, [1.0, -3e-323, -infinity, 1.5707963267948966, 0.5])
  check_exactly([0.25, -5e-324], 1.0, [1.0, 3e-323, infinity, 1.5707963267948966, 0.5])
  check_exactly([-5e-324], 1e300, [-0.0, 1.0, -0.0, -0.0, 1.0])
  check_exactly([5e-324], 1e300, [0.0, 1.0, 0.0, 0.0, 1.0])
}

test "a result may be the second nearest double, if it all but ties or is subnormal" {
  // The true sine is just past halfway to 0.4955920200494232.
  near_tie = [
    0.08252443440982601, -3.6880399755650824e-18, -1.251003306169851e-34, -7.767024585212686e-51,
    5.460566079961824e-67,
  ]

  expect sin_path(near_tie, 1.0) == 0.49559202004942315
  expect cos_path(near_tie, 1.0) == 0.8685554384513012

  small = 6.990275791744146e-309
  check_exactly([2.5876317902081226e-172], 2.325883917745942e137, [small, 1.0, small, small, 1.0])
}

test "a decimal wavelength or leg means its nearest double" {
  check_exactly([30.0], 1e-10, [
    -6.867307401032396e-05, 0.9999999976420044, -6.867307417225476e-05, -6.867307406430089e-05,
    0.9999999988210022,
  ])
  check_exactly([3e11], 1.0, [0.0, 1.0, 0.0, 0.0, 1.0])
  check_exactly(List.filled(1800, 0.1), 360.0, [
    -1.743934249004316e-16, -1.0, 1.743934249004316e-16, -3.141592653589793, 7.603266662125618e-33,
  ])
}

test "a wavelength may be subnormal" {
  check_exactly([5e-324], 1.5e-323, [
    0.8660254037844386, -0.5, -1.7320508075688772, 2.0943951023931957, 0.25,
  ])
  check_exactly([1.7976931348623157e308], 1.5e-323, [
    -0.8660254037844386, -0.5, 1.7320508075688772, -2.0943951023931957, 0.25,
  ])
}

test "a bad leg or wavelength gives NaN" {
  bad = each(infinity, -infinity, F64.nan())
  expect all_five([1.0, bad, -bad], 1.0).all(value => value.is_nan())
  for wavelength in [bad, 0.0, -0.0, -360.0] {
    expect (all_five([], wavelength) + all_five([30.0], wavelength)).all(value => value.is_nan())
  }
}

fn is_below(a: Ratio, b: Ratio) -> Bool { a.top.mul(b.bottom).compare(b.top.mul(a.bottom)) < 0 }

fn exactly(value: F64) -> Ratio { Ratio.scaled(scaled(value), -precision) }

// A normal result has to be the nearest double. A smaller one is rounded twice, so it only has to
// be within one place.
fn check_result(result: F64, expected: Ratio) {
  expect (result.bits() >> 63 == 1) == expected.top.negative
  nearest = expected.top.abs().divide_to_float(expected.bottom) else infinity
  if nearest >= F64.smallest_normal() {
    expect result.abs() == nearest
  } else {
    expect is_below(exactly(result.nextafter(-1.0)), expected)
    expect is_below(expected, exactly(result.nextafter(1.0)))
  }
}

fn check_path(legs: [F64], wavelength: F64) {
  phase = phase_of(legs, wavelength)
  brightness = brightness_path(legs, wavelength)
  expect 0.0 <= brightness <= 1.0
  check_result(brightness, true_brightness(phase))
  check_brightness(negated(legs), wavelength, brightness)

  quadrupled = scaled_length(legs).shl(2)
  quarters = quotient(quadrupled, scaled(wavelength))
  if quarters.mul(scaled(wavelength)) == quadrupled {
    check_exactly(legs, wavelength, match remainder(quarters, whole(4)).to_int() else -1 {
      0 => [0.0, 1.0, 0.0, 0.0, 1.0]
      1 => [1.0, 0.0, infinity, pi / 2.0, 0.5]
      2 => [0.0, -1.0, 0.0, pi, 0.0]
      else => [-1.0, 0.0, -infinity, -pi / 2.0, 0.5]
    })
  } else {
    results = all_five(legs, wavelength)
    for i, expected in true_values(phase) { check_result(results[i], expected) }
  }
}

test "results agree with the slow version on random paths" (seed: u64) {
  var rng = random.new(seed)
  check_path(any_legs(edit rng), any_double(edit rng).abs())
  check_path([double_between(edit rng, 0, 6), double_between(edit rng, -40, -30)], 1e-10)
  check_path([F64(rng.below(1440) - 720)], 360.0)
}

// These take every attempt, and their results go past both ends of the range of doubles.
test "results agree with the slow version at every distance from a quarter wavelength" {
  var rng = random.new(6)
  for bits in 3..=2094 {
    exponent = min(max(bits - 1074, 0) + rng.below(40), 1020)
    wavelength = F64(1 + 2 * rng.below(1 << 40)).ldexp(exponent - 41)
    quarters = F64(rng.below(9) - 4) * (wavelength / 4.0)
    miss = max(exponent - bits, -1074)
    check_path([quarters, double_between(edit rng, miss, miss)], wavelength)
  }
}

test "results agree with the slow version at the ends of the range" {
  ends = [5e-324, 1.5e-323, F64.smallest_normal(), 1.0, F64.max_value()]
  wavelength = each(ends)
  leg = each(ends) * each(1.0, -1.0)
  for quarters in 0..4 {
    check_path([F64(quarters) * (wavelength / 4.0), leg], wavelength)
  }
}

test "whole wavelengths, the order of the legs and exact splits change no bit" (seed: u64) {
  var rng = random.new(seed)
  wavelength = double_between(edit rng, -1074, 900).abs()
  leg = any_double(edit rng)
  others = any_legs(edit rng)
  expected = all_five(others + [leg], wavelength)

  leading_bits = F64.from_bits(leg.bits() >> 26 << 26)
  var legs = others + [leading_bits, leg - leading_bits]
  check_exactly(legs, wavelength, expected)
  legs.extend([wavelength, -wavelength.ldexp(rng.below(120))])
  check_exactly(legs, wavelength, expected)
  rng.shuffle(edit legs)
  check_exactly(legs, wavelength, expected)
}

test "a slice gives the results that its paths do singly" (paths: List<List<F64>>, given: F64) {
  for wavelength in [given, 1e-10] {
    for i, results in all_five_slices(paths, wavelength) {
      expect bits_of(results) == paths.map(legs => all_five(legs, wavelength)[i].bits())
    }
  }
}

test "a bad leg spoils only its own path, and a bad wavelength spoils them all" {
  paths: List<List<F64>> = [[30.0], [60.0], [], [infinity, -infinity], [100.0, -40.0, 30.0]]
  slices = all_five_slices(paths, 360.0)
  expect slices.all(results => results[3].is_nan())

  others = slices.map(results => bits_of(results[..3] + results[4..]))
  expect others[0] == bits_of([0.5, 0.8660254037844386, 0.0, 1.0])
  expect others[4] == bits_of([0.9330127018922193, 0.75, 1.0, 0.5])

  for results in all_five_slices(paths, each(0.0, -360.0, infinity, F64.nan())) {
    expect results.count(value => value.is_nan()) == paths.size
  }
}

test "an empty slice of paths gives an empty list, whatever the wavelength" {
  expect all_five_slices([], each(360.0, F64.nan())).all(results => results.is_empty())
}

test "the brightness is 1 plus the cosine, all divided by 2" {
  check_brightness([each(60.0, -60.0)], 360.0, 0.75)
  check_brightness([120.0], 360.0, 0.25)
  check_brightness([45.0], 360.0, 0.8535533905932737)
  check_brightness([30.0], 360.0, 0.9330127018922193)
}

test "the brightness of two long beams loses no digit" {
  check_brightness([30.0, 17e-12, -29.5], 1e-10, 0.7408773385396461)
  check_brightness([29.5, -30.0, -17e-12], 1e-10, 0.7408773385396461)
}

// These are mpmath's values. Each path's cosine rounds to -1, so adding 1 to it would give 0.
test "the brightness keeps its digits beside a dark fringe" {
  side = each(1.0, -1.0)
  check_brightness([0.5, side * 1e-10], 1.0, 9.869604401089359e-20)
  check_brightness([1e300, 0.5, side * 1e-150], 1.0, 9.869604401089359e-300)
  check_brightness([0.5, side * 1e-160], 1.0, 9.8695e-320)
  check_brightness([0.5, side * 5e-324], 1.0, 0.0)
}

// These take every attempt, and their results go down through the subnormals to 0.
test "results agree with the slow version at every distance from a dark fringe" {
  var rng = random.new(7)
  for miss in -545..=-2 {
    wavelength = 1.0 + rng.float()
    check_path([wavelength / 2.0, double_between(edit rng, miss, miss)], wavelength)
  }
}

test "the brightness is NaN where the cosine is, and otherwise from +0 to 1" (
  legs: List<F64>,
  given: F64,
) {
  for wavelength in [given, 1e-10] {
    brightness = brightness_path(legs, wavelength)
    expect brightness.is_nan() == cos_path(legs, wavelength).is_nan()
    expect brightness.is_nan() or brightness.bits() <= 1.0.bits()
    check_brightness(legs, wavelength, brightness)
  }
}
