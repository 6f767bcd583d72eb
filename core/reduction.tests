import random
import ../test_helpers/angles {
  any_double, best_multiplier, closest_to_right_angle, double_between, finite, hardest_double,
}
import ../test_helpers/exact {
  Ratio, Word, covers, fraction_of, last_words, power_of_two, quotient, units,
}
import ../test_helpers/reference { Reduction, pi, precision, reduction, scaled }

fn check_reduced<n>(actual: Reduced<n>?, spare_words: Int, expected: Reduction) {
  reduced = actual else {
    // It may only give up if the remainder really is tiny.
    expect expected.remainder.magnitude.bit_length() <= precision - 64 * spare_words + 6
    return
  }

  expect reduced.quadrant == expected.quadrant
  expect reduced.is_negative == expected.remainder.negative
  expect covers(reduced.remainder, Ratio.scaled(expected.remainder.abs(), -precision))
  expect reduced.remainder.exponent <= 0 and reduced.remainder.fraction.words[0] > 0x6400 << 48
}

fn check_angle(high: F64, low: F64 = 0.0) {
  angle = finite(high, low)
  expected = reduction(scaled(high).add(scaled(low)))
  check_reduced(reduce<1, 2>(angle, :right_angle), 1, expected)
  check_reduced(reduce<2, 4>(angle, :right_angle), 2, expected)
  check_reduced(
    reduce<max_series_words, max_reduction_words>(angle, :right_angle),
    max_reduction_words - max_series_words,
    expected,
  )
}

test "reduction agrees with long division at every exponent" {
  var rng = random.new(1)
  for exponent in -1074..=1023 { check_angle(double_between(edit rng, exponent, exponent)) }
}

test "reduction agrees with long division on random angles" (seed: u64) {
  var rng = random.new(seed)
  check_angle(any_double(edit rng))
  check_angle(double_between(edit rng, -70, 70))
  check_angle(any_double(edit rng), any_double(edit rng))
  check_angle(double_between(edit rng, 0, 70), double_between(edit rng, -70, 0))
}

test "reduction agrees with long division on the hardest double of every exponent" {
  for exponent in -52..=971 { check_angle(hardest_double(exponent)) }
}

test "reduction agrees with long division at the ends of the range and between quadrants" {
  eighth_turn = 0.7853981633974483
  angle =
    each(0.0, 5e-324, F64.max_value(), eighth_turn, eighth_turn.nextafter(1.0), 3.0 * eighth_turn)
  check_angle(angle)
  check_angle(-angle)
}

test "a remainder that uses up the spare words needs more of them" {
  expect reduce<1, 2>(finite(closest_to_right_angle), :right_angle) is none
  expect reduce<2, 4>(finite(closest_to_right_angle), :right_angle) is not none
}

test "a turn that could be on either side of a half isn't wrapped" {
  half = Fraction { words: [u64(1) << 63, 0] }
  step = Fraction<2>.of_units(u64(each(0..=3)))
  expect split<1, 2>(half.plus(step), :whole_turn) is none
  expect split<1, 2>(half.minus(step), :whole_turn) is none

  clear = Fraction<2>.of_units(5)
  expect split<1, 2>(half.plus(clear), :whole_turn)?.is_negative == true
  expect split<1, 2>(half.minus(clear), :whole_turn)?.is_negative == false
}

test "reduction agrees with long division when the low part cancels the hardest remainders" {
  for exponent in -52..=971 {
    high = hardest_double(exponent)
    check_angle(high, -Ratio.scaled(reduction(scaled(high)).remainder, -precision).nearest_double())
  }
}

// In a whole reduction, slack in one term of the bound can hide another that's too small. So these
// two try each term alone.
test "the bound on two pi covers Machin's" {
  expected = Ratio.scaled(pi, 1 - precision)
  expect covers(two_pi<1>(), expected)
  expect covers(two_pi<2>(), expected)
  expect covers(two_pi<4>(), expected)
}

fn check_leading_words<n>(distance: Fraction<4>) {
  leading = leading_words<n, 4>(distance) else return
  for error in [-4, 4] {
    expect covers(leading, Ratio.scaled(units(distance).add_int(error), -64 * 4))
  }
}

test "the bound on a distance's leading words covers 4 units either way" (words: [Word; 4]) {
  for zeros in 0..=192 {
    check_leading_words<1>(fraction_of<4>(words).shifted_right(zeros))
    check_leading_words<2>(fraction_of<4>(words).shifted_right(zeros))
  }
}

// Every sum of two doubles is 2^-1074 times a whole number below 2^2099, and of all of those, this
// finds the closest to a multiple of a right angle.
test "no sum of two doubles uses up the last attempt's spare words" {
  closest = best_multiplier(-1074, power_of_two(2099)).shl(precision - 1074)
  zeros = precision - reduction(closest).remainder.magnitude.bit_length()
  expect zeros < 2110

  // As a turn, it has up to 3 more.
  expect zeros + 3 <= 64 * (max_reduction_words - max_series_words) - 2

  turn = quotient(closest.shl(64 * max_reduction_words - 1), pi)
  reduced = split<max_series_words, max_reduction_words>(last_words(turn), :right_angle)
  expect reduced is not none
  check_reduced(reduced, max_reduction_words - max_series_words, reduction(closest))
}
