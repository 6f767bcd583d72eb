import random
import ../tests/angles { any_double, closest_to_right_angle, double_between, hardest_double }
import ../tests/exact { Ratio, covers }
import ../tests/reference { Reduction, precision, reduction, scaled }

fn check<n>(actual: Reduced<n>?, spare_words: Int, expected: Reduction) {
  reduced = actual else {
    // It may only give up if the remainder really is tiny.
    expect expected.remainder.magnitude.bit_length() <= precision - 64 * spare_words + 6
    return
  }

  expect reduced.quadrant == expected.quadrant
  expect reduced.is_negative == expected.remainder.negative
  expect covers(reduced.remainder, Ratio.scaled(expected.remainder.abs(), -precision))
  expect reduced.remainder.exponent <= 0 and reduced.remainder.fraction.words[0] > 0x6400 << 48
}

fn check_angle(angle: F64) {
  expected = reduction(scaled(angle))
  check(reduce<1, 2>(angle), 1, expected)
  check(reduce<2, 4>(angle), 2, expected)
  check(reduce<4, 38>(angle), 34, expected)
}

test "reduction agrees with long division at every exponent" {
  var rng = random.new(1)
  for exponent in -1074..=1023 { check_angle(double_between(edit rng, exponent, exponent)) }
}

test "reduction agrees with long division on random angles" (seed: u64) {
  var rng = random.new(seed)
  check_angle(any_double(edit rng))
  check_angle(double_between(edit rng, -70, 70))
}

test "reduction agrees with long division on the hardest double of every exponent" {
  for exponent in -52..=971 { check_angle(hardest_double(exponent)) }
}

test "reduction agrees with long division at the ends of the range and between quadrants" {
  eighth_turn = 0.7853981633974483
  angle =
    each(0.0, 5e-324, F64.max_value(), eighth_turn, eighth_turn.nextafter(1.0), 3.0 * eighth_turn)
  check_angle(angle)
  check_angle(-angle)
}

test "a remainder that uses up the spare words needs more of them" {
  expect reduce<1, 2>(closest_to_right_angle) is none
  expect reduce<2, 4>(closest_to_right_angle) is not none
}
