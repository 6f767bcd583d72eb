// The proofs stop at a `Rounded`. These tests show that packing it in a double loses nothing:
// that's exact for a normal double, and every result is in that range.
import big { Integer }
import random
import ../test_helpers/angles { best_multiplier, best_multiplier_of }
import ../test_helpers/exact { power_of_two, whole }
import ../test_helpers/reference { precision, reduction, scaled }

test "a rounded number is packed exactly, at every normal exponent" {
  var rng = random.new(4)
  for exponent in -1074..=970 {
    for significand in [1 << 52, (1 << 52) + rng.below(1 << 52), (1 << 53) - 1, 1 << 53] {
      rounded = Rounded { significand, exponent }
      expected = whole(significand).shl(precision + exponent)
      expect scaled(rounded.to_double(is_negative: false)) == expected
      expect scaled(rounded.to_double(is_negative: true)) == expected.neg()
    }
  }
}

// How close a multiple of the angle can come to a multiple of a right angle, if it's from 1 up to
// 2^bits times the angle. Both are scaled by 2^precision.
fn least_distance(angle: Integer, bits: Size) -> Integer {
  distance(angle.mul(best_multiplier_of(angle, power_of_two(bits))))
}

fn distance(angle: Integer) -> Integer { reduction(angle).remainder.abs() }

fn radians(exponent: Int) -> Integer { power_of_two(precision + exponent) }

test "no double of 1/2 or more is within 2^-62 of a multiple of a right angle" {
  for exponent in -53..=971 {
    expect least_distance(radians(exponent), 53).compare(radians(-62)) > 0
  }
}

// So for a phase to come much closer, its smaller part has to be over 2^-63, which makes it a
// multiple of 2^-116. Its exponents are taken 200 at a time, so that it's b 2^low, with b < 2^253.
// The larger part is a 2^high, with a < 2^53.
test "no phase that isn't tiny is within 2^-1000 of a multiple of a right angle" {
  for low in -116..=971 by 200 {
    // If `high` is at most 546 more than `low`, the sum is a multiple of 2^low by under 2^600.
    expect least_distance(radians(low), 600).compare(radians(-1000)) > 0

    // Otherwise, multiply the phase by a q that all but cancels the smaller part. If the phase were
    // that close, then a q 2^high would be within `reach`.
    q = best_multiplier(low, power_of_two(400))
    reach = q.mul(radians(-1000)).add(distance(q.mul(radians(low))).shl(253))
    for high in low + 547..=971 {
      expect least_distance(q.mul(radians(high)), 53).compare(reach) > 0
    }
  }
}
