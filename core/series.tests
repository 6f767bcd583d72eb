import big
import random
import ../test_helpers/exact { Ratio, covers, power_of_two, quotient, units, whole }
import ../test_helpers/reference { pi, precision }
import ./constants { quarter_pi }

fn big_factorial(k: Int) -> big.Integer {
  var product = whole(1)
  for factor in 1..=k { product = product.mul_int(factor) }
  product
}

test "each coefficient is 1/k!, low by at most a unit" {
  almost_one = power_of_two(64 * max_series_words).sub_int(1)
  for k, coefficient in inverse_factorials {
    expect units(coefficient) == quotient(almost_one, big_factorial(k))
  }
}

test "the first term that's left out is under a quarter of a unit" {
  above_quarter_pi = pi.shr(2 + precision - 64).add_int(1)  // Scaled by 2^64.
  for words in 1..=max_series_words {
    power = 2 * term_counts[words]
    expect above_quarter_pi.pow(power)
        .shl(64 * words + 2)
        .compare(big_factorial(power).shl(64 * power))
      < 0
  }
}

// Sine and cosine are monotonic here, so it's enough to try both ends of the angle's bound.
fn check_sine_and_cosine<n>(fraction: Fraction<max_series_words>, exponent: Int, error: Int) {
  angle = Estimate { fraction: fraction.first_words<n>(), exponent, error }
  for is_sine in [true, false] {
    estimate = sine_or_cosine(angle, is_sine)
    expect estimate.is_normalized()
    for offset in [-error, error] {
      x = units(angle.fraction).add_int(offset).shl(precision + exponent - 64 * n)
      expect covers(estimate, Ratio.scaled(reference.taylor(x, Int(is_sine)), -precision))
    }
  }
}

fn check_each_size(fraction: Fraction<max_series_words>, exponent: Int, error: Int) {
  check_sine_and_cosine<1>(fraction, exponent, error)
  check_sine_and_cosine<2>(fraction, exponent, error)
  check_sine_and_cosine<4>(fraction, exponent, error)
}

test "the bound covers the true sine and cosine" (seed: u64) {
  var rng = random.new(seed)
  first_word = (u64(0x64) << 56) + rng.next() % (u64(0x65) << 56)  // From 0.39 to 0.785.
  fraction = Fraction { words: [first_word, rng.next(), rng.next(), rng.next()] }
  check_each_size(fraction, 0, rng.below(6))
  check_each_size(fraction, -rng.below(140), rng.below(6))
}

test "the bound holds for the largest remainder, and for tiny ones" {
  check_each_size(quarter_pi, each(0, -1, -32, -64, -128, -2100), each(0, 5))
}

// A real square has an error of its own, whose slack can hide too small a bound on the sum's. This
// one is exact, or has an error so large that the sum's own doesn't matter.
fn check_sum<n>(root: u64, error: Int) {
  x = whole(root).shl(precision - 32)
  square = Fraction { words: [root * root, 0, 0, 0] }.first_words<n>()
  cosine = Ratio.scaled(reference.taylor(x, 0), -precision)
  sine_over_x = Ratio { top: reference.taylor(x, 1), bottom: x }
  offset = Fraction<n>.of_units(u64(error))
  for fraction in [square.plus(offset), square.minus(offset)] {
    estimate = Estimate { fraction, exponent: 0, error }
    expect covers(sum_series(estimate, first: 0), cosine)
    expect covers(sum_series(estimate, first: 1), sine_over_x)
  }
}

test "each term of the sum's bound is enough alone" (seed: u64) {
  var rng = random.new(seed)
  root = u64(100 + rng.below(0xc900_0000))  // Up to 0.785, scaled by 2^32.
  for error in [0, 500] {
    check_sum<1>(root, error)
    check_sum<2>(root, error)
    check_sum<4>(root, error)
  }
}
