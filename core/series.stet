// The Taylor series of sine and cosine, for an angle from 0 to pi/4.
part proofs/series

import ./constants { max_series_words, max_reduction_words }
import ./estimate { Estimate }
import ./fraction { Fraction, one }
import ./proofs/division { divisions_commute }
import ./rational { Rational, common_term_cancels, factor_cancels, sizes_multiply }
import ./truth { Terms, factorial, taylor, taylor_cosine, taylor_sine }

// For each number of words, the terms it takes for the first one left out to be under 1/4 of a
// unit.
const term_counts = [0, 10, 17, 22, max_terms]
const max_terms = 28
const coefficient_count = 2 * max_terms

// Item k is 1/k!, low by at most a unit. That makes room for 1, which isn't a fraction.
const inverse_factorials: [Fraction<max_series_words>; coefficient_count] =
  make_inverse_factorials()

fn make_inverse_factorials() -> [Fraction<max_series_words>; coefficient_count] {
  var items = [Fraction { words: [u64.max_value(); max_series_words] }; coefficient_count]
  for k in 1..coefficient_count {
    var rest: u64 = 0
    for i in 0..max_series_words {
      (items[k].words[i], rest) = rest.div_wide(items[k - 1].words[i], u64(k))
    }
  }

  items
}

// What the series needs of an angle. Its fraction is from 0.39 to just over pi/4.
pub spec fn is_remainder<n>(angle: Estimate<n>) -> Bool {
  390 * one(n) <= 1000 * angle.fraction.units() <= 786 * one(n)
}

// Returns the angle's sine or else its cosine, normalized. The angle is a reduction's remainder.
pub inline fn sine_or_cosine<n>(angle: Estimate<n>, is_sine: Bool) -> Estimate<n> {
  require -64 * max_reduction_words <= angle.exponent <= 0, angle.error <= 5
  proved require is_remainder(angle)
  claim result.is_normalized()
  claim -64 * max_reduction_words - 1 <= result.exponent <= 0 and result.error <= 34
  claim every x: Rational {
    every terms: Terms {
      if angle.covers(x) {
        result.covers(
          if is_sine { taylor_sine(x, terms.count) } else { taylor_cosine(x, terms.count) }
        )
      }
    }
  }

  series = sum_series(square_of(angle), first: Int(is_sine))
  if is_sine { times_angle(series, angle) } else { series }
}

inline fn square_of<n>(angle: Estimate<n>) -> Estimate<n> {
  require -64 * max_reduction_words <= angle.exponent <= 0, angle.error <= 5
  proved require is_remainder(angle)
  claim result.exponent == 0 and result.error <= 14
  claim 1000 * result.fraction.units() <= 618 * one(n)
  claim every x: Rational {
    if angle.covers(x) { result.covers(x.times(x)) and x.times(x).top >= 0 }
  }

  angle.times(angle).with_exponent(0)
}

// Turns sin x / x into sin x, normalized.
inline fn times_angle<n>(series: Estimate<n>, angle: Estimate<n>) -> Estimate<n> {
  require -64 * max_reduction_words <= angle.exponent <= 0, angle.error <= 5
  require series.exponent == 0, series.error <= 10
  proved require is_remainder(angle), 100 * series.fraction.units() >= 69 * one(n)
  claim result.is_normalized()
  claim angle.exponent - 1 <= result.exponent <= 0 and result.error <= 34
  claim every x: Rational {
    every y: Rational {
      if series.covers(y) and angle.covers(x) { result.covers(y.times(x)) }
    }
  }

  proof sine_is_large(series.fraction.units(), angle.fraction.units(), one(n))
  series.times(angle).normalized()
}

// Given x^2, sums cos x = 1/0! - x^2/2! + ... if `first` is 0, or sin x / x = 1/1! - x^2/3! + ...
// if it's 1, by Horner's rule.
inline fn sum_series<n>(square: Estimate<n>, first: Int) -> Estimate<n> {
  proved require 0 <= first <= 1,
    square.exponent == 0,
    1000 * square.fraction.units() <= 618 * one(n)
  claim 100 * result.fraction.units() >= 69 * one(n)
  claim result.exponent == 0 and 2 * result.error <= 7 + square.error
  claim every y: Rational {
    every terms: Terms {
      if square.covers(y) and y.top >= 0 { result.covers(taylor(first, y, terms.count)) }
    }
  } by {
    sum_is_covered(square, result, first, y, terms)
  }

  spec computed = Rational { top: square.fraction.units(), bottom: one(n) }
  var sum = coefficient<n>(first + 2 * (term_counts[n] - 1))
  proof step_is_close(first + 2 * (term_counts[n] - 1), computed, 0, 0, sum.units())
  for term in reverse 0..term_counts[n] - 1 {
    invariant is_close(sum.units(), first + 2 * term, computed, term_counts[n] - term)

    proof step_is_close(
      first + 2 * term,
      computed,
      term_counts[n] - term - 1,
      sum.units(),
      coefficient<n>(first + 2 * term).units(),
    )
    sum = coefficient<n>(first + 2 * term).minus(sum.times(square.fraction))
  }

  // A step subtracts one rounded-down number from another, so it's off by at most a unit, and each
  // later step multiplies that by x^2 < 0.62. That adds up to under 2.7 units, or 3 with the terms
  // left out. The sum also moves by at most half as much as x^2 does.
  Estimate { fraction: sum, exponent: 0, error: 3 + (square.error + 1) / 2 }
}

// Returns 1/k!, low by at most a unit.
inline fn coefficient<n>(k: Int) -> Fraction<n> {
  proved require 0 <= k < coefficient_count
  claim result.units() == (one(n) - 1) / factorial(k)

  proof coefficient_is_rounded_down(k, n)
  inverse_factorials[k].first_words<n>()
}
