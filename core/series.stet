// The Taylor series of sine and cosine, for an angle from 0 to pi/4.
import ./constants { max_words }
import ./estimate { Estimate }
import ./fraction { Fraction }

// For each number of words, the terms it takes for the first one left out to be under 1/4 of a
// unit.
const term_counts = [0, 10, 17, 22, max_terms]
const max_terms = 28
const coefficient_count = 2 * max_terms

// Item k is 1/k!, low by at most a unit. That makes room for 1, which isn't a fraction.
const inverse_factorials: [Fraction<max_words>; coefficient_count] = make_inverse_factorials()

fn make_inverse_factorials() -> [Fraction<max_words>; coefficient_count] {
  var items = [Fraction { words: [u64.max_value(); max_words] }; coefficient_count]
  for k in 1..coefficient_count {
    var rest: u64 = 0
    for i in 0..max_words {
      (items[k].words[i], rest) = rest.div_wide(items[k - 1].words[i], u64(k))
    }
  }

  items
}

// Returns the angle's sine or else its cosine, normalized. The angle is a reduction's remainder.
pub inline fn sine_or_cosine<n>(angle: Estimate<n>, is_sine: Bool) -> Estimate<n> {
  series = sum_series(angle.times(angle).with_exponent(0), first: Int(is_sine))
  if is_sine { series.times(angle).normalized() } else { series }
}

// Given x^2, sums cos x = 1/0! - x^2/2! + ... if `first` is 0, or sin x / x = 1/1! - x^2/3! + ...
// if it's 1, by Horner's rule.
inline fn sum_series<n>(square: Estimate<n>, first: Int) -> Estimate<n> {
  var sum = inverse_factorials[first + 2 * (term_counts[n] - 1)].first_words<n>()
  for term in reverse 0..term_counts[n] - 1 {
    sum = inverse_factorials[first + 2 * term].first_words<n>().minus(sum.times(square.fraction))
  }

  // A step subtracts one rounded-down number from another, so it's off by at most a unit, and each
  // later step multiplies that by x^2 < 0.62. That adds up to under 2.7 units, or 3 with the terms
  // left out. The sum also moves by at most half as much as x^2 does.
  Estimate { fraction: sum, exponent: 0, error: 3 + (square.error + 1) / 2 }
}
