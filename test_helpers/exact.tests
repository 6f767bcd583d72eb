// Lets tests compare the package's numbers exactly, and do arithmetic on them as big integers.
import big { Integer, Nat }
import ../core/estimate { Estimate }
import ../core/fraction { Fraction }

pub fn whole(n: i128) -> Integer { Integer.from_i128(n) }

pub fn power_of_two(exponent: Size) -> Integer { whole(1).shl(exponent) }

// Rounds down.
pub fn quotient(a: Integer, b: Integer) -> Integer {
  (a.div_rem_floor(b) else panic("division by zero")).quotient
}

// What `quotient` leaves over, which has the divisor's sign.
pub fn remainder(a: Integer, b: Integer) -> Integer {
  (a.div_rem_floor(b) else panic("division by zero")).remainder
}

// Comparing bits tells the zeros apart, and lets a NaN equal itself.
pub fn bits_of(values: [F64]) -> List<u64> { values.map(value => value.bits()) }

// The number of units in a fraction.
pub fn units<n>(fraction: Fraction<n>) -> Integer {
  Nat.from_limbs(fraction.words[..].reversed()).to_integer()
}

// The fraction that has this many units, modulo 1. The count can't be negative.
pub fn last_words<n>(count: Integer) -> Fraction<n> {
  var words = [u64(0); n]
  for i, limb in count.magnitude.limbs.first_items(n) { words[n - 1 - i] = limb }
  Fraction { words }
}

pub data Ratio { top: Integer, bottom: Integer }

pub fn Ratio.scaled(top: Integer, exponent: Int) -> Ratio {
  Ratio { top: top.shl(max(exponent, 0)), bottom: power_of_two(max(-exponent, 0)) }
}

pub fn Ratio.times(self, other: Ratio) -> Ratio {
  Ratio { top: @top.mul(other.top), bottom: @bottom.mul(other.bottom) }
}

pub fn Ratio.over(self, other: Ratio) -> Ratio {
  Ratio { top: @top.mul(other.bottom), bottom: @bottom.mul(other.top) }
}

pub fn Ratio.nearest_double(self) -> F64 { @top.divide_to_float(@bottom) else panic("too large") }

// The least and the greatest true value that an estimate allows.
pub fn ends<n>(estimate: Estimate<n>) -> List<Ratio> {
  [-estimate.error, estimate.error].map(error => {
    Ratio.scaled(units(estimate.fraction).add_int(error), estimate.exponent - 64 * n)
  })
}

// The value's bottom has to be positive.
pub fn covers<n>(estimate: Estimate<n>, value: Ratio) -> Bool {
  sides = ends(estimate).map(end => end.top.mul(value.bottom).compare(value.top.mul(end.bottom)))
  sides[0] <= 0 <= sides[1]
}

// Words whose carries run a long way are rare among random ones, so they're cases of their own.
pub type Word = zeros | ones | top_bit | one | other(u64) | scrambled(u64)

pub fn fraction_of<n>(patterns: [Word; 4]) -> Fraction<n> {
  var words = [u64(0); n]
  for i in 0..n {
    words[i] = match patterns[i] {
      :zeros => 0
      :ones => u64.max_value()
      :top_bit => u64(1) << 63
      :one => 1
      :other(word) => word
      :scrambled(seed) => (seed +% 1) *% 0x9e37_79b9_7f4a_7c15
    }
  }

  Fraction { words }
}
