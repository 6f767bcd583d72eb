// Lets tests do exact arithmetic on the package's numbers, as big integers.
import big { Integer, Nat }
import ../core/fraction { Fraction }

pub fn whole(n: i128) -> Integer { Integer.from_i128(n) }

pub fn power_of_two(exponent: Size) -> Integer { whole(1).shl(exponent) }

// Rounds down.
pub fn quotient(a: Integer, b: Integer) -> Integer {
  (a.div_rem_floor(b) else panic("division by zero")).quotient
}

// The number of units in a fraction.
pub fn units<n>(fraction: Fraction<n>) -> Integer {
  Nat.from_limbs(fraction.words[..].reversed()).to_integer()
}

// Words whose carries run a long way are rare among random ones, so they're cases of their own.
pub type Word = zeros | ones | top_bit | one | other(u64) | scrambled(u64)

pub fn fraction_of<n>(patterns: [Word; 4]) -> Fraction<n> {
  var words = [u64(0); n]
  for i in 0..n {
    words[i] = match patterns[i] {
      :zeros => 0
      :ones => u64.max_value()
      :top_bit => u64(1) << 63
      :one => 1
      :other(word) => word
      :scrambled(seed) => (seed +% 1) *% 0x9e37_79b9_7f4a_7c15
    }
  }

  Fraction { words }
}
