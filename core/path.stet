// Takes the whole wavelengths out of a path, exactly.
//
// The legs are added up in a fixed-point number that's wide enough for any of them, and that's
// divided by the wavelength's significand. So the work doesn't depend on how long the path is.
import ./constants { most_words }
import ./fraction { Fraction }
import ./rational { Rational }
import ./truth { turns_of_path }
import ./unpacked { Unpacked }

// What's left of a path after its whole wavelengths, which is (whole + fraction) / divisor of a
// turn. Nothing is rounded, so it doesn't depend on how the path was split into legs.
pub type Residue {
  whole: u64,
  fraction: Fraction<most_words>,
  divisor: u64,
  pub readonly exact: ProofOnly<Rational>,
} where whole < divisor < 1 << 53

// A leg has up to 2,099 bits, lining it up takes 63 more, and a slice has at most 2^56 legs. That
// fits in 35 words, and there's one before them.
const sum_words = 36

// Returns none if a leg isn't finite, or the wavelength isn't finite and positive.
pub inline fn Residue.of(legs: [F64], wavelength: F64) -> Residue? {
  if not (wavelength.is_finite() and legs.all(leg => leg.is_finite())) { return none }
  unit = Unpacked.of(wavelength)
  if unit.is_negative or unit.significand == 0 { return none }

  // The legs are shifted so that the wavelength's last bit would be the last bit of a word. The
  // words after that one are then the fraction.
  fraction_words = unit.shift.ceil_div(64)
  sum = add_up(legs, 64 * fraction_words - unit.shift, unit.significand)
  point = sum_words - fraction_words
  Residue {
    whole: remainder_of(sum.words[..point], unit.significand),
    fraction: Fraction<most_words>.starting_with(sum.words[point..]),
    divisor: unit.significand,
    exact: proof_only(turns_of_path(legs, wavelength)),
  }
}

// Adds up the legs, each doubled `shift` times. The sum starts with the wavelength's significand in
// its first word, which is a whole number of wavelengths so large that it never goes below 0.
inline fn add_up(legs: [F64], shift: Int, significand: u64) -> Fraction<sum_words> {
  proved require 0 <= shift < 64, 0 < significand < 1 << 53

  var sum = Fraction<sum_words>.starting_with([significand])
  for leg in legs {
    parts = Unpacked.of(leg)
    size = Fraction<sum_words>.of_shifted(parts.significand, parts.shift + shift)
    sum = if parts.is_negative { sum.minus(size) } else { sum.plus(size) }
  }

  sum
}

// Divides the integer that has these words for its digits, and returns what's left.
inline fn remainder_of(words: [u64], divisor: u64) -> u64 {
  proved require divisor > 0
  claim result < divisor

  var rest: u64 = 0
  for word in words {
    invariant rest < divisor

    rest = rest.div_wide(word, divisor).1
  }

  rest
}

// Returns it as a fraction of a turn, rounded down.
pub inline fn Residue.rounded_down<m>(self) -> Fraction<m> {
  @fraction.first_words<m>().over_whole(@whole, @divisor)
}

// If it's exactly a whole number of quarter wavelengths, returns that number, from 0 to 3.
pub inline fn Residue.quarters(self) -> Int? {
  (carry, rest) = @fraction.times_whole(4)
  quadrupled = 4 * @whole + carry
  if quadrupled % @divisor != 0 or not rest.is_zero() { return none }
  Int(quadrupled / @divisor)
}
