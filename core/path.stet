// Takes the whole wavelengths out of a path, exactly.
//
// The legs are added up in a fixed-point number that's wide enough for any of them, and that's
// divided by the wavelength's significand. So the work doesn't depend on how long the path is.
part proofs/path

import ./constants { max_reduction_words }
import ./fraction {
  Fraction, last_word_is_last_digit, one, one_of_sum, value_of, value_splits, words_are_unique,
}
import ./proofs/division {
  dividing_twice, equal_ratios_round_alike, multiples_drop_out, scaled_remainder,
}
import ./rational { Rational, sizes_multiply }
import ./truth {
  distance_from_whole, doubles_are_bounded, is_valid_path, length_of, multiple_of_least,
  turns_of_path,
}
import ./unpacked { Unpacked }

// What's left of a path after its whole wavelengths, which is (whole + fraction) / divisor of a
// turn. Nothing is rounded, so it doesn't depend on how the path was split into legs.
pub type Residue {
  whole: u64,
  fraction: Fraction<max_reduction_words>,
  divisor: u64,
  pub readonly exact: ProofOnly<Rational>,
} where whole < divisor < 1 << 54
  claim @exact.is_equal_to(in_turns(@whole, @fraction.units(), @divisor))
  claim 0 <= @exact.top and @exact.bottom < pow2(2100)

// A path's own residue has a bit to spare.
pub spec fn Residue.can_be_halved(self) -> Bool {
  @divisor < 1 << 53 and @exact.bottom < pow2(2099)
}

spec fn in_turns(whole: Int, fraction: Int, divisor: Int) -> Rational {
  Rational {
    top: whole * one(max_reduction_words) + fraction,
    bottom: max(divisor, 1) * one(max_reduction_words),
  }
}

// A leg has up to 2,099 bits, lining it up takes 63 more, and a slice has at most 2^56 legs. That
// fits in 35 words, and there's one before them.
const sum_words = 36

// Returns none if a leg isn't finite, or the wavelength isn't finite and positive.
pub inline fn Residue.of(legs: [F64], wavelength: F64) -> Residue? {
  claim (result is not none) == is_valid_path(legs, wavelength)
  claim if result is some(residue) { residue.exact == turns_of_path(legs, wavelength) }
  claim if result is some(residue) { residue.can_be_halved() }
  claim if result is some(residue) { residue.divisor == Unpacked.of(wavelength).significand }

  if not (wavelength.is_finite() and legs.all(leg => leg.is_finite())) { return none }
  unit = Unpacked.of(wavelength)
  if unit.is_negative or unit.significand == 0 { return none }

  // The legs are shifted so that the wavelength's last bit would be the last bit of a word. The
  // words after that one are then the fraction.
  fraction_words = unit.shift.ceil_div(64)
  sum = add_up(legs, 64 * fraction_words - unit.shift, unit.significand)
  point = sum_words - fraction_words
  whole = remainder_of(sum.words[..point], unit.significand)
  fraction = Fraction<max_reduction_words>.starting_with(sum.words[point..])
  proof doubles_are_bounded(wavelength)
  proof residue_is_exact(length_of(legs), unit.significand, unit.shift, fraction_words, sum.words)
  Residue {
    whole,
    fraction,
    divisor: unit.significand,
    exact: proof_only(turns_of_path(legs, wavelength)),
  }
}

// Adds up the legs, each doubled `shift` times. The sum starts with the wavelength's significand in
// its first word, which is a whole number of wavelengths so large that it never goes below 0.
inline fn add_up(legs: [F64], shift: Int, significand: u64) -> Fraction<sum_words> {
  proved require 0 <= shift < 64, 0 < significand < 1 << 53
  claim result.units() == significand * one(sum_words - 1) + length_of(legs) * pow2(shift)

  var sum = Fraction<sum_words>.starting_with([significand])
  spec start = significand * one(sum_words - 1)
  for i, leg in legs {
    invariant sum.units() == start + length_of(legs[..i]) * pow2(shift)

    parts = Unpacked.of(leg)
    size = Fraction<sum_words>.of_shifted(parts.significand, parts.shift + shift)
    proof pow2_of_sum(parts.shift, shift)
    proof length_fits(legs[..i + 1], shift)
    spec next = start + length_of(legs[..i + 1]) * pow2(shift)
    prove next == sum.units() + if parts.is_negative { -size.units() } else { size.units() }
    prove 0 <= next < one(sum_words)
    sum = if parts.is_negative { sum.minus(size) } else { sum.plus(size) }
  }

  sum
}

// Divides the integer that has these words for its digits, and returns what's left.
inline fn remainder_of(words: [u64], divisor: u64) -> u64 {
  proved require divisor > 0
  claim result < divisor and result == value_of(words) % divisor

  var rest: u64 = 0
  for i, word in words {
    // Only the remainder of the earlier digits matters to that of the whole number.
    invariant rest < divisor and rest == value_of(words[..i]) % divisor

    proof last_word_is_last_digit(words[..i + 1])
    rest = rest.div_wide(word, divisor).1
  }

  rest
}

// Returns how far it is from the nearest whole turn, which is the same for a path and its negation.
pub fn Residue.folded(self) -> Residue {
  claim result.exact == distance_from_whole(@exact)

  // For importers (see README.md): this shows that `halved` can double the divisor. If it were
  // joined to the claim above, that guard would stay, and a program under `must not panic` that
  // asks for a brightness would be refused.
  claim result.divisor == @divisor

  proof folding_is_exact(@exact, @whole, @fraction.units(), @divisor, one(max_reduction_words))
  if 2 * @whole + u64(@fraction.is_half_or_more()) < @divisor { return self }

  // Past half a turn, that's what's left to the next one.
  whole = @divisor - @whole - u64(not @fraction.is_zero())
  fraction = Fraction<max_reduction_words>.of_units(0).minus(@fraction)
  proof rest_of_turn_is_exact(
    @exact,
    in_turns(@whole, @fraction.units(), @divisor),
    in_turns(whole, fraction.units(), @divisor),
  )
  Residue { whole, fraction, divisor: @divisor, exact: proof_only(distance_from_whole(@exact)) }
}

pub inline fn Residue.halved(self) -> Residue {
  proved require @can_be_halved()
  claim result.exact == @exact.halved()

  Residue { ..self, divisor: 2 * @divisor, exact: proof_only(@exact.halved()) }
}

// Returns it as a fraction of a turn, rounded down.
pub inline fn Residue.rounded_down<m>(self) -> Fraction<m> {
  claim result.units() == @exact.top * one(m) / @exact.bottom

  proof later_words_round_down(@exact, @whole, @fraction.units(), @divisor, m)
  @fraction.first_words<m>().over_whole(@whole, @divisor)
}

// If it's exactly a whole number of quarter wavelengths, returns that number, from 0 to 3.
pub inline fn Residue.quarters(self) -> Int? {
  claim (result is not none) == (4 * @exact.top % @exact.bottom == 0)
  claim if result is some(count) { 0 <= count < 4 and count * @exact.bottom == 4 * @exact.top }

  // For importers (see README.md): shifts make it plain that the carry is below 4. With
  // `times_whole(4)`, the sum and the count would keep guards, and a JavaScript library under
  // `must not panic` that makes a path's call would be refused.
  quadrupled = 4 * @whole + (@fraction.words[0] >> 62)
  rest = @fraction.shifted_left(2)
  proof first_bits_carry(@fraction)
  proof quarters_are_exact(@exact, quadrupled, rest.units(), @divisor, one(max_reduction_words))
  if quadrupled % @divisor != 0 or not rest.is_zero() { return none }
  Int(quadrupled / @divisor)
}
