// Why a residue is exactly what's left of a path.
part of path

// However many legs there are, their sum is too small to use up the first word.
proof fn length_fits(legs: [F64], shift: Int) {
  require legs.size <= 1 << 56, 0 <= shift < 64
  claim -one(sum_words - 1) < length_of(legs) * pow2(shift) < one(sum_words - 1)

  prove every leg in legs { -pow2(2099) <= multiple_of_least(leg) <= pow2(2099) } by {
    doubles_are_bounded(leg)
  }

  sum_bounds(legs, leg => multiple_of_least(leg), -pow2(2099), pow2(2099))
  pow2_grows(shift, 63)
  sizes_multiply(length_of(legs), pow2(shift), pow2(2099 + 56), pow2(63))
}

// The wavelength is divisor 2^shift, and the sum's last `later` words are its fraction.
proof fn residue_is_exact(length: Int, divisor: Int, shift: Int, later: Int, sum: [u64]) {
  spec scale = pow2(64 * later - shift)
  spec period = divisor * pow2(shift)
  spec earlier = value_of(sum[..sum_words - later])
  spec fraction = value_of(sum[sum_words - later..])

  require divisor > 0, 0 <= shift <= 64 * later, later < sum_words, sum.size == sum_words
  require value_of(sum) == divisor * one(sum_words - 1) + length * scale

  claim length.floor_mod(period) * (divisor * one(max_reduction_words))
    == (earlier % divisor * one(max_reduction_words) + fraction * one(max_reduction_words - later))
      * period

  value_splits(sum, sum_words - later)
  pow2_of_sum(shift, 64 * later - shift)
  one_of_sum(sum_words - 1 - later, later)
  one_of_sum(max_reduction_words - later, later)
  left = earlier % divisor * one(later) + fraction
  wavelengths = earlier / divisor - one(sum_words - 1 - later)

  // What the whole part's remainder leaves out is whole wavelengths, and so is the sum's start.
  prove divisor * one(later) == period * scale
  prove length * scale == wavelengths * (divisor * one(later)) + left
  scaled_remainder(length, period, scale, wavelengths, left)
}

// Leaving out the fraction's later words doesn't change the quotient's first ones.
proof fn later_words_round_down(exact: Rational, whole: Int, fraction: Int, divisor: Int, m: Int) {
  spec dropped = one(max_reduction_words - m)

  require whole >= 0, fraction >= 0, divisor > 0, 0 <= m <= max_reduction_words, exact.top >= 0
  require exact.is_equal_to(in_turns(whole, fraction, divisor))

  claim (whole * one(m) + fraction / dropped) / divisor == exact.top * one(m) / exact.bottom

  top = whole * one(max_reduction_words) + fraction
  one_of_sum(max_reduction_words - m, m)
  division_is_unique(top, dropped, whole * one(m) + fraction / dropped, fraction % dropped)
  dividing_twice(top, dropped, divisor)
  equal_ratios_round_alike(exact.top * one(m), exact.bottom, top, dropped * divisor)
}

// Quadrupling a fraction carries its first two bits into the whole part.
proof fn first_bits_carry(fraction: Fraction<max_reduction_words>) {
  claim fraction.words[0] >> 62 == 4 * fraction.units() / one(max_reduction_words)
}

// Four times the residue is (whole + fraction / unit_count) / divisor.
proof fn quarters_are_exact(
  exact: Rational,
  whole: Int,
  fraction: Int,
  divisor: Int,
  unit_count: Int,
) {
  require exact.top >= 0, whole >= 0, 0 <= fraction < unit_count, divisor > 0
  require 4 * exact.top * (divisor * unit_count) == (whole * unit_count + fraction) * exact.bottom
  claim 4 * exact.top / exact.bottom == whole / divisor
  claim (4 * exact.top % exact.bottom == 0) == (whole % divisor == 0 and fraction == 0)

  top = whole * unit_count + fraction
  equal_ratios_round_alike(4 * exact.top, exact.bottom, top, divisor * unit_count)
}

// The residue is (whole + fraction / unit_count) / divisor.
proof fn folding_is_exact(
  exact: Rational,
  whole: Int,
  fraction: Int,
  divisor: Int,
  unit_count: Int,
) {
  spec top = whole * unit_count + fraction
  spec bottom = divisor * unit_count

  require 0 <= whole < divisor, 0 <= fraction < unit_count, exact.top * bottom == top * exact.bottom

  claim (2 * exact.top < exact.bottom) == (2 * whole + Int(2 * fraction >= unit_count) < divisor)
  claim exact.top < exact.bottom
}

proof fn rest_of_turn_is_exact(exact: Rational, turns: Rational, rest: Rational) {
  require exact.is_equal_to(turns), 2 * exact.top >= exact.bottom
  require rest.bottom == turns.bottom, rest.top == turns.bottom - turns.top
  claim distance_from_whole(exact).is_equal_to(rest)
}

// Two paths that differ by whole wavelengths have the same residue, word for word.
pub proof fn residues_match(a: [F64], b: [F64], wavelength: F64, count: Int) {
  require a.size <= Size.max_items(), b.size <= Size.max_items()
  require is_valid_path(a, wavelength), is_valid_path(b, wavelength)
  require length_of(b) == length_of(a) + count * multiple_of_least(wavelength)
  claim identical(Residue.of(a, wavelength), Residue.of(b, wavelength))

  multiples_drop_out(length_of(a), multiple_of_least(wavelength), count)
  if Residue.of(a, wavelength) is some(first) and Residue.of(b, wavelength) is some(second) {
    residue_is_unique(first, second)
  }
}

pub proof fn negating_legs_negates_length(a: [F64], b: [F64]) {
  require a.size == b.size, every i, leg in a { identical(b[i], -leg) }
  claim a.all(leg => leg.is_finite()) == b.all(leg => leg.is_finite())
  claim if a.all(leg => leg.is_finite()) { length_of(b) == -length_of(a) }

  if a.size > 0 { negating_legs_negates_length(a[1..], b[1..]) }
}

// Two paths of opposite lengths have the same folded residue, word for word.
pub proof fn folded_residues_match(a: [F64], b: [F64], wavelength: F64) {
  require a.size <= Size.max_items(), b.size <= Size.max_items()
  require is_valid_path(a, wavelength), is_valid_path(b, wavelength), length_of(b) == -length_of(a)
  claim if Residue.of(a, wavelength) is some(first) and Residue.of(b, wavelength) is some(second) {
    identical(first.folded(), second.folded())
  }

  opposites_fold_alike(length_of(a), max(multiple_of_least(wavelength), 1))
  if Residue.of(a, wavelength) is some(first) and Residue.of(b, wavelength) is some(second) {
    residue_is_unique(first.folded(), second.folded())
  }
}

proof fn opposites_fold_alike(length: Int, period: Int) {
  require period > 0
  claim distance_from_whole(Rational { top: length.floor_mod(period), bottom: period })
    == distance_from_whole(Rational { top: (-length).floor_mod(period), bottom: period })
}

proof fn residue_is_unique(a: Residue, b: Residue) {
  require a.exact == b.exact, a.divisor == b.divisor
  claim identical(a, b)

  a_top = a.whole * one(max_reduction_words) + a.fraction.units()
  b_top = b.whole * one(max_reduction_words) + b.fraction.units()
  scaling_keeps_order(a_top, b_top, a.exact.bottom)
  words_are_unique(a.fraction.words, b.fraction.words)
}
