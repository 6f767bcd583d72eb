// Why a reduction's error bound is enough.
//
// An angle is k 2^-1074, for a whole number k. Going by the stored bits of 2/pi, that's a whole
// number of *specks*, where a speck is 2^-4596 of a turn. So most of the proof is about integers.
part of reduction

const speck_bits = 1074 + 64 * stored_words + 2

spec fn specks(k: Int) -> Int { k * stored_bits() }

spec fn specks_in_unit(words: Int) -> Int { pow2(speck_bits - 64 * words) }

// Whether the angle is this many units of a turn, to within so many thousandths of one.
spec fn is_about(k: Int, units: Int, words: Int, thousandths: Int) -> Bool {
  gap = specks(k) - units * specks_in_unit(words)
  -thousandths * specks_in_unit(words) <= 1000 * gap <= thousandths * specks_in_unit(words)
}

// The whole turns that a fraction of a turn leaves out of the angle.
spec fn whole_turns(k: Int, units: Int, words: Int) -> Int {
  opaque
  (specks(k).floor_div(specks_in_unit(words)) - units + 3).floor_div(one(words))
}

// The same as `is_about`, but modulo a whole turn.
spec fn is_turn_of(k: Int, units: Int, words: Int, thousandths: Int) -> Bool {
  opaque
  is_about(k, whole_turns(k, units, words) * one(words) + units, words, thousandths)
}

proof fn whole_turns_drop_out(k: Int, whole: Int, units: Int, words: Int, thousandths: Int) {
  require words >= 1,
    is_about(k, whole * one(words) + units, words, thousandths),
    thousandths <= 3000
  claim is_turn_of(k, units, words, thousandths)

  unit = specks_in_unit(words)
  center = whole * one(words) + units
  mul_monotonic(thousandths, 3000, unit)
  scaling_keeps_order(specks(k).floor_div(unit), center - 3, unit)
  floor_is_unique(specks(k).floor_div(unit) - units + 3, one(words), whole)
}

proof fn padding_adds_nothing() { claim padded_bits.units() == stored_bits() }

// The bits before the window add whole turns, and those after it add under 2^-11 of a unit.
proof fn window_is_enough(significand: Int, shift: Int, words: Int, carry: Int, product: Int) {
  spec shifted = stored_bits() * pow2(shift + 12)
  spec later = one(padding_words + stored_words - words - 1)
  spec k = significand * pow2(shift)

  require 0 <= significand < 1 << 53,
    shift >= 0,
    1 <= words < padding_words + stored_words,
    product >= 0
  require carry * one(words + 1) + product == shifted / later % one(words + 1) * significand

  claim is_turn_of(k, product / one(1), words, 1001)
  claim is_turn_of(-k, one(words) - 1 - product / one(1), words, 1001)

  whole = significand * (shifted / later / one(words + 1)) + carry
  center = whole * one(words) + product / one(1)
  pow2_of_sum(shift, 12)
  multiply_both_sides(pow2(shift + 12), 4096 * pow2(shift), significand * stored_bits())
  window_times_whole(shifted, later, one(words + 1), significand, carry, product)
  one_of_sum(words, 1)
  multiply_both_sides(
    whole * one(words + 1) + product,
    center * (1 << 64) + product % one(1),
    later,
  )
  pow2_of_sum(64 * (padding_words + stored_words - words - 1), 52)
  product_grows(significand, shifted % later, 1 << 53, later)
  product_grows(product % one(1), later, 1 << 64, later)
  whole_turns_drop_out(k, whole, product / one(1), words, 1001)
  whole_turns_drop_out(-k, -whole - 1, one(words) - 1 - product / one(1), words, 1001)
}

proof fn window_times_whole(
  bits: Int,
  later: Int,
  width: Int,
  factor: Int,
  carry: Int,
  product: Int,
) {
  require bits >= 0, later > 0, width > 0, carry * width + product == bits / later % width * factor
  claim factor * bits
    == ((factor * (bits / later / width) + carry) * width + product) * later
      + factor * (bits % later)
}

proof fn turns_add(j: Int, k: Int, a: Int, b: Int, words: Int) {
  require a >= 0, b >= 0, words >= 1, is_turn_of(j, a, words, 1001), is_turn_of(k, b, words, 1001)
  claim is_turn_of(j + k, (a + b) % one(words), words, 2002)

  wholes = whole_turns(j, a, words) + whole_turns(k, b, words)
  whole = wholes + (a + b) / one(words)
  whole_turns_drop_out(j + k, whole, (a + b) % one(words), words, 2002)
}

proof fn sums_are_bounded(angle: Angle) {
  claim -pow2(2100) < angle.exact().top < pow2(2100)

  doubles_are_bounded(angle.high)
}

// The whole turns that a fraction of a turn leaves out of `exact`.
spec fn turns_left_out(exact: Rational, units: Int, words: Int) -> Int {
  opaque
  (exact.top * one(words) - (units - 3) * exact.bottom).floor_div(exact.bottom * one(words))
}

// Whether a fraction of a turn is within 3 units of `exact`, modulo 1.
spec fn is_near(exact: Rational, units: Int, words: Int) -> Bool {
  opaque
  center = turns_left_out(exact, units, words) * one(words) + units
  (center - 3) * exact.bottom <= exact.top * one(words) <= (center + 3) * exact.bottom
}

proof fn rounding_down_is_near(exact: Rational, units: Int, words: Int) {
  require exact.top >= 0, words >= 1, units == exact.top * one(words) / exact.bottom
  claim is_near(exact, units, words)
}

// Even for the largest angle, the bits of 2/pi that aren't stored add under half a unit.
proof fn stored_bits_are_enough(angle: Angle, units: Int, words: Int, pi: Rational) {
  spec k = angle.exact().top
  spec exact = angle.exact().over(whole_turn(pi))

  require could_be_pi(pi),
    is_turn_of(k, units, words, 2002),
    words >= 1,
    64 * words <= speck_bits - 2101

  claim is_near(exact, units, words)

  whole = whole_turns(k, units, words)
  center = whole * one(words) + units
  unit = specks_in_unit(words)
  sums_are_bounded(angle)
  pow2_grows(2100, speck_bits - 64 * words)
  multiple_of_ratio_is_close(
    k,
    stored_bits(),
    2 * one(stored_words) * pi.bottom,
    pi.top,
    center,
    unit,
  )
  specks_make_turn(1074, stored_words, words)
  specks_to_units(angle.exact(), pi, center, unit, one(words), one(stored_words))
  pow2_grows(64, 64 * words)
  mul_monotonic(7, one(words), exact.bottom)
  floor_is_unique(
    exact.top * one(words) - (units - 3) * exact.bottom,
    exact.bottom * one(words),
    whole,
  )
}

// Multiplying by top / bottom in place of `stored` moves a product by less than the factor.
proof fn multiple_of_ratio_is_close(
  factor: Int,
  stored: Int,
  top: Int,
  bottom: Int,
  center: Int,
  unit: Int,
) {
  require stored >= 0, top > 0, stored * bottom <= top <= (stored + 1) * bottom
  require -unit <= 2 * factor <= unit,
    -5 * unit <= 2 * (factor * stored - center * unit) <= 5 * unit
  claim bottom > 0 and (center - 3) * bottom * unit <= factor * top <= (center + 3) * bottom * unit
}

proof fn specks_make_turn(least: Int, stored: Int, words: Int) {
  require least >= 0,
    stored >= 0,
    least + 64 * stored + 2 == speck_bits,
    0 <= 64 * words <= speck_bits
  claim specks_in_unit(words) * one(words) == 4 * pow2(least) * one(stored)

  pow2_of_sum(speck_bits - 64 * words, 64 * words)
  pow2_of_sum(least, 64 * stored)
  pow2_of_sum(least + 64 * stored, 2)
}

proof fn specks_to_units(
  angle: Rational,
  pi: Rational,
  center: Int,
  unit: Int,
  unit_count: Int,
  stored_one: Int,
) {
  spec exact = angle.over(whole_turn(pi))
  spec scaled = angle.top * (2 * stored_one * pi.bottom)

  require pi.top > 0,
    unit_count > 0,
    stored_one > 0,
    unit * unit_count == 4 * angle.bottom * stored_one
  require (center - 3) * pi.top * unit <= scaled <= (center + 3) * pi.top * unit

  claim (center - 3) * exact.bottom <= exact.top * unit_count <= (center + 3) * exact.bottom
}

proof fn taking_right_angles(turn: [u64], offset: [u64], quadrant: u64) {
  spec weight = one(turn.size - 1)
  spec is_negative = 2 * value_of(offset) >= one(turn.size)
  spec distance = if is_negative { one(turn.size) - 1 - value_of(offset) } else { value_of(offset) }

  require turn.size == offset.size > 0, quadrant < 4
  require offset[0] == turn[0] -% (quadrant << 62), offset[1..] == turn[1..]

  claim is_offset(value_of(turn), quadrant, is_negative, distance, turn.size)
  claim if offset[0] < 1 << 61 { 8 * value_of(offset) < one(turn.size) }
  claim if offset[0] >= 7 << 61 { 8 * value_of(offset) >= 7 * one(turn.size) }

  scaling_keeps_order(offset[0], 1 << 61, weight)
  scaling_keeps_order(offset[0], 7 << 61, weight)
}

// Whether `turn` is the quadrant plus or minus a distance below 1/2, modulo 1. Flipping a negative
// offset's bits leaves its distance one unit low.
spec fn is_offset(turn: Int, quadrant: Int, is_negative: Bool, distance: Int, words: Int) -> Bool {
  offset = if is_negative { one(words) - 1 - distance } else { distance }
  ahead = turn - quadrant * (one(words) / 4)
  (offset == ahead or offset == ahead + one(words)) and 0 <= 2 * distance < one(words)
}

// Whether x is within 4 units of a distance.
spec fn is_distance(x: Rational, distance: Int, words: Int) -> Bool {
  opaque
  x.scaled(64 * words).is_within(distance, 4)
}

proof fn distance_is_close(
  exact: Rational,
  turn: Int,
  quadrant: Int,
  is_negative: Bool,
  distance: Int,
  words: Int,
) {
  require words >= 1,
    is_near(exact, turn, words),
    is_offset(turn, quadrant, is_negative, distance, words)
  require 2 * (distance + 4) < one(words)

  claim is_distance(turns_past(exact, quadrant).negated_if(is_negative), distance, words)

  right_angle = one(words) / 4
  offset = if is_negative { one(words) - 1 - distance } else { distance }
  signed = if is_negative { offset - one(words) } else { offset }
  borrow = Int(offset != turn - quadrant * right_angle)
  whole = turns_left_out(exact, turn, words) - borrow + Int(is_negative)
  center = turns_left_out(exact, turn, words) * one(words) + turn
  one_of_sum(words - 1, 1)
  offset_is_close(exact, right_angle, center, whole, quadrant, signed)
  prove pow2(-64 * words) == 1
}

// `right_angle` is in units.
proof fn offset_is_close(
  exact: Rational,
  right_angle: Int,
  center: Int,
  whole: Int,
  quadrant: Int,
  offset: Int,
) {
  spec past = turns_past(exact, quadrant)

  require center == (4 * whole + quadrant) * right_angle + offset,
    3 - 2 * right_angle < offset < 2 * right_angle - 3
  require (center - 3) * exact.bottom <= exact.top * 4 * right_angle <= (center + 3) * exact.bottom

  claim (offset - 3) * past.bottom <= past.top * 4 * right_angle <= (offset + 3) * past.bottom

  floor_is_unique(
    2 * (4 * exact.top - quadrant * exact.bottom) + 4 * exact.bottom,
    8 * exact.bottom,
    whole,
  )
}

proof fn leading_words_are_close(x: Rational, distance: Int, zeros: Int, n: Int, m: Int) {
  spec shifted = distance * pow2(zeros)

  require n >= 0,
    distance >= 0,
    is_distance(x, distance, m),
    0 <= zeros <= 64 * (m - n) - 2,
    shifted < one(m)

  claim x.scaled(64 * n + zeros).is_within(shifted / one(m - n) % one(n), 2)

  dropped = 64 * (m - n) - zeros
  divisor = pow2(dropped)
  center = distance / divisor
  before = x.scaled(64 * m)
  pow2_of_sum(dropped, zeros)
  common_factor_cancels(distance, divisor, pow2(zeros))
  one_of_sum(n, m - n)
  quotient_bound(shifted, one(m - n), one(n))
  mul_monotonic((center - 2) * divisor, distance - 4, before.bottom)
  mul_monotonic(distance + 4, (center + 2) * divisor, before.bottom)
  scaling_twice(x, 64 * m, -dropped)
  equals_are_within(before.scaled(-dropped), x.scaled(64 * m - dropped), center, 2)
}

// A fraction from 1/2 to 1, times pi/4, is from 0.39 to just over pi/4.
proof fn product_is_remainder(fraction: Int, factor: Int, unit_count: Int) {
  require 1 << 64 <= unit_count <= 2 * fraction < 2 * unit_count
  require 785 * unit_count <= 1000 * factor <= 786 * unit_count
  claim 390 * unit_count <= 1000 * (fraction * factor / unit_count) <= 786 * unit_count
}

// `quarter_pi` is below pi/4 by under a unit, whichever bits of 2/pi come after the stored ones.
proof fn quarter_pi_is_rounded_down() {
  claim quarter_pi.units() * (stored_bits() + 1) <= one(stored_words + max_series_words) / 2
  claim (quarter_pi.units() + 1) * stored_bits() >= one(stored_words + max_series_words) / 2
}

proof fn two_pi_is_close(pi: Rational, words: Int) {
  spec units = quarter_pi.units() / one(max_series_words - words)

  require could_be_pi(pi), 1 <= words <= max_series_words

  claim whole_turn(pi).scaled(64 * words - 3).is_within(units, 1)

  quarter_pi_is_rounded_down()
  one_of_sum(stored_words, max_series_words)
  inverse_is_between(
    pi,
    stored_bits(),
    2 * one(stored_words),
    one(max_series_words),
    4 * quarter_pi.units(),
    4 * (quarter_pi.units() + 1),
  )
  prove 4 * units * pi.bottom <= pi.top * one(words) <= 4 * (units + 1) * pi.bottom

  scaled = whole_turn(pi).scaled(64 * words - 3)
  prove 4 * scaled.top == pi.top * one(words) and scaled.bottom == pi.bottom
}

// If whole / x is from `stored` to `stored + 1`, then x is between their inverses.
proof fn inverse_is_between(x: Rational, stored: Int, whole: Int, scale: Int, low: Int, high: Int) {
  require stored > 0, scale > 0, stored * x.top <= whole * x.bottom <= (stored + 1) * x.top
  require low * (stored + 1) <= whole * scale <= high * stored
  claim low * x.bottom <= x.top * scale <= high * x.bottom
}
