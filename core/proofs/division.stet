// Plain facts about dividing whole numbers, for any module's proofs.

pub proof fn floor_is_unique(total: Int, divisor: Int, quotient: Int) {
  require quotient * divisor <= total < (quotient + 1) * divisor
  claim divisor > 0 and total.floor_div(divisor) == quotient
}

pub proof fn multiple_has_no_remainder(total: Int, divisor: Int, count: Int) {
  require divisor > 0, total == count * divisor
  claim total.floor_mod(divisor) == 0
}

pub proof fn multiples_drop_out(total: Int, divisor: Int, count: Int) {
  require divisor > 0
  claim (total + count * divisor).floor_mod(divisor) == total.floor_mod(divisor)
}

pub proof fn scaled_remainder(total: Int, divisor: Int, scale: Int, quotient: Int, left: Int) {
  require divisor > 0, scale > 0, 0 <= left < divisor * scale
  require total * scale == quotient * (divisor * scale) + left
  claim total.floor_mod(divisor) * scale == left
}

pub proof fn common_factor_cancels(total: Int, divisor: Int, factor: Int) {
  require total >= 0, divisor > 0, factor > 0
  claim total * factor / (divisor * factor) == total / divisor
}

pub proof fn equal_ratios_round_alike(a_top: Int, a_bottom: Int, b_top: Int, b_bottom: Int) {
  require a_top >= 0, b_top >= 0, a_bottom > 0, b_bottom > 0, a_top * b_bottom == b_top * a_bottom
  claim a_top / a_bottom == b_top / b_bottom
  claim (a_top % a_bottom == 0) == (b_top % b_bottom == 0)

  common_factor_cancels(a_top, a_bottom, b_bottom)
}

pub proof fn dividing_twice(total: Int, a: Int, b: Int) {
  require total >= 0, a > 0, b > 0
  claim total / a / b == total / (a * b)
}

pub proof fn divisions_commute(long: Int, short: Int, dropped: Int, divisor: Int) {
  require short >= 0, dropped > 0, divisor > 0, long + 1 == (short + 1) * dropped
  claim long / divisor / dropped == short / divisor

  dividing_twice(long, divisor, dropped)
  dividing_twice(long, dropped, divisor)
}

// Dividing by a fraction makes a number no smaller.
pub proof fn quotient_is_no_smaller(dividend: Int, divisor: Int, unit_count: Int) {
  require dividend >= 0, 0 < divisor <= unit_count
  claim dividend * unit_count / divisor >= dividend
}

// Dividing and taking a remainder picks out the middle one of three digits.
pub proof fn middle_digit(
  total: Int,
  high: Int,
  middle: Int,
  low: Int,
  middle_base: Int,
  low_base: Int,
) {
  require 0 <= high, 0 <= middle < middle_base, 0 <= low < low_base
  require total == (high * middle_base + middle) * low_base + low
  claim total / low_base % middle_base == middle
}
