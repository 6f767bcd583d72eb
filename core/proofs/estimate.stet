// Why each operation's error bound is enough.
part of estimate

proof fn doubling_is_covered(x: Rational, scale: Int, center: Int, error: Int) {
  require x.scaled(scale).is_within(center, error)
  claim x.scaled(scale + 1).is_within(2 * center, 2 * error)
}

proof fn halving_is_covered(x: Rational, scale: Int, center: Int, error: Int, count: Int) {
  spec divisor = pow2(count)

  require x.scaled(scale).is_within(center, error), center >= 0, error >= 0, count >= 0

  claim x.scaled(scale - count).is_within(center / divisor, error / divisor + 2)

  before = x.scaled(scale)
  mul_monotonic((center / divisor - error / divisor - 2) * divisor, center - error, before.bottom)
  scaling_twice(x, scale, -count)
  equals_are_within(
    before.scaled(-count),
    x.scaled(scale - count),
    center / divisor,
    error / divisor + 2,
  )
}

proof fn shift_can_be_capped(error: Error, count: Int) {
  require count >= 0
  claim error >> min(count, 63) == error / pow2(count)

  if count < 63 { pow2_is_shift(count) } else { pow2_grows(63, count) }
}

// `unit_count` is the number of units that make 1.
proof fn product_is_within(
  x: Rational,
  y: Rational,
  a: Int,
  b: Int,
  a_error: Int,
  b_error: Int,
  unit_count: Int,
) {
  require 0 <= a < unit_count, 0 <= b < unit_count, a_error * b_error <= unit_count
  require x.is_within(a, a_error), y.is_within(b, b_error)
  claim Rational { top: x.top * y.top, bottom: x.bottom * y.bottom * unit_count }.is_within(
    a * b / unit_count,
    a_error + b_error + 2,
  )

  x_gap = x.top - a * x.bottom
  y_gap = y.top - b * y.bottom
  bottom = x.bottom * y.bottom
  sizes_multiply(x_gap, b * y.bottom, a_error * x.bottom, unit_count * y.bottom)
  sizes_multiply(y_gap, a * x.bottom, b_error * y.bottom, unit_count * x.bottom)
  sizes_multiply(x_gap, y_gap, a_error * x.bottom, b_error * y.bottom)
  mul_monotonic(a * b / unit_count * unit_count, a * b, bottom)
  mul_monotonic(a * b, (a * b / unit_count + 1) * unit_count, bottom)
}

proof fn scaling_a_product(x: Rational, y: Rational, j: Int, k: Int) {
  claim x.scaled(j).times(y.scaled(k)).is_equal_to(x.times(y).scaled(j + k))

  exponents_add(j, k)
}

// If x is y 2^j, then x 2^k is y 2^(j + k).
proof fn rescaling(x: Rational, y: Rational, j: Int, k: Int, center: Int, error: Int) {
  require x.is_equal_to(y.scaled(j)), x.scaled(k).is_within(center, error)
  claim y.scaled(j + k).is_within(center, error)

  equals_are_within(x.scaled(k), y.scaled(j).scaled(k), center, error)
  scaling_twice(y, j, k)
}

proof fn product_is_covered<n>(
  a: Estimate<n>,
  b: Estimate<n>,
  product: Estimate<n>,
  x: Rational,
  y: Rational,
) {
  require a.covers(x), b.covers(y)
  require product.fraction.units() == a.fraction.units() * b.fraction.units() / one(n)
  require product.exponent == a.exponent + b.exponent, product.error == a.error + b.error + 2
  claim product.covers(x.times(y))

  j = 64 * n - a.exponent
  k = 64 * n - b.exponent
  product_is_within(
    x.scaled(j),
    y.scaled(k),
    a.fraction.units(),
    b.fraction.units(),
    a.error,
    b.error,
    one(n),
  )
  scaling_a_product(x, y, j, k)
  rescaling(
    x.scaled(j).times(y.scaled(k)),
    x.times(y),
    j + k,
    -64 * n,
    product.fraction.units(),
    product.error,
  )
}

proof fn quotient_is_within(
  x: Rational,
  y: Rational,
  a: Int,
  b: Int,
  a_error: Error,
  b_error: Error,
  unit_count: Int,
) {
  require 0 <= a < b, 1 << 64 <= unit_count <= 2 * b
  require x.is_within(a, a_error), y.is_within(b, b_error)
  claim y.top > 0
  claim Rational { top: x.top * y.bottom * unit_count, bottom: x.bottom * y.top }.is_within(
    a * unit_count / b,
    2 * (a_error + b_error) + 2,
  )

  quotient = a * unit_count / b
  error = 2 * (a_error + b_error) + 2
  bottom = x.bottom * y.bottom
  mul_monotonic(quotient, unit_count, x.bottom)
  sizes_multiply(
    y.top - b * y.bottom,
    quotient * x.bottom,
    b_error * y.bottom,
    unit_count * x.bottom,
  )
  sizes_multiply(a * unit_count - quotient * b, bottom, b, bottom)
  mul_monotonic(b + (a_error + b_error) * unit_count, error * (b - b_error), bottom)
}

proof fn scaling_a_quotient(x: Rational, y: Rational, j: Int, k: Int) {
  require y.scaled(k).top > 0
  claim y.top > 0 and x.scaled(j).over(y.scaled(k)).is_equal_to(x.over(y).scaled(j - k))

  exponents_add(j, -k)
}

proof fn quotient_is_covered<n>(
  a: Estimate<n>,
  b: Estimate<n>,
  quotient: Estimate<n>,
  x: Rational,
  y: Rational,
) {
  require a.covers(x), b.covers(y), b.is_normalized(), a.fraction.units() < b.fraction.units()
  require quotient.fraction.units() == a.fraction.units() * one(n) / b.fraction.units()
  require quotient.exponent == a.exponent - b.exponent,
    quotient.error == 2 * (a.error + b.error) + 2
  claim y.top > 0 and quotient.covers(x.over(y))

  j = 64 * n - a.exponent
  k = 64 * n - b.exponent
  quotient_is_within(
    x.scaled(j),
    y.scaled(k),
    a.fraction.units(),
    b.fraction.units(),
    a.error,
    b.error,
    one(n),
  )
  scaling_a_quotient(x, y, j, k)
  rescaling(
    x.scaled(j).over(y.scaled(k)),
    x.over(y),
    j - k,
    64 * n,
    quotient.fraction.units(),
    quotient.error,
  )
}

proof fn rounding_is_close<n>(estimate: Estimate<n>, rounded: Rounded, x: Rational) {
  spec units = estimate.fraction.units()

  require estimate.covers(x), estimate.is_normalized(), rounded.exponent == estimate.exponent - 53
  require rounded.significand == (units + last_place(n) / 2) / last_place(n)

  claim rounded.is_within_one_place(x)
  claim estimate.reaches_midpoint() or rounded.is_nearest_to(x)

  // A quarter of a place is 2^(64 n - 55) units.
  quarter_places = x.scaled(2 - rounded.exponent)
  scaling_twice(x, 2 - rounded.exponent, 64 * n - 55)
  equals_are_within(
    x.scaled(64 * n - estimate.exponent),
    quarter_places.scaled(64 * n - 55),
    units,
    estimate.error,
  )
  quarter = last_place(n) / 4
  prove (units - estimate.error) * quarter_places.bottom
    <= quarter_places.top * quarter
    <= (units + estimate.error) * quarter_places.bottom
  middle = 4 * rounded.significand
  is_power_of_two = rounded.significand == 1 << 52
  midpoints_are_outside(units, estimate.error, rounded.significand, quarter)
  ends_are_inside(
    quarter_places,
    quarter,
    units,
    estimate.error,
    middle - if is_power_of_two { 1 } else { 4 },
    middle + 4,
  )
  if not estimate.reaches_midpoint() {
    ends_are_inside(
      quarter_places,
      quarter,
      units,
      estimate.error,
      middle - if is_power_of_two { 1 } else { 2 },
      middle + 2,
    )
  }
}

proof fn midpoints_are_outside(units: Int, error: Error, significand: Int, quarter: Int) {
  spec past_midpoint = units % (4 * quarter) - 2 * quarter
  spec gap = units - 4 * significand * quarter

  require units >= 0, quarter > 0, significand == (units + 2 * quarter) / (4 * quarter)

  claim gap.abs() <= 2 * quarter
  claim if past_midpoint.abs() > error { gap.abs() + error < 2 * quarter }

  whole = units / (4 * quarter)
  if past_midpoint >= 0 {
    division_is_unique(units + 2 * quarter, 4 * quarter, whole + 1, past_midpoint)
  }
}

proof fn ends_are_inside(x: Rational, scale: Int, center: Int, error: Int, low: Int, high: Int) {
  require scale > 0, (center - error) * x.bottom <= x.top * scale <= (center + error) * x.bottom
  require low * scale < center - error, center + error < high * scale
  claim low * x.bottom < x.top < high * x.bottom
}

proof fn distance_past_midpoint(words: [u64], past: [u64]) {
  spec place = last_place(words.size)
  spec distance = value_of(words) % place - place / 2

  require words.size == past.size > 0, past[1..] == words[1..]
  require past[0] == (words[0] % (1 << dropped_bits)) -% (1 << (dropped_bits - 1))

  claim value_of(past) == if distance < 0 { distance + one(words.size) } else { distance }

  weight = one(words.size - 1)
  dropped = words[0] % (1 << dropped_bits)
  half = 1 << (dropped_bits - 1)
  division_is_unique(
    value_of(words),
    place,
    words[0] / (1 << dropped_bits),
    dropped * weight + value_of(words[1..]),
  )
  multiply_both_sides(past[0], dropped - half + if dropped < half { 1 << 64 } else { 0 }, weight)
}
