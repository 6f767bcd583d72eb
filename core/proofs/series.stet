// Why the series' error bound is enough. There are three parts to the error: the rounding in each
// step, the terms that are left out, and the error in the square.
part of series

proof fn table_is_right(k: Int) {
  require 0 <= k < coefficient_count
  claim inverse_factorials[k].units() == (one(max_series_words) - 1) / factorial(k)
}

proof fn coefficient_is_rounded_down(k: Int, words: Int) {
  spec dropped = one(max_series_words - words)

  require 0 <= k < coefficient_count, 0 <= words <= max_series_words

  claim inverse_factorials[k].units() / dropped == (one(words) - 1) / factorial(k)

  table_is_right(k)
  divisions_commute(one(max_series_words) - 1, one(words) - 1, dropped, factorial(k))
}

proof fn sine_is_large(series: Int, angle: Int, unit_count: Int) {
  require 100 * series >= 69 * unit_count, 1000 * angle >= 390 * unit_count, unit_count >= 100
  claim 4 * (series * angle / unit_count) >= unit_count
}

// What holds of the sum after each step, where `y.bottom` units make 1. It's within 2.7 units of
// the same terms' exact sum, and below their first. Once it's complete, it's at least 0.69.
spec fn is_close(sum: Int, k: Int, y: Rational, terms: Int) -> Bool {
  exact = taylor(k, y, terms)
  (k > 1 or 100 * sum >= 69 * y.bottom)
    and 0 <= sum
    and sum * factorial(k) < y.bottom
    and -27 * exact.bottom <= 10 * (exact.top * y.bottom - sum * exact.bottom) <= 27 * exact.bottom
}

proof fn factorial_grows(k: Int) {
  require k >= 0
  claim factorial(k + 2) >= 2 * factorial(k)
}

proof fn step_is_close(k: Int, y: Rational, terms: Int, later: Int, coefficient: Int) {
  spec sum = coefficient - later * y.top / y.bottom

  require k >= 0, terms >= 0, 0 <= 1000 * y.top <= 618 * y.bottom, y.bottom >= 1 << 64
  require is_close(later, k + 2, y, terms), coefficient == (y.bottom - 1) / factorial(k)

  claim is_close(sum, k, y, terms + 1)

  mul_monotonic(factorial(k), factorial(k + 2), later)
  if k <= 1 {
    product_grows(2 * later, 1000 * y.top, y.bottom, 618 * y.bottom)
    scaling_keeps_order(1000 * (later * y.top / y.bottom), 309 * y.bottom, y.bottom)
  }

  rounding_adds_a_unit(
    factorial(k),
    y,
    taylor(k + 2, y, terms),
    later,
    coefficient,
    later * y.top / y.bottom,
  )
}

proof fn rounding_adds_a_unit(
  divisor: Int,
  y: Rational,
  rest: Rational,
  later: Int,
  coefficient: Int,
  product: Int,
) {
  spec exact = Rational { top: 1, bottom: divisor }.minus(y.times(rest))
  spec gap = rest.top * y.bottom - later * rest.bottom

  require divisor > 0,
    0 <= 1000 * y.top <= 618 * y.bottom,
    -27 * rest.bottom <= 10 * gap <= 27 * rest.bottom
  require 0 <= y.bottom - coefficient * divisor <= divisor,
    0 <= later * y.top - product * y.bottom <= y.bottom

  claim -27 * exact.bottom
    <= 10 * (exact.top * y.bottom - (coefficient - product) * exact.bottom)
    <= 27 * exact.bottom

  sizes_multiply(10 * gap, 1000 * y.top, 27 * rest.bottom, 618 * y.bottom)
}

// Whether 0 <= x <= top / bottom.
spec fn is_up_to(x: Rational, top: Int, bottom: Int) -> Bool {
  0 <= x.top and x.top * bottom <= top * x.bottom
}

// The terms shrink and alternate, so a sum is between its first term and half of that.
proof fn first_term_is_most(k: Int, y: Rational, terms: Int) {
  spec sum = taylor(k, y, terms)

  require k >= 0, is_up_to(y, 1, 1)

  claim is_up_to(sum, 1, factorial(k))
  claim if terms > 0 { 2 * sum.top * factorial(k) >= sum.bottom }

  decreases terms

  if terms > 0 {
    rest = taylor(k + 2, y, terms - 1)
    first_term_is_most(k + 2, y, terms - 1)
    factorial_grows(k)
    product_grows(y.top, 2 * factorial(k) * rest.top, y.bottom, rest.bottom)
  }
}

// How fast the sum falls as the square goes from y to z.
spec fn slope(k: Int, y: Rational, z: Rational, terms: Int) -> Rational {
  decreases terms

  if terms <= 1 { return Rational.of(0) }
  taylor(k + 2, z, terms - 1).minus(y.times(slope(k + 2, y, z, terms - 1)))
}

proof fn slope_is_gentle(k: Int, y: Rational, z: Rational, terms: Int) {
  require k >= 0, is_up_to(y, 1, 1), is_up_to(z, 1, 1)
  claim is_up_to(slope(k, y, z, terms), 1, factorial(k + 2))
  decreases terms

  if terms > 1 {
    slope_is_gentle(k + 2, y, z, terms - 1)
    first_term_is_most(k + 2, z, terms - 1)
    less_than_half_is_taken(
      taylor(k + 2, z, terms - 1),
      y,
      slope(k + 2, y, z, terms - 1),
      factorial(k + 2),
      factorial(k + 4),
    )
  }
}

proof fn less_than_half_is_taken(
  from: Rational,
  y: Rational,
  part: Rational,
  divisor: Int,
  part_divisor: Int,
) {
  require 0 < 2 * divisor <= part_divisor, is_up_to(y, 1, 1), is_up_to(part, 1, part_divisor)
  require is_up_to(from, 1, divisor), 2 * from.top * divisor >= from.bottom
  claim is_up_to(from.minus(y.times(part)), 1, divisor)

  taken = y.times(part)
  mul_monotonic(2 * divisor * taken.top, taken.bottom, from.top)
}

proof fn slope_gives_difference(k: Int, y: Rational, z: Rational, terms: Int) {
  claim taylor(k, y, terms)
    .minus(taylor(k, z, terms))
    .is_equal_to(z.minus(y).times(slope(k, y, z, terms)))
  decreases terms

  if terms > 1 {
    slope_gives_difference(k + 2, y, z, terms - 1)
    difference_of_steps(
      factorial(k),
      y,
      z,
      taylor(k + 2, y, terms - 1),
      taylor(k + 2, z, terms - 1),
      slope(k + 2, y, z, terms - 1),
    )
  }
}

proof fn difference_of_steps(
  divisor: Int,
  y: Rational,
  z: Rational,
  at_y: Rational,
  at_z: Rational,
  fall: Rational,
) {
  spec term = Rational { top: 1, bottom: divisor }
  spec left = at_y.minus(at_z)
  spec right = z.minus(y).times(fall)

  require divisor > 0, left.is_equal_to(right)

  claim term
    .minus(y.times(at_y))
    .minus(term.minus(z.times(at_z)))
    .is_equal_to(z.minus(y).times(at_z.minus(y.times(fall))))

  gap = z.minus(y)
  new_fall = at_z.minus(y.times(fall))
  difference = z.times(at_z).minus(y.times(at_y))
  shared = z.bottom * at_z.bottom * y.bottom
  cross_products_match(difference, gap.times(new_fall), at_y.bottom, y.bottom * fall.bottom, shared)
  common_term_cancels(term, y.times(at_y), z.times(at_z))
}

proof fn cross_products_match(x: Rational, y: Rational, x_part: Int, y_part: Int, shared: Int) {
  require x.bottom == x_part * shared, y.bottom == y_part * shared, x.top * y_part == y.top * x_part
  claim x.is_equal_to(y)
}

// Whether x is no further from 0 than top / bottom.
spec fn is_small(x: Rational, top: Int, bottom: Int) -> Bool {
  -top * x.bottom <= x.top * bottom <= top * x.bottom
}

proof fn product_is_small(
  x: Rational,
  y: Rational,
  x_top: Int,
  x_bottom: Int,
  y_top: Int,
  y_bottom: Int,
) {
  require is_small(x, x_top, x_bottom), is_small(y, y_top, y_bottom)
  claim is_small(x.times(y), x_top * y_top, x_bottom * y_bottom)

  sizes_multiply(x.top * x_bottom, y.top * y_bottom, x_top * x.bottom, y_top * y.bottom)
}

// The terms that are left out add up to no more than the first of them.
proof fn later_terms_are_small(k: Int, y: Rational, kept: Int, terms: Int) {
  require k >= 0, is_up_to(y, 62, 100), 0 <= kept <= terms
  claim is_small(
    taylor(k, y, terms).minus(taylor(k, y, kept)),
    Int(62).power(kept),
    Int(100).power(kept) * factorial(k + 2 * kept),
  )
  decreases kept

  if kept == 0 {
    first_term_is_most(k, y, terms)
  } else {
    long = taylor(k + 2, y, terms - 1)
    short = taylor(k + 2, y, kept - 1)
    top = Int(62).power(kept - 1)
    bottom = Int(100).power(kept - 1) * factorial(k + 2 * kept)
    later_terms_are_small(k + 2, y, kept - 1, terms - 1)
    step_shrinks_difference(factorial(k), y, long, short, top, bottom)
  }
}

proof fn step_shrinks_difference(
  divisor: Int,
  y: Rational,
  a: Rational,
  b: Rational,
  top: Int,
  bottom: Int,
) {
  spec term = Rational { top: 1, bottom: divisor }
  spec difference = term.minus(y.times(a)).minus(term.minus(y.times(b)))

  require divisor > 0, is_up_to(y, 62, 100), is_small(a.minus(b), top, bottom)

  claim is_small(difference, 62 * top, 100 * bottom)

  product_is_small(y.negated_if(true), a.minus(b), 62, 100, top, bottom)
  factor_cancels(difference, y.negated_if(true).times(a.minus(b)), divisor * divisor * y.bottom)
}

// With these many terms, those left out add up to under 0.3 units.
proof fn enough_terms_are_kept(words: Int, first: Int, y: Rational, terms: Terms) {
  spec kept = term_counts[words]

  require 1 <= words <= max_series_words, 0 <= first <= 1, is_up_to(y, 62, 100)

  claim is_small(taylor(first, y, terms.count).minus(taylor(first, y, kept)), 3, 10 * one(words))

  top = Int(62).power(kept)
  bottom = Int(100).power(kept) * factorial(first + 2 * kept)
  later_terms_are_small(first, y, kept, terms.count)
  prove 0 < bottom and top * 10 * one(words) <= 3 * bottom
  limit_can_grow(
    taylor(first, y, terms.count).minus(taylor(first, y, kept)),
    top,
    bottom,
    3,
    10 * one(words),
  )
}

proof fn limit_can_grow(x: Rational, top: Int, bottom: Int, new_top: Int, new_bottom: Int) {
  require is_small(x, top, bottom), bottom > 0, new_bottom > 0, top * new_bottom <= new_top * bottom
  claim is_small(x, new_top, new_bottom)
}

proof fn differences_add(
  x: Rational,
  y: Rational,
  z: Rational,
  first: Int,
  second: Int,
  bottom: Int,
) {
  require is_small(x.minus(y), first, bottom), is_small(y.minus(z), second, bottom)
  claim is_small(x.minus(z), first + second, bottom)

  sizes_multiply(x.minus(y).top * bottom, z.bottom, first * x.minus(y).bottom, z.bottom)
  scaling_keeps_order(x.minus(z).top * bottom, (first + second) * x.minus(z).bottom, y.bottom)
}

// The sum moves by at most half as much as the square does.
proof fn sum_moves_less(k: Int, y: Rational, z: Rational, terms: Int, top: Int, bottom: Int) {
  require k >= 0, is_up_to(y, 1, 1), is_up_to(z, 1, 1), is_small(z.minus(y), top, bottom)
  claim is_small(taylor(k, y, terms).minus(taylor(k, z, terms)), top, 2 * bottom)

  fall = slope(k, y, z, terms)
  slope_is_gentle(k, y, z, terms)
  product_is_small(z.minus(y), fall, top, bottom, 1, 2)
  slope_gives_difference(k, y, z, terms)
}

proof fn sum_is_covered<n>(
  square: Estimate<n>,
  sum: Estimate<n>,
  first: Int,
  y: Rational,
  terms: Terms,
) {
  spec computed = Rational { top: square.fraction.units(), bottom: one(n) }

  require 0 <= first <= 1,
    square.exponent == 0,
    is_up_to(computed, 618, 1000),
    square.covers(y),
    y.top >= 0
  require is_close(sum.fraction.units(), first, computed, term_counts[n])
  require sum.exponent == 0, 2 * sum.error >= 6 + square.error

  claim sum.covers(taylor(first, y, terms.count))

  whole_series = taylor(first, y, terms.count)
  kept_terms = taylor(first, y, term_counts[n])
  of_computed = taylor(first, computed, term_counts[n])
  rounded = Rational { top: sum.fraction.units(), bottom: one(n) }
  prove is_small(computed.minus(y), square.error, one(n))
  mul_monotonic(100 * (square.fraction.units() + square.error), 62 * one(n), y.bottom)
  enough_terms_are_kept(n, first, y, terms)
  sum_moves_less(first, y, computed, term_counts[n], square.error, one(n))
  differences_add(whole_series, kept_terms, of_computed, 3, 5 * square.error, 10 * one(n))
  differences_add(whole_series, of_computed, rounded, 3 + 5 * square.error, 27, 10 * one(n))
  small_difference_is_covered(sum, whole_series, 30 + 5 * square.error)
}

proof fn small_difference_is_covered<n>(estimate: Estimate<n>, x: Rational, tenths: Int) {
  spec middle = Rational { top: estimate.fraction.units(), bottom: one(n) }

  require estimate.exponent == 0,
    is_small(x.minus(middle), tenths, 10 * one(n)),
    tenths <= 10 * estimate.error

  claim estimate.covers(x)

  mul_monotonic(tenths, 10 * estimate.error, x.bottom)
}
