// Exact rational numbers, which stand for true values in claims. None of this is ever built.

// It needn't be in lowest terms, so compare two with `is_equal_to`.
pub spec data Rational { top: Int, bottom: Int } where bottom > 0

pub spec fn Rational.of(whole: Int) -> Rational { Rational { top: whole, bottom: 1 } }

pub spec fn Rational.negated_if(self, should_negate: Bool) -> Rational {
  Rational { top: if should_negate { -@top } else { @top }, bottom: @bottom }
}

pub spec fn Rational.minus(self, other: Rational) -> Rational {
  Rational { top: @top * other.bottom - other.top * @bottom, bottom: @bottom * other.bottom }
}

pub spec fn Rational.times(self, other: Rational) -> Rational {
  Rational { top: @top * other.top, bottom: @bottom * other.bottom }
}

pub spec fn Rational.halved(self) -> Rational { Rational { top: @top, bottom: 2 * @bottom } }

// Dividing by 0 gives 0.
pub spec fn Rational.over(self, other: Rational) -> Rational {
  if other.top > 0 {
    return Rational { top: @top * other.bottom, bottom: @bottom * other.top }
  }

  if other.top < 0 {
    return Rational { top: -@top * other.bottom, bottom: @bottom * -other.top }
  }

  Rational.of(0)
}

// What's left after taking away the nearest whole number. It's from -1/2 up to 1/2.
pub spec fn Rational.past_nearest_whole(self) -> Rational {
  Rational { top: @top - (2 * @top + @bottom).floor_div(2 * @bottom) * @bottom, bottom: @bottom }
}

// This times 2^exponent, for an exponent of either sign. `pow2` of a negative number is 1.
pub spec fn Rational.scaled(self, exponent: Int) -> Rational {
  Rational { top: @top * pow2(exponent), bottom: @bottom * pow2(-exponent) }
}

pub spec fn Rational.is_equal_to(self, other: Rational) -> Bool {
  @top * other.bottom == other.top * @bottom
}

// Whether it's at most `error` from `center`.
pub spec fn Rational.is_within(self, center: Int, error: Int) -> Bool {
  (center - error) * @bottom <= @top <= (center + error) * @bottom
}

pub proof fn equals_are_within(x: Rational, y: Rational, center: Int, error: Int) {
  require x.is_within(center, error), x.is_equal_to(y)
  claim y.is_within(center, error)
}

pub proof fn negating_a_product(x: Rational, y: Rational, should_negate: Bool) {
  claim x.negated_if(should_negate).times(y) == x.times(y).negated_if(should_negate)
}

pub proof fn exponents_add(j: Int, k: Int) {
  claim pow2(j) * pow2(k) * pow2(-j - k) == pow2(j + k) * pow2(-j) * pow2(-k)

  pow2_of_sum(max(j, 0), max(k, 0))
  pow2_of_sum(max(j, 0) + max(k, 0), max(-j - k, 0))
  pow2_of_sum(max(-j, 0), max(-k, 0))
  pow2_of_sum(max(-j, 0) + max(-k, 0), max(j + k, 0))
}

pub proof fn scaling_twice(x: Rational, j: Int, k: Int) {
  claim x.scaled(j).scaled(k).is_equal_to(x.scaled(j + k))

  exponents_add(j, k)
}

// A product's size is at most the product of its factors' limits.
pub proof fn sizes_multiply(a: Int, b: Int, most_a: Int, most_b: Int) {
  require -most_a <= a <= most_a, -most_b <= b <= most_b
  claim -most_a * most_b <= a * b <= most_a * most_b
}

// Multiplying the top and the bottom by the same factor changes nothing.
pub proof fn factor_cancels(x: Rational, y: Rational, factor: Int) {
  require x.top == y.top * factor, x.bottom == y.bottom * factor
  claim x.is_equal_to(y) and y.is_equal_to(x)
}

pub proof fn common_term_cancels(term: Rational, x: Rational, y: Rational) {
  claim term.minus(x).minus(term.minus(y)).is_equal_to(y.minus(x))
}
