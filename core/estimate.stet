// Positive multiword numbers that carry a bound on their own error.
//
// Whichever true values the operands of a method stand for, its result's bound covers the true
// result. So the bound at the end of a calculation says whether the rounding is in doubt.
part proofs/estimate

import ./fraction { Fraction, one, value_of }
import ./proofs/division { quotient_is_no_smaller }
import ./rational { Rational, equals_are_within, exponents_add, scaling_twice, sizes_multiply }
import ./rounded { Rounded }

// In units of a fraction's last bit. Even with one word, 512 units are only a quarter of a double's
// last place, so `rounded` is always within one place of the true value.
pub type Error = Int where 0 <= it < 512

// Far more than any angle needs, and far less than would overflow.
const max_exponent = 1 << 20

// The true value is between (fraction - error) 2^exponent and (fraction + error) 2^exponent.
pub data Estimate<n> { fraction: Fraction<n>, exponent: Int, error: Error }

// Whether x is inside the bound, so that it could be the true value.
pub spec fn Estimate.covers(self, x: Rational) -> Bool {
  opaque
  x.scaled(64 * n - @exponent).is_within(@fraction.units(), @error)
}

// A double keeps 53 bits of the first word.
const dropped_bits = 11

pub inline fn Estimate.is_normalized(self) -> Bool {
  claim result == (2 * @fraction.units() >= one(n))

  @fraction.is_half_or_more()
}

// Brings a fraction that's at least 1/4 up to at least 1/2.
pub inline fn Estimate.normalized(self) -> Estimate<n> {
  require @error < 256, @exponent >= -max_exponent
  proved require 4 * @fraction.units() >= one(n)
  claim result.is_normalized()
  claim @exponent - 1 <= result.exponent <= @exponent and result.error <= 2 * @error
  claim every x: Rational {
    if @covers(x) { result.covers(x) }
  } by {
    if not @is_normalized() {
      doubling_is_covered(x, 64 * n - @exponent, @fraction.units(), @error)
    }
  }

  shift = Int(not @is_normalized())
  Estimate {
    fraction: @fraction.shifted_left(shift),
    exponent: @exponent - shift,
    error: @error << shift,
  }
}

// Returns the same number, written with an exponent that's at least as large.
pub inline fn Estimate.with_exponent(self, exponent: Int) -> Estimate<n> {
  require @error < 510, -max_exponent <= @exponent <= exponent <= max_exponent
  claim result.exponent == exponent and result.error <= @error + 2
  claim result.fraction.units() == @fraction.units() / pow2(exponent - @exponent)
  claim every x: Rational {
    if @covers(x) { result.covers(x) }
  } by {
    halving_is_covered(x, 64 * n - @exponent, @fraction.units(), @error, exponent - @exponent)
    shift_can_be_capped(@error, exponent - @exponent)
  }

  // The fraction and the error are both rounded down, and each loses less than a unit.
  shift = exponent - @exponent
  error = (@error >> min(shift, 63)) + 2
  Estimate { fraction: @fraction.shifted_right(shift), exponent, error }
}

pub inline fn Estimate.times(self, other: Estimate<n>) -> Estimate<n> {
  require @error + other.error < 510
  require -max_exponent <= @exponent <= max_exponent,
    -max_exponent <= other.exponent <= max_exponent
  claim result.fraction.units() == @fraction.units() * other.fraction.units() / one(n)
  claim result.exponent == @exponent + other.exponent and result.error == @error + other.error + 2
  claim every x: Rational {
    every y: Rational {
      if @covers(x) and other.covers(y) { result.covers(x.times(y)) }
    }
  } by {
    product_is_covered(self, other, result, x, y)
  }

  // Each error is multiplied by a fraction below 1. The product of the two errors and the rounding
  // add less than a unit each.
  Estimate {
    fraction: @fraction.times(other.fraction),
    exponent: @exponent + other.exponent,
    error: @error + other.error + 2,
  }
}

pub inline fn Estimate.over(self, divisor: Estimate<n>) -> Estimate<n> {
  require @error + divisor.error < 253
  require -max_exponent <= @exponent < max_exponent,
    -max_exponent <= divisor.exponent <= max_exponent
  proved require divisor.is_normalized()
  claim 0 <= result.exponent - (@exponent - divisor.exponent) <= 1
  claim result.error <= 2 * (@error + divisor.error) + 6
  claim if @is_normalized() { 4 * result.fraction.units() >= one(n) }
  claim every x: Rational {
    every y: Rational {
      if @covers(x) and divisor.covers(y) { y.top > 0 and result.covers(x.over(y)) }
    }
  }

  halvings = Int(not @fraction.is_below(divisor.fraction))
  dividend = @with_exponent(@exponent + halvings)
  prove dividend.fraction.units()
      == if halvings == 0 { @fraction.units() } else { @fraction.units() / 2 } by {
    cases halvings
  }

  // The quotient is below 1 and the divisor is at least 1/2, so each error at most doubles. The
  // second-order terms and the rounding add less than a unit each.
  quotient = Estimate {
    fraction: dividend.fraction.over(divisor.fraction),
    exponent: dividend.exponent - divisor.exponent,
    error: 2 * (dividend.error + divisor.error) + 2,
  }

  proof quotient_is_no_smaller(dividend.fraction.units(), divisor.fraction.units(), one(n))

  // For importers (see README.md): without this step and the next, their releases fail to prove the
  // claim that the quotient is at least 1/4. Dividing by a fraction makes nothing smaller.
  prove quotient.fraction.units() >= dividend.fraction.units()

  // And the dividend is at least 1/4, since it was halved at most once.
  prove if @is_normalized() { 4 * dividend.fraction.units() >= one(n) }
  prove every x: Rational {
    every y: Rational {
      if @covers(x) and divisor.covers(y) { y.top > 0 and quotient.covers(x.over(y)) }
    }
  } by {
    quotient_is_covered(dividend, divisor, quotient, x, y)
  }

  quotient
}

// Returns the 53-bit number that's nearest to the middle of the bound.
pub inline fn Estimate.rounded(self) -> Rounded {
  require @exponent >= -max_exponent
  proved require @is_normalized()
  claim every x: Rational {
    if @covers(x) {
      result.is_within_one_place(x) and (@reaches_midpoint() or result.is_nearest_to(x))
    }
  } by {
    rounding_is_close(self, result, x)
  }

  significand = ((@fraction.words[0] >> (dropped_bits - 1)) + 1) >> 1
  Rounded { significand: Int(significand), exponent: @exponent - 53 }
}

// The number of units in a double's last place.
spec fn last_place(word_count: Int) -> Int { (1 << dropped_bits) * one(word_count - 1) }

pub spec fn Estimate.reaches_midpoint(self) -> Bool {
  -@error <= @fraction.units() % last_place(n) - last_place(n) / 2 <= @error
}

// Whether the bound reaches the midpoint between two doubles, so that the true value might be
// nearer to another double than to `rounded`.
pub inline fn Estimate.is_rounding_in_doubt(self) -> Bool {
  proved require @is_normalized()
  claim result == @reaches_midpoint()

  var past_midpoint = @fraction
  past_midpoint.words[0] = (@fraction.words[0] % (1 << dropped_bits)) -% (1 << (dropped_bits - 1))
  proof distance_past_midpoint(@fraction.words, past_midpoint.words)

  // That's modulo 1, so one comparison tests whether it's between -error and error.
  error = u64(@error)
  past_midpoint.plus(Fraction<n>.of_units(error)).is_below(Fraction<n>.of_units(2 * error + 1))
}
