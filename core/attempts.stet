// Puts reduction and the series together, and tries again with more words when in doubt.
part proofs/attempts

import ./accuracy { Answer, is_nearer_than, is_nearest, is_within_one_place }
import ./constants { could_be_pi, max_reduction_words }
import ./estimate { Estimate }
import ./fraction { one }
import ./rational { Rational }
import ./reduction { Modulus, Reduced, Reducible, reduce, reduce_fully }
import ./rounded { Rounded }
import ./series { sine_or_cosine }
import ./truth { ExactAngle, Formula, Terms, shifted_sine, true_value }

// Makes up to three attempts. The first, in one word, settles all but a few results in a hundred.
pub inline fn by_attempts(formula: Formula, angle: any Reducible) -> F64 {
  claim if not angle.exact_angle().is_right_angles() {
    is_within_one_place(result, formula, angle.exact_angle())
  }

  claim is_nearest(result, formula, angle.exact_angle())
    or identical(result, with_most_words(formula, angle))

  settled<1, 2>(formula, angle) else { with_more_words(formula, angle) }
}

fn with_more_words(formula: Formula, angle: any Reducible) -> F64 {
  claim if not angle.exact_angle().is_right_angles() {
    is_within_one_place(result, formula, angle.exact_angle())
  }

  claim is_nearest(result, formula, angle.exact_angle())
    or identical(result, with_most_words(formula, angle))

  settled<2, 4>(formula, angle) else { with_most_words(formula, angle) }
}

// If even this rounding is in doubt, the answer is still within one unit in the last place.
pub fn with_most_words(formula: Formula, angle: any Reducible) -> F64 {
  claim if not angle.exact_angle().is_right_angles() {
    is_within_one_place(result, formula, angle.exact_angle())
  }

  // A path that has no remainder never gets here. Nor does the one such angle, 0, which is tiny,
  // but the prover can't follow a sum of doubles well enough to see that.
  reduced = reduce_fully(angle, modulus_for(formula))
    else return if formula is :cosine | :squared_cosine { 1.0 } else { 0.0 }
  approximation = approximate(formula, reduced)
  rounded = approximation.magnitude.rounded()
  proof rounding_is_accurate(
    formula,
    angle.exact_angle(),
    reduced,
    approximation,
    rounded,
    half_places: 2,
  )
  rounded.to_double(approximation.is_negative)
}

// Reduces in m words and sums in n. Returns the nearest double, or none if that's in doubt.
inline fn settled<n, m>(formula: Formula, angle: any Reducible) -> F64? {
  claim if result is some(value) {
    is_nearest(value, formula, angle.exact_angle())
      and is_within_one_place(value, formula, angle.exact_angle())
  }

  reduced = try reduce<n, m>(angle, modulus_for(formula))
  approximation = approximate(formula, reduced)
  if approximation.magnitude.is_rounding_in_doubt() { return none }
  rounded = approximation.magnitude.rounded()
  proof rounding_is_accurate(
    formula,
    angle.exact_angle(),
    reduced,
    approximation,
    rounded,
    half_places: 1,
  )
  proof rounding_is_accurate(
    formula,
    angle.exact_angle(),
    reduced,
    approximation,
    rounded,
    half_places: 2,
  )
  rounded.to_double(approximation.is_negative)
}

inline fn modulus_for(formula: Formula) -> Modulus {
  match formula {
    :sine | :cosine | :tangent | :squared_cosine => :right_angle
    :wrapped_phase => :whole_turn
  }
}

type Approximation<n> { is_negative: Bool, magnitude: Estimate<n> }

spec fn Approximation.covers(self, x: Rational) -> Bool {
  @magnitude.covers(x.negated_if(@is_negative))
}

inline fn approximate<n>(formula: Formula, angle: Reduced<n>) -> Approximation<n> {
  proved require angle.is_modulo(modulus_for(formula))
  claim result.magnitude.is_normalized()
  claim -128 * max_reduction_words - 3 <= result.magnitude.exponent <= 64 * max_reduction_words + 2
  claim every r: Rational {
    every terms: Terms {
      if angle.covers(r) { result.covers(true_value(formula, r, angle.quadrant, terms)) }
    }
  }

  match formula {
    :sine => sine(angle, right_angles_ahead: 0)
    :cosine => sine(angle, right_angles_ahead: 1)
    :tangent => sine(angle, right_angles_ahead: 0).over(sine(angle, right_angles_ahead: 1))
    :wrapped_phase => Approximation {
      is_negative: angle.is_negative,
      magnitude: angle.remainder.normalized(),
    }
    :squared_cosine => sine(angle, right_angles_ahead: 1).squared()
  }
}

inline fn Approximation.squared(self) -> Approximation<n> {
  proved require @magnitude.is_normalized(), @magnitude.error <= 34
  proved require -64 * max_reduction_words - 1 <= @magnitude.exponent <= 0
  claim result.magnitude.is_normalized()
  claim -1 <= result.magnitude.exponent - 2 * @magnitude.exponent <= 0
  claim every x: Rational {
    if @covers(x) { result.covers(x.times(x)) }
  }

  proof square_is_large(@magnitude.fraction.units(), n)
  Approximation { is_negative: false, magnitude: @magnitude.times(@magnitude).normalized() }
}

inline fn Approximation.over(self, divisor: Approximation<n>) -> Approximation<n> {
  proved require @magnitude.is_normalized(), divisor.magnitude.is_normalized()
  proved require @magnitude.error <= 34, divisor.magnitude.error <= 34
  claim result.magnitude.is_normalized()
  claim -1 <= result.magnitude.exponent - (@magnitude.exponent - divisor.magnitude.exponent) <= 1
  claim every x: Rational {
    every y: Rational {
      if @covers(x) and divisor.covers(y) { result.covers(x.over(y)) }
    }
  }

  magnitude = @magnitude.over(divisor.magnitude).normalized()
  Approximation { is_negative: @is_negative != divisor.is_negative, magnitude }
}

// In quadrants 0 to 3, the sine is sin r, cos r, -sin r and -cos r, for the signed remainder r.
inline fn sine<n>(angle: Reduced<n>, right_angles_ahead: Int) -> Approximation<n> {
  proved require 0 <= right_angles_ahead <= 1, angle.is_modulo(:right_angle)
  claim result.magnitude.is_normalized()
  claim -64 * max_reduction_words - 1 <= result.magnitude.exponent <= 0
    and result.magnitude.error <= 34
  claim every r: Rational {
    every terms: Terms {
      if angle.covers(r) {
        result.covers(shifted_sine(r, angle.quadrant + right_angles_ahead, terms))
      }
    }
  }

  quadrant = (angle.quadrant + right_angles_ahead) % 4
  is_sine = quadrant % 2 == 0
  Approximation {
    is_negative: (quadrant >= 2) != (is_sine & angle.is_negative),
    magnitude: sine_or_cosine(angle.remainder, is_sine),
  }
}
