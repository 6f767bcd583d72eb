// Payne-Hanek reduction, which splits an angle into a quadrant and a small remainder.
//
// A double is a whole number times 2^exponent. When that's multiplied by 2/pi, the early bits of
// 2/pi add only whole turns, and the late ones too little to matter. So only a window of them is
// used. The exponent says where the window is, and the work is the same for any size of angle.
part proofs/reduction, proofs/closeness

import ./angle { Angle }
import ./constants {
  could_be_pi, max_series_words, max_reduction_words, quarter_pi, stored_bits, stored_words,
  two_over_pi,
}
import ./estimate { Estimate }
import ./fraction { Fraction, one, one_of_sum, value_of }
import ./path { Residue }
import ./proofs/division { common_factor_cancels, floor_is_unique }
import ./rational { Rational, equals_are_within, negating_a_product, scaling_twice, sizes_multiply }
import ./series { is_remainder }
import ./truth {
  ExactAngle, doubles_are_bounded, multiple_of_least, radians_past, turns_past, whole_turn,
}
import ./unpacked { Unpacked }

pub type Quadrant = Int where 0 <= it < 4

// What a reduction takes away the nearest multiple of.
pub type Modulus = right_angle | whole_turn

// The angle is `quadrant` right angles, plus or minus `remainder` radians, modulo a whole turn.
pub type Reduced<n> {
  pub readonly quadrant: Quadrant,
  pub readonly is_negative: Bool,
  pub readonly remainder: Estimate<n>,
} where -64 * max_reduction_words <= remainder.exponent <= 2 and remainder.error <= 5
  claim is_remainder(@remainder)

// Whether the signed remainder r is inside the bound.
pub spec fn Reduced.covers(self, r: Rational) -> Bool {
  @remainder.covers(r.negated_if(@is_negative))
}

// Taking away right angles leaves under a radian. Taking away whole turns leaves the quadrant at 0.
pub spec fn Reduced.is_modulo(self, modulus: Modulus) -> Bool {
  match modulus {
    :right_angle => @remainder.exponent <= 0
    :whole_turn => @quadrant == 0
  }
}

// Whether the bound covers what's really left of the angle after `quadrant` right angles.
pub spec fn Reduced.is_reduction_of(self, angle: ExactAngle, pi: Rational) -> Bool {
  @covers(radians_past(angle, @quadrant, pi))
}

// What can be reduced, which is an angle in radians or what's left of a path.
pub trait Reducible {
  spec exact_angle(self) -> ExactAngle

  // Returns it as a fraction of a turn, within 3 units.
  fraction_of_turn<m>(self) -> Fraction<m>
    claim every pi: Rational {
      if could_be_pi(pi) { is_near(@exact_angle().in_turns(pi), result.units(), m) }
    }
    claim if m == max_reduction_words and not @exact_angle().is_right_angles() {
      not is_too_close(result.units(), max_series_words, m)
    }
}

pub Angle is Reducible {
  spec fn exact_angle(self) -> ExactAngle { :radians(@exact()) }

  inline fn fraction_of_turn<m>(self) -> Fraction<m> {
    turn = turns_of_sum<m>(self)
    proof if m == max_reduction_words and @exact().top != 0 {
      spare_words_are_enough(self, turn.units(), max_series_words, m)
    }

    prove every pi: Rational {
      if could_be_pi(pi) { is_near(@exact_angle().in_turns(pi), turn.units(), m) }
    } by {
      stored_bits_are_enough(self, turn.units(), m, pi)
    }

    turn
  }
}

pub Residue is Reducible {
  spec fn exact_angle(self) -> ExactAngle { :turns(@exact) }

  inline fn fraction_of_turn<m>(self) -> Fraction<m> {
    turn = @rounded_down<m>()
    proof rounding_down_is_near(@exact, turn.units(), m)
    proof if m == max_reduction_words and not @exact_angle().is_right_angles() {
      no_path_is_that_close(@exact, turn.units())
    }

    turn
  }
}

// The window of a small angle starts before the point, by up to 1,076 bits.
const padding_words = 17
const padded_bits: Fraction<padding_words + stored_words> = with_padding(two_over_pi)

fn with_padding(bits: Fraction<stored_words>) -> Fraction<padding_words + stored_words> {
  var words = [u64(0); padding_words + stored_words]
  words[padding_words..].copy_from(bits.words)
  Fraction { words }
}

// Reduces in m words, and returns a remainder of n. Near a multiple of a right angle the leading
// bits cancel, and if they take up the spare words, the result is none.
pub inline fn reduce<n, m>(angle: any Reducible, modulus: Modulus) -> Reduced<n>? {
  claim if result is some(reduced) { reduced.is_modulo(modulus) }
  claim if n == max_series_words
      and m == max_reduction_words
      and not angle.exact_angle().is_right_angles() {
    result is not none
  }

  claim if result is some(reduced) {
    every pi: Rational {
      if could_be_pi(pi) { reduced.is_reduction_of(angle.exact_angle(), pi) }
    }
  }

  split<n, m>(angle.fraction_of_turn<m>(), modulus)
}

// Reduces in so many words that only a whole number of right angles has no remainder.
pub inline fn reduce_fully(angle: any Reducible, modulus: Modulus) -> Reduced<max_series_words>? {
  claim if result is none { angle.exact_angle().is_right_angles() }

  reduce<max_series_words, max_reduction_words>(angle, modulus)
}

// Returns angle / (2 pi) modulo 1, within 2.002 units.
inline fn turns_of_sum<m>(angle: Angle) -> Fraction<m> {
  claim is_turn_of(angle.exact().top, result.units(), m, thousandths: 2002)

  high = turns<m>(angle.high)
  if angle.low == 0.0 { return high }

  low = turns<m>(angle.low)
  proof turns_add(
    multiple_of_least(angle.high),
    multiple_of_least(angle.low),
    high.units(),
    low.units(),
    m,
  )
  high.plus(low)
}

// Returns angle / (2 pi) modulo 1, within 1.001 units.
inline fn turns<m>(angle: F64) -> Fraction<m> {
  claim is_turn_of(multiple_of_least(angle), result.units(), m, thousandths: 1001)

  Unpacked { is_negative, significand, shift } = Unpacked.of(angle)
  exponent = shift - 1074

  // A turn is four right angles, so the window starts 2 bits early. It has an extra word, because
  // the significand multiplies its error by up to 2^53.
  window = padded_bits.window<m + 1>(64 * padding_words + exponent - 2)
  (_carry, product) = window.times_whole(significand)
  proof {
    padding_adds_nothing()
    window_is_enough(significand, shift, m, _carry, product.units())
  }

  product.first_words<m>().flipped_if(is_negative)
}

// Splits a fraction of a turn, which is within 3 units, at the nearest multiple of the modulus.
inline fn split<n, m>(turn: Fraction<m>, modulus: Modulus) -> Reduced<n>? {
  claim if result is some(reduced) { reduced.is_modulo(modulus) }
  claim if result is none { is_too_close(turn.units(), n, m) }
  claim every exact: Rational {
    every pi: Rational {
      if result is some(reduced) and is_near(exact, turn.units(), m) and could_be_pi(pi) {
        reduced.covers(turns_past(exact, reduced.quadrant).times(whole_turn(pi)))
      }
    }
  } by {
    if result is some(reduced) {
      negating_a_product(turns_past(exact, reduced.quadrant), whole_turn(pi), reduced.is_negative)
    }
  }

  Offset { quadrant, is_negative, distance } = offset_from_nearest(turn, modulus)
  proof giving_up_is_too_close(turn.units(), quadrant, is_negative, distance.units(), n, m)
  if modulus is :whole_turn and is_all_but_half(distance) { return none }
  leading = try leading_words<n, m>(distance)
  Reduced { quadrant, is_negative, remainder: in_radians(leading) }
}

// A fraction of a turn, as `quadrant` right angles plus or minus `distance` of a turn.
type Offset<m> { quadrant: Quadrant, is_negative: Bool, distance: Fraction<m> }

// The distance is below half the modulus. If the turn is within 3 units, it's within 4.
inline fn offset_from_nearest<m>(turn: Fraction<m>, modulus: Modulus) -> Offset<m> {
  spec distance = result.distance.units()

  claim is_offset(turn.units(), result.quadrant, result.is_negative, distance, m)
  claim if modulus is :right_angle { 8 * distance < one(m) } else { result.quadrant == 0 }
  claim every exact: Rational {
    if is_near(exact, turn.units(), m) and 2 * (distance + 4) < one(m) {
      is_distance(turns_past(exact, result.quadrant).negated_if(result.is_negative), distance, m)
    }
  } by {
    distance_is_close(exact, turn.units(), result.quadrant, result.is_negative, distance, m)
  }

  quadrant: u64 = match modulus {
    :right_angle => (turn.words[0] +% (1 << 61)) >> 62
    :whole_turn => 0
  }

  var past = turn
  past.words[0] -%= quadrant << 62
  proof taking_right_angles(turn.words, past.words, quadrant)
  is_negative = past.is_half_or_more()
  Offset { quadrant: Int(quadrant), is_negative, distance: past.flipped_if(is_negative) }
}

// Within 4 units of half a turn, either whole turn could be the nearer, so the sign is in doubt.
inline fn is_all_but_half<m>(distance: Fraction<m>) -> Bool {
  proved require 2 * distance.units() < one(m)
  claim result == (2 * (distance.units() + 4) >= one(m))

  distance.plus(Fraction<m>.of_units(4)).is_half_or_more()
}

// Keeps n words of a distance that's within 4 units, from its first 1 bit on. Returns none if it
// has too few.
inline fn leading_words<n, m>(distance: Fraction<m>) -> Estimate<n>? {
  proved require 2 * distance.units() < one(m)
  claim if result is none { distance.units() < 2 * one(n) }
  claim if result is some(leading) { leading.is_normalized() }
  claim if result is some(leading) { -64 * m <= leading.exponent <= -1 and leading.error <= 2 }
  claim if result is some(leading) and 8 * distance.units() < one(m) { leading.exponent <= -3 }

  claim if result is some(leading) {
    every x: Rational {
      if is_distance(x, distance.units(), m) { leading.covers(x) }
    }
  }

  zeros = distance.leading_zeros()

  // With 2 bits to spare, those 4 units are at most one of the remainder's. Dropping the later bits
  // costs another.
  if zeros > 64 * (m - n) - 2 {
    proof many_zeros_leave_little(distance.units(), zeros, n, m)
    return none
  }

  proof if zeros < 3 { mul_monotonic(pow2(zeros), 4, distance.units()) }

  leading = Estimate { fraction: distance.window<n>(zeros), exponent: -zeros, error: 2 }
  prove every x: Rational {
    if is_distance(x, distance.units(), m) { leading.covers(x) }
  } by {
    leading_words_are_close(x, distance.units(), zeros, n, m)
  }

  leading
}

// Multiplies a fraction of a turn by 2 pi.
inline fn in_radians<n>(of_turn: Estimate<n>) -> Estimate<n> {
  require -64 * max_reduction_words <= of_turn.exponent <= -1, of_turn.error <= 2
  proved require of_turn.is_normalized()
  claim is_remainder(result)
  claim result.exponent == of_turn.exponent + 3 and result.error <= 5
  claim every x: Rational {
    every pi: Rational {
      if of_turn.covers(x) and could_be_pi(pi) { result.covers(x.times(whole_turn(pi))) }
    }
  }

  factor = two_pi<n>()
  proof product_is_remainder(of_turn.fraction.units(), factor.fraction.units(), one(n))
  of_turn.times(factor)
}

inline fn two_pi<n>() -> Estimate<n> {
  claim 785 * one(n) <= 1000 * result.fraction.units() <= 786 * one(n)
  claim result.exponent == 3 and result.error <= 1
  claim every pi: Rational {
    if could_be_pi(pi) { result.covers(whole_turn(pi)) }
  } by {
    two_pi_is_close(pi, n)
  }

  Estimate { fraction: quarter_pi.first_words<n>(), exponent: 3, error: 1 }
}
