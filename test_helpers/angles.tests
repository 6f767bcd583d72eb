// Angles to test with.
import big { Integer }
import random
import ../core/angle { Angle }
import ./exact { power_of_two, quotient, remainder, whole }
import ./reference { pi, precision }

// Of all doubles, this is the closest to a multiple of a right angle other than 0. It's 2^-60.9
// away.
pub const closest_to_right_angle = F64(6_381_956_970_095_103).ldexp(797)

pub fn finite(high: F64, low: F64 = 0.0) -> Angle {
  Angle.of_sum(high, low) else panic("{high} + {low} isn't finite")
}

// A generated F64 is seldom huge, or full of digits, so these are made from random bits.
pub fn any_double(edit rng: random.Rng) -> F64 { double_between(edit rng, -1074, 1023) }

pub fn any_legs(edit rng: random.Rng) -> List<F64> {
  List.filled_by(rng.below(7), _ => any_double(edit rng))
}

// Returns a number of either sign, whose leading bit is from 2^low to 2^high.
pub fn double_between(edit rng: random.Rng, low: Int, high: Int) -> F64 {
  significand = F64((1 << 52) + rng.below(1 << 52))
  magnitude = significand.ldexp(low + rng.below(high - low + 1) - 52)
  if rng.chance(0.5) { -magnitude } else { magnitude }
}

// Of the doubles that are a whole number below 2^53 times 2^exponent, returns the one that's
// closest to a multiple of a right angle.
pub fn hardest_double(exponent: Int) -> F64 {
  significand = best_multiplier(exponent, power_of_two(53)).to_float() else panic("it has 53 bits")
  significand.ldexp(exponent)
}

// Returns the whole number below `limit` whose product with 2^exponent is closest to a multiple of
// a right angle. That's the last denominator of a convergent of 2^exponent / (pi/2) below the
// limit.
pub fn best_multiplier(exponent: Int, limit: Integer) -> Integer {
  best_multiplier_of(power_of_two(precision + exponent), limit)
}

// The same for any angle, which is scaled by 2^precision.
pub fn best_multiplier_of(angle: Integer, limit: Integer) -> Integer {
  last_denominator(angle.shl(1), pi, limit)
}

fn last_denominator(top: Integer, bottom: Integer, limit: Integer) -> Integer {
  var a = bottom, b = remainder(top, bottom)
  var previous = whole(0), denominator = whole(1)
  loop {
    term = quotient(a, b)
    next = term.mul(denominator).add(previous)
    if next.compare(limit) >= 0 { return denominator }
    (previous, denominator) = (denominator, next)
    (a, b) = (b, a.sub(term.mul(b)))
  }
}

test "the search finds the published hardest double" {
  expect hardest_double(797) == closest_to_right_angle
}
