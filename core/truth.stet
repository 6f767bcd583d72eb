// The true values that claims compare results with. They use none of the package's arithmetic.
import ./rational { Rational }

// What the attempts can work out. A path's brightness is the squared cosine of half its phase.
pub type Formula = sine | cosine | tangent | wrapped_phase | squared_cosine

// What can be asked of any angle, phase or path, which leaves out the squared cosine.
pub type Function = sine | cosine | tangent | wrapped_phase

// This isn't a table's column, since each call would then look it up at run time.
pub inline fn Function.formula(self) -> Formula {
  match self {
    :sine => :sine
    :cosine => :cosine
    :tangent => :tangent
    :wrapped_phase => :wrapped_phase
  }
}

// A finite double's exact value, as a multiple of 2^-1074. This is IEEE 754's definition.
pub spec fn multiple_of_least(x: F64) -> Int {
  biased_exponent = Int(x.bits() / (1 << 52) % (1 << 11))
  stored = Int(x.bits() % (1 << 52))
  size = if biased_exponent == 0 {
    stored
  } else {
    ((1 << 52) + stored) * pow2(biased_exponent - 1)
  }

  if x.bits() >= 1 << 63 { -size } else { size }
}

// The exact sum of two finite doubles.
pub spec fn exact_sum(a: F64, b: F64) -> Rational {
  Rational { top: multiple_of_least(a) + multiple_of_least(b), bottom: pow2(1074) }
}

pub spec fn is_valid_path(legs: [F64], wavelength: F64) -> Bool {
  wavelength.is_finite() and wavelength > 0.0 and every leg in legs { leg.is_finite() }
}

// The exact sum of finite legs, as a multiple of 2^-1074.
pub spec fn length_of(legs: [F64]) -> Int { legs.sum(leg => multiple_of_least(leg)) }

// A valid path's length over its wavelength, leaving out whole turns.
pub spec fn turns_of_path(legs: [F64], wavelength: F64) -> Rational {
  period = max(multiple_of_least(wavelength), 1)
  Rational { top: length_of(legs).floor_mod(period), bottom: period }
}

// How far a number of turns, from 0 to 1, is from the nearer of those two.
pub spec fn distance_from_whole(turns: Rational) -> Rational {
  Rational { top: min(turns.top, turns.bottom - turns.top), bottom: turns.bottom }
}

pub spec fn whole_turn(pi: Rational) -> Rational { Rational { top: 2 * pi.top, bottom: pi.bottom } }

// An angle is in radians, and a path is in turns, one for each wavelength.
pub spec type ExactAngle = radians(Rational) | turns(Rational)

pub spec fn ExactAngle.in_turns(self, pi: Rational) -> Rational {
  match self {
    :radians(radians) => radians.over(whole_turn(pi))
    :turns(turns) => turns
  }
}

// Whether it's a whole number of right angles. No rational number of radians is, apart from 0.
pub spec fn ExactAngle.is_right_angles(self) -> Bool {
  match self {
    :radians(radians) => radians.top == 0
    :turns(turns) => (4 * turns.top).floor_mod(turns.bottom) == 0
  }
}

// How far a number of turns is past so many right angles, leaving out whole turns.
pub spec fn turns_past(turns: Rational, right_angles: Int) -> Rational {
  turns.minus(Rational { top: right_angles, bottom: 4 }).past_nearest_whole()
}

// The same in radians, which is the angle less some multiple of pi/2.
pub spec fn radians_past(angle: ExactAngle, right_angles: Int, pi: Rational) -> Rational {
  turns_past(angle.in_turns(pi), right_angles).times(whole_turn(pi))
}

pub spec fn factorial(k: Int) -> Int {
  claim result >= 1

  if k <= 0 { 1 } else { k * factorial(k - 1) }
}

// The first terms of 1/k! - y/(k + 2)! + y^2/(k + 4)! - ...
pub spec fn taylor(k: Int, y: Rational, terms: Int) -> Rational {
  decreases terms

  if terms <= 0 { return Rational.of(0) }
  Rational { top: 1, bottom: factorial(k) }.minus(y.times(taylor(k + 2, y, terms - 1)))
}

pub spec fn taylor_sine(x: Rational, terms: Int) -> Rational {
  taylor(1, x.times(x), terms).times(x)
}

pub spec fn taylor_cosine(x: Rational, terms: Int) -> Rational { taylor(0, x.times(x), terms) }

// A claim about the series covers each of its partial sums from the 28th on, and so its limit too.
pub spec data Terms { count: Int } where count >= 28

// The sine of r plus so many right angles.
pub spec fn shifted_sine(r: Rational, right_angles: Int, terms: Terms) -> Rational {
  match right_angles % 4 {
    0 => taylor_sine(r, terms.count)
    1 => taylor_cosine(r, terms.count)
    2 => taylor_sine(r, terms.count).negated_if(true)
    else => taylor_cosine(r, terms.count).negated_if(true)
  }
}

// The formula's value at r plus `quadrant` right angles. For a wrapped phase, the quadrant has to
// be 0.
pub spec fn true_value(formula: Formula, r: Rational, quadrant: Int, terms: Terms) -> Rational {
  opaque
  match formula {
    :sine => shifted_sine(r, quadrant, terms)
    :cosine => shifted_sine(r, quadrant + 1, terms)
    :tangent => shifted_sine(r, quadrant, terms).over(shifted_sine(r, quadrant + 1, terms))
    :wrapped_phase => r
    :squared_cosine =>
      shifted_sine(r, quadrant + 1, terms).times(shifted_sine(r, quadrant + 1, terms))
  }
}

pub proof fn doubles_are_bounded(x: F64) {
  claim -pow2(2099) < multiple_of_least(x) < pow2(2099)

  shift = Int(x.bits() / (1 << 52) % (1 << 11)) - 1
  pow2_grows(shift, 2046)
  pow2_of_sum(2046, 53)
}
