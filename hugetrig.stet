// Sine, cosine, tangent, wrapped phase and brightness, accurate to the last place however large the
// angle.
//
// Angles are in radians, and are taken as exact. Every finite result is within one unit in the last
// place. An infinite angle or a NaN gives NaN.
//
// A path is any number of legs, and its length is their exact sum. Its phase is exactly 2 pi times
// its length over the wavelength. A leg that isn't finite gives NaN, and so does a wavelength that
// isn't finite and positive.

pub module

must not panic

import math { pi }
import ./core/accuracy { is_right_brightness, is_right_for_path, is_within_one_place }
import ./core/angle { Angle }
import ./core/brightness { evaluate_brightness, opposites_are_equally_bright }
import ./core/evaluation { evaluate, evaluate_path }
import ./core/path { Residue, folded_residues_match, negating_legs_negates_length, residues_match }
import ./core/truth { exact_sum, is_valid_path, length_of, multiple_of_least, turns_of_path }

// Below this, accuracy is only tested. It's apart from the code's own limit on a tiny angle, so
// that raising that can't quietly narrow the claims.
const least_proved = F64(1).ldexp(-54)

spec fn is_in_proved_range(angle: F64) -> Bool {
  claim if result { exact_sum(angle, 0.0).top != 0 }

  angle.is_finite() and angle.abs() >= least_proved
}

export fn sin(angle: F64) -> F64 {
  claim if is_in_proved_range(angle) {
    is_within_one_place(result, :sine, :radians(exact_sum(angle, 0.0)))
  }

  claim if not angle.is_finite() { result.is_nan() }
  claim never panics
  claim terminates
  claim never allocates
  tested claim if angle.is_finite() { -1.0 <= result <= 1.0 }

  evaluate(:sine, Angle.of(angle))
}

export fn cos(angle: F64) -> F64 {
  claim if is_in_proved_range(angle) {
    is_within_one_place(result, :cosine, :radians(exact_sum(angle, 0.0)))
  }

  claim if not angle.is_finite() { result.is_nan() }
  claim never panics
  claim terminates
  claim never allocates
  tested claim if angle.is_finite() { -1.0 <= result <= 1.0 }

  evaluate(:cosine, Angle.of(angle))
}

export fn tan(angle: F64) -> F64 {
  claim if is_in_proved_range(angle) {
    is_within_one_place(result, :tangent, :radians(exact_sum(angle, 0.0)))
  }

  claim if not angle.is_finite() { result.is_nan() }
  claim never panics
  claim terminates
  claim never allocates
  tested claim if angle.is_finite() { result.is_finite() }

  evaluate(:tangent, Angle.of(angle))
}

// Returns the angle less the nearest whole number of turns, which is from -pi to pi.
export fn wrap(angle: F64) -> F64 {
  claim if angle.abs() <= pi { identical(result, angle) }
  claim if angle.is_finite() and angle.abs() > pi {
    is_within_one_place(result, :wrapped_phase, :radians(exact_sum(angle, 0.0)))
  }

  claim if not angle.is_finite() { result.is_nan() }
  claim never panics
  claim terminates
  claim never allocates
  tested claim if angle.is_finite() { -pi <= result <= pi }

  evaluate(:wrapped_phase, Angle.of(angle))
}

// An angle that's the exact sum of two doubles, for when one has too few digits. Usually `low` is a
// small correction to `high`, but any two will do, even if their sum is too large for a double.
// Its four calls never allocate, as proved.stet claims.
pub data Phase { high: F64, low: F64 }

// Parts that cancel exactly are tiny too, though the prover can't see that.
spec fn Phase.is_in_proved_range(self) -> Bool {
  @high.is_finite()
    and @low.is_finite()
    and (@high + @low).abs() >= least_proved
    and exact_sum(@high, @low).top != 0
}

export fn Phase.sin(self) -> F64 {
  claim if @is_in_proved_range() {
    is_within_one_place(result, :sine, :radians(exact_sum(@high, @low)))
  }

  claim if not (@high.is_finite() and @low.is_finite()) { result.is_nan() }
  claim never panics
  claim terminates
  tested claim if @high.is_finite() and @low.is_finite() { -1.0 <= result <= 1.0 }

  evaluate(:sine, Angle.of_sum(@high, @low))
}

export fn Phase.cos(self) -> F64 {
  claim if @is_in_proved_range() {
    is_within_one_place(result, :cosine, :radians(exact_sum(@high, @low)))
  }

  claim if not (@high.is_finite() and @low.is_finite()) { result.is_nan() }
  claim never panics
  claim terminates
  tested claim if @high.is_finite() and @low.is_finite() { -1.0 <= result <= 1.0 }

  evaluate(:cosine, Angle.of_sum(@high, @low))
}

export fn Phase.tan(self) -> F64 {
  claim if @is_in_proved_range() {
    is_within_one_place(result, :tangent, :radians(exact_sum(@high, @low)))
  }

  claim if not (@high.is_finite() and @low.is_finite()) { result.is_nan() }
  claim never panics
  claim terminates
  tested claim if @high.is_finite() and @low.is_finite() { result.is_finite() }

  evaluate(:tangent, Angle.of_sum(@high, @low))
}

// Returns the phase less the nearest whole number of turns, which is from -pi to pi.
export fn Phase.wrap(self) -> F64 {
  // With no turn to take away, it's the sum of the parts, which addition rounds to the nearest.
  spec is_sum = identical(result, @high + @low)

  claim if (@high + @low).abs() < pi { is_sum }
  claim if @is_in_proved_range() {
    is_within_one_place(result, :wrapped_phase, :radians(exact_sum(@high, @low)))
      or (is_sum and ((@high + @low).abs() < pi or (@high.abs() == pi and @low == 0.0)))
  }

  claim if not (@high.is_finite() and @low.is_finite()) { result.is_nan() }
  claim never panics
  claim terminates
  tested claim if @high.is_finite() and @low.is_finite() { -pi <= result <= pi }

  evaluate(:wrapped_phase, Angle.of_sum(@high, @low))
}

// Returns the sine of a path's phase.
export fn sin_path(legs: [F64], wavelength: F64) -> F64 {
  claim if is_valid_path(legs, wavelength) {
    is_right_for_path(result, :sine, turns_of_path(legs, wavelength))
  }

  claim if not is_valid_path(legs, wavelength) { result.is_nan() }
  claim never panics
  claim terminates
  claim never allocates
  tested claim if is_valid_path(legs, wavelength) { -1.0 <= result <= 1.0 }

  evaluate_path(:sine, Residue.of(legs, wavelength))
}

// Returns the cosine of a path's phase.
export fn cos_path(legs: [F64], wavelength: F64) -> F64 {
  claim if is_valid_path(legs, wavelength) {
    is_right_for_path(result, :cosine, turns_of_path(legs, wavelength))
  }

  claim if not is_valid_path(legs, wavelength) { result.is_nan() }
  claim never panics
  claim terminates
  claim never allocates
  tested claim if is_valid_path(legs, wavelength) { -1.0 <= result <= 1.0 }

  evaluate_path(:cosine, Residue.of(legs, wavelength))
}

// Returns the tangent of a path's phase. That's +infinity a quarter past a whole number of
// wavelengths, and -infinity three quarters past.
export fn tan_path(legs: [F64], wavelength: F64) -> F64 {
  claim if is_valid_path(legs, wavelength) {
    is_right_for_path(result, :tangent, turns_of_path(legs, wavelength))
  }

  claim if not is_valid_path(legs, wavelength) { result.is_nan() }
  claim never panics
  claim terminates
  claim never allocates
  tested claim if is_valid_path(legs, wavelength) { not result.is_nan() }

  evaluate_path(:tangent, Residue.of(legs, wavelength))
}

// Returns a path's phase less the nearest whole number of turns, in radians. An odd number of half
// wavelengths gives +pi.
export fn wrap_path(legs: [F64], wavelength: F64) -> F64 {
  claim if is_valid_path(legs, wavelength) {
    is_right_for_path(result, :wrapped_phase, turns_of_path(legs, wavelength))
  }

  claim if not is_valid_path(legs, wavelength) { result.is_nan() }
  claim never panics
  claim terminates
  claim never allocates
  tested claim if is_valid_path(legs, wavelength) { -pi <= result <= pi }

  evaluate_path(:wrapped_phase, Residue.of(legs, wavelength))
}

// Returns 1 plus the cosine of a path's phase, all divided by 2. That's what two equal beams give
// when their paths differ by this one, as a share of the most that they can give.
export fn brightness_path(legs: [F64], wavelength: F64) -> F64 {
  claim if is_valid_path(legs, wavelength) {
    is_right_brightness(result, turns_of_path(legs, wavelength))
  }

  claim if not is_valid_path(legs, wavelength) { result.is_nan() }
  claim never panics
  claim terminates
  claim never allocates
  tested claim if is_valid_path(legs, wavelength) { 0.0 <= result <= 1.0 }
  tested claim not identical(result, -0.0)

  evaluate_brightness(Residue.of(legs, wavelength))
}

// Adding whole wavelengths to a path, reordering its legs or splitting one exactly changes no bit
// of any result. The last two leave its length as it was, so they add 0 wavelengths.
pub proof fn whole_wavelengths_change_nothing(a: [F64], b: [F64], wavelength: F64, count: Int) {
  // For importers (see README.md): their proofs can't cite this lemma unless the limit is written
  // out. Every list that a program can hold meets it.
  require a.size <= Size.max_items(), b.size <= Size.max_items()
  require is_valid_path(a, wavelength), is_valid_path(b, wavelength)
  require length_of(b) == length_of(a) + count * multiple_of_least(wavelength)
  claim identical(sin_path(a, wavelength), sin_path(b, wavelength))
  claim identical(cos_path(a, wavelength), cos_path(b, wavelength))
  claim identical(tan_path(a, wavelength), tan_path(b, wavelength))
  claim identical(wrap_path(a, wavelength), wrap_path(b, wavelength))
  claim identical(brightness_path(a, wavelength), brightness_path(b, wavelength))

  residues_match(a, b, wavelength, count)
}

// Swapping the two beams, which negates every leg, changes no bit of the brightness.
pub proof fn swapping_beams_changes_nothing(a: [F64], b: [F64], wavelength: F64) {
  // For importers (see README.md): their proofs can't cite this lemma unless the limit is written
  // out. Every list that a program can hold meets it.
  require a.size <= Size.max_items()
  require a.size == b.size, every i, leg in a { identical(b[i], -leg) }
  claim identical(brightness_path(a, wavelength), brightness_path(b, wavelength))

  // Either both paths give NaN, or they have opposite lengths, which fold to the same residue.
  negating_legs_negates_length(a, b)
  if is_valid_path(a, wavelength) {
    folded_residues_match(a, b, wavelength)
    opposites_are_equally_bright(Residue.of(a, wavelength), Residue.of(b, wavelength))
  }
}

// Returns the sine of each angle, in order.
export fn sin_each(angles: [F64]) -> List<F64> {
  claim result.size == angles.size
  claim every i, angle in angles { identical(result[i], sin(angle)) }

  angles.map(angle => sin(angle))
}

// Returns the cosine of each angle, in order.
export fn cos_each(angles: [F64]) -> List<F64> {
  claim result.size == angles.size
  claim every i, angle in angles { identical(result[i], cos(angle)) }

  angles.map(angle => cos(angle))
}

// Returns the tangent of each angle, in order.
export fn tan_each(angles: [F64]) -> List<F64> {
  claim result.size == angles.size
  claim every i, angle in angles { identical(result[i], tan(angle)) }

  angles.map(angle => tan(angle))
}

// Wraps each angle, in order.
export fn wrap_each(angles: [F64]) -> List<F64> {
  claim result.size == angles.size
  claim every i, angle in angles { identical(result[i], wrap(angle)) }

  angles.map(angle => wrap(angle))
}

// Returns the sine of each phase, in order.
export fn sin_each_phase(phases: [Phase]) -> List<F64> {
  claim result.size == phases.size
  claim every i, phase in phases { identical(result[i], phase.sin()) }

  phases.map(phase => phase.sin())
}

// Returns the cosine of each phase, in order.
export fn cos_each_phase(phases: [Phase]) -> List<F64> {
  claim result.size == phases.size
  claim every i, phase in phases { identical(result[i], phase.cos()) }

  phases.map(phase => phase.cos())
}

// Returns the tangent of each phase, in order.
export fn tan_each_phase(phases: [Phase]) -> List<F64> {
  claim result.size == phases.size
  claim every i, phase in phases { identical(result[i], phase.tan()) }

  phases.map(phase => phase.tan())
}

// Wraps each phase, in order.
export fn wrap_each_phase(phases: [Phase]) -> List<F64> {
  claim result.size == phases.size
  claim every i, phase in phases { identical(result[i], phase.wrap()) }

  phases.map(phase => phase.wrap())
}

// Returns the sine of each path's phase, in order.
export fn sin_each_path(paths: [List<F64>], wavelength: F64) -> List<F64> {
  claim result.size == paths.size
  claim every i, legs in paths { identical(result[i], sin_path(legs, wavelength)) }

  paths.map(legs => sin_path(legs, wavelength))
}

// Returns the cosine of each path's phase, in order.
export fn cos_each_path(paths: [List<F64>], wavelength: F64) -> List<F64> {
  claim result.size == paths.size
  claim every i, legs in paths { identical(result[i], cos_path(legs, wavelength)) }

  paths.map(legs => cos_path(legs, wavelength))
}

// Returns the tangent of each path's phase, in order.
export fn tan_each_path(paths: [List<F64>], wavelength: F64) -> List<F64> {
  claim result.size == paths.size
  claim every i, legs in paths { identical(result[i], tan_path(legs, wavelength)) }

  paths.map(legs => tan_path(legs, wavelength))
}

// Returns each path's wrapped phase, in order.
export fn wrap_each_path(paths: [List<F64>], wavelength: F64) -> List<F64> {
  claim result.size == paths.size
  claim every i, legs in paths { identical(result[i], wrap_path(legs, wavelength)) }

  paths.map(legs => wrap_path(legs, wavelength))
}

// Returns each path's brightness, in order.
export fn brightness_each_path(paths: [List<F64>], wavelength: F64) -> List<F64> {
  claim result.size == paths.size
  claim every i, legs in paths { identical(result[i], brightness_path(legs, wavelength)) }

  paths.map(legs => brightness_path(legs, wavelength))
}
