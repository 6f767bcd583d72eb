// The sine, cosine, tangent and wrapped phase of an angle or a path. This gives the results that
// need no series, and leaves the rest to the attempts.
import math
import ./accuracy { is_nearest, is_right_for_path, is_within_one_place }
import ./angle { Angle }
import ./attempts { by_attempts, with_most_words }
import ./path { Residue }
import ./reduction { Quadrant, Reducible }
import ./truth { Function }

const tiny = F64(1).ldexp(-54)

// An undefined angle has an undefined result.
pub inline fn evaluate(function: Function, given: Angle?) -> F64 {
  claim if given is none { result.is_nan() }
  claim if given is some(angle) {
    if function is :wrapped_phase and angle.needs_no_wrapping() {
      identical(result, angle.nearest)
    } else if angle.nearest.abs() >= tiny and angle.exact().top != 0 {
      is_within_one_place(result, function.formula(), angle.exact_angle())
        and (is_nearest(result, function.formula(), angle.exact_angle())
          or identical(result, with_most_words(function.formula(), angle)))
    }
  }

  angle = given else return F64.nan()
  if function is :wrapped_phase and angle.needs_no_wrapping() { return angle.nearest }
  if angle.nearest.abs() < tiny { return of_tiny_angle(function, angle) }
  by_attempts(function.formula(), angle)
}

// The sine and tangent of a tiny angle differ from it by under 2^-109 of it. An angle that isn't on
// a midpoint between doubles is further than that from one, since its parts have only 53 bits each.
// So the difference only ever breaks a tie, which could take the series over 2,000 bits.
fn of_tiny_angle(function: Function, angle: Angle) -> F64 {
  if function is :cosine { return 1.0 }
  neighbor = angle.tied_neighbor() else return angle.nearest

  // The tangent is further from 0 than the angle, and the sine is nearer.
  is_neighbor_further = neighbor.abs() > angle.nearest.abs()
  if is_neighbor_further == (function is :tangent) { neighbor } else { angle.nearest }
}

// An undefined path has an undefined result.
pub inline fn evaluate_path(function: Function, given: Residue?) -> F64 {
  claim if given is some(residue) {
    is_right_for_path(result, function, residue.exact)
  } else {
    result.is_nan()
  }

  residue = given else return F64.nan()
  if residue.quarters() is some(count) { return of_right_angles(function, count) }
  by_attempts(function.formula(), residue)
}

// Unlike an angle in radians, a path can be exactly on one. Every zero here is positive.
fn of_right_angles(function: Function, count: Quadrant) -> F64 {
  match function {
    :sine => [0.0, 1.0, 0.0, -1.0][count]
    :cosine => [1.0, 0.0, -1.0, 0.0][count]
    :tangent => [0.0, F64.infinity(), 0.0, -F64.infinity()][count]
    :wrapped_phase => [0.0, math.pi / 2.0, math.pi, -math.pi / 2.0][count]
  }
}
