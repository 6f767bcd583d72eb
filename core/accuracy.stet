// What it means for a result to be accurate. None of this is ever built.
import ./constants { could_be_pi }
import ./rational { Rational }
import ./rounded { Rounded }
import ./truth { ExactAngle, Function, Terms, radians_past, true_value }

// A result before it's packed in a double, and the quadrant that the series is expanded around.
// Whichever quadrant that is, the series has the same limit. A wrapped phase has no such choice.
pub spec data Answer { is_negative: Bool, magnitude: Rounded, quadrant: Int }
  where 0 <= quadrant < 4

// Whether the true value is strictly between the result's two neighbors.
pub spec fn is_within_one_place(result: F64, function: Function, angle: ExactAngle) -> Bool {
  is_nearer_than(result, function, angle, half_places: 2)
}

// Whether the true value is strictly between the midpoints on either side of the result.
pub spec fn is_nearest(result: F64, function: Function, angle: ExactAngle) -> Bool {
  is_nearer_than(result, function, angle, half_places: 1)
}

pub spec fn is_nearer_than(
  result: F64,
  function: Function,
  angle: ExactAngle,
  half_places: Int,
) -> Bool {
  opaque
  any answer: Answer {
    identical(result, answer.magnitude.to_double(answer.is_negative))
      and answer.is_nearer_than(function, angle, half_places)
  }
}

// Proofs have no real numbers. So this asks it of every pi that fits the stored bits, and of every
// long enough sum of Taylor's series.
pub spec fn Answer.is_nearer_than(
  self,
  function: Function,
  angle: ExactAngle,
  half_places: Int,
) -> Bool {
  opaque
  (function is not :wrapped_phase or @quadrant == 0) and every pi: Rational {
    every terms: Terms {
      if could_be_pi(pi) {
        value = true_value(function, radians_past(angle, @quadrant, pi), @quadrant, terms)
        @magnitude.is_nearer_than(value.negated_if(@is_negative), half_places)
      }
    }
  }
}
