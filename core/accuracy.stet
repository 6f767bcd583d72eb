// What it means for a result to be accurate. None of this is ever built.
import ./constants { could_be_pi }
import ./rational { Rational }
import ./rounded { Rounded }
import ./truth { ExactAngle, Formula, Function, Terms, radians_past, true_value }

// A result before it's packed in a double, and the quadrant that the series is expanded around.
// Whichever quadrant that is, the series has the same limit. A wrapped phase has no such choice.
pub spec data Answer { is_negative: Bool, magnitude: Rounded, quadrant: Int }
  where 0 <= quadrant < 4

// Whether the true value is strictly between the result's two neighbors.
pub spec fn is_within_one_place(result: F64, formula: Formula, angle: ExactAngle) -> Bool {
  is_nearer_than(result, formula, angle, half_places: 2)
}

// Whether the true value is strictly between the midpoints on either side of the result.
pub spec fn is_nearest(result: F64, formula: Formula, angle: ExactAngle) -> Bool {
  is_nearer_than(result, formula, angle, half_places: 1)
}

// At a whole number of quarter turns, a path has a set result. Anywhere else it's within one place.
pub spec fn is_right_for_path(result: F64, function: Function, turns: Rational) -> Bool {
  if ExactAngle.turns(turns).is_right_angles() {
    quarters = (4 * turns.top).floor_div(turns.bottom).floor_mod(4)
    identical(result, at_quarter_turns(function, quarters))
  } else {
    is_within_one_place(result, function.formula(), :turns(turns))
  }
}

spec fn at_quarter_turns(function: Function, quarters: Int) -> F64 {
  match (function, quarters) {
    (:sine, 1) | (:cosine, 0) => 1.0
    (:sine, 3) | (:cosine, 2) => -1.0
    (:tangent, 1) => F64.infinity()
    (:tangent, 3) => -F64.infinity()
    (:wrapped_phase, 1) => 1.5707963267948966
    (:wrapped_phase, 2) => 3.141592653589793
    (:wrapped_phase, 3) => -1.5707963267948966
    else => 0.0
  }
}

// A brightness is (1 + cos x) / 2, which is the squared cosine of x / 2. At a whole number of
// quarter turns it has a set result, and anywhere else it's within one place.
pub spec fn is_right_brightness(result: F64, turns: Rational) -> Bool {
  if ExactAngle.turns(turns).is_right_angles() {
    quarters = (4 * turns.top).floor_div(turns.bottom).floor_mod(4)
    identical(result, [1.0, 0.5, 0.0, 0.5][quarters])
  } else {
    is_within_one_place(result, :squared_cosine, :turns(turns.halved()))
  }
}

pub spec fn is_nearer_than(
  result: F64,
  formula: Formula,
  angle: ExactAngle,
  half_places: Int,
) -> Bool {
  opaque
  any answer: Answer {
    identical(result, answer.magnitude.to_double(answer.is_negative))
      and answer.is_nearer_than(formula, angle, half_places)
  }
}

// Proofs have no real numbers. So this asks it of every pi that fits the stored bits, and of every
// long enough sum of Taylor's series.
pub spec fn Answer.is_nearer_than(
  self,
  formula: Formula,
  angle: ExactAngle,
  half_places: Int,
) -> Bool {
  opaque
  (formula is not :wrapped_phase or @quadrant == 0) and every pi: Rational {
    every terms: Terms {
      if could_be_pi(pi) {
        value = true_value(formula, radians_past(angle, @quadrant, pi), @quadrant, terms)
        @magnitude.is_nearer_than(value.negated_if(@is_negative), half_places)
      }
    }
  }
}
