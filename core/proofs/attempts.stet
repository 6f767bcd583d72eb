// The steps from an approximation's bound to a result's accuracy.
part of attempts

proof fn rounding_is_accurate<n>(
  formula: Formula,
  angle: ExactAngle,
  reduced: Reduced<n>,
  approximation: Approximation<n>,
  rounded: Rounded,
  half_places: Int,
) {
  require reduced.is_modulo(modulus_for(formula))
  require every pi: Rational {
    if could_be_pi(pi) { reduced.is_reduction_of(angle, pi) }
  }

  require every r: Rational {
    every terms: Terms {
      if reduced.covers(r) {
        approximation.covers(true_value(formula, r, reduced.quadrant, terms))
      }
    }
  }

  require every x: Rational {
    if approximation.magnitude.covers(x) { rounded.is_nearer_than(x, half_places) }
  }

  claim is_nearer_than(rounded.to_double(approximation.is_negative), formula, angle, half_places)

  answer = Answer {
    is_negative: approximation.is_negative,
    magnitude: rounded,
    quadrant: reduced.quadrant,
  }

  prove answer.is_nearer_than(formula, angle, half_places)
}

// The square of a half or more is at least a quarter, even when it's rounded down.
proof fn square_is_large(units: Int, words: Int) {
  require words >= 1, 2 * units >= one(words)
  claim 4 * (units * units / one(words)) >= one(words)
}
