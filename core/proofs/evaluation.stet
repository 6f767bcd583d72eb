// The steps from an approximation's bound to a result's accuracy.
part of evaluation

proof fn sine_is_odd_and_cosine_even(r: Rational, is_negative: Bool, terms: Terms) {
  spec size = r.negated_if(is_negative)

  claim taylor_sine(size, terms.count) == taylor_sine(r, terms.count).negated_if(is_negative)
  claim taylor_cosine(size, terms.count) == taylor_cosine(r, terms.count)

  prove size.times(size) == r.times(r)
}

proof fn signs_divide(x: Rational, y: Rational, is_x_negative: Bool, is_y_negative: Bool) {
  claim x.negated_if(is_x_negative).over(y.negated_if(is_y_negative))
    == x.over(y).negated_if(is_x_negative != is_y_negative)
}

proof fn rounding_is_accurate<n>(
  function: Function,
  angle: Rational,
  reduced: Reduced<n>,
  approximation: Approximation<n>,
  rounded: Rounded,
  half_places: Int,
) {
  require every pi: Rational {
    if could_be_pi(pi) { reduced.is_reduction_of(angle, pi) }
  }

  require every r: Rational {
    every terms: Terms {
      if reduced.covers(r) {
        approximation.covers(true_value(function, r, reduced.quadrant, terms))
      }
    }
  }

  require every x: Rational {
    if approximation.magnitude.covers(x) { rounded.is_nearer_than(x, half_places) }
  }

  claim is_nearer_than(rounded.to_double(approximation.is_negative), function, angle, half_places)

  answer = Answer {
    is_negative: approximation.is_negative,
    magnitude: rounded,
    quadrant: reduced.quadrant,
  }

  prove answer.is_nearer_than(function, angle, half_places)
}
