// Why folding a path keeps its brightness accurate, and gives opposite paths the same one.
part of brightness

proof fn half_is_off_right_angles(turns: Rational) {
  require not ExactAngle.turns(turns).is_right_angles()
  claim not ExactAngle.turns(distance_from_whole(turns).halved()).is_right_angles()
}

// What's right for a folded path is right for the path itself.
proof fn folding_keeps_accuracy(value: F64, turns: Rational) {
  spec folded = distance_from_whole(turns).halved()

  require not ExactAngle.turns(turns).is_right_angles()
  require is_within_one_place(value, :squared_cosine, :turns(folded))

  claim is_within_one_place(value, :squared_cosine, :turns(turns.halved()))

  if 2 * turns.top > turns.bottom {
    half_is_off_right_angles(turns)
    prove every answer: Answer {
      if answer.is_nearer_than(:squared_cosine, :turns(folded), 2) {
        mirrored(answer).is_nearer_than(:squared_cosine, :turns(turns.halved()), 2)
      }
    } by {
      mirrored_answer_is_accurate(answer, folded, turns.halved())
    }
  }
}

// The same answer, for half a turn less the angle.
spec fn mirrored(answer: Answer) -> Answer {
  Answer { ..answer, quadrant: (6 - answer.quadrant) % 4 }
}

// Whether they add up to half a turn, and neither is a whole number of right angles.
spec fn are_mirrored(a: Rational, b: Rational) -> Bool {
  a.bottom == b.bottom
    and 2 * (a.top + b.top) == a.bottom
    and not ExactAngle.turns(a).is_right_angles()
}

proof fn mirrored_answer_is_accurate(answer: Answer, a: Rational, b: Rational) {
  spec quadrant = mirrored(answer).quadrant

  require are_mirrored(a, b), answer.is_nearer_than(:squared_cosine, :turns(a), 2)

  claim mirrored(answer).is_nearer_than(:squared_cosine, :turns(b), 2)

  mirroring_negates_remainder(a, b, answer.quadrant, quadrant)
  prove every pi: Rational {
    every terms: Terms {
      true_value(:squared_cosine, radians_past(:turns(b), quadrant, pi), quadrant, terms)
        == true_value(
          :squared_cosine,
          radians_past(:turns(a), answer.quadrant, pi),
          answer.quadrant,
          terms,
        )
    }
  } by {
    squared_cosine_is_even(
      radians_past(:turns(a), answer.quadrant, pi),
      answer.quadrant,
      quadrant,
      terms,
    )
  }
}

proof fn mirroring_negates_remainder(a: Rational, b: Rational, j: Int, k: Int) {
  require are_mirrored(a, b), j + k == 2 or j + k == 6
  claim turns_past(b, k) == turns_past(a, j).negated_if(true)

  x = a.minus(Rational { top: j, bottom: 4 })
  y = b.minus(Rational { top: k, bottom: 4 })
  nearest = (2 * x.top + x.bottom).floor_div(2 * x.bottom)
  left = 2 * x.top + x.bottom - nearest * 2 * x.bottom

  // Only a right angle is as near to one whole turn as to the next.
  if left == 0 {
    multiple_has_no_remainder(4 * a.top, a.bottom, 4 * nearest + j - 2)
  }

  floor_is_unique(
    2 * y.top + y.bottom,
    2 * y.bottom,
    if j + k == 2 { -nearest } else { -nearest - 1 },
  )
}

proof fn squared_cosine_is_even(r: Rational, j: Quadrant, k: Quadrant, terms: Terms) {
  require j % 2 == k % 2
  claim true_value(:squared_cosine, r.negated_if(true), k, terms)
    == true_value(:squared_cosine, r, j, terms)
}

// Nothing but the folded residue has any bearing on the brightness.
pub proof fn opposites_are_equally_bright(a: Residue?, b: Residue?) {
  require a is some(first)
    and b is some(second)
    and first.can_be_halved()
    and second.can_be_halved()
    and identical(first.folded(), second.folded())
  claim identical(evaluate_brightness(a), evaluate_brightness(b))

  if a is some(first) and b is some(second) { folding_keeps_quarters(first.exact, second.exact) }
}

proof fn folding_keeps_quarters(a: Rational, b: Rational) {
  require distance_from_whole(a) == distance_from_whole(b), a.top >= 0, b.top >= 0
  claim (4 * a.top % a.bottom == 0) == (4 * b.top % b.bottom == 0)

  if a.top != b.top {
    if 4 * a.top % a.bottom == 0 {
      multiple_has_no_remainder(4 * b.top, b.bottom, 4 - 4 * a.top / a.bottom)
    } else if 4 * b.top % b.bottom == 0 {
      multiple_has_no_remainder(4 * a.top, a.bottom, 4 - 4 * b.top / b.bottom)
    }
  }
}
