// A path's brightness, which is 1 plus the cosine of its phase, all divided by 2.
//
// Near a dark fringe, adding 1 to the cosine would cancel its digits. So this squares the cosine of
// half the phase, which is the same number.
part proofs/brightness

import ./accuracy { Answer, is_right_brightness, is_within_one_place }
import ./attempts { by_attempts }
import ./path { Residue }
import ./proofs/division { floor_is_unique, multiple_has_no_remainder }
import ./rational { Rational }
import ./reduction { Quadrant }
import ./truth { ExactAngle, Terms, distance_from_whole, radians_past, true_value, turns_past }

// An undefined path has an undefined result.
pub inline fn evaluate_brightness(given: Residue?) -> F64 {
  proved require if given is some(residue) { residue.can_be_halved() }
  claim if given is some(residue) {
    is_right_brightness(result, residue.exact)
  } else {
    result.is_nan()
  }

  residue = given else return F64.nan()
  if residue.quarters() is some(count) { return brightness_at_quarters(count) }

  // Folding first leaves no trace of the path's sign.
  proof half_is_off_right_angles(residue.exact)
  brightness = by_attempts(:squared_cosine, residue.folded().halved())
  proof folding_keeps_accuracy(brightness, residue.exact)
  brightness
}

// The brightness at exactly so many quarters past a whole number of wavelengths.
inline fn brightness_at_quarters(count: Quadrant) -> F64 {
  match count {
    0 => 1.0
    2 => 0.0
    else => 0.5
  }
}
