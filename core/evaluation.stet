// Puts reduction and the series together, and tries again with more words when in doubt.
import ./angle { Angle }
import ./estimate { Estimate }
import ./reduction { Reduced, reduce, reduce_fully }
import ./series { sine_or_cosine }

pub type Function = sine | cosine | tangent

const tiny = F64(1).ldexp(-54)

// An undefined angle has an undefined result.
pub inline fn evaluate(function: Function, given: Angle?) -> F64 {
  angle = given else return F64.nan()
  if angle.nearest.abs() < tiny { return of_tiny_angle(function, angle) }

  // One word settles all but a few results in a hundred.
  settled<1, 2>(function, angle) else { with_more_words(function, angle) }
}

// The sine and tangent of a tiny angle differ from it by under 2^-109 of it. An angle that isn't on
// a midpoint between doubles is further than that from one, since its parts have only 53 bits each.
// So the difference only ever breaks a tie, which could take the series over 2,000 bits.
fn of_tiny_angle(function: Function, angle: Angle) -> F64 {
  if function is :cosine { return 1.0 }
  neighbor = angle.tied_neighbor() else return angle.nearest

  // The tangent is further from 0 than the angle, and the sine is nearer.
  is_neighbor_further = neighbor.abs() > angle.nearest.abs()
  if is_neighbor_further == (function is :tangent) { neighbor } else { angle.nearest }
}

fn with_more_words(function: Function, angle: Angle) -> F64 {
  settled<2, 4>(function, angle) else { with_most_words(function, angle) }
}

// If even this rounding is in doubt, the answer is still within one unit in the last place.
fn with_most_words(function: Function, angle: Angle) -> F64 {
  // Only 0 has no remainder. It's tiny, so it never gets here, but the prover can't follow a sum of
  // doubles well enough to see that.
  reduced = reduce_fully(angle) else return if function is :cosine { 1.0 } else { 0.0 }
  approximate(function, reduced).nearest_double()
}

// Reduces in m words and sums in n. Returns the nearest double, or none if that's in doubt.
inline fn settled<n, m>(function: Function, angle: Angle) -> F64? {
  approximation = approximate(function, try reduce<n, m>(angle))
  if approximation.magnitude.is_rounding_in_doubt() { none } else { approximation.nearest_double() }
}

type Approximation<n> { is_negative: Bool, magnitude: Estimate<n> }

inline fn Approximation.nearest_double(self) -> F64 {
  F64.from_bits(@magnitude.rounded().to_double().bits() | (u64(@is_negative) << 63))
}

inline fn approximate<n>(function: Function, angle: Reduced<n>) -> Approximation<n> {
  match function {
    :sine => sine(angle, right_angles_ahead: 0)
    :cosine => sine(angle, right_angles_ahead: 1)
    :tangent => {
      top = sine(angle, right_angles_ahead: 0)
      bottom = sine(angle, right_angles_ahead: 1)
      magnitude = top.magnitude.over(bottom.magnitude).normalized()
      Approximation { is_negative: top.is_negative != bottom.is_negative, magnitude }
    }
  }
}

// In quadrants 0 to 3, the sine is sin r, cos r, -sin r and -cos r, for the signed remainder r.
inline fn sine<n>(angle: Reduced<n>, right_angles_ahead: Int) -> Approximation<n> {
  quadrant = (angle.quadrant + right_angles_ahead) % 4
  is_sine = quadrant % 2 == 0
  Approximation {
    is_negative: (quadrant >= 2) != (is_sine & angle.is_negative),
    magnitude: sine_or_cosine(angle.remainder, is_sine),
  }
}
