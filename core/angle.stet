// An angle that's the exact sum of two finite doubles.
import math
import ./rational { Rational }
import ./truth { exact_sum }

// `nearest` is the double that's nearest to the sum, or an infinity if the sum is too large for
// one.
pub type Angle { pub readonly high: F64, pub readonly low: F64, pub readonly nearest: F64 }

pub spec fn Angle.exact(self) -> Rational { exact_sum(@high, @low) }

// Returns none for an infinity or a NaN.
pub inline fn Angle.of(value: F64) -> Angle? {
  if value.is_finite() { Angle { high: value, low: 0.0, nearest: value } } else { none }
}

// Returns none if either part is an infinity or a NaN.
pub inline fn Angle.of_sum(high: F64, low: F64) -> Angle? {
  if high.is_finite() and low.is_finite() { Angle { high, low, nearest: high + low } } else { none }
}

// Whether it's plainly within half a turn of 0. The double `math.pi` is just below pi, but a sum
// that rounds to it may be above.
pub inline fn Angle.needs_no_wrapping(self) -> Bool {
  @nearest.abs() < math.pi or (@nearest.abs() == math.pi and @low == 0.0)
}

// If the angle is exactly halfway from `nearest` to the next double, returns that double. The sum
// has to be in a double's range.
pub fn Angle.tied_neighbor(self) -> F64? {
  step = 2.0 * @rounding_error()
  neighbor = @nearest + step
  if step != 0.0 and neighbor - @nearest == step { neighbor } else { none }
}

// Returns what `nearest` leaves out. This is Dekker's sum, in which both subtractions are exact.
// Knuth's needs no comparison, but it can overflow when the sum doesn't.
inline fn Angle.rounding_error(self) -> F64 {
  (larger, smaller) = if @high.abs() >= @low.abs() { (@high, @low) } else { (@low, @high) }
  smaller - (@nearest - larger)
}
