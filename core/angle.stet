// An angle that's the exact sum of two finite doubles.
import ./rational { Rational }
import ./truth { exact_sum }

// If the sum is in a double's range, then `high` is the double nearest to it. If it isn't, both
// parts are huge. So an angle is tiny or zero just when its `high` is.
pub type Angle { pub readonly high: F64, pub readonly low: F64 }

pub spec fn Angle.exact(self) -> Rational { exact_sum(@high, @low) }

// Returns none for an infinity or a NaN.
pub inline fn Angle.of(value: F64) -> Angle? {
  if value.is_finite() { Angle { high: value, low: 0.0 } } else { none }
}

// Returns none if either part is an infinity or a NaN.
pub inline fn Angle.of_sum(a: F64, b: F64) -> Angle? {
  if not a.is_finite() or not b.is_finite() { return none }
  high = a + b
  if not high.is_finite() { return Angle { high: a, low: b } }

  // Dekker's sum, in which both subtractions are exact. Knuth's needs no comparison, but it can
  // overflow when the sum doesn't.
  (larger, smaller) = if a.abs() >= b.abs() { (a, b) } else { (b, a) }
  Angle { high, low: smaller - (high - larger) }
}

// If the angle is exactly halfway from `high` to the next double, returns that double. The sum has
// to be in a double's range.
pub fn Angle.tied_neighbor(self) -> F64? {
  step = 2.0 * @low
  neighbor = @high + step
  if step != 0.0 and neighbor - @high == step { neighbor } else { none }
}
