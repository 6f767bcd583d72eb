// Positive numbers that have a double's 53 bits, and what it means to round a true value to one.
import ./rational { Rational }

// The number is significand 2^exponent.
pub data Rounded { significand: Int, exponent: Int }

// Gives it a sign. This is exact, unless the number is outside the range of normal doubles.
pub inline fn Rounded.to_double(self, is_negative: Bool = false) -> F64 {
  F64.from_bits(F64(@significand).ldexp(@exponent).bits() | (u64(is_negative) << 63))
}

// Whether x is strictly between this number's two neighbors.
pub spec fn Rounded.is_within_one_place(self, x: Rational) -> Bool {
  @is_nearer_than(x, half_places: 2)
}

// Whether x is strictly between the midpoints on either side of this number.
pub spec fn Rounded.is_nearest_to(self, x: Rational) -> Bool { @is_nearer_than(x, half_places: 1) }

// Rounding up may carry into a 54th bit. Below a power of two, the places are half as wide.
pub spec fn Rounded.is_nearer_than(self, x: Rational, half_places: Int) -> Bool {
  opaque
  quarter_places = x.scaled(2 - @exponent)
  low = 4 * @significand - if @significand == 1 << 52 { half_places } else { 2 * half_places }
  high = 4 * @significand + 2 * half_places
  1 << 52 <= @significand <= 1 << 53
    and low * quarter_places.bottom < quarter_places.top < high * quarter_places.bottom
}
