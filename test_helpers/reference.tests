// The slow and obvious way to do the package's job, in big integers. It uses none of the package's
// code and none of its stored bits.
import big { Integer }
import ./exact { Ratio, power_of_two, quotient, remainder, whole }

// Numbers here are integers, scaled by 2^precision.
pub const precision = 4096

// Machin's formula. Each of its terms is rounded, so it's summed with 64 bits to spare.
pub const pi: Integer =
  arctan_of_inverse(5).mul_int(16).sub(arctan_of_inverse(239).mul_int(4)).shr(64)

fn arctan_of_inverse(n: Int) -> Integer {
  var sum = whole(0), power = quotient(power_of_two(precision + 64), whole(n)), k = 0
  while not power.is_zero() {
    term = quotient(power, whole(2 * k + 1))
    sum = if k % 2 == 0 { sum.add(term) } else { sum.sub(term) }
    power = quotient(power, whole(n * n))
    k += 1
  }

  sum
}

// Exact, since every double is a multiple of 2^-1074.
pub fn scaled(x: F64) -> Integer {
  (fraction, exponent) = x.frexp()
  significand = Integer.from_float(fraction.ldexp(53)) else panic("{x} isn't finite")
  significand.shl(precision + exponent - 53)
}

pub fn scaled_length(legs: [F64]) -> Integer {
  var sum = whole(0)
  for leg in legs { sum = sum.add(scaled(leg)) }
  sum
}

pub data Reduction { quadrant: Int, remainder: Integer }

// Long division by pi/2, to the nearest multiple. Even for the largest angle, the remainder is
// right to 3,000 bits after the point.
pub fn reduction(angle: Integer) -> Reduction {
  right_angle = pi.shr(1)
  multiple = quotient(angle.add(pi.shr(2)), right_angle)
  Reduction {
    quadrant: multiple.bit_and(whole(3)).to_int() else panic("it has two bits"),
    remainder: angle.sub(multiple.mul(right_angle)),
  }
}

// Sums x^k/k! - x^(k+2)/(k+2)! + ..., where k is 1 for the sine and 0 for the cosine. It goes on to
// a term that's 2^-400 of the first, and always includes the second, which breaks a tie.
pub fn taylor(x: Integer, first_power: Int) -> Integer {
  square = x.mul(x).shr(precision)
  var term = if first_power == 1 { x } else { power_of_two(precision) }
  var sum = term, power = first_power
  loop {
    term = quotient(term.mul(square).shr(precision), whole((power + 1) * (power + 2))).neg()
    sum = sum.add(term)
    power += 2
    if term.is_zero() or term.magnitude.bit_length() + 400 < sum.magnitude.bit_length() {
      return sum
    }
  }
}

// Long division by 2 pi, to the nearest multiple.
fn wrapped(angle: Integer) -> Integer {
  turn = pi.shl(1)
  angle.sub(quotient(angle.add(pi), turn).mul(turn))
}

// Returns the sine, cosine, tangent and wrapped phase, each with a positive bottom.
pub fn true_values(angle: Integer) -> List<Ratio> {
  reduced = reduction(angle)
  var sine = taylor(reduced.remainder, 1), cosine = taylor(reduced.remainder, 0)
  for _ in 0..reduced.quadrant { (sine, cosine) = (cosine, sine.neg()) }
  [
    Ratio.scaled(sine, -precision),
    Ratio.scaled(cosine, -precision),
    Ratio { top: sine.mul_int(cosine.sign()), bottom: cosine.abs() },
    Ratio.scaled(wrapped(angle), -precision),
  ]
}

// 1 plus the cosine, all divided by 2. Where that cancels, it's still right to some 400 bits, since
// the series stops at a term that's much smaller than its second.
pub fn true_brightness(angle: Integer) -> Ratio {
  cosine = true_values(angle)[1]
  Ratio { top: cosine.bottom.add(cosine.top), bottom: cosine.bottom.shl(1) }
}

pub fn nearest_doubles(angle: Integer) -> List<F64> {
  true_values(angle).map(value => value.nearest_double())
}

// A path's phase, less its whole turns. It's right to over 4,000 bits after the point.
pub fn phase_of(legs: [F64], wavelength: F64) -> Integer {
  period = scaled(wavelength)
  quotient(remainder(scaled_length(legs), period).mul(pi.shl(1)), period)
}

test "the reference pi has the published digits" {
  digits = pi.mul(whole(10).pow(1000)).shr(precision).decimal()
  expect digits.starts_with("314159265358979323846264338327950288419716939937510")
  expect digits[762..768] == "999999"  // The Feynman point.
  expect digits.ends_with("66111959092164201989")
}
