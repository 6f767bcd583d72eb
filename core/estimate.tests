import ../test_helpers/exact { Word, covers, ends, fraction_of }

type SmallError = Int where 0 <= it <= 100
type Sample { words: [Word; 4], exponent: i8, error: SmallError }

fn Sample.estimate<n>(self) -> Estimate<n> {
  var fraction = fraction_of<n>(@words)
  fraction.words[0] |= u64(1) << 63
  Estimate { fraction, exponent: @exponent, error: @error }
}

// Products and quotients of positive numbers are at their extremes where their operands are.
fn check_bounds<n>(a: Estimate<n>, b: Estimate<n>) {
  for x in ends(a) {
    expect covers(a.with_exponent(max(a.exponent, b.exponent)), x)
    for y in ends(b) {
      expect covers(a.times(b), x.times(y))
      expect covers(a.times(b).normalized(), x.times(y))
      expect covers(a.over(b), x.over(y))
    }
  }

  expect a.times(b).normalized().is_normalized()
}

test "a result's bound covers whatever its operands' bounds allow" (a: Sample, b: Sample) {
  check_bounds<1>(a.estimate(), b.estimate())
  check_bounds<2>(a.estimate(), b.estimate())
  check_bounds<4>(a.estimate(), b.estimate())
}

fn check_rounding<n>(estimate: Estimate<n>) {
  doubles = ends(estimate).map(end => end.nearest_double())
  if estimate.error == 0 and estimate.is_rounding_in_doubt() {
    // It's exactly on a midpoint, and rounds up, where the reference would round to even.
    above = ends(Estimate { ..estimate, error: 1 })[1]
    expect estimate.rounded().to_double() == above.nearest_double()
  } else {
    expect doubles.has(estimate.rounded().to_double())
  }

  expect estimate.is_rounding_in_doubt() or doubles[0] == doubles[1]
}

test "if the rounding isn't in doubt, both ends of the bound round to it" (a: Sample) {
  check_rounding<1>(a.estimate())
  check_rounding<2>(a.estimate())
  check_rounding<4>(a.estimate())
}

fn check_near_midpoint<n>(first_word: u64, error: Error) {
  var midpoint = Fraction<n>.of_units(0)
  midpoint.words[0] = first_word
  for distance in [0, error, error + 1] {
    step = Fraction<n>.of_units(u64(distance))
    for fraction in [midpoint.plus(step), midpoint.minus(step)] {
      estimate = Estimate { fraction, exponent: 0, error }
      expect estimate.is_rounding_in_doubt() == (distance <= error)
      check_rounding(estimate)
    }
  }
}

test "the rounding is in doubt exactly when the bound reaches a midpoint" {
  first_word = each(u64(0x8000_0000_0000_0400), 0xabcd_ef01_2345_6c00, 0xffff_ffff_ffff_fc00)
  error = each(0, 1, 17, 500)
  check_near_midpoint<1>(first_word, error)
  check_near_midpoint<2>(first_word, error)
  check_near_midpoint<4>(first_word, error)
}

test "the widest bound on a power of two stops short of the closer midpoint below it" {
  half = Estimate { fraction: Fraction { words: [u64(1) << 63] }, exponent: 0, error: 511 }
  expect not half.is_rounding_in_doubt()
  check_rounding(half)
}
