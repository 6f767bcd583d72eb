import random
import ../test_helpers/angles { any_double, double_between, finite }
import ../test_helpers/exact { Ratio, covers }
import ../test_helpers/reference { scaled, true_brightness, true_values }
import ./constants { max_series_words }
import ./evaluation { evaluate }
import ./truth { Function }

fn check_bound<n>(formula: Formula, angle: Reduced<n>?, expected: Ratio) {
  approximation = approximate(formula, angle else return)
  expect approximation.is_negative == expected.top.negative
  expect covers(approximation.magnitude, Ratio { ..expected, top: expected.top.abs() })
}

// The last attempt is hardly ever needed, so it's tried directly.
fn check_every_attempt(high: F64, low: F64 = 0.0) {
  angle = finite(high, low)
  sum = scaled(high).add(scaled(low))

  // An angle's squared cosine is the brightness of twice that angle.
  for i, expected in true_values(sum) + [true_brightness(sum.shl(1))] {
    formula = Formula.all[i]
    modulus = modulus_for(formula)
    check_bound(formula, reduce<1, 2>(angle, modulus), expected)
    check_bound(formula, reduce<2, 4>(angle, modulus), expected)
    check_bound(formula, reduce_fully(angle, modulus), expected)

    // Such a sum is never reduced. It may be exactly on a midpoint, so neither double is nearer.
    if formula is :wrapped_phase and angle.needs_no_wrapping() { continue }
    expect with_most_words(formula, angle) == expected.nearest_double()
  }
}

test "the true value is inside the bound, with each number of words" (seed: u64) {
  var rng = random.new(seed)
  check_every_attempt(any_double(edit rng))
  check_every_attempt(double_between(edit rng, -54, 40))
  check_every_attempt(double_between(edit rng, 0, 1023), any_double(edit rng))
}

test "one word settles most results, and two words the rest, for moderate and huge angles alike" {
  formula = each(Formula.all)
  exponent = each(3, 33, 1000)
  var rng = random.new(3), in_doubt = 0
  for _ in 0..2000 {
    angle = finite(double_between(edit rng, exponent, exponent))
    if settled<1, 2>(formula, angle) is none { in_doubt += 1 }
    expect settled<2, 4>(formula, angle) is not none
  }

  expect in_doubt < if formula is :tangent | :squared_cosine { 200 } else { 60 }

  // Wrapping a moderate angle only drops bits of 2 pi or 4 pi or 6 pi, and none is near a midpoint.
  expect (in_doubt == 0) == (formula is :wrapped_phase and exponent == 3)
}

// Found by a search in mpmath. Each result is within 2^-124 of a midpoint, one on either side.
test "a rounding that two words leave in doubt is settled by four" {
  (function, high, low) = each(
    (Function.sine, 0.31093599536206057, -6.625366862181658e-20),
    (Function.sine, 0.38306309091831603, -1.257483802610374e-18),
    (Function.cosine, 0.010773143904520657, -6.4403331529563105e-25),
    (Function.cosine, 0.01087480099452234, 1.1778449810928068e-22),
    (Function.tangent, 1.5348115637934423, -1.0104072819854016e-19),
    (Function.tangent, 1.5327894369467316, -5.499543973208865e-19),
  )

  angle = finite(high, low)
  expected = true_values(scaled(high).add(scaled(low)))[Int(function)].nearest_double()
  expect settled<2, 4>(function.formula(), angle) is none
  expect settled<max_series_words, max_reduction_words>(function.formula(), angle) == expected
  expect evaluate(function, angle) == expected
}

test "the last attempt is right even for an angle of 0" {
  expect reduce_fully(finite(0.0), each(Modulus.all)) is none
  expect Formula.all.map(formula => with_most_words(formula, finite(0.0)))
    == [0.0, 1.0, 0.0, 0.0, 1.0]
}
