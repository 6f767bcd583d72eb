// The true values that claims compare results with. None of this is ever built, and it uses none of
// the package's arithmetic.
import ./rational { Rational }

pub spec fn factorial(k: Int) -> Int {
  claim result >= 1

  if k <= 0 { 1 } else { k * factorial(k - 1) }
}

// The first terms of 1/k! - y/(k + 2)! + y^2/(k + 4)! - ...
pub spec fn taylor(k: Int, y: Rational, terms: Int) -> Rational {
  decreases terms

  if terms <= 0 { return Rational.of(0) }
  Rational { top: 1, bottom: factorial(k) }.minus(y.times(taylor(k + 2, y, terms - 1)))
}

pub spec fn taylor_sine(x: Rational, terms: Int) -> Rational {
  taylor(1, x.times(x), terms).times(x)
}

pub spec fn taylor_cosine(x: Rational, terms: Int) -> Rational { taylor(0, x.times(x), terms) }

// A claim about the series covers each of its partial sums from the 28th on, and so its limit too.
pub spec data Terms { count: Int } where count >= 28
