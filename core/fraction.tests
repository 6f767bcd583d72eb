import big { Integer }
import ../test_helpers/exact { Word, fraction_of, power_of_two, quotient, units, whole }

fn modulo_one(count: Integer, words: Size) -> Integer {
  count.bit_and(power_of_two(64 * words).sub_int(1))
}

fn check_sums<n>(a: Fraction<n>, b: Fraction<n>) {
  expect units(a.plus(b)) == modulo_one(units(a).add(units(b)), n)
  expect units(a.minus(b)) == modulo_one(units(a).sub(units(b)), n)
  expect units(a.flipped_if(true)) == modulo_one(units(a).neg().sub_int(1), n)
  expect a.flipped_if(false) == a
}

test "sums and differences agree with big integers" (a: [Word; 4], b: [Word; 4]) {
  check_sums<1>(fraction_of(a), fraction_of(b))
  check_sums<2>(fraction_of(a), fraction_of(b))
  check_sums<4>(fraction_of(a), fraction_of(b))
}

fn check_products<n>(a: Fraction<n>, b: Fraction<n>) {
  expect units(a.times(b)) == units(a).mul(units(b)).shr(64 * n)

  (whole_part, rest) = a.times_whole(b.words[0])
  expect whole(whole_part).shl(64 * n).add(units(rest)) == units(a).mul(whole(b.words[0]))
}

test "products agree with big integers" (a: [Word; 4], b: [Word; 4]) {
  check_products<1>(fraction_of(a), fraction_of(b))
  check_products<2>(fraction_of(a), fraction_of(b))
  check_products<4>(fraction_of(a), fraction_of(b))
}

fn check_quotients<n>(a: Fraction<n>, b: Fraction<n>) {
  expect a.is_below(b) == (units(a).compare(units(b)) < 0)

  var divisor = b
  divisor.words[0] |= u64(1) << 63

  // A dividend that's just below the divisor has the digits that are hardest to guess.
  for dividend in [a, divisor.minus(a), divisor.minus(Fraction<n>.of_units(1))] {
    if not dividend.is_below(divisor) { continue }
    expect units(dividend.over(divisor)) == quotient(units(dividend).shl(64 * n), units(divisor))
  }
}

test "quotients agree with big integers" (a: [Word; 4], b: [Word; 4]) {
  check_quotients<1>(fraction_of(a), fraction_of(b))
  check_quotients<2>(fraction_of(a), fraction_of(b))
  check_quotients<4>(fraction_of(a), fraction_of(b))
}

test "a digit that's guessed 2 too large is corrected" {
  dividend = Fraction { words: [u64.max_value() >> 1, 0] }
  divisor = Fraction { words: [u64(1) << 63, u64.max_value()] }
  expect dividend.words[0].div_wide(0, divisor.words[0]).0 == dividend.over(divisor).words[0] + 2
  check_quotients(dividend, divisor)
}

fn check_shifts<n>(a: Fraction<n>, count: Size) {
  expect units(a.shifted_right(count)) == units(a).shr(count)
  expect units(a.shifted_left(count % 64)) == modulo_one(units(a).shl(count % 64), n)
  expect a.leading_zeros() == 64 * n - units(a).magnitude.bit_length()
}

test "shifts agree with big integers" (a: [Word; 4], count: u16) {
  check_shifts<1>(fraction_of(a), count % 300)
  check_shifts<2>(fraction_of(a), count % 300)
  check_shifts<4>(fraction_of(a), count % 300)
}

test "a window holds the bits at its position" (patterns: [Word; 4]) {
  a = fraction_of<4>(patterns)
  for start in 0..128 {
    expect units(a.window<2>(start)) == modulo_one(units(a).shr(128 - start), 2)
  }
}
