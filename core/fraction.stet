// Multiword binary fractions, from 0 up to but not including 1.
//
// A fraction of n words is an integer divided by 2^(64 n). Its *unit* is 2^(-64 n), the weight of
// its last bit, and errors are counted in those units. The sizes are known when the package is
// built, so nothing allocates, and the loops of a short fraction unroll to a few instructions.

part proofs/fraction, proofs/shifts

import ./proofs/division { common_factor_cancels, dividing_twice, middle_digit }

// The most significant word is first, so a fraction's first words are a shorter one, rounded down.
pub data Fraction<n> { words: [u64; n] }

// The number of units that make 1, in a fraction of this many words.
pub spec fn one(word_count: Int) -> Int {
  claim result > 0

  pow2(64 * word_count)
}

pub spec fn Fraction.units(self) -> Int {
  claim 0 <= result < one(n)

  value_of(@words)
}

// The integer that has these words for its digits.
pub spec fn value_of(words: [u64]) -> Int {
  claim 0 <= result < one(words.size)

  if words.size == 0 { return 0 }
  proof one_more_word(words.size - 1)
  proof mul_monotonic(words[0], u64.max_value(), one(words.size - 1))
  words[0] * one(words.size - 1) + value_of(words[1..])
}

pub inline fn Fraction.of_units(units: u64) -> Fraction<n> {
  claim result.units() == units and result.words[n - 1] == units

  var words = [u64(0); n]
  words[n - 1] = units
  Fraction { words }
}

// Returns `units` times 2^count units.
pub inline fn Fraction.of_shifted(units: u64, count: Size) -> Fraction<n> {
  require count < 64 * (n - 1)
  claim result.units() == units * pow2(count)

  var words = [u64(0); n]
  at = n - 2 - count / 64
  words[at] = join(0, units, count % 64)
  words[at + 1] = join(units, 0, count % 64)
  proof two_words_hold_shift(words, at, units, count)
  Fraction { words }
}

// Returns the fraction that has these words, and then zeros.
pub inline fn Fraction.starting_with(first: [u64]) -> Fraction<n> {
  require first.size <= n
  claim result.units() == value_of(first) * one(n - first.size)

  var words = [u64(0); n]
  words[..first.size].copy_from(first)
  proof value_splits(words, first.size)
  proof zeros_are_zero(words[first.size..])
  Fraction { words }
}

// Rounds down to m words.
pub inline fn Fraction.first_words<n, m>(self) -> Fraction<m> {
  claim result.units() == @units() / one(n - m)

  var words = [u64(0); m]
  for i in 0..m { words[i] = @words[i] }
  prove words == @words[..m]
  proof value_splits(@words, m)
  Fraction { words }
}

// Adds modulo 1.
pub inline fn Fraction.plus(self, other: Fraction<n>) -> Fraction<n> {
  claim result.units() == (@units() + other.units()) % one(n)

  var words = [u64(0); n], carry: u64 = 0
  for i in reverse 0..n {
    invariant carry <= 1
    invariant carry * one(n - i) + value_of(words[i..])
      == value_of(@words[i..]) + value_of(other.words[i..])

    spec sum = @words[i] + other.words[i] + carry
    partial = @words[i] +% other.words[i]
    words[i] = partial +% carry
    carry = u64(partial < @words[i]) | u64(words[i] < partial)
    proof word_and_carry(sum, words[i], carry, n - i - 1)
  }

  Fraction { words }
}

// Subtracts modulo 1.
pub inline fn Fraction.minus(self, other: Fraction<n>) -> Fraction<n> {
  claim result.units() == (@units() - other.units()).floor_mod(one(n))

  var words = [u64(0); n], borrow: u64 = 0
  for i in reverse 0..n {
    invariant borrow <= 1
    invariant value_of(words[i..]) - borrow * one(n - i)
      == value_of(@words[i..]) - value_of(other.words[i..])

    spec difference = @words[i] - other.words[i] - borrow
    partial = @words[i] -% other.words[i]
    words[i] = partial -% borrow
    borrow = u64(@words[i] < other.words[i]) | u64(partial < borrow)
    proof word_and_carry(difference, words[i], -borrow, n - i - 1)
  }

  Fraction { words }
}

// If asked to, flips every bit, which negates the fraction modulo 1 and leaves it one unit low.
// It doesn't branch, since the sign of a remainder can't be predicted.
pub fn Fraction.flipped_if(self, should_flip: Bool) -> Fraction<n> {
  claim result.units() == if should_flip { one(n) - 1 - @units() } else { @units() }

  // For importers (see README.md): this shows that the distance in `split` starts with zeros, which
  // bounds its remainder's exponent. Without it, or if this function were inline, a guard on that
  // exponent would stay, and test/guards.sh would fail.
  claim result.words[0] == if should_flip { u64.max_value() - @words[0] } else { @words[0] }

  mask = u64(0) -% u64(should_flip)
  var words = [u64(0); n]
  for i in 0..n {
    invariant every k in 0..i {
      words[k] == if should_flip { u64.max_value() - @words[k] } else { @words[k] }
    }

    words[i] = @words[i] ^ mask
  }

  proof if should_flip { flipping_negates(@words, words) } else { prove words == @words }
  Fraction { words }
}

// Multiplies, and rounds down.
pub inline fn Fraction.times(self, other: Fraction<n>) -> Fraction<n> {
  claim result.units() == @units() * other.units() / one(n)

  var product = [u64(0); 2 * n]
  for i in reverse 0..n {
    invariant value_of(product[i..]) == value_of(@words[i..]) * other.units()

    spec before = product
    var carry: u64 = 0
    for j in reverse 0..n {
      invariant product[..i + j + 1] == before[..i + j + 1]
      invariant carry * one(2 * n - i - j - 1) + value_of(product[i + j + 1..])
        == value_of(before[i + j + 1..]) + @words[i] * value_of(other.words[j..]) * one(n - i - 1)

      spec sum = @words[i] * other.words[j] + before[i + j + 1] + carry
      (high, low) = multiply_add(@words[i], other.words[j], product[i + j + 1], carry)
      product[i + j + 1] = low
      carry = high
      proof word_and_carry(sum, low, carry, 2 * n - i - j - 2)
      proof one_of_sum(n - j - 1, n - i - 1)
    }

    product[i] = carry
  }

  Fraction { words: product }.first_words<n>()
}

// Multiplies by a whole number, and returns the product's whole part and its fraction, exactly.
pub inline fn Fraction.times_whole(self, factor: u64) -> (u64, Fraction<n>) {
  claim result.0 * one(n) + result.1.units() == @units() * factor

  var words = [u64(0); n], carry: u64 = 0
  for i in reverse 0..n {
    invariant carry * one(n - i) + value_of(words[i..]) == value_of(@words[i..]) * factor

    proof one_more_word(n - i - 1)
    (high, low) = multiply_add(@words[i], factor, 0, carry)
    words[i] = low
    carry = high
  }

  (carry, Fraction { words })
}

// Divides `whole` plus this fraction by a whole number, and rounds down.
pub inline fn Fraction.over_whole(self, whole: u64, divisor: u64) -> Fraction<n> {
  proved require whole < divisor
  claim result.units() == (whole * one(n) + @units()) / divisor

  var words = [u64(0); n], rest = whole
  for i in 0..n {
    invariant rest < divisor
    invariant value_of(words[..i]) * divisor + rest == whole * one(i) + value_of(@words[..i])

    spec before = words[..i]
    (words[i], rest) = rest.div_wide(@words[i], divisor)
    prove words[..i + 1][..i] == before
    proof last_word_is_last_digit(words[..i + 1])
    proof one_more_word(i)
  }

  Fraction { words }
}

// Divides, and rounds down. This is long division with words for digits (Knuth's algorithm D).
pub inline fn Fraction.over(self, divisor: Fraction<n>) -> Fraction<n> {
  proved require divisor.words[0] >= 1 << 63, @units() < divisor.units()
  claim result.units() == @units() * one(n) / divisor.units()

  var words = [u64(0); n], rest = self
  for i in 0..n {
    invariant rest.units() < divisor.units()
    invariant value_of(words[..i]) * divisor.units() + rest.units() == @units() * one(i)

    spec before = words[..i]
    (words[i], rest) = rest.next_digit(divisor)
    prove words[..i + 1][..i] == before
    proof last_word_is_last_digit(words[..i + 1])
    proof one_more_word(i)
  }

  Fraction { words }
}

// Brings down a zero word, and returns the quotient's next digit and what's left to divide.
inline fn Fraction.next_digit(self, divisor: Fraction<n>) -> (u64, Fraction<n>) {
  proved require divisor.words[0] >= 1 << 63, @units() < divisor.units()
  claim result.1.units() < divisor.units()
  claim result.0 * divisor.units() + result.1.units() == @units() * one(1)

  var brought_down = Fraction<n>.of_units(0)
  for j in 1..n {
    invariant brought_down.words[n - 1] == 0
      and every k in 1..j { brought_down.words[k - 1] == @words[k] }

    brought_down.words[j - 1] = @words[j]
  }

  proof bringing_down(@words, brought_down.words)

  // A digit that's guessed from the leading words is never too small, and at most 2 too large.
  var digit = u64.max_value()
  if @words[0] < divisor.words[0] {
    digit = @words[0].div_wide(brought_down.words[0], divisor.words[0]).0
  }

  proof guess_is_close(@words[0], brought_down.words, divisor.words, digit)

  (whole, product) = divisor.times_whole(digit)
  borrow = u64(brought_down.is_below(product))
  var overdrawn = (whole +% borrow) -% @words[0]
  var rest = brought_down.minus(product)
  spec var balance = @units() * one(1) - digit * divisor.units()
  proof subtracting_overdraws(@words[0], brought_down.units(), whole, product.units(), one(n))
  prove overdrawn == whole + borrow - @words[0]
  for corrections in 0..2 {
    invariant balance == @units() * one(1) - digit * divisor.units()
    invariant balance == rest.units() - overdrawn * one(n)
    invariant (corrections - 2) * divisor.units() <= balance < divisor.units()

    if overdrawn == 0 { break }
    proof adding_back(balance, rest.units(), overdrawn, divisor.units(), one(n))

    // For importers (see README.md): `must not panic` would refuse the overflow guard of a plain
    // `-=`. The first invariant proves that this never wraps.
    digit -%= 1
    spec balance += divisor.units()
    rest = rest.plus(divisor)
    overdrawn -= u64(rest.is_below(divisor))
  }

  prove overdrawn == 0
  (digit, rest)
}

pub inline fn Fraction.is_half_or_more(self) -> Bool {
  claim result == (2 * @units() >= one(n))

  @words[0] >= 1 << 63
}

pub inline fn Fraction.is_zero(self) -> Bool {
  claim result == (@units() == 0)

  @leading_zeros() == 64 * n
}

pub inline fn Fraction.is_below(self, other: Fraction<n>) -> Bool {
  claim result == (@units() < other.units())

  for i in 0..n - 1 {
    invariant @units() - other.units() == value_of(@words[i..]) - value_of(other.words[i..])

    if @words[i] != other.words[i] { return @words[i] < other.words[i] }
  }

  @words[n - 1] < other.words[n - 1]
}

// Counts the zeros before the first 1 bit. Zero has 64 n.
pub inline fn Fraction.leading_zeros(self) -> Size {
  claim result <= 64 * n and (result == 64 * n) == (@units() == 0)
  claim if @units() > 0 { one(n) / 2 <= @units() * pow2(result) < one(n) }

  for i in 0..n {
    invariant @units() == value_of(@words[i..])

    if @words[i] != 0 {
      proof first_word_has_first_bit(@words[i..], i)
      return 64 * i + @words[i].leading_zeros()
    }
  }

  64 * n
}

// Returns m words of bits, starting `start` bits after the point. That's this fraction times
// 2^start, modulo 1 and rounded down. They all have to be there, with at least one bit to spare.
pub inline fn Fraction.window<n, m>(self, start: Size) -> Fraction<m> {
  require start < 64 * (n - m)
  claim result.units() == @units() * pow2(start) / one(n - m) % one(m)

  var words = [u64(0); m]
  for i in 0..m {
    // Each word so far is made from two neighbors, which is all that the lemma below needs.
    invariant are_joined(words[..i], @words[start / 64..], start % 64)

    at = start / 64 + i
    words[i] = join(@words[at], @words[at + 1], start % 64)
  }

  proof joining_makes_window(words, @words, start / 64, start % 64)
  Fraction { words }
}

// Doubles the fraction `count` times, modulo 1.
pub inline fn Fraction.shifted_left(self, count: Shift) -> Fraction<n> {
  claim result.units() == @units() * pow2(count) % one(n)

  var words = [u64(0); n]
  for i in 0..n {
    words[i] = join(@words[i], if i + 1 < n { @words[i + 1] } else { 0 }, count)
  }

  proof joining_shifts_left(words, @words, count)
  Fraction { words }
}

// Halves the fraction `count` times, and rounds down.
pub inline fn Fraction.shifted_right(self, count: Size) -> Fraction<n> {
  claim result.units() == @units() / pow2(count)

  spec padded = after_zeros(count / 64 + 1, @words)
  var words = [u64(0); n]
  for i in 0..n {
    // A shift to the right is a window into the same words, with zeros before them.
    invariant are_joined(words[..i], padded, 64 - count % 64)
    invariant every k in i..n { words[k] == 0 }

    at = i - count / 64
    if at >= 0 { words[i] = @words[at] >> (count % 64) }
    if at >= 1 { words[i] |= (@words[at - 1] <<% 1) <<% (63 - count % 64) }
    proof shifts_join_from_right(padded[i], padded[i + 1], count % 64)
    prove words[i] == joined(padded[i], padded[i + 1], 64 - count % 64)
  }

  proof joining_shifts_right(words, @words, count)
  Fraction { words }
}

type Shift = Int where 0 <= it < 64

// Returns the 64 bits that begin `start` bits into a pair of words.
inline fn join(high: u64, low: u64, start: Shift) -> u64 {
  claim result == joined(high, low, start)

  proof shifts_join_from_left(high, low, start)
  (high <<% start) | ((low >> 1) >> (63 - start))
}

// Returns the high and low words of a b + c + d, which always fits in two.
inline fn multiply_add(a: u64, b: u64, c: u64, d: u64) -> (u64, u64) {
  claim result.0 * one(1) + result.1 == a * b + c + d

  partial = (a *% b) +% c
  low = partial +% d
  (a.mul_high(b) +% u64(partial < c) +% u64(low < d), low)
}
