// Multiword binary fractions, from 0 up to but not including 1.
//
// A fraction of n words is an integer divided by 2^(64 n). Its *unit* is 2^(-64 n), the weight of
// its last bit, and errors are counted in those units. The sizes are known when the package is
// built, so nothing allocates, and the loops of a short fraction unroll to a few instructions.

// The most significant word is first, so a fraction's first words are a shorter one, rounded down.
pub data Fraction<n> { words: [u64; n] }

pub inline fn Fraction.of_units(units: u64) -> Fraction<n> {
  var words = [u64(0); n]
  words[n - 1] = units
  Fraction { words }
}

// Rounds down to m words.
pub inline fn Fraction.first_words<n, m>(self) -> Fraction<m> {
  var words = [u64(0); m]
  for i in 0..m { words[i] = @words[i] }
  Fraction { words }
}

// Adds modulo 1.
pub inline fn Fraction.plus(self, other: Fraction<n>) -> Fraction<n> {
  var words = [u64(0); n], carry: u64 = 0
  for i in reverse 0..n {
    partial = @words[i] +% other.words[i]
    words[i] = partial +% carry
    carry = u64(partial < @words[i]) | u64(words[i] < partial)
  }

  Fraction { words }
}

// Subtracts modulo 1.
pub inline fn Fraction.minus(self, other: Fraction<n>) -> Fraction<n> {
  var words = [u64(0); n], borrow: u64 = 0
  for i in reverse 0..n {
    partial = @words[i] -% other.words[i]
    words[i] = partial -% borrow
    borrow = u64(@words[i] < other.words[i]) | u64(partial < borrow)
  }

  Fraction { words }
}

// If asked to, flips every bit, which negates the fraction modulo 1 and leaves it one unit low.
// It doesn't branch, since the sign of a remainder can't be predicted.
pub inline fn Fraction.flipped_if(self, should_flip: Bool) -> Fraction<n> {
  mask = u64(0) -% u64(should_flip)
  var words = [u64(0); n]
  for i in 0..n { words[i] = @words[i] ^ mask }
  Fraction { words }
}

// Multiplies, and rounds down.
pub inline fn Fraction.times(self, other: Fraction<n>) -> Fraction<n> {
  var product = [u64(0); 2 * n]
  for i in reverse 0..n {
    var carry: u64 = 0
    for j in reverse 0..n {
      (high, low) = multiply_add(@words[i], other.words[j], product[i + j + 1], carry)
      product[i + j + 1] = low
      carry = high
    }

    product[i] = carry
  }

  Fraction { words: product }.first_words<n>()
}

// Multiplies by a whole number, and returns the product's whole part and its fraction, exactly.
pub inline fn Fraction.times_whole(self, factor: u64) -> (u64, Fraction<n>) {
  var words = [u64(0); n], carry: u64 = 0
  for i in reverse 0..n {
    (high, low) = multiply_add(@words[i], factor, 0, carry)
    words[i] = low
    carry = high
  }

  (carry, Fraction { words })
}

// Divides, and rounds down. This is long division with words for digits (Knuth's algorithm D).
pub inline fn Fraction.over(self, divisor: Fraction<n>) -> Fraction<n> {
  require divisor.words[0] >= 1 << 63, @is_below(divisor)

  var words = [u64(0); n], rest = self
  for i in 0..n {
    var brought_down = Fraction<n>.of_units(0)
    for j in 1..n { brought_down.words[j - 1] = rest.words[j] }

    // A digit that's guessed from the leading words is never too small, and at most 2 too large.
    var digit = u64.max_value()
    if rest.words[0] < divisor.words[0] {
      digit = rest.words[0].div_wide(brought_down.words[0], divisor.words[0]).0
    }

    (whole, product) = divisor.times_whole(digit)
    var overdrawn = (whole +% u64(brought_down.is_below(product))) -% rest.words[0]
    rest = brought_down.minus(product)
    for _ in 0..2 {
      if overdrawn == 0 { break }
      digit -= 1
      rest = rest.plus(divisor)
      overdrawn -= u64(rest.is_below(divisor))
    }

    words[i] = digit
  }

  Fraction { words }
}

pub inline fn Fraction.is_below(self, other: Fraction<n>) -> Bool {
  for i in 0..n - 1 {
    if @words[i] != other.words[i] { return @words[i] < other.words[i] }
  }

  @words[n - 1] < other.words[n - 1]
}

// Counts the zeros before the first 1 bit. Zero has 64 n.
pub inline fn Fraction.leading_zeros(self) -> Size {
  for i in 0..n {
    if @words[i] != 0 { return 64 * i + @words[i].leading_zeros() }
  }

  64 * n
}

// Returns m words of bits, starting `start` bits after the point. That's this fraction times
// 2^start, modulo 1 and rounded down. They all have to be there, with at least one bit to spare.
pub inline fn Fraction.window<n, m>(self, start: Size) -> Fraction<m> {
  require start < 64 * (n - m)

  var words = [u64(0); m]
  for i in 0..m {
    at = start / 64 + i
    words[i] = join(@words[at], @words[at + 1], start % 64)
  }

  Fraction { words }
}

// Doubles the fraction `count` times, modulo 1.
pub inline fn Fraction.shifted_left(self, count: Shift) -> Fraction<n> {
  var words = [u64(0); n]
  for i in 0..n {
    words[i] = join(@words[i], if i + 1 < n { @words[i + 1] } else { 0 }, count)
  }

  Fraction { words }
}

// Halves the fraction `count` times, and rounds down.
pub inline fn Fraction.shifted_right(self, count: Size) -> Fraction<n> {
  var words = [u64(0); n]
  for i in 0..n {
    at = i - count / 64
    if at >= 0 { words[i] = @words[at] >> (count % 64) }
    if at >= 1 { words[i] |= (@words[at - 1] <<% 1) <<% (63 - count % 64) }
  }

  Fraction { words }
}

type Shift = Int where 0 <= it < 64

// Returns the 64 bits that begin `start` bits into a pair of words.
inline fn join(high: u64, low: u64, start: Shift) -> u64 {
  (high <<% start) | ((low >> 1) >> (63 - start))
}

// Returns the high and low words of a b + c + d, which always fits in two.
inline fn multiply_add(a: u64, b: u64, c: u64, d: u64) -> (u64, u64) {
  partial = (a *% b) +% c
  low = partial +% d
  (a.mul_high(b) +% u64(partial < c) +% u64(low < d), low)
}
