// Lemmas about the integers that words stand for.
part of fraction

pub proof fn one_of_sum(a: Int, b: Int) {
  require a >= 0, b >= 0
  claim one(a + b) == one(a) * one(b)

  pow2_of_sum(64 * a, 64 * b)
}

proof fn one_more_word(count: Int) {
  require count >= 0
  claim one(count + 1) == (1 << 64) * one(count)

  pow2_of_sum(64 * count, 64)
}

pub proof fn value_splits(words: [u64], at: Int) {
  require 0 <= at <= words.size
  claim value_of(words) == value_of(words[..at]) * one(words.size - at) + value_of(words[at..])

  if at > 0 {
    value_splits(words[1..], at - 1)
    one_of_sum(at - 1, words.size - at)
  }
}

proof fn zeros_are_zero(words: [u64]) {
  require every word in words { word == 0 }
  claim value_of(words) == 0
}

pub proof fn words_are_unique(a: [u64], b: [u64]) {
  require a.size == b.size, value_of(a) == value_of(b)
  claim a == b

  if a.size > 0 {
    scaling_keeps_order(a[0], b[0], one(a.size - 1))
    words_are_unique(a[1..], b[1..])
  }
}

proof fn flipping_negates(words: [u64], flipped: [u64]) {
  require words.size == flipped.size
  require every i, word in words { flipped[i] == u64.max_value() - word }
  claim value_of(flipped) == one(words.size) - 1 - value_of(words)

  if words.size > 0 {
    flipping_negates(words[1..], flipped[1..])
    one_more_word(words.size - 1)
  }
}

// Splitting a total into a word and a carry loses nothing, whichever word it's in.
proof fn word_and_carry(total: Int, word: Int, carry: Int, later_words: Int) {
  require later_words >= 0, total == word + carry * (1 << 64)
  claim total * one(later_words) == word * one(later_words) + carry * one(later_words + 1)

  one_more_word(later_words)
}

pub proof fn last_word_is_last_digit(words: [u64]) {
  require words.size > 0
  claim value_of(words) == value_of(words[..words.size - 1]) * (1 << 64) + words[words.size - 1]
}

proof fn bringing_down(words: [u64], brought_down: [u64]) {
  require words.size == brought_down.size > 0, brought_down[words.size - 1] == 0
  require every k in 1..words.size { brought_down[k - 1] == words[k] }
  claim value_of(words) * (1 << 64) == words[0] * one(words.size) + value_of(brought_down)

  one_more_word(words.size - 1)
}

// Knuth's theorems A and B, in section 4.3.1 of The Art of Computer Programming.
proof fn guess_is_close(first: u64, later: [u64], divisor: [u64], digit: u64) {
  spec dividend = first * one(later.size) + value_of(later)
  spec leading = first * (1 << 64) + later[0]

  require later.size == divisor.size > 0, divisor[0] >= 1 << 63
  require dividend < value_of(divisor) * (1 << 64), digit * divisor[0] <= leading
  require digit == u64.max_value() or leading < (digit + 1) * divisor[0]

  claim -2 * value_of(divisor) <= dividend - digit * value_of(divisor) < value_of(divisor)

  weight = one(divisor.size - 1)
  one_more_word(divisor.size - 1)
  prove leading * weight <= dividend < (leading + 1) * weight
  mul_monotonic(1 << 63, divisor[0], weight)
  mul_monotonic(digit * divisor[0], leading, weight)
  mul_monotonic(value_of(divisor), (divisor[0] + 1) * weight, digit)
  mul_monotonic(digit, 1 << 64, weight)
}

// The dividend and the product each have a whole part and a fraction.
proof fn subtracting_overdraws(
  whole: Int,
  fraction: Int,
  whole_taken: Int,
  taken: Int,
  unit_count: Int,
) {
  spec balance = (whole - whole_taken) * unit_count + fraction - taken
  spec overdrawn = whole_taken + Int(fraction < taken) - whole

  require 0 <= fraction < unit_count,
    0 <= taken < unit_count,
    -2 * unit_count <= balance < unit_count

  claim balance == (fraction - taken).floor_mod(unit_count) - overdrawn * unit_count
  claim 0 <= overdrawn <= 2
}

// A sum wraps around just when it comes out below what was added.
proof fn adding_back(balance: Int, rest: Int, overdrawn: Int, divisor: Int, unit_count: Int) {
  spec sum = (rest + divisor) % unit_count

  require 0 <= rest < unit_count, 0 <= divisor < unit_count, overdrawn > 0
  require balance == rest - overdrawn * unit_count

  claim balance < 0 and balance + divisor == sum - (overdrawn - Int(sum < divisor)) * unit_count
}
