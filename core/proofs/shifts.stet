// Why joining each word to the next shifts a whole fraction.
part of fraction

// The 64 bits that begin `start` bits into a pair of words.
spec fn joined(high: u64, low: u64, start: Int) -> Int {
  opaque
  high % pow2(64 - start) * pow2(start) + low / pow2(64 - start)
}

spec fn are_joined(words: [u64], source: [u64], start: Int) -> Bool {
  words.size < source.size
    and every i in 0..words.size { words[i] == joined(source[i], source[i + 1], start) }
}

spec fn after_zeros(count: Int, words: [u64]) -> [u64] {
  require count >= 0
  claim result.size == count + words.size and value_of(result) == value_of(words)
  claim every i in 0..result.size {
    result[i] == if i < count { 0 } else { words[i - count] }
  }

  if count == 0 { return words }
  rest = after_zeros(count - 1, words)
  prove ([u64(0)] + rest)[1..] == rest
  [u64(0)] + rest
}

proof fn shifts_join_from_left(high: u64, low: u64, count: Int) {
  require 0 <= count < 64
  claim (high <<% count) | ((low >> 1) >> (63 - count)) == joined(high, low, count)

  prove (high <<% count) | ((low >> 1) >> (63 - count))
    == (high <<% count) + ((low >> 1) >> (63 - count)) by bits
  prove high <<% count == high % pow2(64 - count) * pow2(count) by { cases count }
  prove (low >> 1) >> (63 - count) == low / pow2(64 - count)
}

proof fn shifts_join_from_right(high: u64, low: u64, count: Int) {
  require 0 <= count < 64
  claim (low >> count) | ((high <<% 1) <<% (63 - count)) == joined(high, low, 64 - count) by {
    cases count
  }
}

// Only the first word's high bits and the last word's low bits are left out.
proof fn joining_keeps_bits(words: [u64], source: [u64], start: Int) {
  spec down = pow2(64 - start)

  require 0 <= start <= 64, source.size == words.size + 1, are_joined(words, source, start)

  claim value_of(source)
    == (source[0] / down * one(words.size) + value_of(words)) * down + source[words.size] % down

  if words.size > 0 {
    joining_keeps_bits(words[1..], source[1..], start)
    pow2_of_sum(start, 64 - start)
    one_more_word(words.size - 1)
    unfold joined(source[0], source[1], start)
  }
}

proof fn joining_makes_window(words: [u64], source: [u64], skipped: Int, start: Int) {
  spec m = words.size

  require 0 <= start <= 64, 0 <= skipped, skipped + m < source.size
  require are_joined(words, source[skipped..], start)

  claim value_of(words)
    == value_of(source) * pow2(64 * skipped + start) / one(source.size - m) % one(m)

  end = skipped + m + 1
  down = pow2(64 - start)
  later = one(source.size - end)
  used = source[skipped..end]
  joining_keeps_bits(words, used, start)
  value_splits(source[..end], skipped)
  pow2_of_sum(start, 64 - start)
  one_more_word(m)
  earlier = value_of(source[..end][..skipped])
  middle_digit(
    value_of(source[..end]),
    earlier * pow2(start) + used[0] / down,
    value_of(words),
    used[m] % down,
    one(m),
    down,
  )

  first_words_round_down(source, end)
  dividing_twice(value_of(source), later, down)
  common_factor_cancels(value_of(source), later * down, pow2(64 * skipped + start))
  pow2_of_sum(64 * (source.size - end), 64 - start)
  pow2_of_sum(64 * (source.size - end) + 64 - start, 64 * skipped + start)
}

proof fn first_words_round_down(words: [u64], count: Int) {
  require 0 <= count <= words.size
  claim value_of(words[..count]) == value_of(words) / one(words.size - count)

  value_splits(words, count)
}

proof fn joining_shifts_left(words: [u64], source: [u64], count: Int) {
  require 0 <= count < 64, words.size == source.size, are_joined(words, source + [0], count)
  claim value_of(words) == value_of(source) * pow2(count) % one(words.size)

  longer = source + [0]
  joining_makes_window(words, longer, 0, count)
  value_splits(longer, source.size)
  division_is_unique(value_of(longer) * pow2(count), one(1), value_of(source) * pow2(count), 0)
}

proof fn joining_shifts_right(words: [u64], source: [u64], count: Int) {
  require 0 <= count, words.size == source.size
  require are_joined(words, after_zeros(count / 64 + 1, source), 64 - count % 64)
  claim value_of(words) == value_of(source) / pow2(count)

  start = 64 - count % 64
  joining_makes_window(words, after_zeros(count / 64 + 1, source), 0, start)
  pow2_of_sum(count, start)
  common_factor_cancels(value_of(source), pow2(count), pow2(start))
}

proof fn two_words_hold_shift(words: [u64], at: Int, word: u64, count: Int) {
  spec start = count % 64

  require count >= 0, at >= 0, at == words.size - 2 - count / 64
  require words[at] == joined(0, word, start), words[at + 1] == joined(word, 0, start)
  require every i, other in words { i == at or i == at + 1 or other == 0 }

  claim value_of(words) == word * pow2(count)

  zeros_are_zero(words[..at])
  zeros_are_zero(words[at + 2..])
  one_more_word(count / 64)
  prove value_of(words[at..]) == (words[at] * (1 << 64) + words[at + 1]) * one(count / 64)
  pow2_of_sum(start, 64 - start)
  prove words[at] * (1 << 64) + words[at + 1] == word * pow2(start)
  pow2_of_sum(start, 64 * (count / 64))
}

proof fn first_bit_of_word(word: u64) {
  require word != 0
  claim word.leading_zeros() < 64
  claim 1 << 63 <= word * pow2(word.leading_zeros())
      and (word + 1) * pow2(word.leading_zeros()) <= 1 << 64 by {
    cases word.leading_zeros()
  }
}

proof fn first_word_has_first_bit(words: [u64], skipped: Int) {
  spec shifted = value_of(words) * pow2(64 * skipped + words[0].leading_zeros())

  require words.size > 0, words[0] != 0, skipped >= 0

  claim words[0].leading_zeros() < 64 and value_of(words) > 0
  claim one(skipped + words.size) <= 2 * shifted < 2 * one(skipped + words.size)

  zeros = words[0].leading_zeros()
  later = one(words.size - 1)
  weight = one(skipped + words.size - 1)
  scale = pow2(64 * skipped + zeros)
  first_bit_of_word(words[0])
  one_more_word(skipped + words.size - 1)
  pow2_of_sum(64 * (words.size - 1), 64 * skipped + zeros)
  pow2_of_sum(zeros, 64 * (skipped + words.size - 1))
  multiply_both_sides(later * scale, pow2(zeros) * weight, words[0])
  scaling_keeps_order(words[0] * later, value_of(words), scale)
  mul_monotonic(1 << 63, words[0] * pow2(zeros), weight)
}
