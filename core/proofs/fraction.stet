// Lemmas about the integers that words stand for.
part of fraction

pub proof fn one_of_sum(a: Int, b: Int) {
  require a >= 0, b >= 0
  claim one(a + b) == one(a) * one(b)

  pow2_of_sum(64 * a, 64 * b)
}

proof fn one_more_word(count: Int) {
  require count >= 0
  claim one(count + 1) == (1 << 64) * one(count)

  pow2_of_sum(64 * count, 64)
}

proof fn value_splits(words: [u64], at: Int) {
  require 0 <= at <= words.size
  claim value_of(words) == value_of(words[..at]) * one(words.size - at) + value_of(words[at..])

  if at > 0 {
    value_splits(words[1..], at - 1)
    one_of_sum(at - 1, words.size - at)
    prove words[1..][..at - 1] == words[..at][1..]
    prove words[1..][at - 1..] == words[at..]
  }
}

pub proof fn zeros_are_zero(words: [u64]) {
  require every word in words { word == 0 }
  claim value_of(words) == 0
}

proof fn flipping_negates(words: [u64], flipped: [u64]) {
  require words.size == flipped.size
  require every i, word in words { flipped[i] == u64.max_value() - word }
  claim value_of(flipped) == one(words.size) - 1 - value_of(words)

  if words.size > 0 {
    flipping_negates(words[1..], flipped[1..])
    one_more_word(words.size - 1)
  }
}

// Splitting a total into a word and a carry loses nothing, whichever word it's in.
proof fn word_and_carry(total: Int, word: Int, carry: Int, later_words: Int) {
  require later_words >= 0, total == word + carry * (1 << 64)
  claim total * one(later_words) == word * one(later_words) + carry * one(later_words + 1)

  one_more_word(later_words)
}
