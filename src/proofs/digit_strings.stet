// Lemmas that a string of digits is true to its words.

part of digit_strings

import ../meaning { Meaning }
import ../sum { total_of }

pub proof fn one_more_chunk(
  words: [Meaning],
  start: Int,
  at: Int,
  end: Int,
  digits: [u8],
  last: [u8],
) {
  require 0 <= start <= at < end <= words.size
  require is_digit_string(words[start..at], digits), chunk_digits(words[at..end]) == last
  claim is_digit_string(words[start..end], digits + last)
}

proof fn whole_is_chunk(whole: Whole, tokens: Tokens) {
  require whole.is_read_from(tokens), tokens.words()[whole.end - 1] is :cardinal(_)

  spec first = tokens.words()[whole.start()]

  require first is not :cardinal(:scale(_)), plain_digits(first) is not some(['0', ..])

  claim chunk_digits(tokens.words()[whole.start()..whole.end])
    == signed_decimal(total_of(whole.sum.pieces))

  whole.adds_up(tokens)
  if whole.end == whole.start() + 1 {
    if first is :cardinal(:numeral(digits)) { one_decimal(digits) }
  }
}
