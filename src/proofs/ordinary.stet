// A lemma that a number with a sign is true to its words.

part of ordinary

import ../fraction { Fraction }
import ../grammar { is_unsigned }

proof fn signed_is_ordinary(reading: Reading, value: Fraction, tokens: Tokens, start: Int) {
  require 0 <= start, start + 1 < reading.end <= tokens.size(), tokens.words()[start] is :minus
  require is_unsigned(reading.words(tokens, start + 1), reading.value, reading.kind)
  require reading.kind != :ordinal, value.is_opposite_of(reading.value)
  claim is_ordinary(reading.words(tokens, start), value, reading.kind)

  prove reading.words(tokens, start)[1..] == reading.words(tokens, start + 1)

  unfold is_ordinary(reading.words(tokens, start), value, reading.kind)
}
