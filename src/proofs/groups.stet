// Lemmas that a number that's counted in groups is true to its words.

part of groups

import ../grammar { is_grouped, is_quantity }
import ../meaning { Meaning }
import ../reading { Kind }

proof fn grouped_from_parts(
  count: Reading,
  groups: Reading,
  reading: Reading,
  tokens: Tokens,
  start: Int,
) {
  spec words = tokens.words()
  spec at = groups.end - 1

  require 0 <= start < at < reading.end <= tokens.size(),
    is_count(words[start..at], count.value, count.kind)
  require words[at] is :group(size)
    and groups.value.equals_product(count.value, size)
    and follows_groups(
      reading.words(tokens, groups.end),
      groups.value,
      count.kind,
      size,
      reading.value,
      reading.kind,
    )

  claim is_grouped(reading.words(tokens, start), reading.value, reading.kind)
}

proof fn remainder_from_parts(part: Reading, value: Fraction, tokens: Tokens, at: Int, size: Int) {
  require 0 <= at, at + 1 < part.end <= tokens.size(), tokens.words()[at] is :conjunction
  require tokens.words()[at + 1] is not :portion(_)
  require is_quantity_at(part, tokens, at + 1), part.kind is :cardinal | :fraction
  require value.numerator.value() != 0, value.is_below(size)
  require if tokens.words()[at + 1..] is [:article, :portion(_), ..] {
    value.equals_product(part.value, size)
  } else {
    value == part.value
  }

  claim is_remainder(part.words(tokens, at), size, value, part.kind)

  own = part.words(tokens, at)
  article_is_no_quantity(own[1..], part.value, part.kind)
}

proof fn article_is_no_quantity(words: [Meaning], value: Fraction, kind: Kind) {
  claim if words is [:article] { not is_quantity(words, value, kind) }
}
