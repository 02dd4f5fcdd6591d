// Lemmas that a number with a fraction in it is true to its words.

part of mixed

import ../grammar { is_everyday_part, is_mixed, is_ratio, without_of_a }
import ../pieces { pieces_add_up, scale_merges_pieces }
import ../sum { is_multiplied }
import ../whole_grammar { cardinal_value, places_of }

// Whether this is `head` with the scales from `first` on, as if no fraction came between them.
spec fn has_scales_after(whole: Whole, head: Whole, tokens: Tokens, first: Int) -> Bool {
  last = whole.sum.pieces.size - 1
  head.end <= first <= whole.end <= tokens.size()
    and last < head.sum.pieces.size
    and whole.sum.pieces[..last] == head.sum.pieces[..last]
    and whole.sum.pieces[last].start == head.sum.pieces[last].start
    and if are_pieces(head.sum.pieces, tokens.words()[..head.end]) {
      are_pieces(whole.sum.pieces, tokens.words()[..head.end] + tokens.words()[first..whole.end])
    }
}

proof fn one_more_scale(whole: Whole, before: Whole, head: Whole, tokens: Tokens, first: Int) {
  require has_scales_after(before, head, tokens, first),
    whole.end == before.end + 1 <= tokens.size()

  spec scale = tokens.words()[before.end]

  require scale is :cardinal(:scale(_))
  require is_multiplied(before.sum.pieces, whole.sum.pieces, power(10, places_of(scale)))

  claim has_scales_after(whole, head, tokens, first)
  claim if scales_value(tokens.words()[first..before.end]) is some(factor) {
    scales_value(tokens.words()[first..whole.end]) == factor * power(10, places_of(scale))
  }

  if are_pieces(head.sum.pieces, tokens.words()[..head.end]) {
    words = tokens.words()[..head.end] + tokens.words()[first..before.end]
    scale_merges_pieces(before.sum.pieces, whole.sum.pieces, words, scale)
  }
}

pub proof fn only_scales(words: [Meaning]) {
  require scales_value(words) is not none
  claim every at in 0..words.size { words[at] is :cardinal(:scale(_)) }

  if words.size > 0 { only_scales(words[..words.size - 1]) }
}

proof fn scales_after_of_a(words: [Meaning], start: Int, first: Int, end: Int) {
  require 0 <= start <= first <= end <= words.size, scales_value(words[first..end]) is not none
  require first == start
    or first < end
      and words[first - 1] is :article
      and (first == start + 1 or first == start + 2 and words[start] is :of)
  claim without_of_a(words[start..end]) == words[first..end]
}

proof fn ratio_is_tail(
  words: [Meaning],
  joint: Int,
  start: Int,
  end: Int,
  ratio: Fraction,
  value: Fraction,
) {
  require 0 < joint <= start < end <= words.size,
    is_ratio(words[start..end], ratio),
    ratio.is_below(1)
  require if start == joint {
    words[joint - 1] is :cardinal(:numeral(_))
      and words[start] is :ratio_numeral(_)
      and end == start + 1
  } else {
    start == joint + 1 and words[joint] is :conjunction
  }

  require if places_of(words[joint - 1]) >= 6
      and words[start..end] is [_, name]
      and is_everyday_part(name) {
    value.equals_product(ratio, power(10, places_of(words[joint - 1])))
  } else if places_of(words[joint - 1]) >= 3 and words[start..end] is [:article, :portion(size)] {
    value.equals_ratio(power(10, places_of(words[joint - 1])), size)
  } else {
    value == ratio
  }

  claim is_tail(words[joint - 1], words[joint..end], value, :fraction)
}

proof fn whole_is_quantity(whole: Whole, reading: Reading, tokens: Tokens) {
  require whole.is_read_from(tokens), reading.end == whole.end
  require reading.value.equals_int(total_of(whole.sum.pieces))
  require (reading.kind, tokens.words()[whole.end - 1]) is (:cardinal, :cardinal(_))
    | (:ordinal, :ordinal(_))
  claim is_quantity_at(reading, tokens, whole.start())

  whole.adds_up(tokens)
}

proof fn mixed_from_parts(
  head: Whole,
  whole: Whole,
  tokens: Tokens,
  first: Int,
  tail: Fraction,
  reading: Reading,
) {
  spec words = tokens.words()

  require head.is_read_from(tokens), words[head.end - 1] is :cardinal(_), head.end < first
  require has_scales_after(whole, head, tokens, first),
    whole.start() == head.start(),
    reading.end == whole.end
  require is_tail(words[head.end - 1], words[head.end..first], tail, reading.kind)
  require scales_value(words[first..whole.end]) is some(factor)
    and reading.value.equals_mixed(total_of(whole.sum.pieces), tail, factor)

  claim is_quantity_at(reading, tokens, head.start())

  (start, scales) = (head.start(), words[first..whole.end])
  head.adds_up(tokens)
  only_scales(scales)
  pieces_add_up(whole.sum.pieces, words[..head.end] + scales, 0)
  prove (words[..head.end] + scales)[start..] == words[start..head.end] + scales
  prove cardinal_value(words[start..head.end] + scales) == total_of(whole.sum.pieces)

  own = words[start..whole.end]
  prove is_mixed(own, reading.value, reading.kind)
}

proof fn share_from_parts(part: Reading, reading: Reading, tokens: Tokens, start: Int) {
  require 0 <= start < part.end <= reading.end <= tokens.size(), reading.kind == part.kind
  require is_part_at(part, tokens, start)
  require is_scaled(reading.words(tokens, part.end), part.value, reading.value)
  claim is_quantity_at(reading, tokens, start)

  (own, at) = (reading.words(tokens, start), part.end - start)
  prove own[..at] == part.words(tokens, start) and own[at..] == reading.words(tokens, part.end)
}
