// A lemma that a ratio is true to its words.

part of ratios

import ../grammar { is_over }

proof fn ratio_from_parts(words: [Meaning], start: Int, split: Int, end: Int, value: Fraction) {
  require 0 <= start < split < end <= words.size
  require is_over(words[start..split], words[split..end], value)
  claim is_ratio(words[start..end], value)
}
