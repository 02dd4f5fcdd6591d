// Lemmas that a year, and each half of one, is true to its words.

part of years

import big { power }
import ../grammar { is_mixed, is_ordinary, is_part, is_share }
import ../meaning { Meaning }
import ../reading { Kind }
import ../whole_grammar { cardinal_value }

proof fn small_words_are_cardinal(words: [Meaning], value: Fraction, kind: Kind) {
  require is_ordinary(words, value, kind), every word in words { word is :cardinal(:small(_)) }
  claim small_value(words) is some(whole) and value.equals_int(whole)

  prove not is_mixed(words, value, kind)

  prove not is_share(words, value, kind) by {
    prove every at in 1..=words.size {
      every part: Fraction { not is_part(words[..at], part, kind) }
    }
  }
}

proof fn count_and_scale(words: [Meaning], count: Int, exponent: Int) {
  require words is [:cardinal(:small(first)), :cardinal(:scale(second))]
    and first == count
    and second == exponent
  claim cardinal_value(words) == count * power(10, exponent)
}
