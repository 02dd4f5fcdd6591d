// Lemmas that a paired year is true to its words.

part of years

import ../grammar {
  is_decimal_part, is_grouped, is_mixed, is_ordinary, is_paired_year, is_part, is_ratio, is_share,
  is_tail,
}
import ../meaning { Meaning }
import ../reading { Kind }

proof fn year_from_halves(pair: Pair, value: Fraction, tokens: Tokens, start: Int) {
  spec words = tokens.words()

  require 0 <= start < pair.century.end < pair.rest.end <= tokens.size(), pair.century.value > 0
  require small_value(words[start..pair.century.end]) == pair.century.value
  require last_two_digits(words[pair.century.end..pair.rest.end]) == pair.rest.value
  require value.equals_int(100 * pair.century.value + pair.rest.value)

  claim is_paired_year(words[start..pair.rest.end], value)

  (own, at) = (words[start..pair.rest.end], pair.century.end - start)
  prove own[..at] == words[start..pair.century.end]
    and own[at..] == words[pair.century.end..pair.rest.end]
  unfold is_paired_year(own, value)
}

proof fn small_words_are_cardinal(words: [Meaning], value: Fraction, kind: Kind) {
  require is_ordinary(words, value, kind), every word in words { word is :cardinal(:small(_)) }
  claim small_value(words) is some(whole) and value.equals_int(whole)

  unfold is_ordinary(words, value, kind)
  prove not is_grouped(words, value, kind)
  prove not is_mixed(words, value, kind) by {
    prove every end in 2..=words.size {
      every start in 1..end {
        every tail: Fraction { not is_tail(words[start - 1], words[start..end], tail, kind) }
      }
    } by {
      prove words[start..end][0] is :cardinal(_)
    }
  }

  prove not is_share(words, value, kind) by {
    prove every at in 1..=words.size {
      every part: Fraction { not is_part(words[..at], part, kind) }
    } by {
      prove words[..at][0] is :cardinal(_) and words[..at][at - 1] is :cardinal(_)
      prove not is_ratio(words[..at], part)
    }
  }
}
