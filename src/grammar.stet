// Which words can form one number, and what it's then worth. Only claims use this, and it shares no
// code with the readers.
//
// Some words can be read in two ways, as "one hundred and three quarters" can. This allows both, so
// it's the tests that say which one the readers choose.

import big { power }
import ./digit_grammar { is_digits_number }
import ./fraction { Fraction }
import ./meaning { Meaning }
import ./reading { Kind, Reading }
import ./whole_grammar { cardinal_value, ordinal_value, places_of }

// ## Ratios

// "¾", "half", or "three quarters"
pub spec fn is_ratio(words: [Meaning], value: Fraction) -> Bool {
  opaque

  match words {
    [:ratio_numeral(written)] => value == written
    [:portion(size)] => value.equals_ratio(1, size)
    else => any at in 1..words.size { is_over(words[..at], words[at..], value) }
  }
}

pub spec fn is_over(numerator: [Meaning], denominator: [Meaning], value: Fraction) -> Bool {
  (if numerator == [:article] { some(1) } else { cardinal_value(numerator) }) is some(top)
    and denominator_value(denominator) is some(bottom)
    and bottom > 0
    and value.equals_ratio(top, bottom)
}

pub spec fn denominator_value(words: [Meaning]) -> Int? {
  if words is [:portion(size) | :portions(size)] { Int(size) } else { ordinal_value(words) }
}

// ## Decimals

pub spec fn spoken_digit(word: Meaning) -> Int? {
  match word {
    :oh => 0
    :cardinal(:small(value)) if value <= 9 => value
    else => none
  }
}

// The value of words that are each one digit, as in "one oh five".
pub spec fn digits_value(words: [Meaning]) -> Int? {
  last = words.last() else return 0
  10 * (try digits_value(words[..words.size - 1])) + try spoken_digit(last)
}

// The value of words that are all below a hundred, as in "eighty-four".
pub spec fn small_value(words: [Meaning]) -> Int? {
  if every word in words { word is :cardinal(:small(_)) } { cardinal_value(words) } else { none }
}

// "Point one four", "point fourteen", or "point 14"
pub spec fn is_decimal_part(words: [Meaning], value: Fraction) -> Bool {
  opaque

  if words.size < 2 or words[0] is not :point { return false }
  rest = words[1..]
  (digits_value(rest) is some(top) and value.equals_ratio(top, power(10, rest.size)))
    or (small_value(rest) is some(top) and 10 <= top <= 99 and value.equals_ratio(top, 100))
    or (rest is [:cardinal(:numeral(digits))]
      and value.equals_ratio(value_of_digits(digits, 10), power(10, digits.size)))
}

// ## Fractions with whole numbers or scales

// What these words multiply by, if they're all scales.
pub spec fn scales_value(words: [Meaning]) -> Int? {
  last = words.last() else return 1
  :cardinal(:scale(exponent)) = last else return none
  (try scales_value(words[..words.size - 1])) * power(10, exponent)
}

// The words without the "of a" of "a third of a million", or the "a" of "half a dozen".
pub spec fn without_of_a(words: [Meaning]) -> [Meaning] {
  match words {
    [:of, :article, _, ..] => words[2..]
    [:article, _, ..] => words[1..]
    else => words
  }
}

// Whether the words are any scales that multiply `part`.
pub spec fn is_scaled(words: [Meaning], part: Fraction, value: Fraction) -> Bool {
  scales_value(without_of_a(words)) is some(factor) and value.equals_mixed(0, part, factor)
}

// A fraction or a decimal with no whole number before it.
pub spec fn is_part(words: [Meaning], value: Fraction, kind: Kind) -> Bool {
  match (kind, words) {
    (:fraction, _) => is_ratio(words, value)
    (:decimal, [:decimal_numeral(written)]) => value == written
    (:decimal, [:oh, ..]) => is_decimal_part(words[1..], value)
    (:decimal, _) => is_decimal_part(words, value)
    else => false
  }
}

// "Two thirds", "half a million", or "2.5 million"
pub spec fn is_share(words: [Meaning], value: Fraction, kind: Kind) -> Bool {
  opaque

  any at in 1..=words.size {
    any part: Fraction {
      is_part(words[..at], part, kind) and is_scaled(words[at..], part, value)
    }
  }
}

// "Half", "third", "quarter" or "fourth", or the plural of one
pub spec fn is_everyday_part(word: Meaning) -> Bool {
  word is :portion(_) | :portions(_) | :ordinal(:small(3 | 4)) | :ordinals(:small(3 | 4))
}

// Whether these words may be added to a whole number that ends in the word `last`.
pub spec fn is_tail(last: Meaning, words: [Meaning], value: Fraction, kind: Kind) -> Bool {
  opaque

  match (kind, words) {
    (:decimal, _) => is_decimal_part(words, value)
    // "A million and three quarters"
    (:fraction, [:conjunction, _, name])
      if places_of(last) >= 6 and is_everyday_part(name) => any part: Fraction {
        is_ratio(words[1..], part)
          and part.is_below(1)
          and value.equals_product(part, power(10, places_of(last)))
      }
    // "A thousand and a half"
    (:fraction, [:conjunction, :article, :portion(size)]) if places_of(last) >= 3 =>
      value.equals_ratio(power(10, places_of(last)), size)
    (:fraction, [:conjunction, ..]) => is_ratio(words[1..], value) and value.is_below(1)
    // "1 1/2"
    (:fraction, [:ratio_numeral(written)]) =>
      last is :cardinal(:numeral(_)) and value == written and value.is_below(1)
    else => false
  }
}

// "Three and a half thousand" is "three thousand", plus "a half" times "thousand".
pub spec fn is_mixed(words: [Meaning], value: Fraction, kind: Kind) -> Bool {
  opaque

  any end in 2..=words.size {
    any start in 1..end {
      any tail: Fraction {
        is_tail(words[start - 1], words[start..end], tail, kind)
          and is_sum(words[..start], tail, words[end..], value)
      }
    }
  }
}

pub spec fn is_sum(head: [Meaning], tail: Fraction, scales: [Meaning], value: Fraction) -> Bool {
  cardinal_value(head) is not none
    and cardinal_value(head + scales) is some(whole)
    and scales_value(scales) is some(factor)
    and value.equals_mixed(whole, tail, factor)
}

// A number with no sign, and no word such as "dozen".
pub spec fn is_quantity(words: [Meaning], value: Fraction, kind: Kind) -> Bool {
  match kind {
    :cardinal => cardinal_value(words) is some(whole) and value.equals_int(whole)
    :ordinal => words.last() is some(:ordinal(_))
      and ordinal_value(words) is some(whole)
      and value.equals_int(whole)
    :fraction | :decimal => is_share(words, value, kind) or is_mixed(words, value, kind)
    :year | :digits(_) => false
  }
}

// ## Groups

// "A", "two", "half a", or "a third of a", before a word such as "dozen"
pub spec fn is_count(words: [Meaning], count: Fraction, kind: Kind) -> Bool {
  opaque

  if words == [:article] { return kind == :cardinal and count.equals_int(1) }
  kind != :ordinal and any at in 1..=words.size {
    is_quantity(words[..at], count, kind) and words[at..] is [] | [:article] | [:of, :article]
  }
}

// "And five", or "and a half" of the group. It's always less than one more group.
pub spec fn is_remainder(words: [Meaning], size: Int, value: Fraction, kind: Kind) -> Bool {
  opaque

  words is [:conjunction, ..]
    and words is not [_, :portion(_), ..]  // As after a whole number, a fraction needs a numerator.
    and kind is :cardinal | :fraction
    and value.numerator.value() != 0
    and value.is_below(size)
    and if words is [_, :article, :portion(_), ..] {
      any part: Fraction {
        is_quantity(words[1..], part, kind) and value.equals_product(part, size)
      }
    } else {
      is_quantity(words[1..], value, kind)
    }
}

// Whether the words are what may come after `groups`, which have the kind `counted`: nothing, some
// scales, or a remainder.
pub spec fn follows_groups(
  words: [Meaning],
  groups: Fraction,
  counted: Kind,
  size: Int,
  value: Fraction,
  kind: Kind,
) -> Bool {
  opaque

  (kind == counted and (words.size == 0 and value == groups or is_scaled(words, groups, value)))
    or (counted == :cardinal and any rest: Fraction {
      is_remainder(words, size, rest, kind) and value.equals_sum(groups, rest)
    })
}

// "Two dozen", "two dozen million", or "two dozen and five"
pub spec fn is_grouped(words: [Meaning], value: Fraction, kind: Kind) -> Bool {
  opaque

  any at in 1..words.size {
    words[at] is :group(size) and any count: Reading {
      any groups: Fraction {
        is_count(words[..at], count.value, count.kind)
          and groups.equals_product(count.value, size)
          and follows_groups(words[at + 1..], groups, count.kind, size, value, kind)
      }
    }
  }
}

pub spec fn is_unsigned(words: [Meaning], value: Fraction, kind: Kind) -> Bool {
  is_quantity(words, value, kind) or is_grouped(words, value, kind)
}

// ## Ordinary numbers

pub spec fn is_ordinary(words: [Meaning], value: Fraction, kind: Kind) -> Bool {
  opaque

  match words {
    [:minus, ..] => kind != :ordinal and any magnitude: Fraction {
      is_unsigned(words[1..], magnitude, kind) and value.is_opposite_of(magnitude)
    }
    // "007"
    [:cardinal(:numeral(digits))] if digits.size > 1 and digits[0] == '0' =>
      is_digits_number(words, value, kind)
    else => is_unsigned(words, value, kind)
  }
}

// ## Years

// "Eighty-four", "oh five", or "oh oh"
pub spec fn last_two_digits(words: [Meaning]) -> Int? {
  if words is [first, _, ..] and spoken_digit(first) == 0 {
    units = if words[1..] == [:oh] { 0 } else { try small_value(words[1..]) }
    return if units <= 9 { units } else { none }
  }

  if small_value(words) is some(value) and 10 <= value <= 99 { value } else { none }
}

pub spec fn is_paired_year(words: [Meaning], value: Fraction) -> Bool {
  opaque

  any at in 1..words.size {
    small_value(words[..at]) is some(century)
      and 1 <= century <= 99
      and last_two_digits(words[at..]) is some(rest)
      and value.equals_int(100 * century + rest)
  }
}

pub spec fn is_year_or_ordinary(words: [Meaning], value: Fraction, kind: Kind) -> Bool {
  has_four_digits = value.denominator.value() == 1 and 1000 <= value.numerator.value() <= 9999
  match kind {
    :year =>
      is_paired_year(words, value) or has_four_digits and is_ordinary(words, value, :cardinal)
    :cardinal => is_ordinary(words, value, kind) and not has_four_digits
    else => is_ordinary(words, value, kind)
  }
}
