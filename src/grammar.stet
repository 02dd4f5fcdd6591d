// Which words can form one number, and what it's then worth. Only claims use this, and it shares no
// code with the readers.
//
// Some words can be read in two ways, as "one hundred and three quarters" can. This allows both, so
// it's the tests that say which one the readers choose.

import big { power }
import ./fraction { Fraction }
import ./meaning { Meaning }
import ./whole_grammar { cardinal_value, ordinal_value }

// ## Ratios

// "¾", "half", or "three quarters"
pub spec fn is_ratio(words: [Meaning], value: Fraction) -> Bool {
  opaque

  match words {
    [:ratio_numeral(written)] => value == written
    [:portion(size)] => value.equals_ratio(1, size)
    else => any at in 1..words.size { is_over(words[..at], words[at..], value) }
  }
}

pub spec fn is_over(numerator: [Meaning], denominator: [Meaning], value: Fraction) -> Bool {
  (if numerator == [:article] { some(1) } else { cardinal_value(numerator) }) is some(top)
    and denominator_value(denominator) is some(bottom)
    and bottom > 0
    and value.equals_ratio(top, bottom)
}

pub spec fn denominator_value(words: [Meaning]) -> Int? {
  if words is [:portion(size) | :portions(size)] { Int(size) } else { ordinal_value(words) }
}

// ## Decimals

pub spec fn spoken_digit(word: Meaning) -> Int? {
  match word {
    :oh => 0
    :cardinal(:small(value)) if value <= 9 => value
    else => none
  }
}

// The value of words that are each one digit, as in "one oh five".
pub spec fn digits_value(words: [Meaning]) -> Int? {
  last = words.last() else return 0
  10 * (try digits_value(words[..words.size - 1])) + try spoken_digit(last)
}

// The value of words that are all below a hundred, as in "eighty-four".
pub spec fn small_value(words: [Meaning]) -> Int? {
  if every word in words { word is :cardinal(:small(_)) } { cardinal_value(words) } else { none }
}

// "Point one four", "point fourteen", or "point 14"
pub spec fn is_decimal_part(words: [Meaning], value: Fraction) -> Bool {
  opaque

  if words.size < 2 or words[0] is not :point { return false }
  rest = words[1..]
  (digits_value(rest) is some(top) and value.equals_ratio(top, power(10, rest.size)))
    or (small_value(rest) is some(top) and 10 <= top <= 99 and value.equals_ratio(top, 100))
    or (rest is [:cardinal(:numeral(digits))]
      and value.equals_ratio(value_of_digits(digits, 10), power(10, digits.size)))
}
