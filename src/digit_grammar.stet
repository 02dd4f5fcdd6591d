// Which digits some words stand for in a string of digits. Only claims use this, and it shares no
// code with the reader.

import ./fraction { Fraction }
import ./meaning { Meaning }
import ./reading { Kind }
import ./whole_grammar { cardinal_value }

// The digits of a word from "oh" to "nine", or of a numeral.
pub spec fn plain_digits(word: Meaning) -> [u8]? {
  match word {
    :oh => "0".bytes
    :cardinal(:small(value)) if value <= 9 => signed_decimal(value)
    :cardinal(:numeral(digits)) => digits.bytes
    else => none
  }
}

pub spec fn are_plain_digits(words: [Meaning]) -> Bool {
  every at in 0..words.size { plain_digits(words[at]) is not none }
}

// The digits of one word, of "double oh", or of one whole number.
pub spec fn chunk_digits(words: [Meaning]) -> [u8]? {
  if words is [word] and plain_digits(word) is some(digits) { return digits }
  match words {
    [:cardinal(:scale(exponent))] => "0".bytes.repeat(exponent)
    [:repeat(count), word] => if plain_digits(word) is some(digit) and digit.size == 1 {
      digit.repeat(count)
    } else {
      none
    }
    // As a whole number, "007 thousand" or "zero hundred" would lose its zeros.
    [first, ..] if plain_digits(first) is some(['0', ..]) => none
    else => signed_decimal(try cardinal_value(words))
  }
}

// Whether the words can be cut into chunks whose digits, one after another, are just these.
pub spec fn is_digit_string(words: [Meaning], digits: [u8]) -> Bool {
  opaque

  decreases words.size

  if words.size == 0 { return digits.size == 0 }
  any at in 0..words.size {
    chunk_digits(words[at..]) is some(last)
      and last.size <= digits.size
      and digits[digits.size - last.size..] == last
      and is_digit_string(words[..at], digits[..digits.size - last.size])
  }
}

pub spec fn is_digits_number(words: [Meaning], value: Fraction, kind: Kind) -> Bool {
  kind is :digits(digits)
    and is_digit_string(words, digits)
    and value.equals_int(value_of_digits(digits, 10))
}
