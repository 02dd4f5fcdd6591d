// Lemmas that a decimal is true to its words.

part of decimals

import ../meaning { Meaning }

proof fn two_digits(number: Int) {
  require 10 <= number <= 99
  claim signed_decimal(number).size == 2 and value_of_digits(signed_decimal(number), 10) == number
  claim power(10, 2) == 100
}

proof fn small_words(words: [Meaning]) {
  claim if words is [:cardinal(:small(value))] { small_value(words) == value }
  claim if words is [:cardinal(:small(tens)), :cardinal(:small(units))]
      and 0 < units < room_after(tens) {
    small_value(words) == tens + units
  }
}

proof fn leading_zero(digits: [u8]) {
  claim value_of_digits("0" + digits, 10) == value_of_digits(digits, 10)

  if digits.size > 0 { leading_zero(digits[..digits.size - 1]) }
}
