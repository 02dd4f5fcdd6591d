// Lemmas that a decimal is true to its words.

part of decimals

import ../grammar { spoken_digit }
import ../meaning { Meaning }
import ../pieces { first_powers, one_word, rest_is_added }
import ../whole_grammar { whole_value }

proof fn two_digits(number: Int) {
  require 10 <= number <= 99
  claim signed_decimal(number).size == 2 and value_of_digits(signed_decimal(number), 10) == number
  claim power(10, 2) == 100

  decimal_back(number)
  first_powers(2)
}

pub proof fn small_words(words: [Meaning]) {
  claim if words is [:cardinal(:small(value))] { small_value(words) == value }
  claim if words is [:cardinal(:small(tens)), :cardinal(:small(units))]
      and 0 < units < room_after(tens) {
    small_value(words) == tens + units
  }

  if words.size == 0 { return }
  one_word(words[0])
  if words.size == 1 { prove words == [words[0]] }
  if words is [:cardinal(:small(tens)), :cardinal(:small(units))] and 0 < units < room_after(tens) {
    one_word(words[1])
    first_powers(1)
    rest_is_added([words[0]], tens, [words[1]], units)
    prove words == [words[0]] + [words[1]]
  }
}

proof fn after_point(words: [Meaning], point: Int, end: Int) {
  require 0 <= point < end <= words.size
  claim words[point..end][1..] == words[point + 1..end]
}

proof fn one_more_digit(words: [Meaning], start: Int, end: Int, digits: [u8], digit: Int) {
  require 0 <= start <= end < words.size, spoken_digit(words[end]) == digit
  require digits_value(words[start..end]) == value_of_digits(digits, 10)
  claim signed_decimal(digit).size == 1
  claim digits_value(words[start..end + 1]) == value_of_digits(digits + signed_decimal(digit), 10)

  prove words[start..end + 1][..end - start] == words[start..end]
  prove (digits + signed_decimal(digit))[..digits.size] == digits
}

proof fn leading_zero(digits: [u8]) {
  claim value_of_digits("0" + digits, 10) == value_of_digits(digits, 10)

  if digits.size > 0 {
    leading_zero(digits[..digits.size - 1])
    prove ("0" + digits)[..digits.size] == "0" + digits[..digits.size - 1]
  }
}
