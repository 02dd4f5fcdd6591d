// Reads strings of digits, such as phone numbers and codes.

part proofs/digit_strings

import ./decimals { digit_at }
import ./digit_grammar {
  are_plain_digits, chunk_digits, is_digit_string, is_digits_number, plain_digits,
}
import ./fraction { Fraction }
import ./meaning { Digits }
import ./reading { Reading, is_all_read, is_within }
import ./standard { standard_value }
import ./sum { from_digits, is_at_least }
import ./tokens { Tokens }
import ./whole { Whole, begins_hyphenated_ratio, is_scale, read_whole }

// The digits of one word or one whole number, and the position of the token after it.
data Chunk { digits: Text, end: Size }

spec fn Chunk.is_read_from(self, tokens: Tokens, start: Int) -> Bool {
  0 <= start < @end <= tokens.size()
    and chunk_digits(tokens.words()[start..@end]) == @digits.bytes
    and every byte in @digits.bytes { '0' <= byte <= '9' }
}

// Writes the digits of each word or number one after another, so nothing is ever added up.
pub fn read_digits(tokens: Tokens, start: Size) -> Reading? {
  claim is_within(result, tokens, start)
  claim if result is some(found) {
    is_digits_number(found.words(tokens, start), found.value, found.kind)
  }

  // A text that has nothing but digits is one string.
  claim if start == 0 and tokens.size() > 0 and are_plain_digits(tokens.words()) {
    result is some(found) and found.end == tokens.size()
  }

  claim if start == 0 and standard_value(tokens.words()) is some(value) {
    is_all_read(result, tokens, value)
  }

  if is_scale(tokens, start) { return none }  // There's no digit in "a few hundred".
  var digits = "", end = start
  while read_chunk(tokens, end) is some(chunk) {
    invariant if end == start {
      digits.size == 0
    } else {
      is_digit_string(tokens.words()[start..end], digits)
    }

    invariant every byte in digits.bytes { '0' <= byte <= '9' }
    invariant if start == 0 and end > 0 and standard_value(tokens.words()) is some(value) {
      end == tokens.size() and digits.bytes == signed_decimal(value)
    }

    decreases tokens.size() - end

    digits.add(chunk.digits)
    end = chunk.end
  }

  // Among other words, "oh" by itself is an exclamation.
  if end == start + 1 and tokens.at(start) is :oh and tokens.size() > 1 { return none }
  digit_string(try Digits.of(digits), end)
}

pub fn digit_string(digits: Digits, end: Size) -> Reading {
  claim result.kind == :digits(digits) and result.end == end
  claim result.value.equals_int(value_of_digits(digits, 10))

  value = from_digits(digits) else panic("Digits has only digits")
  Reading { value: Fraction.from_integer(value.to_integer()), kind: :digits(digits), end }
}

fn read_chunk(tokens: Tokens, at: Size) -> Chunk? {
  claim if result is some(chunk) { chunk.is_read_from(tokens, at) }
  claim if at < tokens.size() and are_plain_digits(tokens.words()) {
    result is some(chunk) and chunk.digits.size > 0
  }

  claim if at == 0 and standard_value(tokens.words()) is some(value) {
    result is some(chunk)
      and chunk.end == tokens.size()
      and chunk.digits.bytes == signed_decimal(value)
  }

  if read_fixed_digits(tokens, at) is some(chunk) { return chunk }
  var whole = try read_cardinal(tokens, at)

  // "Eight hundred five" is 805, but in "eight hundred five five five" the 800 is complete.
  if ends_in_loose_digit(whole) and begins_chunk(tokens, whole.end) {
    spec longer = whole
    whole.end_before_piece(whole.sum.pieces.size - 1)
    proof whole.cut_is_read(longer, tokens)
  }

  proof whole_is_chunk(whole, tokens)
  Chunk { digits: whole.sum.value().decimal(), end: whole.end }
}

// Reads the words whose digits don't depend on what follows them.
fn read_fixed_digits(tokens: Tokens, at: Size) -> Chunk? {
  claim if result is some(chunk) { chunk.is_read_from(tokens, at) }

  if begins_hyphenated_ratio(tokens, at) { return none }
  match tokens.at(at) {
    :oh | :cardinal(:small(0)) => Chunk { digits: "0", end: at + 1 }
    :cardinal(:numeral(digits)) if digits.starts_with("0") => Chunk { digits, end: at + 1 }
    :cardinal(:scale(exponent)) => Chunk { digits: "0".repeat(exponent), end: at + 1 }
    :repeat(count) => Chunk { digits: (try one_digit(tokens, at + 1)).repeat(count), end: at + 2 }
    else => none
  }
}

fn one_digit(tokens: Tokens, at: Size) -> Text? {
  if tokens.at(at) is :cardinal(:numeral(digits)) and digits.size == 1 { return digits }
  "{try digit_at(tokens, at)}"
}

// The "twenty" of "twenty-first" and the "two" of "two-thirds" aren't digits.
fn read_cardinal(tokens: Tokens, at: Size) -> Whole? {
  if begins_hyphenated_ratio(tokens, at) { return none }
  whole = try read_whole(tokens, at, :ordinal)
  if whole.ends_in(tokens, :cardinal) { whole } else { none }
}

fn begins_chunk(tokens: Tokens, at: Size) -> Bool {
  read_fixed_digits(tokens, at) is not none or read_cardinal(tokens, at) is not none
}

fn ends_in_loose_digit(whole: Whole) -> Bool {
  [.., before, last] = whole.sum.pieces else return false
  before.ends_in_scale() and not is_at_least(last.value, 10) and not last.is_set_off()
}
