// Reads the digits after "point".

part proofs/decimals

import big { power }
import ./grammar { digits_value, is_decimal_part, small_value }
import ./meaning { Small }
import ./numerals { decimal_value }
import ./reading { Reading, is_within }
import ./tokens { Tokens }
import ./whole { begins_hyphenated_ratio, room_after }

// Reads "point" and the places after it, which are always below one.
pub fn read_decimals(tokens: Tokens, point: Size, follows_whole: Bool) -> Reading? {
  claim is_within(result, tokens, point) and are_places_after(result, tokens, point)

  if tokens.at(point) is not :point { return none }
  match tokens.at(point + 1) {
    :cardinal(:numeral(figures)) if follows_whole => decimal(figures, point + 2)
    :cardinal(:small(value)) if value >= 10 => read_two_places(tokens, point, value)
    else => read_single_digits(tokens, point, follows_whole)
  }
}

spec fn are_places_after(reading: Reading?, tokens: Tokens, point: Int) -> Bool {
  if reading is some(found) {
    found.kind == :decimal and is_decimal_part(found.words(tokens, point), found.value)
  }
}

// Reads "point twelve" or "point twenty-five", given the value of the word after "point".
fn read_two_places(tokens: Tokens, point: Size, first: Small) -> Reading? {
  proved require tokens.at(point) is :point and tokens.at(point + 1) == :cardinal(:small(first))
  proved require first >= 10
  claim is_within(result, tokens, point) and are_places_after(result, tokens, point)

  var value: Int = first, end = point + 2
  if digit_at(tokens, end) is some(units)
      and 0 < units < room_after(first)
      and not begins_hyphenated_ratio(tokens, end) {
    value += units
    end += 1
  }

  if is_before_hundred(tokens, end - 1) { return none }
  proof two_digits(value)
  proof small_words(tokens.words()[point + 1..end])
  decimal("{value}", end)
}

// Reads "point one four" or "point oh five".
fn read_single_digits(tokens: Tokens, point: Size, follows_whole: Bool) -> Reading? {
  proved require tokens.at(point) is :point
  claim is_within(result, tokens, point) and are_places_after(result, tokens, point)

  start = point + 1
  var digits = "", end = start
  while digit_at(tokens, end) is some(digit) {
    invariant start <= end <= tokens.size() and digits.size == end - start
    invariant digits_value(tokens.words()[start..end]) == value_of_digits(digits, 10)

    // In "one point five two point five", the "two" begins the next number.
    if follows_whole and end > start and is_decimal_point(tokens, end + 1) { break }
    if end > start and begins_hyphenated_ratio(tokens, end) { break }
    if is_before_hundred(tokens, end) { break }
    digits.add_int(digit)
    end += 1
  }

  decimal(digits, end)
}

// The count of a "hundred" begins the next number, as in "at one point two hundred people". That's
// the last single digit, or both of two places.
fn is_before_hundred(tokens: Tokens, at: Size) -> Bool { tokens.at(at + 1) is :cardinal(:scale(2)) }

fn is_decimal_point(tokens: Tokens, at: Size) -> Bool {
  tokens.at(at) is :point and tokens.at(at + 1) is :oh | :cardinal(:small(_))
}

pub fn digit_at(tokens: Tokens, at: Size) -> Small? {
  match tokens.at(at) {
    :oh => 0
    :cardinal(:small(value)) if value <= 9 => value
    else => none
  }
}

fn decimal(digits: Str, end: Size) -> Reading? {
  claim if result is some(found) {
    digits.size > 0
      and found.kind == :decimal
      and found.end == end
      and found.value.equals_ratio(value_of_digits(digits, 10), power(10, digits.size))
  }

  proof leading_zero(digits)
  Reading { value: try decimal_value("0", digits), kind: :decimal, end }
}
