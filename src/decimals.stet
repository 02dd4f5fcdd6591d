// Reads the digits after "point".

import ./meaning { Small }
import ./numerals { decimal_value }
import ./reading { Reading, is_within }
import ./tokens { Tokens }
import ./whole { room_after }

// Reads "point one four" or "point twenty-five", which is always below one.
pub fn read_decimals(tokens: Tokens, point: Size, follows_whole: Bool) -> Reading? {
  claim is_within(result, tokens, point)

  if tokens.at(point) is not :point { return none }
  start = point + 1
  if follows_whole and tokens.at(start) is :cardinal(:numeral(figures)) {
    return decimal(figures, start + 1)
  }

  if tokens.at(start) is :cardinal(:small(value)) and value >= 10 {
    if digit_at(tokens, start + 1) is some(units) and 0 < units < room_after(value) {
      return decimal("{value + units}", start + 2)
    }

    return decimal("{value}", start + 1)
  }

  var digits = "", end = start
  while digit_at(tokens, end) is some(digit) {
    // In "one point five two point five", the "two" begins the next number.
    if follows_whole and end > start and is_decimal_point(tokens, end + 1) { break }
    digits.add_int(digit)
    end += 1
  }

  decimal(digits, end)
}

fn is_decimal_point(tokens: Tokens, at: Size) -> Bool {
  tokens.at(at) is :point and tokens.at(at + 1) is :oh | :cardinal(:small(_))
}

pub fn digit_at(tokens: Tokens, at: Size) -> Small? {
  match tokens.at(at) {
    :oh => 0
    :cardinal(:small(value)) if value <= 9 => value
    else => none
  }
}

fn decimal(digits: Str, end: Size) -> Reading? {
  Reading { value: try decimal_value("0", digits), kind: :decimal, end }
}
