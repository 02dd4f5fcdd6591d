// Reads numbers as they're said in ordinary speech.

import ./digit_strings { digit_string, one_more_chunk }
import ./fraction { Fraction }
import ./grammar { is_ordinary }
import ./groups { read_grouped }
import ./neighbors { follows_between }
import ./reading { Reading, is_all_read, is_within, reads_back }
import ./standard { signed_value }
import ./tokens { Tokens }

pub fn read_ordinary(tokens: Tokens, start: Size) -> Reading? {
  claim is_within(result, tokens, start)
  claim if result is some(found) {
    is_ordinary(found.words(tokens, start), found.value, found.kind)
  }

  claim if start == 0 and signed_value(tokens.words()) is some(value) {
    is_all_read(result, tokens, value) and result?.kind == :cardinal
  }

  reading = try read_signed(tokens, start)
  if not follows_between(tokens, start) { return reading }

  // Both ends of a range may have fitted into one number, and then nothing has cut them yet.
  read_lower_end(tokens, start, reading.end) else reading
}

// Returns the "five hundred" of "between five hundred and one thousand", given a number's tokens.
fn read_lower_end(tokens: Tokens, start: Size, end: Size) -> Reading? {
  require start < end <= tokens.size()
  claim if result is some(found) {
    start < found.end < end and is_ordinary(found.words(tokens, start), found.value, found.kind)
  }

  // Only an "and" is left out, so a number that the package spelled is never cut.
  claim if result is some(found) { tokens.at(found.end) is :conjunction }

  // Only the first "and" is tried, since a later one has more before it, and less after it.
  cut = try and_after_hundred(tokens, start, end)

  // "Between one hundred and two thousand and two hundred thousand" has both its ends already.
  if tokens.at(end) is :conjunction and read_signed(tokens, end + 1) is not none { return none }

  low = try read_alone(tokens, start, cut)
  high = try read_alone(tokens, cut + 1, end)
  if is_further_from_zero(high.value, low.value) { low } else { none }
}

fn and_after_hundred(tokens: Tokens, start: Size, end: Size) -> Size? {
  for at in start + 1..end {
    if (tokens.at(at - 1), tokens.at(at)) is (:cardinal(:scale(2)), :conjunction) { return at }
  }

  none
}

// Returns none unless these tokens are just one number by themselves.
fn read_alone(tokens: Tokens, start: Size, end: Size) -> Reading? {
  require start <= end <= tokens.size()
  claim if result is some(found) {
    found.end == end and is_ordinary(found.words(tokens, start), found.value, found.kind)
  }

  reading = try read_signed(tokens.only(start, end), 0)
  if reading.end == end - start { Reading { ..reading, end } } else { none }
}

fn is_further_from_zero(a: Fraction, b: Fraction) -> Bool {
  a.numerator.magnitude.mul(b.denominator).compare(b.numerator.magnitude.mul(a.denominator)) > 0
}

fn read_signed(tokens: Tokens, start: Size) -> Reading? {
  claim is_within(result, tokens, start)
  claim if result is some(found) {
    is_ordinary(found.words(tokens, start), found.value, found.kind)
  }

  claim if start == 0 and signed_value(tokens.words()) is some(value) {
    is_all_read(result, tokens, value) and result?.kind == :cardinal
  }

  if is_plain_noun(tokens, start) { return none }
  if tokens.at(start) is not :minus { return read_unsigned(tokens, start) }
  reading = try read_grouped(tokens, start + 1)
  if reading.kind == :ordinal { return none }
  value = reading.value.neg()
  Reading { ..reading, value }
}

// A numeral such as 007 is a string of digits in any mode, so that its zeros aren't lost.
fn read_unsigned(tokens: Tokens, start: Size) -> Reading? {
  proved require tokens.at(start) is not :minus
  claim is_within(result, tokens, start)
  claim if result is some(found) {
    is_ordinary(found.words(tokens, start), found.value, found.kind)
  }

  claim reads_back(result, tokens, start)

  reading = try read_grouped(tokens, start)
  if reading.end == start + 1
      and tokens.at(start) is :cardinal(:numeral(digits))
      and digits.size > 1
      and digits.starts_with("0") {
    proof one_more_chunk(tokens.words(), start, start, start + 1, [], digits)
    return digit_string(digits, reading.end)
  }

  reading
}

// Whether a neighbor shows that this word doesn't begin a number.
fn is_plain_noun(tokens: Tokens, at: Size) -> Bool {
  match (tokens.at(at - 1), tokens.at(at), tokens.at(at + 1)) {
    (:cardinal(_), :ordinal(:small(2)), _) => true               // "a five-second delay"
    (_, :portion(_), :cardinal(:scale(_)) | :group(_)) => false  // "his first half million"
    (:ordinal(_), :portion(_), _) => true                        // "the first half"
    (:determiner, :point, _) => true                             // "at that point five people left"
    // "measured in sixty-fourths"
    (_, :cardinal(:small(20..=90)), :ordinals(:small(3..=9))) => tokens.is_hyphenated(at + 1)
    else => false
  }
}
