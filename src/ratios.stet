// Reads a numerator and a denominator, as in "a third" and "five sixteenths".

import big { Nat }
import ./fraction { Fraction }
import ./reading { Reading, is_within }
import ./sum { is_at_least }
import ./tokens { Tokens }
import ./whole { Form, read_whole }

data Denominator { value: Nat, is_plural: Bool, end: Size }

pub fn read_ratio(tokens: Tokens, start: Size) -> Reading? {
  claim is_within(result, tokens, start)

  if tokens.at(start) is :ratio_numeral(value) {
    return Reading { value, kind: :fraction, end: start + 1 }
  }

  if read_unit_ratio(tokens, start) is some(reading) { return reading }
  numerator = try read_whole(tokens, start)
  read_ratio_of(numerator.sum.value(), tokens, numerator.end)
}

// Reads "a" or "one" before a singular denominator. Those words may be an ordinal too.
pub fn read_unit_ratio(tokens: Tokens, start: Size) -> Reading? {
  claim is_within(result, tokens, start)

  if tokens.at(start) is not :article | :cardinal(:small(1)) { return none }
  denominator = try read_denominator(tokens, start + 1)
  if denominator.is_plural { none } else { ratio(Nat.from_u64(1), denominator) }
}

// Reads a denominator at `start`, for the numerator that ends there.
pub fn read_ratio_of(numerator: Nat, tokens: Tokens, start: Size) -> Reading? {
  claim is_within(result, tokens, start)

  denominator = try read_denominator(tokens, start)
  reading = try ratio(numerator, denominator)
  if denominator.is_plural { return reading }

  // "A two-third majority" and "a three quarter turn" have fractions, but "two third graders" and
  // "two quarter pounders" don't.
  is_tied = tokens.is_hyphenated(start)
    or (tokens.at(start) is :portion(_) and reading.value.denominator == denominator.value)
  if is_tied and is_proper(reading.value) { reading } else { none }
}

pub fn is_proper(value: Fraction) -> Bool {
  value.numerator.magnitude.compare(value.denominator) < 0
}

fn ratio(numerator: Nat, denominator: Denominator) -> Reading? {
  value = try Fraction.of(numerator.to_integer(), denominator.value)
  Reading { value, kind: :fraction, end: denominator.end }
}

fn read_denominator(tokens: Tokens, start: Size) -> Denominator? {
  match tokens.at(start) {
    :portion(size) => Denominator { value: Nat.from_u64(size), is_plural: false, end: start + 1 }
    :portions(size) => Denominator { value: Nat.from_u64(size), is_plural: true, end: start + 1 }
    // "2-5th May" is a range.
    :article | :cardinal(:numeral(_)) | :ordinal(:numeral(_)) => none
    else => read_ordinal(tokens, start, :ordinal) else read_ordinal(tokens, start, :plural)
  }
}

fn read_ordinal(tokens: Tokens, start: Size, form: Form) -> Denominator? {
  whole = try read_whole(tokens, start, form)
  value = whole.sum.value()
  if not whole.ends_in(tokens, form) or not is_at_least(value, 3) { return none }

  // "Five thirty-seconds" is a fraction, but "five thirty seconds" ends with a length of time.
  last = whole.end - 1
  if tokens.at(last) is :ordinals(:small(2)) and not tokens.is_hyphenated(last) { return none }
  Denominator { value, is_plural: form == :plural, end: whole.end }
}
