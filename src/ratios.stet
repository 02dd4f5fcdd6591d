// Reads a numerator and a denominator, as in "a third" and "five sixteenths".

part proofs/ratios

import big { Nat }
import ./fraction { Fraction }
import ./grammar { denominator_value, is_ratio }
import ./meaning { Meaning }
import ./pieces { one_word }
import ./reading { Reading, is_within }
import ./sum { is_at_least }
import ./tokens { Tokens }
import ./whole { Form, Whole, read_whole }

pub data Denominator { value: Nat, is_plural: Bool, end: Size }

pub spec fn is_ratio_at(reading: Reading?, tokens: Tokens, start: Int) -> Bool {
  if reading is some(found) {
    found.kind == :fraction and is_ratio(found.words(tokens, start), found.value)
  }
}

pub fn read_ratio(tokens: Tokens, start: Size) -> Reading? {
  claim is_within(result, tokens, start) and is_ratio_at(result, tokens, start)
  claim if result is some(found) { tokens.at(found.end - 1) is not :cardinal(_) | :conjunction }
  claim if result is some(found) and tokens.at(start) is :ratio_numeral(_) {
    found.end == start + 1
  }

  claim if result is some(found)
      and tokens.at(start) is :article
      and tokens.at(start + 1) is :portion(size) {
    found.end == start + 2 and found.value.equals_ratio(1, size)
  }

  if tokens.at(start) is :ratio_numeral(value) {
    return Reading { value, kind: :fraction, end: start + 1 }
  }

  if read_unit_ratio(tokens, start) is some(reading) { return reading }
  numerator = try read_whole(tokens, start)
  read_ratio_of(numerator, tokens)
}

// Reads "a" or "one" before a singular denominator. Those words may be an ordinal too.
pub fn read_unit_ratio(tokens: Tokens, start: Size) -> Reading? {
  claim is_within(result, tokens, start) and is_ratio_at(result, tokens, start)
  claim if result is some(found) { tokens.at(found.end - 1) is not :cardinal(_) | :conjunction }
  claim if result is some(found) and tokens.at(start + 1) is :portion(size) {
    found.end == start + 2 and found.value.equals_ratio(1, size)
  }

  if tokens.at(start) is not :article | :cardinal(:small(1)) { return none }
  denominator = try read_denominator(tokens, start + 1)
  if denominator.is_plural { return none }
  reading = try ratio(Nat.from_u64(1), denominator)
  proof {
    one_word(tokens.words()[start])
    ratio_from_parts(tokens.words(), start, start + 1, reading.end, reading.value)
  }

  reading
}

// Reads a denominator after this numerator.
pub fn read_ratio_of(numerator: Whole, tokens: Tokens) -> Reading? {
  proved require numerator.has_value_of_words(tokens) and numerator.ends_in(tokens, :cardinal)
  claim is_within(result, tokens, numerator.end) and is_ratio_at(result, tokens, numerator.start())

  start = numerator.end
  denominator = try read_denominator(tokens, start)
  reading = try ratio(numerator.sum.value(), denominator)
  proof ratio_from_parts(tokens.words(), numerator.start(), start, reading.end, reading.value)
  if denominator.is_plural { return reading }

  // "A two-third majority" and "a three quarter turn" have fractions, but "two third graders" and
  // "two quarter pounders" don't.
  is_tied = tokens.is_hyphenated(start)
    or (tokens.at(start) is :portion(_) and reading.value.denominator == denominator.value)
  if is_tied and is_proper(reading.value) { reading } else { none }
}

pub fn is_proper(value: Fraction) -> Bool {
  value.numerator.magnitude.compare(value.denominator) < 0
}

fn ratio(numerator: Nat, denominator: Denominator) -> Reading? {
  value = try Fraction.of(numerator.to_integer(), denominator.value)
  Reading { value, kind: :fraction, end: denominator.end }
}

pub fn read_denominator(tokens: Tokens, start: Size) -> Denominator? {
  claim if result is some(found) {
    start < found.end <= tokens.size()
      and denominator_value(tokens.words()[start..found.end]) == found.value.value()
  }

  match tokens.at(start) {
    :portion(size) => Denominator { value: Nat.from_u64(size), is_plural: false, end: start + 1 }
    :portions(size) => Denominator { value: Nat.from_u64(size), is_plural: true, end: start + 1 }
    // "2-5th May" is a range.
    :article | :cardinal(:numeral(_)) | :ordinal(:numeral(_)) => none
    else => read_ordinal(tokens, start, :ordinal) else read_ordinal(tokens, start, :plural)
  }
}

fn read_ordinal(tokens: Tokens, start: Size, form: Form) -> Denominator? {
  whole = try read_whole(tokens, start, form)
  value = whole.sum.value()
  if not whole.ends_in(tokens, form) or not is_at_least(value, 3) { return none }

  // "Five thirty-seconds" is a fraction, but "five thirty seconds" ends with a length of time.
  last = whole.end - 1
  if tokens.at(last) is :ordinals(:small(2)) and not tokens.is_hyphenated(last) { return none }
  Denominator { value, is_plural: form == :plural, end: whole.end }
}
