// Reads years that are said in two halves, as in "nineteen eighty-four".

part proofs/years

import ./decimals { digit_at }
import ./fraction { Fraction }
import ./grammar { is_ordinary, is_year_or_ordinary, last_two_digits, small_value }
import ./meaning { Small }
import ./ordinary { read_ordinary }
import ./reading { Reading, is_all_read, is_within }
import ./standard { signed_value }
import ./tokens { Tokens }
import ./whole { read_whole, room_after }

data Half { value: Small, end: Size }
data Pair { century: Half, rest: Half }

// Reads a paired year if there is one, and otherwise an ordinary number.
pub fn read_year(tokens: Tokens, start: Size) -> Reading? {
  claim is_within(result, tokens, start)
  claim if result is some(found) {
    is_year_or_ordinary(found.words(tokens, start), found.value, found.kind)
  }

  claim if start == 0 and signed_value(tokens.words()) is some(value) {
    is_all_read(result, tokens, value) and result?.kind is some(:cardinal | :year)
  }

  if read_pair(tokens, start) is some(pair) and not is_day_then_year(tokens, start, pair) {
    return Reading { value: Fraction.from_int(pair.year()), kind: :year, end: pair.rest.end }
  }

  reading = read_range_start(tokens, start) else try read_ordinary(tokens, start)
  is_year = reading.kind == :cardinal and reading.value.to_int() is some(1000..=9999)
  if is_year { Reading { ..reading, kind: :year } } else { reading }
}

// In "between nineteen hundred and nineteen fourteen", the "and" leads to a later year.
fn read_range_start(tokens: Tokens, start: Size) -> Reading? {
  claim is_within(result, tokens, start)
  claim if result is some(found) {
    is_ordinary(found.words(tokens, start), found.value, found.kind)
  }

  claim if start == 0 and signed_value(tokens.words()) is not none { result is none }

  (:cardinal(:small(count)), :cardinal(:scale(exponent)), :conjunction) =
    (tokens.at(start), tokens.at(start + 1), tokens.at(start + 2)) else return none
  year = match exponent {
    2 => 100 * count
    3 => 1000 * count
    else => return none
  }

  // A British spelling such as "two thousand and nineteen" is never taken for two years.
  proof if start == 0 and signed_value(tokens.words()) is not none {
    little_follows_and(tokens.words())
  }

  if not 1000 <= year < (try year_at(tokens, start + 3)) <= 2099 { return none }
  proof count_and_scale(tokens.words()[start..start + 2], count, exponent)
  Reading { value: Fraction.from_int(year), kind: :cardinal, end: start + 2 }
}

fn year_at(tokens: Tokens, start: Size) -> Int? {
  claim if result is some(year)
      and start < tokens.size()
      and is_last_part(tokens.words()[start..]) {
    year < 100
  }

  proof if start < tokens.size()
      and is_last_part(tokens.words()[start..])
      and read_ordinary(tokens, start) is some(found) {
    small_words_are_cardinal(found.words(tokens, start), found.value, found.kind)
  }

  pair = read_pair(tokens, start) else return (try read_ordinary(tokens, start)).value.to_int()

  // With one more half, "two thousand and twenty twenty twenty-one" is 2020 and 2021.
  if read_rest(tokens, pair.rest.end) is none { pair.year() } else { none }
}

// Of the three halves in "June twenty nineteen eighty-four", the last two make the year.
fn is_day_then_year(tokens: Tokens, start: Size, pair: Pair) -> Bool {
  day = pair.century
  is_date = tokens.at(start - 1) is :month and day.value <= 31 and not tokens.is_hyphenated(day.end)

  // With no month to go by, the last two have to be the only likely pair.
  if pair.is_modern() and not is_date { return false }
  later = read_pair(tokens, day.end) else return false
  later.is_modern() and (is_date or read_rest(tokens, later.rest.end) is none)
}

fn Pair.year(self) -> Int { 100 * @century.value + @rest.value }

fn Pair.is_modern(self) -> Bool { 15 <= @century.value <= 20 }

fn read_pair(tokens: Tokens, start: Size) -> Pair? {
  century = try read_half(tokens, start)
  if century.value == 0 { return none }
  Pair { century, rest: try read_rest(tokens, century.end) }
}

// The second half always has two digits, so "five six" isn't a year.
fn read_rest(tokens: Tokens, start: Size) -> Half? {
  claim if result is some(half) {
    start < half.end <= tokens.size()
      and last_two_digits(tokens.words()[start..half.end]) == half.value
  }

  if digit_at(tokens, start) == 0 {
    half = if tokens.at(start + 1) is :oh {
      Half { value: 0, end: start + 2 }
    } else {
      try read_half(tokens, start + 1)
    }

    return if half.value < 10 { half } else { none }
  }

  // "Nineteen ninety two thousand" is two years, and not 19 and 92,000.
  if tokens.at(start) is :cardinal(:small(tens))
      and room_after(tens) == 10
      and begins_two_thousand(tokens, start + 1) {
    return Half { value: tens, end: start + 1 }
  }

  half = try read_half(tokens, start)
  if half.value >= 10 { half } else { none }
}

fn begins_two_thousand(tokens: Tokens, at: Size) -> Bool {
  (tokens.at(at), tokens.at(at + 1)) is (:cardinal(:small(2)), :cardinal(:scale(3)))
    and not tokens.is_hyphenated(at)
}

// Reads a number below 100 that isn't just the start of another, such as "eighty-four million".
fn read_half(tokens: Tokens, start: Size) -> Half? {
  claim if result is some(half) {
    start < half.end <= tokens.size() and small_value(tokens.words()[start..half.end]) == half.value
  }

  claim if result is some(half) and start == 0 and signed_value(tokens.words()) is not none {
    half.end == tokens.size()
  }

  if tokens.at(start) is not :cardinal(:small(_)) { return none }

  // A number with a scale is refused before the rest of it is read, which may be slow.
  whole = try read_whole(tokens, start)
  if whole.sum.pieces[0].ends_in_scale() { return none }

  // A fraction isn't added to half of a year, as in "nineteen eighty-four and a third of them".
  is_before_and = tokens.at(whole.end) is :conjunction
  reading = if is_before_and { whole.reading(:cardinal) } else { try read_ordinary(tokens, start) }
  for at in start..reading.end {
    if tokens.at(at) is not :cardinal(:small(_)) { return none }
  }

  proof small_words_are_cardinal(reading.words(tokens, start), reading.value, reading.kind)
  Half { value: try Small.of(try reading.value.to_int()), end: reading.end }
}
