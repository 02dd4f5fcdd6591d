// Reads numbers that are written in figures, such as 1,200, 2.5, 3/4 and 21st.

import big { power }
import ./fraction { Fraction }
import ./meaning { Digits, Meaning }
import ./sum { from_digits, power_of_ten }

const digit_set = ascii_set("0123456789")
const figure_set = ascii_set("0123456789,./")

// Typeset fractions have this in place of '/'.
const fraction_slash = "\u{2044}"

// Splits "2.5bn" into "2.5" and "bn".
pub fn split_figures(word: Str) -> (Str, Str) {
  end = word.skip(0, figure_set)
  below = word[end..].strip_prefix(fraction_slash) else return (word[..end], word[end..])
  suffix = below[below.skip(0, figure_set)..]
  (word.trim_suffix(suffix), suffix)
}

// Returns none for figures that aren't one number, such as 1.2.3, 12/25/2020 and 1/0, and for any
// suffix but an ordinal's.
pub fn numeral_meaning(figures: Str, suffix: Str) -> Meaning? {
  slash = if figures.is_ascii() { "/" } else { fraction_slash }
  if figures.cut_text(slash) is (numerator, some(denominator)) {
    if not suffix.is_empty() and not is_ordinal_suffix(suffix.lower_ascii().trim_suffix("s")) {
      return none
    }

    top = try from_digits(try without_commas(numerator))
    bottom = try from_digits(try without_commas(denominator))
    return :ratio_numeral(try Fraction.of(top.to_integer(), bottom))
  }

  if figures.cut('.') is (whole, some(decimals)) {
    if not suffix.is_empty() { return none }
    digits = if whole.is_empty() { "0" } else { try without_commas(whole) }
    return :decimal_numeral(try decimal_value(digits, decimals))
  }

  digits = try without_commas(figures)
  if suffix.is_empty() { return :cardinal(:numeral(digits)) }
  if is_ordinal_suffix(suffix.lower_ascii()) { :ordinal(:numeral(digits)) } else { none }
}

// Returns the value of the digits on each side of a decimal point.
pub fn decimal_value(whole: Str, decimals: Str) -> Fraction? {
  claim if result is some(value) {
    decimals.size > 0
      and value.equals_ratio(value_of_digits(whole + decimals, 10), power(10, decimals.size))
  }

  if decimals.is_empty() { return none }
  Fraction.of((try from_digits(whole + decimals)).to_integer(), power_of_ten(decimals.size))
}

fn is_ordinal_suffix(suffix: Str) -> Bool { suffix is "st" | "nd" | "rd" | "th" }

// Commas have to mark thousands.
fn without_commas(figures: Str) -> Digits? {
  groups = figures.split(',').list()
  if groups is [first, _, ..] {
    if first.size is not 1..=3 or first.starts_with("0") { return none }
    if groups[1..].any(group => group.size != 3) { return none }
  }

  Digits.of(groups.join(""))
}

// Whether the commas of a word such as "1,2,3" can only be those of a list. Those in "1,00,000" and
// "1,234,5" may be meant to group digits, so splitting there could give wrong values.
pub fn is_list(word: Str) -> Bool {
  claim if result { word.bytes.has(',') }

  (_, some(rest)) = word.cut(',') else return false
  rest.split(',').all(item => {
    size = item.skip(0, digit_set)
    size != 3 and not (size > 1 and item.starts_with("0"))
  })
}
