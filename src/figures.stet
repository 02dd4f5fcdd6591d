// Writes one number in figures.

import big { Nat }
import ./meaning { Exponent }
import ./phrase { Phrase }
import ./said_fraction { fraction_as_said }
import ./sum { power_of_ten }
import ./tokens { Span, Tokens }
import ./whole { is_scale }

// Some figures, and the span of the words that they stand for.
pub data Figures { text: Text, span: Span }

// Returns none if the number can't be written in figures. Its sign and any scale that it keeps are
// left as they were written.
pub fn figures_of(phrase: Phrase) -> Figures? {
  kept = kept_scale(phrase)
  end = if kept is none { phrase.end() } else { phrase.end() - 1 }
  value = phrase.number.value
  count = Ratio {
    top: value.numerator.magnitude,
    bottom: value.denominator.mul(power_of_ten(kept else 0)),
  }

  text = match phrase.number.kind {
    :cardinal => count.digits().with_commas()
    :ordinal => with_ordinal_suffix(count.digits().with_commas())
    :year => count.digits()
    :digits(digits) => digits
    :decimal => decimal_figures(count, phrase.words, end)
    :fraction => try fraction_figures(phrase)
  }

  Figures { text, span: phrase.words.span(phrase.start(), end) }
}

// Returns the exponent of the "million" that stays in "2.5 million".
fn kept_scale(phrase: Phrase) -> Exponent? {
  last = phrase.end() - 1
  :cardinal(:scale(exponent)) = phrase.words.at(last) else return none
  is_kept = phrase.number.kind is :cardinal | :decimal
    and exponent >= 6
    and not phrase.words.has(0, last, word => word is :cardinal(:scale(other)) and other > 2)
  if is_kept { exponent } else { none }
}

// A value with no sign, which needn't be in lowest terms.
data Ratio { top: Nat, bottom: Nat }

// Returns the value's digits, up to this many places after the point.
fn Ratio.digits(self, places: Size = 0) -> Text {
  division = @top.mul(power_of_ten(places)).div_rem(@bottom) else panic("no value is over zero")
  division.quotient.decimal()
}

// Writes the decimal whose words come before `end`.
fn decimal_figures(value: Ratio, words: Tokens, end: Size) -> Text {
  places = places_said(words)
  digits = value.digits(places).pad_start(places + 1, '0')
  point = digits.size - places
  figures = "{digits[..point].with_commas()}.{digits[point..]}"
  if is_scale(words, end - 1) { figures.trim_end_chars("0").trim_suffix(".") } else { figures }
}

// Each word after "point" is one place, unless they make a number from ten to ninety-nine.
fn places_said(words: Tokens) -> Size {
  var places: Size = 0, is_after_point = false
  for at in 0..words.size() {
    match words.at(at) {
      :point => is_after_point = true
      :cardinal(:small(10..=99)) if is_after_point => return 2
      :cardinal(:small(_)) | :oh if is_after_point => places += 1
      else => {}
    }
  }

  places
}

fn fraction_figures(phrase: Phrase) -> Text? {
  if fraction_as_said(phrase) is some(said) {
    ratio = "{said.numerator}/{said.denominator}"
    return if said.whole is some(whole) { "{whole.decimal().with_commas()} {ratio}" } else { ratio }
  }

  value = phrase.number.value
  if value.is_whole() { value.numerator.magnitude.decimal().with_commas() } else { none }
}

fn with_ordinal_suffix(digits: Str) -> Text {
  suffix = match digits.bytes {
    [.., '1', _] => "th"
    [.., '1'] => "st"
    [.., '2'] => "nd"
    [.., '3'] => "rd"
    else => "th"
  }

  "{digits}{suffix}"
}
