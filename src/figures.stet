// Writes one number in figures.

import big { Nat }
import ./meaning { Exponent }
import ./phrase { Phrase }
import ./said_fraction { fraction_as_said }
import ./span { Span }
import ./sum { divide, power_of_ten }
import ./tokens { Tokens }
import ./whole { is_scale }

// Some figures, and the span of the words that they stand for.
pub data Figures { text: Text, span: Span }

// Returns none if the number can't be written in figures. Its sign and any scale that it keeps are
// left as they were written.
pub fn figures_of(phrase: Phrase) -> Figures? {
  claim if result is some(figures) {
    any end in phrase.start() + 1..=phrase.end() {
      figures.span == phrase.words.span(phrase.start(), end)
    }
  }

  kept = kept_scale(phrase)
  end = if kept is none { phrase.end() } else { phrase.end() - 1 }
  if end <= phrase.start() { return none }  // A kept scale by itself leaves no words to replace.

  value = phrase.number.value
  unit = value.denominator.mul(power_of_ten(kept else 0))
  count = divide(value.numerator.magnitude, unit)
  whole = count.quotient.decimal()
  text = match phrase.number.kind {
    :cardinal => whole.with_commas()
    :ordinal => with_ordinal_suffix(whole.with_commas())
    :year => whole
    :digits(digits) => digits
    :decimal => whole.with_commas() + decimals(count.remainder, unit, phrase.words, end - 1)
    :fraction => try fraction_figures(phrase)
  }

  Figures { text, span: phrase.words.span(phrase.start(), end) }
}

// Returns the exponent of the "million" that stays in "2.5 million".
fn kept_scale(phrase: Phrase) -> Exponent? {
  last = phrase.end() - 1
  :cardinal(:scale(exponent)) = phrase.words.at(last) else return none
  is_kept = phrase.number.kind is :cardinal | :decimal
    and exponent >= 6
    and not phrase.words.has(0, last, word => word is :cardinal(:scale(other)) and other > 2)
  if is_kept { exponent } else { none }
}

// Writes `part / unit`, which is below one, from the point on. `last` is the position of the last
// word that the figures stand for.
fn decimals(part: Nat, unit: Nat, words: Tokens, last: Size) -> Text {
  require not unit.is_zero()

  places = places_said(words)
  digits = divide(part.mul(power_of_ten(places)), unit).quotient.decimal()
  figures = ".{digits.pad_start(places, '0')}"
  if is_scale(words, last) { figures.trim_end_chars("0").trim_suffix(".") } else { figures }
}

// Each word after "point" is one place, unless they make a number from ten to ninety-nine.
fn places_said(words: Tokens) -> Size {
  var places: Size = 0, is_after_point = false
  for at in 0..words.size() {
    match words.at(at) {
      :point => is_after_point = true
      :cardinal(:small(10..=99)) if is_after_point => return 2
      :cardinal(:small(_)) | :oh if is_after_point => places += 1
      else => {}
    }
  }

  places
}

fn fraction_figures(phrase: Phrase) -> Text? {
  if fraction_as_said(phrase) is some(said) {
    ratio = "{said.numerator}/{said.denominator}"
    return if said.whole is some(whole) { "{whole.decimal().with_commas()} {ratio}" } else { ratio }
  }

  value = phrase.number.value
  if value.is_whole() { value.numerator.magnitude.decimal().with_commas() } else { none }
}

fn with_ordinal_suffix(digits: Str) -> Text {
  suffix = match digits.bytes {
    [.., '1', _] => "th"
    [.., '1'] => "st"
    [.., '2'] => "nd"
    [.., '3'] => "rd"
    else => "th"
  }

  "{digits}{suffix}"
}
