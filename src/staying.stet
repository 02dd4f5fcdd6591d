// Decides which numbers stay as they are, since figures would read badly or mislead.

import big { Integer }
import ./characters { char_at, is_hyphen }
import ./fraction { Fraction }
import ./meaning { Amount, Exponent, Meaning }
import ./phrase { Phrase }
import ./spaces { line_breaks }
import ./sum { divide, power_of_ten }
import ./vocabulary { Vocabulary, key_of }
import ./words { next_word_start, word_after }

// A number below this stays in words.
pub type Limit = Int where it >= 0

// Whether a number stays, whatever the numbers around it are.
pub fn stays(phrase: Phrase, text: Str, vocabulary: Vocabulary, limit: Limit) -> Bool {
  is_below(phrase, limit)
    or phrase.words.has(0, phrase.end(), word => is_numeral(word) or word is :group(_))
    or amount_of(phrase.words.at(phrase.start())) is some(:scale(_))  // "a few hundred"
    or begins_time_or_decade(phrase, text, vocabulary)
    or may_have_hyphenated_end(phrase, text)
}

// Whether a number and the next one both stay.
pub fn stay_together(first: Phrase, second: Phrase, text: Str, vocabulary: Vocabulary) -> Bool {
  proved require first.number.span.is_in(text) and second.number.span.is_in(text)
  proved require first.number.span.end <= second.number.span.start

  gap = text[first.number.span.end..second.number.span.start]
  are_side_by_side(first, gap, second) or may_share_scale(first, second, text, vocabulary)
}

fn is_below(phrase: Phrase, limit: Limit) -> Bool {
  value = phrase.number.value
  bound = value.denominator.mul(Integer.from_int(limit).magnitude)
  phrase.number.kind is :cardinal | :ordinal | :fraction
    and value.numerator.magnitude.compare(bound) < 0
}

fn is_numeral(word: Meaning) -> Bool {
  word is :decimal_numeral(_) | :ratio_numeral(_) or amount_of(word) is some(:numeral(_))
}

fn amount_of(word: Meaning) -> Amount? {
  if word is :cardinal(amount) | :ordinal(amount) { amount } else { none }
}

const plurals: List<Text> = [
  "twenties", "thirties", "forties", "fifties", "sixties", "seventies", "eighties", "nineties",
  "hundreds",
]

// "Ten oh five", or "the nineteen eighties"
fn begins_time_or_decade(phrase: Phrase, text: Str, vocabulary: Vocabulary) -> Bool {
  if phrase.number.kind != :cardinal { return false }
  span = word_after(text, phrase.number.span.end) else return false
  word = text[span.start..span.end]
  vocabulary.meaning_of(word) is :oh or plurals.has(key_of(word))
}

// The "five" of "twenty five-dollar bills" may go with the word after it.
fn may_have_hyphenated_end(phrase: Phrase, text: Str) -> Bool {
  char_at(text, phrase.number.span.end) is some(c)
    and is_hyphen(c)
    and any at in 1..phrase.end() { not phrase.words.is_hyphenated(at) }
}

// "Ten thirty", or "fifty-fifty"
fn are_side_by_side(first: Phrase, gap: Str, second: Phrase) -> Bool {
  if (first.number.kind, second.number.kind) is not (:cardinal, :cardinal) { return false }
  is_joint = gap.chars.all(c => c.is_space()) or gap.char_list() is [mark] and is_hyphen(mark)
  is_joint and line_breaks(gap) == 0 and not second.has_sign()
}

// "Twenty to thirty thousand"
fn may_share_scale(first: Phrase, second: Phrase, text: Str, vocabulary: Vocabulary) -> Bool {
  exponent = match (second.number.kind, second.words.at(second.end() - 1)) {
    (_, :cardinal(:scale(last))) | (:ordinal, :ordinal(:scale(last))) => last
    else => return false
  }

  span = word_after(text, first.number.span.end) else return false
  word = text[span.start..span.end]
  (key_of(word) is "to" | "or" or vocabulary.meaning_of(word) is :conjunction)
    and next_word_start(text, span.end) == second.number.span.start
    and is_larger_without_scale(second, exponent, first.number.value)
}

// The last scale only multiplies what follows any larger one, so without it "two thousand five
// hundred" is 2,005.
fn is_larger_without_scale(phrase: Phrase, exponent: Exponent, other: Fraction) -> Bool {
  (top, bottom) = (phrase.number.value.numerator.magnitude, phrase.number.value.denominator)
  scale = power_of_ten(exponent)
  var unscaled = copy top  // This is over `bottom` times the scale.
  if last_scale_above(phrase, exponent) is some(larger) {
    room = bottom.mul(power_of_ten(larger))
    parts = divide(top, room)
    unscaled = parts.quotient.mul(room).mul(scale).add(parts.remainder)
  }

  unscaled.mul(other.denominator).compare(other.numerator.magnitude.mul(bottom).mul(scale)) > 0
}

fn last_scale_above(phrase: Phrase, exponent: Exponent) -> Exponent? {
  for at in reverse 0..phrase.end() {
    if phrase.words.at(at) is :cardinal(:scale(other)) and other > exponent { return other }
  }

  none
}
