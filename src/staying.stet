// Decides which numbers stay as they are, since figures would read badly or mislead.

import big { Integer }
import ./meaning { Amount, Meaning }
import ./phrase { Phrase }

// A number below this stays in words.
pub type Limit = Int where it >= 0

pub fn stays(phrase: Phrase, limit: Limit) -> Bool {
  is_below(phrase, limit)
    or phrase.words.has(0, phrase.end(), word => is_figure(word) or word is :group(_))
    or amount_of(phrase.words.at(phrase.start())) is some(:scale(_))  // "a few hundred"
}

fn is_below(phrase: Phrase, limit: Limit) -> Bool {
  value = phrase.number.value
  bound = value.denominator.mul(Integer.from_int(limit).magnitude)
  phrase.number.kind is :cardinal | :ordinal | :fraction
    and value.numerator.magnitude.compare(bound) < 0
}

fn is_figure(word: Meaning) -> Bool {
  word is :decimal_numeral(_) | :ratio_numeral(_) or amount_of(word) is some(:numeral(_))
}

fn amount_of(word: Meaning) -> Amount? {
  if word is :cardinal(amount) | :ordinal(amount) { amount } else { none }
}
