// Finds the terms that a fraction was said in. Its value has lost them, since it's in lowest terms.

import big { Nat }
import ./fraction { Fraction }
import ./phrase { Phrase }
import ./ratios { read_denominator }
import ./tokens { Tokens }
import ./whole { Form, read_whole }

// "Twelve and two fourths" has 12, 2 and 4.
pub data SaidFraction { whole: Nat?, numerator: Nat, denominator: Nat }

// Returns none for a fraction that counts a scale or is part of one, since that's worth more than
// its terms. Words can often be split in several ways, and the value shows which the scan chose.
pub fn fraction_as_said(phrase: Phrase) -> SaidFraction? {
  if ending_in_ratio(phrase, none, phrase.start()) is some(said) { return said }
  for at in phrase.start()..phrase.end() {
    if phrase.words.at(at) is :conjunction
        and read_whole(phrase.words.only(phrase.start(), at), 0) is some(whole)
        and ending_in_ratio(phrase, whole.sum.value(), at + 1) is some(said) {
      return said
    }
  }

  none
}

// Reads the words from `start` on as a ratio which, with the whole part, has the phrase's value.
fn ending_in_ratio(phrase: Phrase, whole: Nat?, start: Size) -> SaidFraction? {
  for (numerator, end) in possible_numerators(phrase.words, start) {
    denominator = read_denominator(phrase.words, end) else continue
    said = SaidFraction { whole, numerator, denominator: denominator.value }
    if denominator.end == phrase.end() and said.is_worth(phrase.number.value) { return said }
  }

  none
}

// Returns each with the position of the word after it.
fn possible_numerators(words: Tokens, start: Size) -> List<(Nat, Size)> {
  var numerators: List<(Nat, Size)> = match words.at(start) {
    :portion(_) => [(Nat.from_u64(1), start)]
    :article | :cardinal(:small(1)) => [(Nat.from_u64(1), start + 1)]
    else => []
  }

  // The readers try both forms, and "two-hundred-five-hundredth" is cut differently in each.
  for ending in [Form.cardinal, :ordinal] {
    if read_whole(words, start, ending) is some(count) {
      numerators.push((count.sum.value(), count.end))
    }
  }

  numerators
}

// Signs aside.
fn SaidFraction.is_worth(self, value: Fraction) -> Bool {
  top = (@whole else Nat.zero()).mul(@denominator).add(@numerator)
  top.mul(value.denominator) == value.numerator.magnitude.mul(@denominator)
}
