// What a reader finds at one position in a text.

import ./fraction { Fraction }
import ./meaning { Digits, Meaning }
import ./standard { standard_value }
import ./tokens { Tokens }

// How a number was expressed.
pub type Kind =
  | cardinal        // "two hundred and five"
  | ordinal         // "twenty-first"
  | fraction        // "two thirds", "three and a half thousand"
  | decimal         // "two point five million"
  | year            // "nineteen eighty-four"
  | digits(Digits)  // "oh oh seven", which holds "007"

// Prints the kind's name, without any digits.
pub Kind is Shown {
  fn text(self) -> Text {
    match self {
      :cardinal => "cardinal"
      :ordinal => "ordinal"
      :fraction => "fraction"
      :decimal => "decimal"
      :year => "year"
      :digits(_) => "digits"
    }
  }
}

// `end` is the position of the token after the number.
pub data Reading { value: Fraction, kind: Kind, end: Size }

// Whether a reader that began at `start` took at least one token, and none that isn't there.
pub spec fn is_within(reading: Reading?, tokens: Tokens, start: Int) -> Bool {
  if reading is some(found) { start < found.end <= tokens.size() }
}

// The words of a reading that began at `start`.
pub spec fn Reading.words(self, tokens: Tokens, start: Int) -> [Meaning] {
  if 0 <= start <= @end <= tokens.size() { tokens.words()[start..@end] } else { [] }
}

// Whether a reader took the rest of the text, as this whole number.
pub spec fn is_all_read(reading: Reading?, tokens: Tokens, value: Int) -> Bool {
  reading is some(found) and found.end == tokens.size() and found.value.equals_int(value)
}

// If the rest of the text is a number that the package spelled, with no sign, a reader that began
// at `start` has to find just that number.
pub spec fn reads_back(reading: Reading?, tokens: Tokens, start: Int) -> Bool {
  if 0 <= start < tokens.size() and standard_value(tokens.words()[start..]) is some(value) {
    is_all_read(reading, tokens, value) and reading?.kind == :cardinal
  }
}
