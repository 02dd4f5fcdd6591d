// What each piece of a text can contribute to a number.

import ./fraction { Fraction }

pub type Small = Int where 0 <= it <= 99

// A scale is ten to this power, so "hundred" has the exponent 2.
pub type Exponent = Size where it >= 2

// One word stands for this many digits at most, so a short text can't ask for a number that takes
// hours to work out. The largest scale in dictionaries, centillion, is 10^303 or 10^600.
pub const largest_exponent = 1000

pub type ScaleExponent = Exponent where it <= largest_exponent

pub type GroupSize = Int where it >= 2

pub type Digits = Text where it.size > 0 and it.bytes.all(byte => byte.is_digit())

pub type Amount = small(Small) | scale(ScaleExponent) | numeral(Digits)

pub type Meaning =
  | cardinal(Amount)           // "five", "thousand"
  | ordinal(Amount)            // "fifth", "thousandth"
  | ordinals(Amount)           // "fifths", "thousandths"
  | portion(u64)               // "half" and "quarter", with their denominators
  | portions(u64)              // "halves", "quarters"
  | decimal_numeral(Fraction)  // "2.5"
  | ratio_numeral(Fraction)    // "3/4", "½"
  | skipped_ratio(Fraction)    // The "3/4in" of "1 3/4in", which isn't a number
  | group(GroupSize)           // "dozen"
  | of
  | conjunction  // "and"
  | article      // "a"
  | point
  | oh          // This is zero only among other digits.
  | determiner  // "this" and other words that make "point" a noun
  | repeat(u8)  // "double", "triple"
  | minus
  | comma
  | between  // The number after it may be both ends of a range.
  | month    // The number after it may be a day.
  | other_word
  | boundary  // Any other punctuation, a blank line, or either end of the text
