// Writes one number in figures.

import ./phrase { Phrase }
import ./tokens { Span }

// Some figures, and the span of the words that they stand for.
pub data Figures { text: Text, span: Span }

// Returns none if the number can't be written in figures. Its sign is left as it was written.
pub fn figures_of(phrase: Phrase) -> Figures? {
  whole = phrase.number.value.numerator.magnitude
  text = match phrase.number.kind {
    :cardinal => whole.decimal().with_commas()
    :ordinal => with_ordinal_suffix(whole.decimal().with_commas())
    :year => whole.decimal()
    :digits(digits) => digits
    :decimal | :fraction => return none
  }

  Figures { text, span: phrase.words.span(phrase.start(), phrase.end()) }
}

fn with_ordinal_suffix(digits: Str) -> Text {
  suffix = match digits.bytes {
    [.., '1', _] => "th"
    [.., '1'] => "st"
    [.., '2'] => "nd"
    [.., '3'] => "rd"
    else => "th"
  }

  "{digits}{suffix}"
}
