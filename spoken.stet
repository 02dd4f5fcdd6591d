// Reads spelled-out English numbers into exact values.

pub module

// Any text may be passed in, so every index and sum has to be proved safe.
must only panic explicitly

part src/scanning

import big
import unicode
import ./src/changes { differ_only_by }
import ./src/draft { Draft }
import ./src/fraction
import ./src/meaning
import ./src/reading
import ./src/rereading { are_same, settled }
import ./src/spaces { is_all_space, space_end }
import ./src/span
import ./src/spelling { in_words }
import ./src/splitting { tokens_of }
import ./src/standard { is_spelling_of }
import ./src/staying
import ./src/tokens { Tokens }
import ./src/vocabulary as lexicon

pub type Fraction = fraction.Fraction
pub type Kind = reading.Kind
pub type Digits = meaning.Digits
pub type Span = span.Span

pub type Vocabulary = lexicon.Vocabulary
pub type Definition = lexicon.Definition
pub type DefinitionError = lexicon.DefinitionError
pub type Small = meaning.Small
pub type Exponent = meaning.Exponent
pub type GroupSize = meaning.GroupSize

// The largest exponent that an added scale may have.
pub const largest_exponent = meaning.largest_exponent

// What the caller expects a text to have.
pub type Mode =
  | ordinary  // "Nineteen eighty-four" is 19 and 84.
  | year      // It's 1984. Words that aren't a year are read as in ordinary mode.
  | digits    // It's the string "1984". Only strings of digits are read.

// A number in a text. Its words are `text[span.start..span.end]`.
pub data Number { value: Fraction, kind: Kind, span: Span }

pub type ParseError =
  | no_number
  | second_number(Span)  // The "six" of "five six"
  | extra_text(Span)     // The "apples" of "five apples"

pub ParseError is Shown {
  fn text(self) -> Text {
    match self {
      :no_number => "there's no number in the text"
      :second_number(span) => "a second number begins at byte {span.start}"
      :extra_text(span) => "the text at byte {span.start} isn't part of the number"
    }
  }
}

// Reads a text that is exactly one number, apart from any whitespace around it.
pub fn parse(text: Str, mode: Mode = :ordinary, vocabulary: Vocabulary = lexicon.standard) -> Number
    fails ParseError {
  spec found = scan(text, mode, vocabulary)
  claim terminates
  claim never panics except ["deep recursion"]
  claim succeeds == (found is [only] and is_alone(only.span, text))
  claim if succeeds {
    found == [result] and result.is_said_in(tokens_of(text, vocabulary), mode)
  }

  claim match found {
    [] => fails :no_number
    [_] => succeeds or fails :extra_text(_)
    [_, second, ..] => fails :second_number(span) and span == second.span
  }

  numbers = scan(text, mode, vocabulary)
  number = numbers.first() else fail :no_number
  if numbers.get(1) is some(second) { fail :second_number(second.span) }
  refuse_extra_text(text, 0, number.span.start)
  refuse_extra_text(text, number.span.end, text.size)
  number
}

spec fn is_alone(span: Span, text: Str) -> Bool {
  is_all_space(text, 0, span.start) and is_all_space(text, span.end, text.size)
}

fn refuse_extra_text(text: Str, from: Size, end: Size) fails ParseError {
  require text.is_boundary(from) and text.is_boundary(end)
  claim if is_all_space(text, from, end) { succeeds } else { fails :extra_text(_) }

  start = space_end(text, from)
  if start < end {
    fail :extra_text(Span { start, end: start + unicode.trim(text[start..end]).size })
  }
}

// Finds the numbers in running text, from first to last.
pub fn scan(
  text: Str,
  mode: Mode = :ordinary,
  vocabulary: Vocabulary = lexicon.standard,
) -> List<Number> {
  claim terminates
  claim never panics except ["deep recursion"]
  claim every number in result { number.span.is_in(text) }
  claim every at in 1..result.size { result[at - 1].span.end <= result[at].span.start }

  // Words that can't form one number are never added together, and each value is that of its words.
  claim every number in result { number.is_said_in(tokens_of(text, vocabulary), mode) }

  // A number as `spell` spells it, or a text that's all digits, is found as one number.
  claim is_read_whole(result, tokens_of(text, vocabulary), mode)

  numbers_in(tokens_of(text, vocabulary), mode)
}

pub type Rewritten = changes.Rewritten
pub type Change = changes.Change
pub type Limit = staying.Limit

// Writes a text's spoken numbers in figures, so "two hundred and five people" becomes "205 people".
// A cardinal, an ordinal or a fraction that's below the limit stays in words, and so does any
// number whose figures would read badly or mislead.
pub fn rewrite(
  text: Str,
  mode: Mode = :ordinary,
  vocabulary: Vocabulary = lexicon.standard,
  limit: Limit = 10,
) -> Rewritten {
  spec numbers = scan(text, mode, vocabulary)
  claim terminates
  claim never panics except ["deep recursion"]

  // Rewriting never changes a number.
  claim are_same(scan(result.text, mode, vocabulary), numbers)

  // Each change lies within one number's own words, and all else is kept byte for byte.
  claim every change in result.changes {
    any number in numbers { number.span.holds(change.old_span) }
  }

  claim differ_only_by(result.changes, text, result.text)

  settled(Draft(text, mode, vocabulary, limit))
}

pub type Style = spelling.Style

// Spells a number, as in "minus two hundred five", or the British "minus two hundred and five".
// `parse` reads it back as the same number. No "and" comes before the first scale of a thousand or
// more, since "two hundred and three thousand" would be read as a range after "between".
pub fn spell(number: Int, style: Style = :american) -> Text {
  claim is_spelling_of(result, number)
  claim never panics except ["deep recursion"]

  in_words(big.Integer.from_int(number), style) else panic("English has a scale for every Int")
}

// English has no common name for a scale above vigintillion, which is 10^63.
pub data TooLargeToSpell {}

pub TooLargeToSpell is Shown {
  fn text(self) -> Text { "a number of more than 66 digits can't be spelled" }
}

// Like `spell`, for a number of up to 66 digits.
pub fn spell_big(number: big.Integer, style: Style = :american) -> Text fails TooLargeToSpell {
  claim fails == (number.magnitude.value() >= big.power(10, 66))
  claim if succeeds { is_spelling_of(result, number.value()) }
  claim never panics except ["deep recursion"]

  in_words(number, style) else fail TooLargeToSpell {}
}
