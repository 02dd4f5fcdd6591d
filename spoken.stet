// Reads spelled-out English numbers into exact values.

pub module

// Any text may be passed in, so every index and sum has to be proved safe.
must only panic explicitly

import big
import unicode
import ./src/digit_grammar { are_plain_digits, is_digits_number }
import ./src/digit_strings { read_digits }
import ./src/fraction
import ./src/grammar { is_ordinary, is_year_or_ordinary }
import ./src/meaning
import ./src/ordinary { read_ordinary }
import ./src/reading
import ./src/spelling { in_words }
import ./src/standard { signed_value, standard_value }
import ./src/tokens { Tokens, space_end }
import ./src/vocabulary as lexicon
import ./src/words { is_all_space }
import ./src/years { read_year }

pub type Fraction = fraction.Fraction
pub type Kind = reading.Kind
pub type Digits = meaning.Digits
pub type Span = tokens.Span

pub type Vocabulary = lexicon.Vocabulary
pub type Definition = lexicon.Definition
pub type DefinitionError = lexicon.DefinitionError
pub type Small = meaning.Small
pub type Exponent = meaning.Exponent
pub type GroupSize = meaning.GroupSize

// The largest exponent that an added scale may have.
pub const largest_exponent = meaning.largest_exponent

// What the caller expects a text to have.
pub type Mode =
  | ordinary  // "Nineteen eighty-four" is 19 and 84.
  | year      // It's 1984. Words that aren't a year are read as in ordinary mode.
  | digits    // It's the string "1984". Only strings of digits are read.

// A number in a text. Its words are `text[span.start..span.end]`.
pub data Number { value: Fraction, kind: Kind, span: Span }

// Whether the words can form one number in this mode, with this value and kind.
spec fn is_number(words: [meaning.Meaning], mode: Mode, value: Fraction, kind: Kind) -> Bool {
  opaque

  match mode {
    :ordinary => is_ordinary(words, value, kind)
    :year => is_year_or_ordinary(words, value, kind)
    :digits => is_digits_number(words, value, kind)
  }
}

// Whether the number's span is that of some tokens which can form just this number.
spec fn Number.is_said_in(self, words: Tokens, mode: Mode) -> Bool {
  opaque

  any end in 1..=words.size() {
    any start in 0..end {
      @span == words.span(start, end) and is_number(words.words()[start..end], mode, @value, @kind)
    }
  }
}

// The value of words as `spell` spells them. Strings of digits have no sign.
spec fn spelled_value(words: Tokens, mode: Mode) -> Int? {
  if mode == :digits { standard_value(words.words()) } else { signed_value(words.words()) }
}

spec fn is_one_number(words: Tokens, mode: Mode) -> Bool {
  words.size() > 0
    and (spelled_value(words, mode) is not none
      or mode == :digits and are_plain_digits(words.words()))
}

spec fn is_expected(words: Tokens, mode: Mode, value: Fraction, kind: Kind) -> Bool {
  if spelled_value(words, mode) is some(whole) {
    value.equals_int(whole) and (mode != :ordinary or kind == :cardinal)
  }
}

spec fn is_read_whole(numbers: [Number], words: Tokens, mode: Mode) -> Bool {
  if is_one_number(words, mode) {
    numbers is [only]
      and only.span == words.span(0, words.size())
      and is_expected(words, mode, only.value, only.kind)
  }
}

pub type ParseError =
  | no_number
  | second_number(Span)  // The "six" of "five six"
  | extra_text(Span)     // The "apples" of "five apples"

pub ParseError is Shown {
  fn text(self) -> Text {
    match self {
      :no_number => "there's no number in the text"
      :second_number(span) => "a second number begins at byte {span.start}"
      :extra_text(span) => "the text at byte {span.start} isn't part of the number"
    }
  }
}

// Reads a text that is exactly one number, apart from any whitespace around it.
pub fn parse(text: Str, mode: Mode = :ordinary, vocabulary: Vocabulary = lexicon.standard) -> Number
    fails ParseError {
  spec found = scan(text, mode, vocabulary)
  claim succeeds == (found is [only] and is_alone(only.span, text))
  claim if succeeds {
    found == [result] and result.is_said_in(Tokens(text, vocabulary), mode)
  }

  claim match found {
    [] => fails :no_number
    [_] => succeeds or fails :extra_text(_)
    [_, second, ..] => fails :second_number(span) and span == second.span
  }

  numbers = scan(text, mode, vocabulary)
  number = numbers.first() else fail :no_number
  if numbers.get(1) is some(second) { fail :second_number(second.span) }
  refuse_extra_text(text, 0, number.span.start)
  refuse_extra_text(text, number.span.end, text.size)
  number
}

spec fn is_alone(span: Span, text: Str) -> Bool {
  is_all_space(text, 0, span.start) and is_all_space(text, span.end, text.size)
}

fn refuse_extra_text(text: Str, from: Size, end: Size) fails ParseError {
  require text.is_boundary(from) and text.is_boundary(end)
  claim if is_all_space(text, from, end) { succeeds } else { fails :extra_text(_) }

  start = space_end(text, from)
  if start < end {
    fail :extra_text(Span { start, end: start + unicode.trim(text[start..end]).size })
  }
}

// Finds the numbers in running text, from first to last.
pub fn scan(
  text: Str,
  mode: Mode = :ordinary,
  vocabulary: Vocabulary = lexicon.standard,
) -> List<Number> {
  claim terminates
  claim every number in result { number.span.is_in(text) }
  claim every at in 1..result.size { result[at - 1].span.end <= result[at].span.start }

  // Words that can't form one number are never added together, and every value is that of its
  // words.
  claim every number in result { number.is_said_in(Tokens(text, vocabulary), mode) }

  // A number as `spell` spells it, or a text that's all digits, is found as one number.
  claim is_read_whole(result, Tokens(text, vocabulary), mode)

  numbers_in(Tokens(text, vocabulary), mode)
}

fn numbers_in(words: Tokens, mode: Mode) -> List<Number> {
  claim terminates
  claim every number in result { number.is_said_in(words, mode) }
  claim every at in 1..result.size { result[at - 1].span.end <= result[at].span.start }
  claim is_read_whole(result, words, mode)

  var numbers = List<Number>(), at: Size = 0
  while at < words.size() {
    invariant every number in numbers { number.is_said_in(words, mode) }
    invariant if at == 0 { numbers.size == 0 } else { is_read_whole(numbers, words, mode) }
    invariant if at > 0 and is_one_number(words, mode) { at == words.size() }

    if read_number(words, at, mode) is some(found) {
      numbers.push(Number { value: found.value, kind: found.kind, span: words.span(at, found.end) })
      at = found.end
    } else {
      at += 1
    }
  }

  numbers
}

fn read_number(words: Tokens, at: Size, mode: Mode) -> reading.Reading? {
  claim reading.is_within(result, words, at)
  claim if result is some(found) {
    is_number(found.words(words, at), mode, found.value, found.kind)
  }

  claim if at == 0 and is_one_number(words, mode) {
    result is some(found)
      and found.end == words.size()
      and is_expected(words, mode, found.value, found.kind)
  }

  match mode {
    :ordinary => read_ordinary(words, at)
    :year => read_year(words, at)
    :digits => read_digits(words, at)
  }
}

// Spells a number, as in "minus two hundred five". `parse` reads it back as the same number.
pub fn spell(number: Int) -> Text {
  in_words(big.Integer.from_int(number)) else panic("English has a scale for every Int")
}

// English has no common name for a scale above vigintillion, which is 10^63.
pub data TooLargeToSpell {}

pub TooLargeToSpell is Shown {
  fn text(self) -> Text { "a number of more than 66 digits can't be spelled" }
}

// Like `spell`, for a number of up to 66 digits.
pub fn spell_big(number: big.Integer) -> Text fails TooLargeToSpell {
  in_words(number) else fail TooLargeToSpell {}
}
