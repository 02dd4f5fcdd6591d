// Tries a mode's reader at each token in turn.

part of spoken

import ./digit_grammar { are_plain_digits, is_digits_number }
import ./digit_strings { read_digits }
import ./grammar { is_ordinary, is_year_or_ordinary }
import ./ordinary { read_ordinary }
import ./years { read_year }
import ./standard { signed_value, standard_value }

fn numbers_in(words: Tokens, mode: Mode) -> List<Number> {
  claim terminates
  claim every number in result { number.is_said_in(words, mode) }
  claim every at in 1..result.size { result[at - 1].span.end <= result[at].span.start }
  claim is_read_whole(result, words, mode)

  var numbers = List<Number>(), at: Size = 0
  while at < words.size() {
    invariant every number in numbers { number.is_said_in(words, mode) }
    invariant every later in 1..numbers.size {
      numbers[later - 1].span.end <= numbers[later].span.start
    }

    invariant if numbers.last() is some(last) {
      0 < at <= words.size() and last.span.end <= words.span(at - 1, at).end
    }

    invariant if at == 0 { numbers.size == 0 } else { is_read_whole(numbers, words, mode) }
    invariant if at > 0 and is_one_number(words, mode) { at == words.size() }

    if read_number(words, at, mode) is some(found) {
      number = Number { value: found.value, kind: found.kind, span: words.span(at, found.end) }
      prove number.is_said_in(words, mode)
      prove if at == 0 { is_read_whole([number], words, mode) }
      numbers.push(number)
      at = found.end
    } else {
      at += 1
    }
  }

  numbers
}

fn read_number(words: Tokens, at: Size, mode: Mode) -> reading.Reading? {
  claim reading.is_within(result, words, at)
  claim if result is some(found) {
    is_number(found.words(words, at), mode, found.value, found.kind)
  }

  claim if at == 0 and is_one_number(words, mode) {
    result is some(found)
      and found.end == words.size()
      and is_expected(words, mode, found.value, found.kind)
  }

  match mode {
    :ordinary => read_ordinary(words, at)
    :year => read_year(words, at)
    :digits => read_digits(words, at)
  }
}

// ## What `scan` claims

// Whether the words can form one number in this mode, with this value and kind.
spec fn is_number(words: [meaning.Meaning], mode: Mode, value: Fraction, kind: Kind) -> Bool {
  opaque

  match mode {
    :ordinary => is_ordinary(words, value, kind)
    :year => is_year_or_ordinary(words, value, kind)
    :digits => is_digits_number(words, value, kind)
  }
}

// Whether the number's span is that of some tokens which can form just this number.
spec fn Number.is_said_in(self, words: Tokens, mode: Mode) -> Bool {
  opaque

  any end in 1..=words.size() {
    any start in 0..end {
      @span == words.span(start, end) and is_number(words.words()[start..end], mode, @value, @kind)
    }
  }
}

// The value of words as `spell` spells them. Strings of digits have no sign.
spec fn spelled_value(words: Tokens, mode: Mode) -> Int? {
  if mode == :digits { standard_value(words.words()) } else { signed_value(words.words()) }
}

// Whether the whole text has to be found as one number.
spec fn is_one_number(words: Tokens, mode: Mode) -> Bool {
  words.size() > 0
    and (spelled_value(words, mode) is not none
      or mode == :digits and are_plain_digits(words.words()))
}

spec fn is_expected(words: Tokens, mode: Mode, value: Fraction, kind: Kind) -> Bool {
  is_number(words.words(), mode, value, kind)
    and if spelled_value(words, mode) is some(whole) {
      value.equals_int(whole) and (mode != :ordinary or kind == :cardinal)
    }
}

spec fn is_read_whole(numbers: [Number], words: Tokens, mode: Mode) -> Bool {
  opaque

  if is_one_number(words, mode) {
    numbers is [only]
      and only.span == words.span(0, words.size())
      and is_expected(words, mode, only.value, only.kind)
  }
}
