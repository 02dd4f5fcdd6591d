// The way that the package spells a number. The speller is proved to keep to it, and the readers to
// read all of it. Only claims use this.

import big { power }
import ./english { name_of, separator }
import ./meaning { Meaning }
import ./whole_grammar { places_of, whole_value }

// Whether the words are groups below a thousand, each before a smaller scale than the one before.
// An "and" may stand between a scale and a number below a hundred.
pub spec fn is_standard(words: [Meaning]) -> Bool {
  opaque

  claim if result { words.size > 0 and words[0] is :cardinal(:small(_)) }
  claim if result {
    every word in words { word is :cardinal(:small(_) | :scale(_)) | :conjunction }
  }

  words is [:cardinal(:small(first)), ..]
    and (first > 0 or words.size == 1)
    and every at in 1..words.size { is_standard_word(words, at) }
}

pub spec fn is_standard_word(words: [Meaning], at: Int) -> Bool {
  require 0 < at < words.size

  match words[at] {
    :conjunction =>
      words[at - 1] is :cardinal(:scale(_)) and words.get(at + 1) is some(:cardinal(:small(_)))
    :cardinal(:small(value)) =>
      value > 0 and (words[at - 1] is :conjunction or value < power(10, places_of(words[at - 1])))
    :cardinal(:scale(2)) =>
      words[at - 1] is :cardinal(:small(1..=9)) and (at == 1 or places_of(words[at - 2]) >= 3)
    :cardinal(:scale(exponent)) => places_of(words[at - 1]) < 3 and every earlier in 0..at {
      places_of(words[earlier]) < 3 or places_of(words[earlier]) >= exponent + 3
    }
    else => false
  }
}

// The value of standard words that have no sign.
pub spec fn standard_value(words: [Meaning]) -> Int? {
  if is_standard(words) { whole_value(words) } else { none }
}

// The same, with or without "minus" before them.
pub spec fn signed_value(words: [Meaning]) -> Int? {
  if words is not [:minus, ..] { return standard_value(words) }
  if standard_value(words[1..]) is some(magnitude) and magnitude > 0 { -magnitude } else { none }
}

pub spec fn are_named(words: [Meaning]) -> Bool {
  words.size > 0 and every at in 0..words.size { name_of(words[at]) is not none }
}

pub spec fn text_for(words: [Meaning]) -> [u8] {
  last = words.last() else return []
  name = (name_of(last) else "").bytes
  if words.size == 1 { return name }
  text_for(words[..words.size - 1]) + [separator(words[words.size - 2], last)] + name
}

// Whether the text is these words' names, with a space or a hyphen between each two.
pub spec fn is_spelling(text: [u8], words: [Meaning]) -> Bool {
  opaque

  are_named(words) and text == text_for(words)
}

pub spec fn is_spelling_of(text: [u8], value: Int) -> Bool {
  any words: List<Meaning> { is_spelling(text, words) and signed_value(words) == value }
}
