// What the words of a whole number are worth. Only claims use this, and it shares no code with the
// readers. They work from left to right, and this splits the words at their highest scale.

import big { power }
import ./meaning { Amount, Meaning }

pub spec fn amount_of(word: Meaning) -> Amount? {
  match word {
    :cardinal(amount) | :ordinal(amount) | :ordinals(amount) => amount
    else => none
  }
}

// How many digits the word leaves for those after it: 3 for "thousand", and 1 for "forty".
pub spec fn places_of(word: Meaning) -> Int {
  claim result >= 0

  match amount_of(word) {
    some(:scale(exponent)) => exponent
    some(:small(20 | 30 | 40 | 50 | 60 | 70 | 80 | 90)) => 1
    else => 0
  }
}

// The position of the last word that leaves the most places.
pub spec fn highest_word(words: [Meaning]) -> Int {
  require words.size > 0
  claim 0 <= result < words.size
  claim every at in 0..result { places_of(words[at]) <= places_of(words[result]) }
  claim every at in result + 1..words.size { places_of(words[at]) < places_of(words[result]) }

  last = words.size - 1
  if last == 0 { return 0 }
  earlier = highest_word(words[..last])
  if places_of(words[earlier]) > places_of(words[last]) { earlier } else { last }
}

// Returns none if the words can't form one whole number.
pub spec fn whole_value(words: [Meaning]) -> Int? {
  opaque

  decreases words.size
  claim if result is some(value) { value >= 0 and words.size > 0 }

  if words.size == 0 { return none }
  at = highest_word(words)
  (before, word, after) = (words[..at], words[at], words[at + 1..])
  head = match try amount_of(word) {
    :small(value) => if at == 0 { value } else { return none }
    :numeral(digits) => if at == 0 { value_of_digits(digits, 10) } else { return none }
    :scale(exponent) => {
      count = if at == 0 or before == [:article] { 1 } else { try whole_value(before) }
      count * power(10, exponent)
    }
  }

  if after.size == 0 { return head }

  // This is the only place where words are added, and it only fills places that hold zeros.
  if not may_follow(places_of(word), after) { return none }
  rest = try whole_value(after[joint_size(after)..])
  if head > 0 and 0 < rest < power(10, places_of(word)) { head + rest } else { none }
}

// The number of words in a leading comma, "and" or ", and".
pub spec fn joint_size(words: [Meaning]) -> Int {
  claim 0 <= result <= words.size

  commas = if words.size > 0 and words[0] is :comma { 1 } else { 0 }
  if words.size > commas and words[commas] is :conjunction { commas + 1 } else { commas }
}

// Whether these words may come after one that leaves so many places.
pub spec fn may_follow(places: Int, words: [Meaning]) -> Bool {
  joint_size(words) < words.size
    and amount_of(words[joint_size(words)]) is some(:small(_) | :numeral(_))
    and if words[0] is :comma {
      places >= 3
    } else {
      places >= 2 or amount_of(words[0]) is some(:small(_))
    }
}

pub spec fn has_no_ordinal(words: [Meaning]) -> Bool {
  every at in 0..words.size { words[at] is not :ordinal(_) | :ordinals(_) }
}

// "Two hundred and five"
pub spec fn cardinal_value(words: [Meaning]) -> Int? {
  if has_no_ordinal(words) { whole_value(words) } else { none }
}

// "Two hundred and fifth", or "two hundred and fifths"
pub spec fn ordinal_value(words: [Meaning]) -> Int? {
  if words.last() is not some(:ordinal(_) | :ordinals(_)) { return none }
  if has_no_ordinal(words[..words.size - 1]) { whole_value(words) } else { none }
}
