// Spells whole numbers, in the American style that has no "and".

part proofs/spelling

import big { Integer, Nat, power }
import ./english
import ./meaning { Meaning, Small }
import ./standard { are_named, is_spelling_of, signed_value, text_for }

type Group = Int where 0 <= it <= 999

// Returns none if the number is too large for English to have a name for its scale.
pub fn in_words(number: Integer) -> Text? {
  claim (result is none) == (number.magnitude.value() >= power(10, 66))
  claim if result is some(text) { is_spelling_of(text, number.value()) }

  text_of(try words_for(number))
}

fn words_for(number: Integer) -> List<Meaning>? {
  claim (result is none) == (number.magnitude.value() >= power(10, 66))
  claim if result is some(words) { are_named(words) and signed_value(words) == number.value() }

  if number.is_zero() { return [small(0)] }

  groups = try groups_of(number.magnitude)

  var words = List<Meaning>()
  if number.negative { words.push(:minus) }
  spec sign = words
  for place, group in reverse groups {
    invariant words + groups_words(groups[..place]) == sign + groups_words(groups)

    proof one_group_less(groups, place)
    if group == 0 { continue }
    add_group(edit words, group)
    if place > 0 { words.push(:cardinal(:scale(3 * place))) }
  }

  proof groups_are_standard(groups)
  words
}

// Returns the digits in groups of three, with the lowest first, and one for each scale at most.
fn groups_of(number: Nat) -> List<Group>? {
  claim (result is none) == (number.value() >= power(10, 66))
  claim if result is some(groups) { groups.size <= 22 and groups_value(groups) == number.value() }

  var groups = List<Group>(), rest = number
  for place in 0..english.scales.size + 1 {
    invariant groups.size == place and (place == 0 or rest.value() > 0)
    invariant number.value() == groups_value(groups) + rest.value() * power(10, 3 * place)

    division = rest.div_rem(Nat.from_u64(1000)) else panic("a thousand isn't zero")
    group = Int(division.remainder.to_u64() else panic("a remainder is below a thousand"))
    groups.push(group)
    rest = division.quotient
    proof groups_are_below(groups, 22)
    if rest.is_zero() { return groups }
  }

  none
}

fn add_group(edit words: List<Meaning>, group: Group) {
  claim words == old words + group_words(group)

  (hundreds, tens, units) = (group / 100, group / 10 % 10, group % 10)
  if hundreds > 0 { words.extend([small(hundreds), :cardinal(:scale(2))]) }
  if tens >= 2 {
    words.push(small(10 * tens))
    if units > 0 { words.push(small(units)) }
  } else if group % 100 > 0 {
    words.push(small(group % 100))
  }
}

fn small(value: Small) -> Meaning { :cardinal(:small(value)) }

fn text_of(words: [Meaning]) -> Text {
  claim text_for(words) == result.bytes

  var text = ""
  for at, word in words {
    if at > 0 { text.push(english.separator(words[at - 1], word)) }
    text.add(english.name_of(word) else panic("only words with names are spelled"))
  }

  text
}
