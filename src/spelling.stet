// Spells whole numbers, in the American or the British style.

part proofs/spelling, proofs/styles

import big { Integer, Nat, power }
import ./english
import ./meaning { Meaning, Small }
import ./standard { are_named, is_spelling_of, signed_value, text_for }

pub type Style =
  | american  // "two hundred five"
  | british   // "two hundred and five"

type Group = Int where 0 <= it <= 999

// Returns none if the number is too large for English to have a name for its scale.
pub fn in_words(number: Integer, style: Style) -> Text? {
  claim (result is none) == (number.magnitude.value() >= power(10, 66))
  claim if result is some(text) { is_spelling_of(text, number.value()) }

  text_of(try words_for(number, style))
}

fn words_for(number: Integer, style: Style) -> List<Meaning>? {
  claim (result is none) == (number.magnitude.value() >= power(10, 66))
  claim if result is some(words) { are_named(words) and signed_value(words) == number.value() }
  claim if result is some(words) and number.is_zero() { words == [small(0)] }
  claim if result is some(words) and not number.is_zero() {
    groups_of(number.magnitude) is some(groups)
      and words == sign_words(number) + groups_words(groups, style, groups.size)
  }

  if number.is_zero() { return [small(0)] }

  groups = try groups_of(number.magnitude)

  var words = List<Meaning>()
  if number.negative { words.push(:minus) }
  spec sign = words
  for place, group in reverse groups {
    invariant words + groups_words(groups[..place], style, groups.size)
      == sign + groups_words(groups, style, groups.size)

    proof one_group_less(groups, place, style)
    if group == 0 { continue }
    (is_first, is_last) = (place == groups.size - 1, place == 0)
    add_group(edit words, group, style == :british and takes_and(group, is_first, is_last))
    if place > 0 { words.push(:cardinal(:scale(3 * place))) }
  }

  proof groups_are_standard(groups, style, groups.size)
  words
}

// Returns the digits in groups of three, with the lowest first, and one for each scale at most.
fn groups_of(number: Nat) -> List<Group>? {
  claim (result is none) == (number.value() >= power(10, 66))
  claim if result is some(groups) { groups.size <= 22 and groups_value(groups) == number.value() }
  claim if result is some(groups) and number.value() > 0 { groups.last() is some(1..=999) }

  var groups = List<Group>(), rest = number
  for place in 0..english.scales.size + 1 {
    invariant groups.size == place and (place == 0 or rest.value() > 0)
    invariant number.value() == groups_value(groups) + rest.value() * power(10, 3 * place)

    division = rest.div_rem(Nat.from_u64(1000)) else panic("a thousand isn't zero")
    group = Int(division.remainder.to_u64() else panic("a remainder is below a thousand"))
    groups.push(group)
    rest = division.quotient
    proof groups_are_below(groups, 22)
    if rest.is_zero() { return groups }
  }

  none
}

// Whether the British style has "and" before this group's tens and units.
fn takes_and(group: Group, is_first: Bool, is_last: Bool) -> Bool {
  if group % 100 == 0 { return false }
  if is_last { return group > 100 or not is_first }

  // A spelled number has to be found whole after "between". There "two hundred and three thousand"
  // is a range, though "one million two hundred and three thousand" isn't.
  group > 100 and not is_first
}

fn add_group(edit words: List<Meaning>, group: Group, has_and: Bool) {
  claim words == old words + group_words(group, has_and)

  (hundreds, tens, units) = (group / 100, group / 10 % 10, group % 10)
  if hundreds > 0 { words.extend([small(hundreds), :cardinal(:scale(2))]) }
  if has_and { words.push(:conjunction) }
  if tens >= 2 {
    words.push(small(10 * tens))
    if units > 0 { words.push(small(units)) }
  } else if group % 100 > 0 {
    words.push(small(group % 100))
  }
}

fn small(value: Small) -> Meaning { :cardinal(:small(value)) }

fn text_of(words: [Meaning]) -> Text {
  claim text_for(words) == result.bytes

  var text = ""
  for at, word in words {
    if at > 0 { text.push(english.separator(words[at - 1], word)) }
    text.add(english.name_of(word) else panic("only words with names are spelled"))
  }

  text
}
