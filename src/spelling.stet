// Spells whole numbers, in the American style that has no "and".

import big { Integer, Nat }
import ./english

type Group = Int where 0 <= it <= 999

// Returns none if the number is too large for English to have a name for its scale.
pub fn in_words(number: Integer) -> Text? {
  if number.is_zero() { return "zero" }
  groups = try groups_of(number.magnitude)

  var words = List<Text>()
  if number.negative { words.push("minus") }
  for place, group in reverse groups {
    if group == 0 { continue }
    add_group(edit words, group)
    if place > 0 { words.push(english.scales[place - 1]) }
  }

  words.join(" ")
}

// Returns the digits in groups of three, with the lowest first, and one for each scale at most.
fn groups_of(number: Nat) -> List<Group>? {
  var groups = List<Group>(), rest = number
  for _ in 0..=english.scales.size {
    division = rest.div_rem(Nat.from_u64(1000)) else panic("a thousand isn't zero")
    groups.push(Int(division.remainder.to_u64() else panic("a remainder is below a thousand")))
    rest = division.quotient
    if rest.is_zero() { return groups }
  }

  none
}

fn add_group(edit words: List<Text>, group: Group) {
  (hundreds, tens, units) = (group / 100, group / 10 % 10, group % 10)
  if hundreds > 0 { words.push("{english.below_twenty[hundreds]} hundred") }
  if tens >= 2 {
    word = english.tens[tens - 2]
    words.push(if units == 0 { word } else { "{word}-{english.below_twenty[units]}" })
  } else if group % 100 > 0 {
    words.push(english.below_twenty[group % 100])
  }
}
