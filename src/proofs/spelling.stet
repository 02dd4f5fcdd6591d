// Lemmas that the words of a spelling are standard, and are worth the number that was spelled.

part of spelling

import ../pieces { first_powers, is_round, one_word, rest_is_added, scale_multiplies }
import ../standard { is_standard, is_standard_word, standard_value }
import ../whole_grammar { places_of }

spec fn groups_value(groups: [Group]) -> Int {
  claim result >= 0

  last = groups.last() else return 0
  groups_value(groups[..groups.size - 1]) + last * power(10, 3 * (groups.size - 1))
}

spec fn sign_words(number: Integer) -> [Meaning] {
  if number.negative { [:minus] } else { [] }
}

spec fn tens_words(value: Int) -> [Meaning] {
  require 0 <= value <= 99

  if value == 0 { return [] }
  if value < 20 or value % 10 == 0 {
    [small(value)]
  } else {
    [small(value - value % 10), small(value % 10)]
  }
}

spec fn joint_words(has_and: Bool) -> [Meaning] {
  if has_and { [:conjunction] } else { [] }
}

spec fn group_words(group: Group, has_and: Bool) -> [Meaning] {
  rest = joint_words(has_and) + tens_words(group % 100)
  if group < 100 { rest } else { [small(group / 100), :cardinal(:scale(2))] + rest }
}

spec fn scaled_words(group: Group, place: Int, has_and: Bool) -> [Meaning] {
  opaque

  if group > 0 and 0 < place <= 21 {
    group_words(group, has_and) + [:cardinal(:scale(3 * place))]
  } else {
    group_words(group, has_and)
  }
}

// The words for the lowest groups of a number that has `count` groups in all.
spec fn groups_words(groups: [Group], style: Style, count: Int) -> [Meaning] {
  last = groups.last() else return []
  place = groups.size - 1
  has_and = style == :british and takes_and(last, groups.size == count, place == 0)
  scaled_words(last, place, has_and) + groups_words(groups[..place], style, count)
}

proof fn one_group_less(groups: [Group], place: Int, style: Style) {
  require 0 <= place < groups.size

  spec has_and =
    style == :british and takes_and(groups[place], place == groups.size - 1, place == 0)
  claim groups_words(groups[..place + 1], style, groups.size)
    == scaled_words(groups[place], place, has_and)
      + groups_words(groups[..place], style, groups.size)
}

proof fn groups_are_below(groups: [Group], count: Int) {
  require groups.size <= count
  claim groups_value(groups) < power(10, 3 * groups.size) <= power(10, 3 * count)

  if groups.size > 0 { groups_are_below(groups[..groups.size - 1], count) }
}

// Whether the words are a standard spelling of a number above zero, with no scale above 10^places.
spec fn is_spelled(words: [Meaning], value: Int, places: Int) -> Bool {
  value > 0
    and standard_value(words) == value
    and words[0] is not :cardinal(:small(0))
    and are_named(words)
    and every word in words { places_of(word) <= places }
}

// The same, but a number below a hundred may have "and" before it.
spec fn is_spelled_rest(words: [Meaning], value: Int, places: Int) -> Bool {
  if words is [:conjunction, ..] {
    is_spelled(words[1..], value, 1)
  } else {
    is_spelled(words, value, places)
  }
}

proof fn tens_are_spelled(value: Int) {
  require 0 < value <= 99
  claim is_spelled(tens_words(value), value, 1)
}

proof fn group_is_spelled(group: Group, has_and: Bool) {
  require group > 0, not has_and or group % 100 > 0
  claim is_spelled_rest(group_words(group, has_and), group, 2)
  claim if group >= 100 or not has_and { is_spelled(group_words(group, has_and), group, 2) }

  rest = joint_words(has_and) + tens_words(group % 100)
  prove if has_and { rest[1..] == tens_words(group % 100) }
  if group % 100 > 0 { tens_are_spelled(group % 100) }
  if group < 100 { return }

  // The hundreds leave room for the rest of the group.
  head = [small(group / 100)] + [Meaning.cardinal(:scale(2))]
  first_powers(2)
  one_word(small(group / 100))
  if group % 100 > 0 { rest_is_added(head, 100 * (group / 100), rest, group % 100) }

  prove is_standard(group_words(group, has_and))
}

proof fn scale_is_spelled(count: [Meaning], group: Int, exponent: Int) {
  require is_spelled(count, group, 2), 3 <= exponent <= 63, exponent % 3 == 0

  spec words = count + [Meaning.cardinal(:scale(exponent))]
  claim is_spelled(words, group * power(10, exponent), exponent)
  claim is_round(words, group * power(10, exponent))

  scale_multiplies(count, group, :cardinal(:scale(exponent)))
  unfold is_standard(count)
}

proof fn rest_is_spelled(head: [Meaning], value: Int, exponent: Int, after: [Meaning], rest: Int) {
  require is_spelled(head, value, exponent), is_round(head, value), exponent >= 3
  require places_of(head[head.size - 1]) == exponent
  require every at in 0..head.size - 1 { places_of(head[at]) < 3 }
  require is_spelled_rest(after, rest, max(exponent - 3, 2)), rest < power(10, exponent)
  claim is_spelled(head + after, value + rest, exponent)

  words = head + after
  skip = if after[0] is :conjunction { 1 } else { 0 }
  body = after[skip..]
  prove is_spelled(body, rest, max(exponent - 3, 2))
  rest_is_added(head, value, after, rest)
  prove every at in 1..words.size { is_standard_word(words, at) } by {
    if at < head.size { prove is_standard_word(head, at) }
    if at >= head.size { prove words[at] == after[at - head.size] }
  }
}

proof fn groups_are_standard(groups: [Group], style: Style, count: Int) {
  require groups.size <= 22

  spec words = groups_words(groups, style, count)
  claim if groups_value(groups) == 0 {
    words.size == 0
  } else {
    is_spelled_rest(words, groups_value(groups), max(3 * groups.size - 3, 2))
  }

  claim if groups.size == count and groups.last() is some(1..=999) {
    words is not [:conjunction, ..]
  }

  if groups.size == 0 { return }
  place = groups.size - 1
  (group, lower) = (groups[place], groups[..place])
  has_and = style == :british and takes_and(group, groups.size == count, place == 0)
  head = scaled_words(group, place, has_and)
  groups_are_standard(lower, style, count)
  groups_are_below(lower, place)
  if group == 0 { return }

  group_is_spelled(group, has_and)
  if place > 0 {
    scale_is_spelled(group_words(group, has_and), group, 3 * place)
  }

  if groups_value(lower) > 0 {
    rest_is_spelled(
      head,
      group * power(10, 3 * place),
      3 * place,
      groups_words(lower, style, count),
      groups_value(lower),
    )
  }
}
