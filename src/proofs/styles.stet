// Lemmas that the two styles differ only by "and".

part of spelling

spec fn words_without_and(words: [Meaning]) -> [Meaning] {
  words.filter(word => word is not :conjunction)
}

spec fn text_without_and(text: [u8]) -> [u8] { text.replace(" and", "") }

// ## Words

proof fn group_differs_by_and(group: Group, place: Int, has_and: Bool) {
  claim words_without_and(scaled_words(group, place, has_and)) == scaled_words(group, place, false)

  prove words_without_and(tens_words(group % 100)) == tens_words(group % 100)
  prove words_without_and(group_words(group, has_and)) == group_words(group, false)
}

proof fn groups_differ_by_and(groups: [Group], style: Style, count: Int) {
  claim words_without_and(groups_words(groups, style, count))
    == groups_words(groups, :american, count)

  last = groups.last() else return
  place = groups.size - 1
  group_differs_by_and(
    last,
    place,
    style == :british and takes_and(last, groups.size == count, place == 0),
  )
  groups_differ_by_and(groups[..place], style, count)
}

// ## Text

// No other word of a spelling begins with an "a", so only a whole "and" is ever taken out.
proof fn one_more_name(text: [u8], gap: u8, name: [u8]) {
  require gap is ' ' | '-', name.size > 0, not name.has(' ')

  spec added = [gap] + name

  require name[0] != 'a' or added == " and".bytes
  decreases text.size

  claim text_without_and(text + added)
    == text_without_and(text) + if name[0] == 'a' { [] } else { added }

  longer = text + added
  if text.find_bytes(" and") is some(at) {
    one_more_name(text[at + 4..], gap, name)
  } else if name[0] == 'a' {
    prove appears_at(longer, " and", text.size)
  }
}

// No hyphen comes after a scale, so the words around an "and" have a space between them without it.
spec fn has_and_only_after_scales(words: [Meaning]) -> Bool {
  every at in 0..words.size {
    if words[at] is :conjunction { at > 0 and words[at - 1] is :cardinal(:scale(_)) }
  }
}

proof fn and_follows_scales(words: [Meaning]) {
  require signed_value(words) is not none
  claim has_and_only_after_scales(words)
}

proof fn text_differs_by_and(words: [Meaning]) {
  require are_named(words), has_and_only_after_scales(words)
  decreases words.size

  spec last = words.size - 1
  claim text_without_and(text_for(words)) == text_for(words_without_and(words))
  claim words_without_and(words).last()
    == words[if words[last] is :conjunction { last - 1 } else { last }]

  name = (english.name_of(words[last]) else "").bytes
  prove (name[0] == 'a') == (words[last] is :conjunction)
  if last == 0 {
    prove name.find_bytes(" and") is none
    return
  }

  text_differs_by_and(words[..last])
  one_more_name(text_for(words[..last]), english.separator(words[last - 1], words[last]), name)
}

pub proof fn styles_differ_by_and(number: Integer, style: Style) {
  claim if in_words(number, style) is some(text) and in_words(number, :american) is some(american) {
    text_without_and(text) == american.bytes
  }

  words = words_for(number, style) else return
  groups = groups_of(number.magnitude) else return
  groups_differ_by_and(groups, style, groups.size)
  and_follows_scales(words)
  text_differs_by_and(words)
}
