import big { Integer }
import spoken { Style, TooLargeToSpell, spell, spell_big }
import ./helpers { Group, Groups, integer_of, is_whole_after_between }

fn british(number: Int) -> Text { spell(number, :british) }

test british {
  205           => "two hundred and five"
  110           => "one hundred and ten"
  -999          => "minus nine hundred and ninety-nine"
  2005          => "two thousand and five"
  1_000_040     => "one million and forty"
  12_345        => "twelve thousand three hundred and forty-five"
  1_005_006     => "one million five thousand and six"
  1_203_000     => "one million two hundred and three thousand"
  7_654_321_099 => "seven billion six hundred and fifty-four million three hundred and twenty-one thousand and ninety-nine"
}

// These have no place for an "and".
test british {
  0         => "zero"
  42        => "forty-two"
  -7        => "minus seven"
  100       => "one hundred"
  3200      => "three thousand two hundred"
  1_005_000 => "one million five thousand"
}

// With an "and" after their first "hundred", these would be ranges after "between".
test british {
  203_000     => "two hundred three thousand"
  -901_005    => "minus nine hundred one thousand and five"
  123_456     => "one hundred twenty-three thousand four hundred and fifty-six"
  203_405_000 => "two hundred three million four hundred and five thousand"
}

test "the American style is the default" {
  expect spell(205) == "two hundred five" and spell(205, :american) == "two hundred five"
  expect spell_big(Integer.from_int(205)) == "two hundred five"
  expect [205].map(spell) == ["two hundred five"]
}

test "both styles stop at 66 digits" {
  ten = Integer.from_int(10)
  expect spell_big(ten.pow(65).add_int(1), :british) == "one hundred vigintillion and one"
  expect spell_big(each(ten.pow(66), ten.pow(66).neg()), each(Style.all)) fails TooLargeToSpell {}
}

// ## A plain model

fn is_large_scale(word: Str) -> Bool { word == "thousand" or word.ends_with("illion") }

// Adds "and" to the American text. It asks `scan` whether an earlier "and" can stand, so it shows
// that the speller leaves out no more of them than it has to.
fn with_ands(number: Integer) -> Text {
  var words = spell_big(number).words().map(word => "{word}")
  last = words.size - 1
  for at in reverse 0..last {
    if at + 1 == last {
      is_place = words[at] == "hundred" or is_large_scale(words[at])
      if is_place and not is_large_scale(words[last]) { words[at].add(" and") }
    } else if words[at] == "hundred" and not is_large_scale(words[at + 1]) {
      words[at] = "hundred and"
      if not is_whole_after_between(words.join(" "), number) { words[at] = "hundred" }
    }
  }

  words.join(" ")
}

fn check(number: Integer) {
  text = spell_big(number, :british)
  expect text == with_ands(number)
  expect text.replace(" and ", " ") == spell_big(number)
  expect is_whole_after_between(text, number)
  if number.to_int() is some(small) { expect british(small) == text }
}

fn check_both_signs(groups: [Group]) {
  number = integer_of(groups)
  check(number)
  check(number.neg())
}

test "every number below ten thousand is spelled as the model says" {
  thousands = each(0..10)
  for rest in 0..=999 { check_both_signs([thousands, rest]) }
}

test "every first group is spelled as the model says, before the least and the most after it" {
  rest = each(0, 999)
  for first in 1..=999 { check_both_signs([first, rest]) }
}

const shapes: List<Group> = [0, 1, 12, 20, 21, 100, 101, 112, 120, 999]

test "each shape of group is spelled as the model says, in each of three places" {
  first = each(shapes)
  for second in shapes {
    for third in shapes { check_both_signs([first, second, third]) }
  }
}

test "the largest number of each scale is spelled as the model says" {
  check_both_signs(List.filled(each(1..=22), 999))
}

test "any large number is spelled as the model says" (groups: Groups) { check_both_signs(groups) }
