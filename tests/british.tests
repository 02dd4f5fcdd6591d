import big { Integer }
import spoken { Style, TooLargeToSpell, spell, spell_big }

fn british(number: Int) -> Text { spell(number, :british) }

test british {
  205           => "two hundred and five"
  110           => "one hundred and ten"
  -999          => "minus nine hundred and ninety-nine"
  2005          => "two thousand and five"
  1_000_040     => "one million and forty"
  12_345        => "twelve thousand three hundred and forty-five"
  1_005_006     => "one million five thousand and six"
  1_203_000     => "one million two hundred and three thousand"
  7_654_321_099 => "seven billion six hundred and fifty-four million three hundred and twenty-one thousand and ninety-nine"
}

// These have no place for an "and".
test british {
  0         => "zero"
  42        => "forty-two"
  -7        => "minus seven"
  100       => "one hundred"
  3200      => "three thousand two hundred"
  1_005_000 => "one million five thousand"
}

// With an "and" after their first "hundred", these would be ranges after "between".
test british {
  203_000     => "two hundred three thousand"
  -901_005    => "minus nine hundred one thousand and five"
  123_456     => "one hundred twenty-three thousand four hundred and fifty-six"
  203_405_000 => "two hundred three million four hundred and five thousand"
}

test "the American style is the default" {
  expect spell(205) == "two hundred five" and spell(205, :american) == "two hundred five"
  expect spell_big(Integer.from_int(205)) == "two hundred five"
  expect [205].map(spell) == ["two hundred five"]
}

test "both styles stop at 66 digits" {
  ten = Integer.from_int(10)
  expect spell_big(ten.pow(65).add_int(1), :british) == "one hundred vigintillion and one"
  expect spell_big(each(ten.pow(66), ten.pow(66).neg()), each(Style.all)) fails TooLargeToSpell {}
}
