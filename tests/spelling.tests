import big { Integer }
import spoken { Fraction, Mode, Number, Span, Style, TooLargeToSpell, parse, spell, spell_big }
import ./helpers { Groups, extended, integer_of, is_whole_after_between }

fn power_of_ten(exponent: Size) -> Integer { Integer.from_int(10).pow(exponent) }

fn reads_back(number: Integer) -> Bool {
  Style.all.all(style => {
    words = spell_big(number, style)
    span = Span { start: 0, end: words.size }
    parse(words) == Number { value: Fraction.from_integer(number), kind: :cardinal, span }
  })
}

test spell {
  0                 => "zero"
  13                => "thirteen"
  40                => "forty"
  205               => "two hundred five"
  -1984             => "minus one thousand nine hundred eighty-four"
  12_000_011        => "twelve million eleven"
  7_060_500_000_000 => "seven trillion sixty billion five hundred million"
}

// The speller and the parser share their word lists, so a round trip can't find a slip in those.
test "each word has its dictionary value" {
  small = "zero one two three four five six seven eight nine ten eleven twelve thirteen fourteen "
    + "fifteen sixteen seventeen eighteen nineteen"
  expect List.filled_by(20, n => spell(n)).join(" ") == small
  expect List.filled_by(8, n => spell(20 + 10 * n)).join(" ")
    == "twenty thirty forty fifty sixty seventy eighty ninety"

  prefixes = "m b tr quadr quint sext sept oct non dec undec duodec tredec quattuordec quindec "
    + "sexdec septendec octodec novemdec vigint"
  for at, prefix in prefixes.words().list() {
    expect spell_big(power_of_ten(6 + 3 * at)) == "one {prefix}illion"
  }
}

test "the largest numbers that English can name read back, and the next is refused" {
  largest = power_of_ten(66).sub_int(1)
  expect reads_back(largest) and reads_back(largest.neg())
  expect spell_big(power_of_ten(66)) fails TooLargeToSpell {}
}

test "every number up to twenty thousand reads back" {
  style = each(Style.all)
  for number in 0..=20_000 { expect parse(spell(number, style)).value.to_int() == number }
}

test "every group of three digits reads back at every scale" {
  scale = power_of_ten(3 * each(0..22))
  for group in 1..=999 { expect reads_back(scale.mul_int(group)) }
}

test "each shape of group reads back after each other, for every pair of scales" {
  shapes = [1, 12, 20, 21, 100, 101, 112, 120, 999]
  high = each(1..22)
  for low in 0..high {
    for a in shapes {
      for b in shapes {
        expect reads_back(power_of_ten(3 * high).mul_int(a).add(power_of_ten(3 * low).mul_int(b)))
      }
    }
  }
}

test "the ends of Int read back" {
  number = each(Int.min_value(), Int.max_value())
  expect parse(spell(number, each(Style.all))).value.to_int() == number
}

test "any Int reads back" (number: Int) {
  for style in Style.all { expect parse(spell(number, style)).value.to_int() == number }
}

test "any large number reads back" (groups: Groups, is_negative: Bool) {
  number = integer_of(groups)
  expect reads_back(if is_negative { number.neg() } else { number })
}

test "numbers read back in every mode, with added words" (groups: Groups, mode: Mode) {
  number = integer_of(groups)
  for style in Style.all {
    expect parse(spell_big(number, style), mode, extended()).value == Fraction.from_integer(number)
  }
}

test "a spelled number is found whole after \"between\"" (groups: Groups) {
  number = each(integer_of(groups), integer_of(groups).neg())
  for style in Style.all {
    expect is_whole_after_between(spell_big(number, style), number)
  }
}

test "a string of digits refuses a sign, and doesn't drop it" {
  expect parse(spell(-205), :digits) fails :extra_text(Span { start: 0, end: 5 })
  expect parse(spell(-1984), :year).value.to_int() == -1984
}
