import big { Integer, Nat }
import spoken { Fraction, Mode, Style, parse, spell }
import ./helpers { listed, marked, parsed, rewritten }

test parsed {
  "three point one four"                => "157/50 decimal"
  "three point fourteen"                => "157/50 decimal"
  "one point twenty-five"               => "5/4 decimal"
  "two point oh five"                   => "41/20 decimal"
  "two point zero"                      => "2 decimal"
  "point one"                           => "1/10 decimal"
  "oh point five"                       => "1/2 decimal"
  "minus nought point five"             => "-1/2 decimal"
  "one hundred and one point five"      => "203/2 decimal"
  "two point five million"              => "2500000 decimal"
  "point five billion"                  => "500000000 decimal"
  "one million two point five thousand" => "1002500 decimal"
}

test marked {
  "one point five two point five"         => "[3/2] [5/2]"
  "point one five point two five"         => "[3/20] [1/4]"
  "two point five ten"                    => "[5/2] [10]"
  "one million two point five million"    => "[1000000] [2500000]"
  "two point five million three"          => "[2500000] [3]"
  "one point five two-thirds of the time" => "[3/2] [2/3] of the time"
  "a five point plan"                     => "a [5] point plan"
  "at that point five people left"        => "at that point [5] people left"
  "oh five"                               => "oh [5]"
}

test "\"point\" is a noun after this, that, which, some or any" {
  word = each("this", "that", "which", "some", "any")
  expect listed("At {word} point five left") == "five = 5 cardinal"
  expect listed("At the point five left") == "point five = 1/2 decimal"
}

// The count of a "hundred" begins the next number.
test marked {
  "Ninety-eight point six one hundred point four"         => "[493/5] [502/5]"
  "Ninety-eight point six\none hundred point four"        => "[493/5]\n[502/5]"
  "One hundred one point five one hundred two point five" => "[203/2] [205/2]"
  "boiling point one hundred degrees"                     => "boiling point [100] degrees"
  "two point five hundred"                                => "[2] point [500]"
  "at one point twenty-five hundred people"               => "at [1] point [2500] people"
  "two point oh hundred"                                  => "[2] point oh [100]"
}

test "a number whose places all go to a \"hundred\" is a cardinal" {
  expect listed("At one point two hundred people") == "one = 1 cardinal; two hundred = 200 cardinal"
}

test rewritten {
  "Ninety-eight point six one hundred point four" => "98.6 100.4"
  "At one point two hundred people"               => "At one point two hundred people"
}

// Figures, and the places before any other word, stay in the decimal.
test marked {
  "2.5 hundred"                              => "[250]"
  "2 point 5 hundred"                        => "[250]"
  "two point five thousand"                  => "[2500]"
  "one point two five million"               => "[1250000]"
  "inflation stood at one point two percent" => "inflation stood at [6/5] percent"
}

type Digit = Int where 0 <= it <= 9

test "every digit after the point counts" (whole: u32, first: Digit, others: List<Digit>) {
  var words = "{spell(whole)} point", numerator = Integer.from_int(whole)
  for digit in [first] + others {
    words.add(" {spell(digit)}")
    numerator = numerator.mul_int(10).add_int(digit)
  }

  expect parse(words).value == Fraction.of(numerator, Nat.from_u64(10).pow(others.size + 1))
}

type Rest = Int where 0 <= it <= 99

test "a decimal and some hundreds after it are each read as they would be alone" (
  places: List<Digit>,
  rest: Rest,
  style: Style,
) {
  mode = each(Mode.ordinary, :year)
  point = each("point", "oh point", "minus ninety-eight point", "7 point")
  first =
    point + each("", " twelve", " forty five", places.map(digit => " {spell(digit)}").join(""))
  for count in [1, 9, 10, 19, 20, 21, 99] {
    hundreds = spell(count) + spell(100 + rest, style).trim_prefix("one")
    for second in [hundreds, "{hundreds.replace("-", " ")} point four", "{hundreds} thousand"] {
      expect listed("{first} {second}", mode) == listed("{first}; {second}", mode)
    }
  }
}
