import big { Integer, Nat }
import spoken { Fraction, parse, spell }
import ./helpers { marked, parsed }

test parsed {
  "three point one four"                => "157/50 decimal"
  "three point fourteen"                => "157/50 decimal"
  "one point twenty-five"               => "5/4 decimal"
  "two point oh five"                   => "41/20 decimal"
  "two point zero"                      => "2 decimal"
  "point one"                           => "1/10 decimal"
  "oh point five"                       => "1/2 decimal"
  "minus nought point five"             => "-1/2 decimal"
  "one hundred and one point five"      => "203/2 decimal"
  "two point five million"              => "2500000 decimal"
  "point five billion"                  => "500000000 decimal"
  "one million two point five thousand" => "1002500 decimal"
}

test marked {
  "one point five two point five"         => "[3/2] [5/2]"
  "point one five point two five"         => "[3/20] [1/4]"
  "two point five ten"                    => "[5/2] [10]"
  "one million two point five million"    => "[1000000] [2500000]"
  "two point five million three"          => "[2500000] [3]"
  "one point five two-thirds of the time" => "[3/2] [2/3] of the time"
  "a five point plan"                     => "a [5] point plan"
  "at that point five people left"        => "at that point [5] people left"
  "oh five"                               => "oh [5]"
}

type Digit = Int where 0 <= it <= 9

test "every digit after the point counts" (whole: u32, first: Digit, others: List<Digit>) {
  var words = "{spell(whole)} point", numerator = Integer.from_int(whole)
  for digit in [first] + others {
    words.add(" {spell(digit)}")
    numerator = numerator.mul_int(10).add_int(digit)
  }

  expect parse(words).value == Fraction.of(numerator, Nat.from_u64(10).pow(others.size + 1))
}
