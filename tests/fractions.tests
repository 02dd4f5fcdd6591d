import big { Integer, Nat }
import spoken { Fraction, parse, spell }
import ./helpers { listed, marked, parsed }

test parsed {
  "half"                                    => "1/2 fraction"
  "a half"                                  => "1/2 fraction"
  "one third"                               => "1/3 fraction"
  "a third"                                 => "1/3 fraction"
  "minus two-thirds"                        => "-2/3 fraction"
  "three quarters"                          => "3/4 fraction"
  "four halves"                             => "2 fraction"
  "one sixty-fourth"                        => "1/64 fraction"
  "seven thirty-seconds"                    => "7/32 fraction"
  "a hundredth"                             => "1/100 fraction"
  "one-hundredth"                           => "1/100 fraction"
  "one one hundredth"                       => "1/100 fraction"
  "a hundred-thousandth"                    => "1/100000 fraction"
  "twenty-one hundredths"                   => "21/100 fraction"
  "twenty one-hundredths"                   => "1/5 fraction"
  "three hundred thousandths"               => "3/10 fraction"
  "three hundred-thousandths"               => "3/100000 fraction"
  "one hundred twenty-fifths"               => "4 fraction"
  "one hundred and twenty-five thousandths" => "1/8 fraction"
}

test marked {
  "one half three quarters"           => "[1/2] [3/4]"
  "one two thirds"                    => "[1] [2/3]"
  "twenty two-thirds"                 => "[20] [2/3]"
  "a two-third majority"              => "a [2/3] majority"
  "two third graders"                 => "[2] [3] graders"
  "a three quarter turn"              => "a [3/4] turn"
  "two quarter pounders"              => "[2] quarter pounders"
  "a third party"                     => "a [3] party"
  "a third of them"                   => "[1/3] of them"
  "the one hundredth day"             => "the [100] day"
  "one hundredth of it"               => "[1/100] of it"
  "the one hundred and first of them" => "the [101] of them"
  "the first half of last quarter"    => "the [1] half of last quarter"
  "thirty seconds"                    => "[30] seconds"
  "five thirty seconds"               => "[5] [30] seconds"
  "one hundred twenty-seconds"        => "[120]-seconds"
  "two zeroths and three firsts"      => "[2] zeroths and [3] firsts"
  "in sixty-fourths"                  => "in sixty-fourths"
}

test "\"an\" is read as \"a\" is" {
  expect parsed("An eighth") == "1/8 fraction"
  expect parsed("two and an eighth") == "17/8 fraction"
  expect listed("An eighth grader") == "eighth = 8 ordinal"
}

test "any whole number can be a numerator" (numerator: u32) {
  (word, denominator) =
    each(("halves", 2), ("sevenths", 7), ("forty-ninths", 49), ("millionths", 1_000_000))
  expected = Fraction.of(Integer.from_int(numerator), Nat.from_u64(u64(denominator)))
  expect parse("{spell(numerator)} {word}").value == expected
}
