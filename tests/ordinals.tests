import spoken
import ./helpers { marked, parsed }

test parsed {
  "zeroth"                      => "0 ordinal"
  "twenty-first"                => "21 ordinal"
  "thirty second"               => "32 ordinal"
  "hundredth"                   => "100 ordinal"
  "one hundredth"               => "100 ordinal"
  "a hundred and twelfth"       => "112 ordinal"
  "two hundred thousandth"      => "200000 ordinal"
  "one thousand, two hundredth" => "1200 ordinal"
  "three millionth"             => "3000000 ordinal"
}

test marked {
  "first second third"        => "[1] [2] [3]"
  "twentieth one"             => "[20] [1]"
  "the first hundred days"    => "the [1] [100] days"
  "hundredth and first"       => "[100] and [1]"
  "twenty-first thousand"     => "[21] [1000]"
  "twenty tenth"              => "[20] [10]"
  "one hundred two hundredth" => "[100] [200]"
  "a thousand, first hundred" => "[1000], [1] [100]"
  "minus first"               => "minus [1]"
  "a five-second delay"       => "a [5]-second delay"
}

test "each ordinal word has its dictionary value" {
  small = "first second third fourth fifth sixth seventh eighth ninth tenth eleventh twelfth "
    + "thirteenth fourteenth fifteenth sixteenth seventeenth eighteenth nineteenth"
  for at, word in small.words().list() { expect parsed(word) == "{at + 1} ordinal" }

  tens = "twentieth thirtieth fortieth fiftieth sixtieth seventieth eightieth ninetieth"
  for at, word in tens.words().list() { expect parsed(word) == "{20 + 10 * at} ordinal" }
}

test "an ordinal may end any whole number" (hundreds: u32) {
  words = spoken.spell(100 * (Int(hundreds) + 1))
  expect parsed("{words}th") == "{100 * (Int(hundreds) + 1)} ordinal"
  expect parsed("{words} and forty-third") == "{100 * (Int(hundreds) + 1) + 43} ordinal"
}
