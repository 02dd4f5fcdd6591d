// How a number is written in figures.

import spoken { Change, Mode, Rewritten, Span, rewrite, spell }
import ./helpers { rewritten }

test "each change has its span in the old text and in the new" {
  expect rewrite("Café: two hundred and five guests, minus twelve.") == Rewritten {
    text: "Café: 205 guests, minus 12.",
    changes: [
      Change { old_span: Span { start: 7, end: 27 }, new_span: Span { start: 7, end: 10 } },
      Change { old_span: Span { start: 42, end: 48 }, new_span: Span { start: 25, end: 27 } },
    ],
  }

  expect rewrite("", each(Mode.all)) == Rewritten { text: "", changes: [] }
}

test "whole numbers have commas, and ordinals have a suffix" {
  expect rewritten(
    "twelve hundred; the twenty-first; the one hundred and twelfth; the one thousand and third; "
      + "a hundred and one"
  ) == "1,200; the 21st; the 112th; the 1,003rd; 101"
}

test rewritten {
  "eleventh, twelfth, thirteenth"          => "11th, 12th, 13th"
  "twentieth, twenty-second, ninety-third" => "20th, 22nd, 93rd"
  "the two millionth"                      => "the 2,000,000th"
  "one million, two thousand, and five"    => "1,002,005"
  "the first twenty days"                  => "the first 20 days"
  "a thirty-second ad"                     => "a 32nd ad"
  "twenty-\r\nniner"                       => "29"
  "Twenty minus twelve"                    => "20 minus 12"
  "NEGATIVE\tforty, or minus-forty"        => "NEGATIVE\t40, or minus-40"
}

test rewritten {
  "June twenty nineteen eighty-four, not two thousand five or twelve thousand", :year =>
    "June 20 1984, not 2005 or 12,000"
  "minus two thousand five", :year           => "minus 2,005"
  "dial double oh seven, then five", :digits => "dial 007, then 5"
  "twelve thousand", :digits                 => "12000"
  "oh", :digits                              => "0"
}

test "a decimal keeps the places that were said" {
  expect rewritten("point five zero; one thousand point twenty-five") == "0.50; 1,000.25"
  expect rewritten("oh point oh oh; two dot twenty; minus point ten") == "0.00; 2.20; minus 0.10"
  expect rewritten("one thousand point five zero") == "1,000.50"
}

test "a last scale of a million or more is kept, unless there's another above hundred" {
  expect rewritten(
    "Two Point Five Million; a billion; two hundred fifty million; "
      + "two million five hundred thousand; two point five zero thousand"
  ) == "2.5 Million; 1 billion; 250 million; 2,500,000; 2,500"
  expect rewritten("two point five lakh, or three crore") == "250,000, or 3 crore"
  expect rewrite("minus twelve-million's").changes
    == [Change { old_span: Span { start: 6, end: 12 }, new_span: Span { start: 6, end: 8 } }]
}

test rewritten {
  "twelve hundred million"                        => "1,200 million"
  "two point five zero bn"                        => "2.50 bn"
  "one hundred point five zero million"           => "100.50 million"
  "one point two three four zero hundred million" => "1.234 zero hundred million"
  "one point two three four five zero thousand"   => "1,234.5"
  "point zero thousand"                           => "0"
  "two thousand million"                          => "2,000,000,000"
  "a million million"                             => "1,000,000,000,000"
  "one billion two point five million"            => "1,002,500,000"
}

expect rewritten("two million", :digits) == "2000000"

test "a fraction is written as it was said" {
  expect rewritten("twelve and two fourths; one hundred and a half") == "12 2/4; 100 1/2"
  small = "five tenths; seven halves; two and a half; the third; zero"
  expect rewritten(small, limit: 0) == "5/10; 7/2; 2 1/2; the 3rd; 0"
  expect rewritten(small) == small
}

test rewritten {
  "half; minus a third; one-hundredth", :ordinary, 0 => "1/2; minus 1/3; 1/100"
  "twenty-one hundredths", :ordinary, 0              => "21/100"
  "twenty one-hundredths", :ordinary, 0              => "20/100"
  "two hundred and five thousandths", :ordinary, 0   => "205/1000"
  "a hundred thousandths", :ordinary, 0              => "100/1000"
  "two-hundred-five-hundredth", :ordinary, 0         => "200/500"
  "zero and zero halves", :ordinary, 0               => "0 0/2"
  "quarter of a hundred and fifty", :ordinary, 0     => "1/4 of 150"
  "two thousand halves", :ordinary, 0                => "2000/2"
  "one hundred and three quarters", :ordinary, 0     => "100 3/4"
  "a thousand and one and two thirds", :ordinary, 0  => "1,001 2/3"
  "a million and five tenths", :ordinary, 0          => "1,000,000 5/10"
}

test "a fraction of a scale is multiplied out if it comes out whole" {
  expect rewritten("three and a half thousand; a million and three quarters; a third of a million")
    == "3,500; 1,750,000; a third of a million"
  expect rewritten("half a million; a thousand and a half; two and a half billion")
    == "500,000; 1,500; 2,500,000,000"
  expect rewritten("a million and two thirds") == "a million and two thirds"
}

test "a spelled number is written as its digits" (number: u32) {
  if number >= 1_000_000 and number % 1_000_000 == 0 { return }  // This may keep its scale.
  expect rewritten(spell(number), limit: 0) == Int(number).with_commas()
}
