import spoken { Span }
import ./helpers { marked, parsed }

test parsed {
  "zero"                                       => "0 cardinal"
  "Seventeen"                                  => "17 cardinal"
  "forty two"                                  => "42 cardinal"
  "two hundred and five"                       => "205 cardinal"
  "two hundred five"                           => "205 cardinal"
  "two-hundred-and-five"                       => "205 cardinal"
  "a hundred and one"                          => "101 cardinal"
  "hundred thousand"                           => "100000 cardinal"
  "twenty-five hundred and six"                => "2506 cardinal"
  "twelve hundred thousand"                    => "1200000 cardinal"
  "one million and one"                        => "1000001 cardinal"
  "nine hundred and ninety-nine thousand and nine" => "999009 cardinal"
  "one million, twenty-two thousand, and five" => "1022005 cardinal"
  "two thousand five hundred million"          => "2500000000 cardinal"
  "a million million"                          => "1000000000000 cardinal"
  "minus forty"                                => "-40 cardinal"
  "negative zero"                              => "0 cardinal"
  "ten quintillion and one"                    => "10000000000000000001 cardinal"
}

test marked {
  "five six"                          => "[5] [6]"
  "twenty thirty"                     => "[20] [30]"
  "twenty twelve"                     => "[20] [12]"
  "ten five"                          => "[10] [5]"
  "twenty-one two"                    => "[21] [2]"
  "twenty and five"                   => "[20] and [5]"
  "twenty zero"                       => "[20] [0]"
  "one hundred zero"                  => "[100] [0]"
  "zero hundred five"                 => "[0] [5]"
  "one hundred five six"              => "[105] [6]"
  "one thousand hundred"              => "[1000] [100]"
  "a hundred hundred"                 => "[100] [100]"
  "million million million"           => "[1000000000000] [1000000]"
  "a hundred and counting"            => "[100] and counting"
  "a thousand and a hundred"          => "[1000] and [100]"
  "five minus minus six"              => "[5] minus [-6]"
  "twenty, five"                      => "[20], [5]"
  "one hundred, five"                 => "[100], [5]"
  "in two thousand, five people left" => "in [2000], [5] people left"
  "twenty\u{2028}\u{2028}five"        => "[20]\u{2028}\u{2028}[5]"
  "Twenty\u{2029}five"                => "[20]\u{2029}[5]"
  "Twenty. Five."                     => "[20]. [5]."
  "a twenty-five-year-old café"       => "a [25]-year-old café"
}

test marked {
  "two million's worth"          => "[2000000]'s worth"
  "half a million’s worth"       => "[500000]’s worth"
  "room twenty-one's key"        => "room [21]'s key"
  "one's own, and one's friends" => "one's own, and one's friends"
}

test "parse takes one number and nothing else" {
  expect spoken.parse(" \u{a0}forty-two\n").span == Span { start: 3, end: 12 }
  expect spoken.parse(each("", "  ", "and", "a", "apples")) fails :no_number
  expect spoken.parse("five six") fails :second_number(Span { start: 5, end: 8 })
  expect spoken.parse("five apples ") fails :extra_text(Span { start: 5, end: 11 })
  expect spoken.parse(" about five") fails :extra_text(Span { start: 1, end: 6 })
  expect spoken.parse("one hundred and") fails :extra_text(Span { start: 12, end: 15 })
}

test "a refusal says where the trouble is" {
  expect parsed("apples") == "there's no number in the text"
  expect parsed("five six") == "a second number begins at byte 5"
  expect parsed("five apples") == "the text at byte 5 isn't part of the number"
}
