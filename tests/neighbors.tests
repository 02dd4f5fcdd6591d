import ./helpers { marked }

// Each second number begins with words that the first could have taken.
test marked {
  "one hundred two hundred"                               => "[100] [200]"
  "one thousand two thousand three thousand"              => "[1000] [2000] [3000]"
  "one-hundred-two-hundred"                               => "[100]-[200]"
  "one thousand nineteen hundred"                         => "[1000] [1900]"
  "one million twelve hundred thousand"                   => "[1000000] [1200000]"
  "two million three billion"                             => "[2000000] [3000000000]"
  "five hundred thousand one million"                     => "[500000] [1000000]"
  "one hundred twenty one hundred thirty"                 => "[120] [130]"
  "twenty one hundred twenty two hundred"                 => "[2100] [2200]"
  "two thousand twenty two thousand twenty one"           => "[2020] [2021]"
  "two thousand twenty-two thousand"                      => "[2000] [22000]"
  "one hundred fifty thousand two hundred fifty thousand" => "[150000] [250000]"
  "one thousand five hundred two thousand"                => "[1500] [2000]"
  "one thousand, twenty two thousand, three thousand"     => "[1000], [22000], [3000]"
}

// These are the ends of ranges, as in "between one hundred and two hundred".
test marked {
  "one hundred and two hundred"                        => "[100] and [200]"
  "ten thousand and twenty five thousand"              => "[10000] and [25000]"
  "one thousand five hundred and two thousand"         => "[1500] and [2000]"
  "one thousand five hundred and twenty five thousand" => "[1500] and [25000]"
  "five thousand and two hundred and fifty thousand"   => "[5000] and [250000]"
  "five hundred thousand and one million"              => "[500000] and [1000000]"
  "five hundred thousand and two hundred million"      => "[500000] and [200000000]"
  "one hundred thousand and a quarter of a million"    => "[100000] and [250000]"
  "one hundred thousand and a half a million"          => "[100000] and [500000]"
  "ten thousand and three quarter million"             => "[10000] and [750000]"
  "one million, five hundred thousand and two million" => "[1500000] and [2000000]"
  "two million five hundred thousand and one million"  => "[2500000] and [1000000]"
}
