// The misreadings that README.md lists, so that the list stays true.

import ./helpers { marked }

test marked {
  "between about five hundred and one thousand" => "between about [501000]"
  "between two hundred and fifty thousand people" => "between [200] and [50000] people"
  "between five hundred and one thousand and ten thousand" => "between [501000] and [10000]"
  "between ten and a quarter of a million"      => "between [41/4] of [1000000]"
  "between five hundred and a quarter of a million" => "between [2001/4] of [1000000]"
  "half a hundred and fifty"                    => "[50] and [50]"
  "half of a million and fifty"                 => "[500000] and [50]"
  "we sold a million and two thirds came back"  => "we sold [5000000/3] came back"
  "a million and five tenths"                   => "[2000001/2]"
  "a million and 3/4"                           => "[4000003/4]"
  "a thousand and three quarters"               => "[4003/4]"
  "two hundred and five thousandths"            => "[41/200]"
  "one hundredth as large"                      => "[100] as large"
  "a third more"                                => "a [3] more"
  "twenty five-dollar bills"                    => "[25]-dollar bills"
  "ten minus five"                              => "[10] [-5]"
  "five millions"                               => "[5] millions"
  "six-\nteen"                                  => "[6]-\nteen"
  "3,14"                                        => "[3],[14]"
  "1 000"                                       => "[1] [0]"
  "-USD 5"                                      => "-USD [5]"
  "1 and 1/2in"                                 => "[1] and 1/2in"
  "3 × 10²"                                     => "[3] × 10²"
}

test marked {
  "in June twenty twenty fifty people came", :year => "in June [20] [2050] people came"
  "Sept. twenty nineteen eighty-four", :year       => "Sept. [2019] [84]"
  "June twenty two thousand five", :year           => "June [22005]"
  "minus five", :digits                            => "minus [5]"
}
