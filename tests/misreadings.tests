// The misreadings that README.md lists, so that the list stays true.

import ./helpers { marked, rewritten }

test marked {
  "between about five hundred and one thousand" => "between about [501000]"
  "between two hundred and fifty thousand people" => "between [200] and [50000] people"
  "between five hundred and one thousand and ten thousand" => "between [501000] and [10000]"
  "between ten and a quarter of a million"      => "between [41/4] of [1000000]"
  "between five hundred and a quarter of a million" => "between [2001/4] of [1000000]"
  "half a hundred and fifty"                    => "[50] and [50]"
  "half of a million and fifty"                 => "[500000] and [50]"
  "we sold a million and two thirds came back"  => "we sold [5000000/3] came back"
  "a million and five tenths"                   => "[2000001/2]"
  "a million and 3/4"                           => "[4000003/4]"
  "a thousand and three quarters"               => "[4003/4]"
  "two hundred and five thousandths"            => "[41/200]"
  "one hundredth as large"                      => "[100] as large"
  "a third more"                                => "a [3] more"
  "twenty five-dollar bills"                    => "[25]-dollar bills"
  "ten minus five"                              => "[10] [-5]"
  "five millions"                               => "[5] millions"
  "six-\nteen"                                  => "[6]-\nteen"
  "3,14"                                        => "[3],[14]"
  "1 000"                                       => "[1] [0]"
  "-USD 5"                                      => "-USD [5]"
  "1 and 1/2in"                                 => "[1] and 1/2in"
  "3 × 10²"                                     => "[3] × 10²"
  "two thousand nineteen million"               => "[2000] [19000000]"
  "one thousand and fifty million"              => "[1000] and [50000000]"
  "between one hundred and fifty thousand pounds and two hundred thousand pounds" => "between [100] and [50000] pounds and [200000] pounds"
  "between 0 and 1/2"                           => "between [1/2]"
  "1 million, 500 thousand and 250 thousand"    => "[1500000] and [250000]"
  "twenty\nfive"                                => "[25]"
  "twenty thousand-two hundred fifty thousand"  => "[20200] [50000]"
  "ten–twenty thousand"                         => "[10]–[20000]"
  "twenty, thirty or forty thousand"            => "[20], [30] or [40000]"
  "fifteen or twenty dozen"                     => "[15] or [240]"
  "two hundred first editions"                  => "[201] editions"
  "fifty one-tenth ounce coins"                 => "[51]-[10] ounce coins"
  "one hundred and one-thousandth"              => "[1/101000]"
  "ten dollars a thousand"                      => "[10] dollars [1000]"
  "at one point 1,200 people"                   => "at [28/25] people"
  "zero point three seventy-five"               => "[3/10] [75]"
  "two point five thousandths"                  => "[5/2] thousandths"
  "an HIV-negative 25-year-old"                 => "an HIV-[-25]-year-old"
  "-$ 5"                                        => "-$ [5]"
  "1·5 million"                                 => "[1]·[5000000]"
}

test marked {
  "in June twenty twenty fifty people came", :year           => "in June [20] [2050] people came"
  "Sept. twenty nineteen eighty-four", :year                 => "Sept. [2019] [84]"
  "June twenty two thousand five", :year                     => "June [22005]"
  "minus five", :digits                                      => "minus [5]"
  "in two thousand nineteen and two thirds of stores", :year => "in [6059/3] of stores"
  "one-third", :digits                                       => "[1]-third"
  "half a million", :digits                                  => "half [1000000]"
  "oh, two, oh, seven", :digits                              => "oh, [2], oh, [7]"
  "one eight hundred twenty two forty four", :digits         => "[182244]"
}

test rewritten {
  "ten–twenty thousand"              => "10–20,000"
  "twenty, thirty or forty thousand" => "20, thirty or forty thousand"
  "fifteen or twenty dozen"          => "15 or twenty dozen"
  "ten dollars a thousand"           => "10 dollars 1,000"
}

// The limits of the rules for decimals, lists, ranges and skipped figures.
test marked {
  "two point five hundred"                      => "[2] point [500]"
  "twelve point one hundred twenty-five"        => "[12] point [125]"
  "ninety-eight point twenty one hundred"       => "[98] point [2100]"
  "at one point two thousand people"            => "at [1200] people"
  "twelve thousand, five hundred and fifteen thousand" => "[12000], [515000]"
  "twelve thousand\nfive hundred and fifteen thousand" => "[12000]\n[515000]"
  "fifty thousand\ntwo hundred million"         => "[50200000000]"
  "between fifty thousand, one hundred and fifty thousand" => "between [50100] and [50000]"
  "nine hundred and twenty five hundred"        => "[920] [500]"
  "nine hundred and twenty one hundred and ten" => "[900] and [2110]"
  "10--5"                                       => "[10]--[5]"
  "-10%--5%"                                    => "[-10]%--[5]%"
  "R2 million five hundred thousand"            => "R2 million [500000]"
  "the B12 hundred-day trial"                   => "the B12 hundred-day trial"
}
