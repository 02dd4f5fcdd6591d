import ./helpers { listed, marked }

test listed {
  "between five hundred and one thousand"            => "five hundred = 500 cardinal; one thousand = 1000 cardinal"
  "Between five hundred and one point five thousand" => "five hundred = 500 cardinal; one point five thousand = 1500 decimal"
}

test marked {
  "Between five hundred and one thousand five hundred and fifty" => "Between [500] and [1550]"
  "between minus five hundred and one thousand"                  => "between [-500] and [1000]"
  "between two thousand five hundred and one million"            => "between [2500] and [1000000]"
  "between a hundred and twenty dozen"                           => "between [100] and [240]"
  "between five hundred and one thousand and counting"           => "between [500] and [1000] and counting"
  "between five hundred and one thousand, and two more"          => "between [500] and [1000], and [2] more"
}

// These aren't cut.
test marked {
  "Five hundred and one thousand"                                 => "[501000]"
  "Shared between two hundred and five people"                    => "Shared between [205] people"
  "Shared between two and a half million people"                  => "Shared between [2500000] people"
  "between ten hundred and one thousand"                          => "between [1001000]"
  "between about five hundred and one thousand"                   => "between about [501000]"
  "between, five hundred and one thousand"                        => "between, [501000]"
  "between five hundred and a quarter of a million"               => "between [2001/4] of [1000000]"
  "Between one hundred and two thousand and two hundred thousand" => "Between [102000] and [200000]"
}

test "each end of a range is a year if it would be one alone" {
  expect listed("between fifteen hundred and three thousand", :year)
    == "fifteen hundred = 1500 year; three thousand = 3000 year"
  expect listed("between five hundred and one thousand", :year)
    == "five hundred = 500 cardinal; one thousand = 1000 year"
}

test "a string of digits isn't cut" {
  expect marked("between five hundred and one thousand", :digits) == "between [501000]"
}
