import spoken { parse }
import ./helpers { extended, marked, parsed }

test parsed {
  "42"                     => "42 cardinal"
  "-1,234,567"             => "-1234567 cardinal"
  "21st"                   => "21 ordinal"
  "1,000TH"                => "1000 ordinal"
  "0.1"                    => "1/10 decimal"
  "−.25"                   => "-1/4 decimal"
  "1,000.50"               => "2001/2 decimal"
  "2 point 05"             => "41/20 decimal"
  "3/4"                    => "3/4 fraction"
  "3/16ths"                => "3/16 fraction"
  "1 1/2"                  => "3/2 fraction"
  "1 1\u{2044}2"           => "3/2 fraction"
  "-1-1/2"                 => "-3/2 fraction"
  "2½"                     => "5/2 fraction"
  "two and ¾"              => "11/4 fraction"
  "2 thirds"               => "2/3 fraction"
  "2.5 million"            => "2500000 decimal"
  "2.5million"             => "2500000 decimal"
  "1½ thousand"            => "1500 fraction"
  "1,500 million"          => "1500000000 cardinal"
  "3 million 200 thousand" => "3200000 cardinal"
  "5 hundred and six"      => "506 cardinal"
  "10 millionth"           => "10000000 ordinal"
}

test marked {
  "5 6"                                 => "[5] [6]"
  "20 five twenty 5"                    => "[20] [5] [20] [5]"
  "twenty 5 thousand"                   => "[20] [5000]"
  "3 million 20 years ago"              => "[3000000] [20] years ago"
  "hundred 7 hundred-hundredths"        => "[100] [7] [1]"
  "2 million 3 million"                 => "[2000000] [3000000]"
  "1.5 million 2.5 million"             => "[1500000] [2500000]"
  "1 3/2"                               => "[1] [3/2]"
  "3-5, 3%-5% and (-5)"                 => "[3]-[5], [3]%-[5]% and ([-5])"
  "2-5th May"                           => "[2]-[5] May"
  "No.5 costs $.50, or 2.50 a hundred." => "No.[5] costs $[1/2], or [5/2] [100]."
  "1,2,30,4.5"                          => "[1],[2],[30],[9/2]"
}

// A sign or a point belongs to its figures, unless it comes straight after something else.
test marked {
  "p≤.05, or ±.5"           => "p≤[1/20], or ±[1/2]"
  "a balance of -$5"        => "a balance of [-5]"
  "negative £2.5 million"   => "[-2500000]"
  "¥-500 or US$.50"         => "¥[-500] or US$[1/2]"
  "'-5' and **-6**"         => "'[-5]' and **[-6]**"
  "\u{feff}-5 to \u{2011}3" => "\u{feff}[-5] to [-3]"
  "6\"-8\" for 5€-10€"      => "[6]\"-[8]\" for [5]€-[10]€"
  "$3-$5, +/-2, or **3**-4" => "$[3]-$[5], +/-[2], or **[3]**-[4]"
}

// A sign reaches over the letters of a currency, as it does over its symbol.
test marked {
  "A loss of -A$2.5 million" => "A loss of [-2500000]"
  "-US$5 or Minus US$5"      => "[-5] or [-5]"
  "US$5-US$10"               => "US$[5]-US$[10]"
  "non-US$5"                 => "non-US$[5]"
  "-USDC$5 or -US $5"        => "-USDC$[5] or -US $[5]"
}

// The end of a range keeps its sign.
test marked {
  "95% CI −0.8–−0.2" => "[95]% CI [-4/5]–[-1/5]"
  "−10–−5 or -10–-5" => "[-10]–[-5] or [-10]–[-5]"
  "−10-−5 or -10--5" => "[-10]-[-5] or [-10]-[-5]"
  "−$10–−$5"         => "[-10]–[-5]"
  "−10°C–−5°C"       => "[-10]°C–[-5]°C"
  "**−10**–**−5**"   => "**[-10]**–**[-5]**"
}

// These dashes aren't signs.
test marked {
  "−10–5"                  => "[-10]–[5]"
  "pages 10--15"           => "pages [10]--[15]"
  "it was cold--5 degrees" => "it was cold--[5] degrees"
  "3-10--15"               => "[3]-[10]--[15]"
  "-10---5 or -10 --5"     => "[-10]---[5] or [-10] --[5]"
  "-10––5 or -10-–5"       => "[-10]––[5] or [-10]-–[5]"
  "-1 3/2--5"              => "[-1] [3/2]--[5]"
}

test "figures that aren't one number give no value" {
  text = each(
    "1.2.3",
    "12/25/2020",
    "1/0",
    "1,00,000",
    "1,234,5",
    "0,123",
    "B12",
    "5k",
    "1e5",
    "1.5e-3",
    "6.02E+23",
    "2.5th",
    "1/2in",
    "2½in",
    "1 1/2in",
    "1-1/2in",
    "2 ½in",
  )
  expect marked(text) == text
}

// These are split, and not skipped whole.
test marked {
  "5.e-3"        => "[5].e-[3]"
  "1.234.567,89" => "1.234.567,[89]"
}

test "the scales of skipped figures give no value" {
  text = each(
    "A loss of R2.5 million",
    "-USD5 million",
    "a R2.5-million loss",
    "R3 hundred thousand",
    "Rs5 lakh",
    "Rs 1,20,000 lakh",
    "R3hundred thousand",
    "R2 million's worth",
    "the R5 millionth",
  )
  expect marked(text, each(spoken.Mode.all), extended()) == text
}

// No skipped figures count these scales.
test marked {
  "US$2.5 million"             => "US$[2500000]"
  "USD 5 million"              => "USD [5000000]"
  "a few hundred"              => "a few [100]"
  "form B12 two hundred times" => "form B12 [200] times"
  "B12 for a few hundred"      => "B12 for a few [100]"
  "B12, hundred"               => "B12, [100]"
  "B12\n\nHundred"             => "B12\n\n[100]"
  "a B2B million-dollar deal"  => "a B2B [1000000]-dollar deal"
}

// Only figures that would be one mixed number are skipped together.
test marked {
  "1 1/2 in"           => "[3/2] in"
  "1 1/2-inch"         => "[3/2]-inch"
  "1 1/2million"       => "[1500000]"
  "1 3/2in"            => "[1] 3/2in"
  "2, 1/2in"           => "[2], 1/2in"
  "two 1/2in bolts"    => "[2] 1/2in bolts"
  "a third 1/2in bolt" => "a [3] 1/2in bolt"
}

test "the whole number of a skipped mixed number is still a digit, or a decimal's places" {
  expect marked("1 1/2in", :digits) == "[1] 1/2in"
  expect marked("two point 1 1/2in") == "[21/10] 1/2in"
}

test "figures with raised digits give no value, in any mode" {
  mode = each(spoken.Mode.all)
  expect marked("10² or 10⁻³", mode) == "10² or 10⁻³"
  expect marked("10 m², 10 ² and 10⁻", mode) == "[10] m², [10] ² and [10]⁻"
  expect marked("ten² and 10.²", mode) == "[10]² and [10].²"
}

test "each fraction sign has its value" {
  expect marked("½ ⅓ ⅔ ¼ ¾ ⅕ ⅖ ⅗ ⅘") == "[1/2] [1/3] [2/3] [1/4] [3/4] [1/5] [2/5] [3/5] [4/5]"
  expect marked("⅙ ⅚ ⅐ ⅛ ⅜ ⅝ ⅞ ⅑ ⅒") == "[1/6] [5/6] [1/7] [1/8] [3/8] [5/8] [7/8] [1/9] [1/10]"
}

test "a numeral may be of any length" {
  digits = "123456789".repeat(1000)
  expect parsed("{digits} thousand") == "{digits}000 cardinal"
}

test "any Int reads from its figures" (number: Int) {
  expect parse("{number}").value.to_int() == number
  expect parse(number.with_commas()).value.to_int() == number
}
