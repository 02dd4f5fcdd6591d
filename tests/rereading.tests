// Figures that would change how a number is read.

import ./helpers { rewritten }

test "figures that would run together, or take a sign, stay in words" {
  expect rewritten("Forty men, twelve/twenty, eleven,two hundred, then -fifteen and sixty")
    == "40 men, twelve/twenty, eleven,two hundred, then -fifteen and 60"
  expect rewritten("add five one half cups to six", limit: 0) == "add five one half cups to 6"
}

test rewritten {
  "ten; twelve/twenty/thirty; ten"    => "10; twelve/twenty/thirty; 10"
  "ten; twelve.twenty; 5/twelve; ten" => "10; twelve.twenty; 5/twelve; 10"
  "ten; minus $twelve; ten"           => "10; minus $twelve; 10"
  "ten; the twenty's; ten"            => "10; the twenty's; 10"
  "ten; twelve 1/2; twelve ½in; ten"  => "10; twelve 1/2; twelve ½in; 10"
  "ten; ten–-twelve; ten"             => "10; 10–-twelve; 10"
  "ten; minus twelve--5; ten"         => "10; minus twelve--5; 10"
  "ten,eleven,twelve"                 => "10,11,12"
}

test "figures that would spoil the words before or after them stay, and no others" {
  expect rewritten("twelve quarter of a hundred and fifty, twelve")
    == "12 quarter of a hundred and fifty, 12"
  expect rewritten("ten, a two point five second twenty-yard dash")
    == "10, a two point five second 20-yard dash"
  expect rewritten("ten, two point five second") == "10, two point five second"
  expect rewritten("ten, twelve$-5") == "10, twelve$-5"
}

test "a string of digits keeps its digits" {
  expect rewritten("oh one; five.six; one,oh seven; two", :digits)
    == "01; five.six; one,oh seven; 2"
}

// Each "a quarter-million" could be 250,000, until the one beside it is put back in words.
test "words that are put back may need the next number's words back too, and so on" {
  chain = "million and a quarter-".repeat(each(1, 2, 3, 30))
  expect rewritten("ten, {chain} or ten") == "10, {chain} or 10"
}

// The hyphens that lead to "halves" are all that keeps "twenty one" from being 21.
test "figures stay if they would spoil words at the far end of a chain of hyphens" {
  chain = "twenty {"one-".repeat(each(1..12))}twenty-halves"
  expect rewritten("ten; {chain} or ten") == "10; {chain} or 10"
}

// "1/2$-20" has no sign, but "half$-20" does.
test "putting a passage back in words doesn't spoil the number after it" {
  chain = "five hundred-twenty-nineteen-five-five-nineteen-twelve-five-half$-twenty"
  expect rewritten("ten; {chain}; ten", limit: 0) == "10; {chain}; 10"
}
