// The numbers that rewriting leaves as they are.

import spoken { Limit, Mode, Rewritten, rewrite }
import ./helpers { extended, rewritten }

fn stays(text: Str, mode: Mode = :ordinary, limit: Limit = 10) -> Bool {
  rewrite(text, mode, extended(), limit) == Rewritten { text, changes: [] }
}

test "a number below the limit stays" {
  expect stays(each("no one waited a second", "half the time", "nine", "minus nine", "the ninth"))
  expect rewritten("ten, minus ten, the tenth") == "10, minus 10, the 10th"
  expect rewritten("the third; zero", limit: 0) == "the 3rd; 0"
  expect rewritten("ninety-nine or one hundred", limit: 100) == "ninety-nine or 100"
  expect stays("nine quintillion", limit: Int.max_value())
}

test "the limit doesn't apply to years or strings of digits" {
  expect rewritten("nineteen ten", each(Mode.year, :digits), 5000) == "1910"
}

test "a number with a figure or a group stays" {
  text = each(
    "1200 or 2.5 thousand",
    "3 million 200 thousand",
    "minus $1200",
    "twelve and ½",
    "1200th",
    "twelve point 5",
    "two dozen eggs",
    "four score and seven",
    "a dozen million",
  )
  expect stays(text, each(Mode.ordinary, :year), 0)
  expect stays(each("555-0100", "five 5 five"), :digits)
}

test "a scale with no count stays" {
  expect stays(each("a few hundred thousand", "minus hundred", "million", "the hundredth time"))
}

test "two cardinals side by side stay" {
  expect stays(each("at ten thirty", "fifty-fifty", "nineteen eighty-four", "minus ten thirty"))
  expect stays(
    "ten{each("  ", "\t", "\u{a0}", "\u{2011}")}{each("thirty", "30", "five", "a dozen")}"
  )
  expect stays("10 thirty forty")
}

test rewritten {
  "ten\nthirty"           => "10\n30"
  "ten-\nthirty"          => "10-\n30"
  "ten - thirty"          => "10 - 30"
  "ten, thirty"           => "10, 30"
  "ten -30"               => "10 -30"
  "ten thirtieth"         => "10 30th"
  "ten thirty point five" => "10 30.5"
}

test "a cardinal before \"oh\", a decade or \"hundreds\" stays" {
  expect stays(each("at ten oh five", "the nineteen eighties"))
  word = each(
    "oh",
    "O",
    "hundreds",
    "twenties",
    "thirties",
    "forties",
    "fifties",
    "sixties",
    "Seventies",
    "eighties",
    "nineties",
  )
  expect stays("nineteen{each(" ", "-", "\n")}{word}.")
  expect rewritten("nineteen{each(", ", "\n\n")}{word}").starts_with("19")
  expect rewritten("ten o'clock, ten tens, the tenth eighties")
    == "10 o'clock, 10 tens, the 10th eighties"
}

test "two numbers that may share a scale stay" {
  text = each(
    "Two or three hundred",
    "between twenty and thirty thousand",
    "twenty-to-thirty thousand",
    "ten OR\n30 thousand",
    "20 to thirty million",
    "minus ten to minus twelve thousand",
    "ten to -12 thousand",
    "one point five to two and a half million",
    "half to a million",
    "the ten or twenty thousandth",
    "two thousand and four or two thousand five hundred",
  )
  expect stays(text, limit: 0)
  expect stays("twenty to thirty thousand", each(Mode.all))
}

test rewritten {
  "Fifty to two hundred"                               => "50 to 200"
  "between five hundred and one thousand"              => "between 500 and 1,000"
  "twenty to twenty thousand"                          => "20 to 20,000"
  "minus forty to thirty thousand"                     => "minus 40 to 30,000"
  "one to a million"                                   => "one to 1 million"
  "twenty to thirty thousand and one"                  => "20 to 30,001"
  "twenty, or thirty thousand"                         => "20, or 30,000"
  "twenty to about thirty thousand"                    => "20 to about 30,000"
  "twenty to\n\nthirty thousand"                       => "20 to\n\n30,000"
  "twenty by thirty thousand"                          => "20 by 30,000"
  "two thousand and five or two thousand five hundred" => "2,005 or 2,500"
}

test "without its last word, \"two thousand five hundred\" is 2,005" {
  expect stays("{each("one", "One")} thousand to two thousand five hundred")
  expect rewritten("three thousand to two thousand five hundred") == "3,000 to 2,500"
}

test "a number with a space in it and a hyphen after it stays" {
  expect stays(each("twenty five-dollar bills", "a million first-time buyers", "minus ten-fold"))
  expect stays("two hundred\u{2011} and three hundred-page books", each(Mode.all))
  expect rewritten("a twenty-{each("", "\n")}five-year lease") == "a 25-year lease"
  expect rewritten("twenty five - or so") == "25 - or so"
}
