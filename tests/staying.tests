// The numbers that rewriting leaves as they are.

import spoken { Limit, Mode, Rewritten, rewrite }
import ./helpers { extended, rewritten }

fn stays(text: Str, mode: Mode = :ordinary, limit: Limit = 10) -> Bool {
  rewrite(text, mode, extended(), limit) == Rewritten { text, changes: [] }
}

test "a number below the limit stays" {
  expect stays(each("no one waited a second", "half the time", "nine", "minus nine", "the ninth"))
  expect rewritten("ten, minus ten, the tenth") == "10, minus 10, the 10th"
  expect rewritten("the third; zero", limit: 0) == "the 3rd; 0"
  expect rewritten("ninety-nine or one hundred", limit: 100) == "ninety-nine or 100"
  expect stays("nine quintillion", limit: Int.max_value())
}

test "the limit doesn't apply to years or strings of digits" {
  expect rewritten("nineteen ten", each(Mode.year, :digits), 5000) == "1910"
}

test "a number with a figure or a group stays" {
  text = each(
    "1200 or 2.5 thousand",
    "3 million 200 thousand",
    "minus $1200",
    "twelve and ½",
    "1200th",
    "twelve point 5",
    "two dozen eggs",
    "four score and seven",
    "a dozen million",
  )
  expect stays(text, each(Mode.ordinary, :year), 0)
  expect stays(each("555-0100", "five 5 five"), :digits)
}

test "a scale with no count stays" {
  expect stays(each("a few hundred thousand", "minus hundred", "million", "the hundredth time"))
}
