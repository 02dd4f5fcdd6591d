// Scans texts of about a megabyte, including those that would be slow if a reader looked over the
// same words again and again.

import big
import random
import spoken { Mode, Vocabulary }

fn check(name: Str, text: Str, mode: Mode, expected: Int) {
  count = spoken.scan(text, mode).size
  if count != expected { panic("{name}: found {count} numbers, and not {expected}") }
}

// Digits with no pattern, which make the fraction that takes longest to reduce.
fn scattered_digits(count: Size) -> Text {
  var rng = random.new(1)
  List.filled_by(count, _ => "{rng.below(10)}").join("")
}

// " thousand thousand million million" and so on, which is the most scales that one number can
// have.
fn every_scale() -> Text {
  List
    .filled_by(21, at => {
      words = spoken.spell_big(big.Integer.from_int(1000).pow(at + 1)).trim_prefix("one")
      "{words}{words}"
    })
    .join("")
}

// Each of these words stands for the most digits that one word can.
fn check_largest_scale() {
  var vocabulary = Vocabulary.english()
  vocabulary.add("huge", :scale(spoken.largest_exponent))
  for (mode, expected) in [(Mode.ordinary, 2000), (:year, 2000), (:digits, 1)] {
    count = spoken.scan("seven huge ".repeat(2000), mode, vocabulary).size
    if count != expected {
      panic("the largest scale: found {count} numbers, and not {expected}")
    }
  }
}

fn main() {
  check_largest_scale()
  sentence = "About two hundred and five came on the twenty-first, and 2.5 million didn't.\n"
  check("prose", sentence.repeat(15_000), :ordinary, 45_000)
  check("neighbors", "one hundred ".repeat(100_000), :ordinary, 100_000)
  check("scales", "million ".repeat(100_000), :ordinary, 50_000)
  check("dozens", "a dozen and ".repeat(100_000), :ordinary, 100_000)
  check("hyphens", "one-".repeat(250_000) + "thirds", :ordinary, 250_000)
  check("commas", "1,".repeat(250_000), :ordinary, 250_000)
  check("quotes before a sign", ("\"".repeat(1000) + "-$5 ").repeat(1000), :ordinary, 1000)
  check("ranges of years", "nineteen hundred and nineteen ten, ".repeat(30_000), :year, 60_000)
  check("ranges", "between five hundred and one thousand, ".repeat(25_000), :year, 50_000)
  check("dates", "June twenty nineteen eighty-four ".repeat(30_000), :year, 60_000)
  check(
    "fractions of more",
    "half" + " of a hundred and five thousandths".repeat(30_000),
    :ordinary,
    30_001,
  )
  check("currencies", "-US$5 minus A$6 ".repeat(60_000), :ordinary, 120_000)
  check("figures to skip", "1 1/2in 10⁻³ ".repeat(60_000) + "1" + "²".repeat(100_000), :ordinary, 0)
  check("scales to skip", "R2.5 hundred-million million ".repeat(40_000), :ordinary, 0)
  check("lists", "two hundred and fifty thousand,\n".repeat(30_000), :ordinary, 30_000)
  check("negative ranges", "-1-".repeat(150_000) + "−1–".repeat(80_000), :ordinary, 230_000)
  check("years", "twelve ".repeat(150_000), :year, 75_000)
  check("digit words", "oh one ".repeat(150_000), :digits, 1)
  check("decimal words", "one point " + "one two ".repeat(25_000), :ordinary, 1)
  check(
    "scales after a long decimal",
    "0." + scattered_digits(100_000) + every_scale(),
    :ordinary,
    1,
  )
  check("a long numeral", "1234567890".repeat(100_000), :ordinary, 1)
}
