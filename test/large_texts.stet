// Scans texts of about a megabyte, including those that would be slow if a reader looked over the
// same words again and again.

import spoken { Mode }

fn check(name: Str, text: Str, mode: Mode, expected: Int) {
  count = spoken.scan(text, mode).size
  if count != expected { panic("{name}: found {count} numbers, and not {expected}") }
}

fn main() {
  sentence = "About two hundred and five came on the twenty-first, and 2.5 million didn't.\n"
  check("prose", sentence.repeat(15_000), :ordinary, 45_000)
  check("neighbors", "one hundred ".repeat(100_000), :ordinary, 100_000)
  check("scales", "million ".repeat(100_000), :ordinary, 50_000)
  check("dozens", "a dozen and ".repeat(100_000), :ordinary, 100_000)
  check("hyphens", "one-".repeat(250_000) + "thirds", :ordinary, 250_000)
  check("commas", "1,".repeat(250_000), :ordinary, 250_000)
  check("years", "twelve ".repeat(150_000), :year, 75_000)
  check("digit words", "oh one ".repeat(150_000), :digits, 1)
  check("decimal words", "one point " + "one two ".repeat(25_000), :ordinary, 1)
  check("a long numeral", "1234567890".repeat(100_000), :ordinary, 1)
}
