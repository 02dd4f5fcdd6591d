// Rewrites texts of about a megabyte, including those that would be slow if the whole text were
// scanned again for each number that has to stay in words.

import spoken { Mode }

// The last number shows that the rest of the text is still rewritten.
fn check(name: Str, text: Str, mode: Mode, expected: Int) {
  new = spoken.rewrite("{text}! Ninety", mode)
  if not new.text.ends_with("! 90") { panic("{name}: the last number wasn't rewritten") }
  count = new.changes.size - 1
  if count != expected { panic("{name}: made {count} changes, and not {expected}") }
}

fn main() {
  sentence = "About two hundred and five came on the twenty-first, and half a million didn't.\n"
  check("prose", sentence.repeat(12_000), :ordinary, 36_000)
  check("neighbors", "ten thirty ".repeat(100_000), :ordinary, 0)
  check("years", "twelve ".repeat(150_000), :year, 75_000)
  check("pairs that run together", "twelve/twenty; ".repeat(70_000), :ordinary, 0)
  check("one word that runs together", "twelve/".repeat(150_000), :digits, 0)
  check("signs", "-fifteen ".repeat(100_000), :ordinary, 0)
  check("a chain of signs", "minus ten" + "--5".repeat(100_000), :ordinary, 0)
  check("spoiled words", "quarter of a hundred and fifty, ten; ".repeat(30_000), :ordinary, 30_000)
  check("new numbers", "ten point five second ".repeat(50_000), :ordinary, 0)
  check("each spoils the next", "thousand twelve hundredths ".repeat(40_000), :ordinary, 0)
  check("each spoils both sides", "million and a quarter-".repeat(50_000), :ordinary, 0)
  check("a long chain", "twenty " + "one-".repeat(250_000) + "twenty-halves", :ordinary, 0)
  check("many chains", "twenty one-one-one-one-one-twenty-halves or ".repeat(25_000), :ordinary, 0)
  check("digit words", "oh one ".repeat(150_000), :digits, 1)
  check("decimal words", "one point " + "one two ".repeat(25_000), :ordinary, 1)
}
