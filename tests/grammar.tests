// Compares the parser with a plain grammar of whole numbers, which shares none of its code.

import big { Integer }
import spoken { Fraction, parse, scan }

const values = Map<Text, Int>.of_pairs([("zero", 0), ("two", 2), ("twelve", 12), ("twenty", 20)])

const scales: List<(Text, Int)> = [("million", 1_000_000), ("thousand", 1000), ("hundred", 100)]

// Returns the value of words that form one number. A strict number is one that a school would
// teach. The others are like "hundred and two", "twelve hundred" and "two thousand million".
fn value_of(words: [Str], is_strict: Bool) -> Integer? {
  for (name, scale) in scales {
    at = words.find_last_where(word => word == name) else continue
    is_bare = at == 0 and not is_strict
    count = if is_bare { Integer.from_int(1) } else { try value_of(words[..at], is_strict) }
    if is_strict and not is_positive_below(count, if scale == 100 { 10 } else { 1000 }) {
      return none
    }

    if at == words.size - 1 { return count.mul_int(scale) }

    rest = try value_of(words[at + if words[at + 1] == "and" { 2 } else { 1 }..], is_strict)
    if count.is_zero() or not is_positive_below(rest, scale) { return none }
    return count.mul_int(scale).add(rest)
  }

  match words {
    [word] => Integer.from_int(try values.get(word))
    ["twenty", "two"] => Integer.from_int(22)
    else => none
  }
}

fn is_positive_below(number: Integer, limit: Int) -> Bool {
  number.to_int() is some(n) and 0 < n < limit
}

const alphabet: List<Text> = [
  "zero", "two", "twelve", "twenty", "hundred", "thousand", "million", "and",
]

fn check(words: [Str]) {
  text = words.join(" ")
  if value_of(words, is_strict: true) is some(value) {
    expect parse(text).value == Fraction.from_integer(value)
  }

  var covered = 0
  for number in scan(text) {
    own = text[number.span.start..number.span.end].words().list()
    expect value_of(own, is_strict: false) is some(value)
      and number.value == Fraction.from_integer(value)
    covered += own.count(word => word != "and")
  }

  expect covered == words.count(word => word != "and")
}

test "in any five words, each number is well formed and no word is lost" {
  first = each(0..alphabet.size)
  for code in 0..alphabet.size.pow(4) {
    others = List.filled_by(4, at => code / alphabet.size.pow(at) % alphabet.size)
    check(([first] + others).map(at => alphabet[at][..]))
  }
}

// This leaves out "zero", which would end most numbers early.
type Pick = Int where 1 <= it < alphabet.size

test "in a longer run of words, each number is well formed and no word is lost" (
  picks: List<Pick>,
) {
  check(picks.map(at => alphabet[at][..]))
}
