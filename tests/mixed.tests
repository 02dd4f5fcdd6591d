import big { Integer, Nat }
import spoken { Fraction, Vocabulary, parse, scan, spell }
import ./helpers { marked, parsed }

test parsed {
  "two and a half"                                  => "5/2 fraction"
  "two-and-a-half"                                  => "5/2 fraction"
  "minus one and two thirds"                        => "-5/3 fraction"
  "two and one hundredth"                           => "201/100 fraction"
  "one hundred and a half"                          => "201/2 fraction"
  "one hundred and one third"                       => "301/3 fraction"
  "one hundred and three quarters"                  => "403/4 fraction"
  "one hundred and five halves"                     => "105/2 fraction"
  "two and one hundred and twenty-five thousandths" => "17/8 fraction"
  "three and a half thousand"                       => "3500 fraction"
  "two and three quarter million"                   => "2750000 fraction"
  "one hundred and two and a half thousand"         => "102500 fraction"
  "two million three and a half thousand"           => "2003500 fraction"
  "a million and a half"                            => "1500000 fraction"
  "one thousand and one half"                       => "2001/2 fraction"
  "half a million"                                  => "500000 fraction"
  "quarter million"                                 => "250000 fraction"
  "a third of a million"                            => "1000000/3 fraction"
  "three quarters of a hundred thousand"            => "75000 fraction"
}

test marked {
  "two and five halves"                           => "[2] and [5/2]"
  "one half and three quarters"                   => "[1/2] and [3/4]"
  "two and a half and a half"                     => "[5/2] and [1/2]"
  "two and a half three"                          => "[5/2] [3]"
  "half a cup"                                    => "[1/2] a cup"
  "his first half million"                        => "his [1] [500000]"
  "in the first half a million left"              => "in the [1] half [1000000] left"
  "last quarter a million joined"                 => "last quarter [1000000] joined"
  "half a million five"                           => "[500000] [5]"
  "a million half a million"                      => "[1000000] [500000]"
  "a million and a half million"                  => "[1000000] and [500000]"
  "one million and two and a half million"        => "[1000000] and [2500000]"
  "one and a half million two and a half million" => "[1500000] [2500000]"
  "between two million and three quarters of a billion" => "between [2000000] and [750000000]"
  "half a million million million"                => "[500000000000] [1000000]"
}

// Halves, thirds and quarters after a million or more are parts of it. Other fractions aren't.
test parsed {
  "A million and three quarters"           => "1750000 fraction"
  "Two million and one half"               => "2500000 fraction"
  "a million and a third"                  => "4000000/3 fraction"
  "a billion and two thirds"               => "5000000000/3 fraction"
  "minus 2 million and three-fourths"      => "-2750000 fraction"
  "one billion two million and 3 quarters" => "1002750000 fraction"
  "one million and five tenths"            => "2000001/2 fraction"
  "one million and a twenty-fourth"        => "24000001/24 fraction"
  "one million and 3/4"                    => "4000003/4 fraction"
  "one million and five quarters"          => "1000005/4 fraction"
  "one thousand and one third"             => "3001/3 fraction"
  "a dozen and three quarters"             => "51/4 fraction"
}

// A fraction doesn't take just the start of the number after "of".
test marked {
  "Half of a hundred and fifty"                              => "[1/2] of [150]"
  "A third of a hundred and fifty thousand"                  => "[1/3] of [150000]"
  "three quarters of a thousand two hundred"                 => "[3/4] of [1200]"
  "half of a thousand two hundred and five"                  => "[1/2] of [1205]"
  "half of a million, two hundred thousand"                  => "[1/2] of [1200000]"
  "half of a hundred and a half"                             => "[1/2] of [201/2]"
  "minus 0.5 of a hundred point five"                        => "[-1/2] of [201/2]"
  "quarter of a hundred and fifty"                           => "[1/4] of [150]"
  "half of a hundred thousand"                               => "[50000]"
  "half of a hundred dozen"                                  => "[600]"
  "half of a million and a half"                             => "[500000] and [1/2]"
  "half of a million 20 years ago"                           => "[500000] [20] years ago"
  "half a hundred and fifty"                                 => "[50] and [50]"
  "between half of a hundred and two hundred"                => "between [50] and [200]"
  "between half of a hundred and two and a half hundred"     => "between [50] and [250]"
  "between a quarter of a million and five hundred thousand" => "between [250000] and [500000]"
}

const endings: List<Text> = [
  "two", "twenty", "hundred", "thousand", "million", "fifth", "thousandth", "and", "a half",
  "quarters", "dozen", "point", "7", ",",
]

// Whether a number that begins with "a" has more words added straight after its scales.
fn adds_to_scale(number: Str) -> Bool {
  words = number.words().map(word => Text(word))
  at = 1
    + (words[1..].find_where(word => word is not "hundred" | "thousand" | "million")
      else return false)
  match words[at] {
    "and" => words[at - 1] == "hundred"
    "thousandth" | "quarters" | "dozen" => false
    else => true
  }
}

test "the number after \"of\" is read whole just when it adds to its scale" {
  scale = each("a hundred", "a thousand", "a million")
  first = each(endings)
  for code in 0..endings.size.pow(3) {
    words = List.filled_by(3, at => endings[code / endings.size.pow(at) % endings.size])
    text = "{scale} {first} {words.join(" ")}"
    own = text[..scan(text)[0].span.end]
    is_read_whole = marked("two thirds of {text}") == "[2/3] of {marked(text)}"
    expect (text, is_read_whole) == (text, adds_to_scale(own))
  }
}

test "a bare portion is part of a scale or a group just when it counts one" {
  (unit, size) =
    each(("hundred", 100), ("thousand", 1000), ("billion", 1_000_000_000), ("dozen", 12))
  (before, shown) = each(("", ""), ("last ", "last "), ("first ", "[1] "), ("21st ", "[21] "))
  gap = each(" ", "-")
  expect marked("{before}half{gap}{unit}") == "{shown}[{size / 2}]"
  expect marked("{before}quarter{gap}{unit}") == "{shown}[{size / 4}]"
  expect marked("{before}quarter a {unit}") == "{shown}quarter [{size}]"
}

test "a fraction is part of the scale before it just where the rule says" {
  exponent = each(2, 3, 5, 6, 7, 9, 63, 1000)
  var vocabulary = Vocabulary.english()
  vocabulary.add("zillion", :scale(exponent))
  scale = Integer.from_int(10).pow(exponent)
  (count, whole) = each(("a", 1), ("twenty-one", 21), ("3", 3))
  for (name, plural, bottom) in [
    ("half", "halves", 2),
    ("third", "thirds", 3),
    ("quarter", "quarters", 4),
    ("fourth", "fourths", 4),
    ("fifth", "fifths", 5),
    ("eighth", "eighths", 8),
    ("twenty-third", "twenty-thirds", 23),
  ] {
    for top in 1..min(bottom, 8) {
      said = if top == 1 { name } else { plural }
      var ways = List<Text>()
      ways.extend(["{spell(top)} {said}", "{spell(top)}-{said}", "{top}/{bottom}"])
      if top == 1 { ways.push("a {name}") }
      for words in ways {
        is_of_scale = (exponent >= 6 and bottom <= 4 and not words.has('/'))
          or (exponent >= 3 and words is "a half" | "a quarter")
        part = if is_of_scale { scale.mul_int(top) } else { Integer.from_int(top) }
        expected = Fraction.of(scale.mul_int(whole * bottom).add(part), Nat.from_u64(u64(bottom)))
        text = "{count} zillion and {words}"
        expect (text, some(parse(text, vocabulary: vocabulary).value)) == (text, expected)
      }
    }
  }
}

type Eighths = Int where 2 <= it <= 7

test "any whole number can have a fraction after it" (whole: u32, eighths: Eighths) {
  expected = Fraction.of(Integer.from_int(8 * Int(whole) + eighths), Nat.from_u64(8))
  expect parse("{spell(whole)} and {spell(eighths)} eighths").value == expected
}
