import spoken { Mode, Style, parse, scan, spell }
import ./helpers { extended, marked, rewritten, value_alone }

// Each second number begins with words that the first could have taken.
test marked {
  "one hundred two hundred"                               => "[100] [200]"
  "one thousand two thousand three thousand"              => "[1000] [2000] [3000]"
  "one-hundred-two-hundred"                               => "[100]-[200]"
  "one thousand nineteen hundred"                         => "[1000] [1900]"
  "one million twelve hundred thousand"                   => "[1000000] [1200000]"
  "two million three billion"                             => "[2000000] [3000000000]"
  "five hundred thousand one million"                     => "[500000] [1000000]"
  "one hundred twenty one hundred thirty"                 => "[120] [130]"
  "twenty one hundred twenty two hundred"                 => "[2100] [2200]"
  "two thousand twenty two thousand twenty one"           => "[2020] [2021]"
  "two thousand twenty-two thousand"                      => "[2000] [22000]"
  "one hundred fifty thousand two hundred fifty thousand" => "[150000] [250000]"
  "one thousand five hundred two thousand"                => "[1500] [2000]"
  "one thousand, twenty two thousand, three thousand"     => "[1000], [22000], [3000]"
}

// These are the ends of ranges, as in "between one hundred and two hundred".
test marked {
  "one hundred and two hundred"                        => "[100] and [200]"
  "ten thousand and twenty five thousand"              => "[10000] and [25000]"
  "one thousand five hundred and two thousand"         => "[1500] and [2000]"
  "one thousand five hundred and twenty-five thousand" => "[1500] and [25000]"
  "five thousand and two hundred and fifty thousand"   => "[5000] and [250000]"
  "five hundred thousand and one million"              => "[500000] and [1000000]"
  "five hundred thousand and two hundred million"      => "[500000] and [200000000]"
  "one hundred thousand and a quarter of a million"    => "[100000] and [250000]"
  "one hundred thousand and a half a million"          => "[100000] and [500000]"
  "ten thousand and three quarter million"             => "[10000] and [750000]"
  "one million, five hundred thousand and two million" => "[1500000] and [2000000]"
  "two million five hundred thousand and one million"  => "[2500000] and [1000000]"
}

// A list is cut at the last comma or line break that can part it, unless an "and" settles it.
test marked {
  "One hundred thousand, two hundred and fifty thousand"    => "[100000], [250000]"
  "Fifty million, one hundred and fifty million"            => "[50000000], [150000000]"
  "Fifty thousand\none hundred and fifty thousand"          => "[50000]\n[150000]"
  "Fifty thousand\none hundred fifty thousand"              => "[50000]\n[150000]"
  "Twelve thousand, five hundred and fifteen thousand"      => "[12000], [515000]"
  "one million\ntwo thousand\nfive hundred million"         => "[1002000]\n[500000000]"
  "fifty thousand, one hundred and two point five thousand" => "[50000], [102500]"
  "One million, two hundred and fifty thousand"             => "[1250000]"
  "One million, two hundred thousand, two million"          => "[1200000], [2000000]"
  "one million and two thousand\nfive hundred million"      => "[1000000] and [2500000000]"
  "Twelve thousand five hundred and fifteen thousand"       => "[12500] and [15000]"
}

test "a list of amounts is rewritten amount by amount" {
  text = "One hundred thousand, two hundred and fifty thousand or five hundred thousand pounds"
  expect rewritten(text) == "100,000, 250,000 or 500,000 pounds"
}

test "a comma or a line break doesn't settle the cut straight after \"between\"" {
  mode = each(Mode.all)
  range = "twelve thousand{each(", ", "\n")}five hundred and fifteen thousand"
  expect marked("between {range}", mode) == "between [12500] and [15000]"
  expect marked("between minus {range}") == "between [-12500] and [15000]"
}

// An "and" after "hundred" doesn't settle the cut, except straight after "between".
test marked {
  "Two hundred and fifty three hundred"                        => "[250] [300]"
  "two hundred and fifty-three hundred"                        => "[200] and [5300]"
  "one thousand five hundred and twenty five thousand"         => "[1520] [5000]"
  "between one thousand five hundred and twenty five thousand" => "between [1500] and [25000]"
  "between nine hundred and twenty five hundred"               => "between [900] and [2500]"
  "between minus nine hundred and twenty five hundred"         => "between [-900] and [2500]"
  "between nine hundred and twenty five and a half hundred"    => "between [900] and [2550]"
  "between ten and two hundred and fifty three hundred"        => "between [10] and [250] [300]"
}

test "an \"and\" after \"hundred\" only settles a range's cut, in digits and in a rewrite too" {
  expect parse("Two hundred and fifty three hundred", :digits).kind == :digits("250300")
  expect marked("between nine hundred and twenty five hundred", :digits)
    == "between [900] and [2500]"
  expect rewritten("One hundred and twenty\none hundred and thirty") == "120\n130"
}

type Count = Int where 1 <= it <= 999

test "a list of round amounts is read amount by amount" (counts: List<(Count, Style)>, mode: Mode) {
  (scale, size) = each(("thousand", 1000), ("lakh", 100_000), ("billion", 1_000_000_000))
  gap = each(", ", ",\n", ", and ", " and ", "\n", " \r\n\t", "\u{2028}")
  hyphen = each("-", " ")
  text = counts.map(((count, style)) => "{spell(count, style)} {scale}").join(gap)
  var expected = counts.map(((count, _)) => "[{count * size}]").join(gap)

  // A string of digits carries on over a line break.
  if mode == :digits and not gap.has(',') and gap != " and " {
    expected = expected.replace("]{gap}[", "")
  }

  expect marked(text.replace("-", hyphen), mode, extended()) == expected
}

// A plain model of the rule. It tries every space, and keeps the pair with the smallest ratio.
fn closest_pair(text: Str) -> (Int, Int)? {
  var pairs = List<(Int, Int)>()
  for at in 0..text.size {
    if text[at] == ' '
        and value_alone(text[..at])?.to_int() is some(first)
        and value_alone(text[at..].trim_prefix(" and"))?.to_int() is some(second) {
      pairs.push((first, second))
    }
  }

  pairs.min_by(((a, b)) => F64(max(a, b)) / F64(min(a, b)))
}

type Digit = Int where 1 <= it <= 9
type Tens = Int where 2 <= it <= 9

test "numbers side by side are cut where they're closest in size, with or without \"and\"" (
  hundreds: Digit,
  tens: Tens,
  count: Digit,
  style: Style,
) {
  (thousands, scale) = each((0, "hundred"), (1000, "thousand"), (40_000, "thousand"))
  first = spell(thousands + 100 * hundreds + 10 * tens, style)

  // The last hyphen keeps the model from parting the scale from its count.
  text = "{first}{each(" ", "-")}{spell(count)}-{scale}"
  (a, b) = closest_pair(text) else panic("\"{text}\" can't be cut")
  found = scan(text, each(Mode.ordinary, :year)).map(number => "{number.value}")
  expect (text, found.join(" ")) == (text, "{a} {b}")
}
