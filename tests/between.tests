import spoken { Mode, Vocabulary, scan }
import ./helpers { listed, marked, parsed, value_alone }

test listed {
  "between five hundred and one thousand"            => "five hundred = 500 cardinal; one thousand = 1000 cardinal"
  "Between five hundred and one point five thousand" => "five hundred = 500 cardinal; one point five thousand = 1500 decimal"
}

test marked {
  "Between five hundred and one thousand five hundred and fifty" => "Between [500] and [1550]"
  "between minus five hundred and one thousand"                  => "between [-500] and [1000]"
  "between two thousand five hundred and one million"            => "between [2500] and [1000000]"
  "between a hundred and twenty dozen"                           => "between [100] and [240]"
  "between five hundred and one thousand and counting"           => "between [500] and [1000] and counting"
  "between five hundred and one thousand, and two more"          => "between [500] and [1000], and [2] more"
}

// These aren't cut.
test marked {
  "Five hundred and one thousand"                                 => "[501000]"
  "Shared between two hundred and five people"                    => "Shared between [205] people"
  "Shared between two and a half million people"                  => "Shared between [2500000] people"
  "between ten hundred and one thousand"                          => "between [1001000]"
  "between about five hundred and one thousand"                   => "between about [501000]"
  "between, five hundred and one thousand"                        => "between, [501000]"
  "between minus five hundred and one thousandth"                 => "between minus [501000]"
  "between five hundred and a quarter of a million"               => "between [2001/4] of [1000000]"
  "Between one hundred and two thousand and two hundred thousand" => "Between [102000] and [200000]"
}

test "each end of a range is a year if it would be one alone" {
  expect listed("between fifteen hundred and three thousand", :year)
    == "fifteen hundred = 1500 year; three thousand = 3000 year"
  expect listed("between five hundred and one thousand", :year)
    == "five hundred = 500 cardinal; one thousand = 1000 year"
}

test "a string of digits isn't cut" {
  expect marked("between five hundred and one thousand", :digits) == "between [501000]"
}

test "\"between\" is otherwise a word like any other" {
  expect marked("a third between them") == "a [3] between them"

  var vocabulary = Vocabulary.english()
  vocabulary.add("between", :same_as("and"))
  expect marked("a hundred between one", vocabulary: vocabulary) == "[101]"
}

// Size never passes over a range's "and" for a later space. Given where the first number would
// otherwise end, returns its last "and" if the whole number after that reads on past there.
fn cut_kept_at_and(text: Str, end: Size) -> Size? {
  for at in reverse 0..end {
    said = text[at..end].strip_prefix(" and ") else continue
    is_whole = parsed(said).ends_with("cardinal")
    reads_on = scan(text[end - said.size..]).first() is some(next) and next.span.end > said.size
    return if is_whole and reads_on { at } else { none }
  }

  none
}

// A plain model of the rule. It begins from what's found after a word that has no rule.
fn listed_after_between(text: Str, mode: Mode) -> Text {
  uncut = listed("near {text}", mode)
  numbers = scan(text, mode)
  first = numbers.first() else return uncut
  if first.span.start > 0 { return uncut }

  if cut_kept_at_and(text, first.span.end) is some(at) {
    return "{listed(text[..at], mode)}; {listed(text[at + " and ".size..], mode)}"
  }

  if numbers.get(1) is some(next) and text[first.span.end..next.span.start] == " and " {
    return uncut
  }

  for at in 0..first.span.end {
    before = text[..at]
    rest = text[at..first.span.end].strip_prefix(" and ") else continue
    if before.ends_with("hundred")
        and value_alone(before)?.to_float() is some(low)
        and value_alone(rest)?.to_float() is some(high)
        and high.abs() > low.abs() {
      return "{listed(before, mode)}; {listed(text[at + " and ".size..], mode)}"
    }
  }

  uncut
}

const endings: List<Text> = [
  "two", "twenty", "hundred and", "thousand", "million", "thousandth", "and", "a half", "quarters",
  "dozen", "point", "7",
]

test "a number after \"between\" is cut just where the model says, whatever three words end it" {
  start = each("five hundred", "minus twelve hundred", "a thousand two hundred", "nine thousand")
  mode = each(Mode.ordinary, :year)
  first = each("two", "twenty", "a half", "7")
  for code in 0..endings.size.pow(3) {
    words = List.filled_by(3, at => endings[code / endings.size.pow(at) % endings.size])
    text = "{start} and {first} {words.join(" ")}"
    expect (text, listed("between {text}", mode)) == (text, listed_after_between(text, mode))
  }
}
