// Rules that hold for any text, tried on random runs of the words that matter.

import spoken { Mode, Number, Span, parse, scan, spell }

const words: List<Text> = [
  "zero", "one", "two", "five", "twelve", "nineteen", "twenty", "thirty", "hundred", "thousand",
  "million", "first", "second", "third", "twentieth", "hundredth", "thousandth", "seconds",
  "thirds", "hundredths", "half", "halves", "quarter", "quarters", "dozen", "and", "a", "of",
  "point", "oh", "minus", "double", "that", "café", "0", "7", "007", "1,200", "2.5", ".5", "3/4",
  "2½", "21st", "1,2",
]

type Word = Int where 0 <= it < 44
type Gap = Int where 0 <= it < 10
type Phrase = List<(Word, Gap)>

fn text_of(phrase: Phrase) -> Text {
  phrase
    .map(
      ((word, gap)) => words[word] + match gap {
        9 => ", "
        8 => "-"
        else => " "
      }
    )
    .join("")
}

fn check_spans(text: Str, mode: Mode) {
  var end = 0
  for number in scan(text, mode) {
    expect end <= number.span.start < number.span.end
    own = text.slice(number.span.start, number.span.end)
    expect own is some(words_of_number)
      and words_of_number.trim_chars(ascii_set(" ,")) == words_of_number
    end = number.span.end
  }
}

test "spans are in order, and never cut a character" (text: Text, phrase: Phrase, mode: Mode) {
  check_spans(text, mode)
  check_spans(text_of(phrase), mode)
}

// If it didn't, a span would have left out some of its number's words, or taken another's.
fn check_alone(text: Str, mode: Mode) {
  for number in scan(text, mode) {
    own = text[number.span.start..number.span.end]

    // The "of" in "one hundredth of it" decides what it is, without being part of it.
    after = text[number.span.end..].trim_start_chars(ascii_set(" -"))
    again = scan(if after.starts_with("of") { "{own} of" } else { own }, mode)
    expect again == [Number { ..number, span: Span { start: 0, end: own.size } }]
  }
}

test "a number's own words read as the same number" (phrase: Phrase, mode: Mode) {
  check_alone(text_of(phrase), mode)
}

test "the same holds for every three words" {
  mode = each(Mode.all)
  first = words[each(0..44)]
  for second in words {
    for third in words { check_alone("{first} {second} {third}", mode) }
  }
}

test "numbers with anything between them stay apart" (numbers: List<Int>) {
  gap = each(" or ", "; ", ". ", " - ", "\n\n", "/")
  found = scan(numbers.map(number => spell(number)).join(gap))
  expect found.map(number => number.value.to_int()) == numbers.map(number => some(number))
}
