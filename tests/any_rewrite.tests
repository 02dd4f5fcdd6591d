// Rules of rewriting that hold for any text, tried on random runs of the words that matter.

import spoken { Limit, Mode, Number, Rewritten, rewrite, scan }
import ./helpers { extended, rewritten }

const words: List<Text> = [
  "zero", "one", "five", "twelve", "nineteen", "twenty", "hundred", "thousand", "million", "crore",
  "first", "second", "third", "hundredth", "thirds", "hundredths", "half", "halves", "quarter",
  "dozen", "and", "and a", "of a", "point", "oh", "minus", "double", "between", "June", "café",
  "one's", "7", "007", "200", "3/4", "½in",
]

// The first is the usual one, and most of the others mean more beside figures than beside words.
const gaps: List<Text> = [" ", "\n", "-", ", ", ",", "/", ".", " -", "€", "'s ", "--", "–-"]

// A random phrase draws from these, so about half of its gaps are spaces, and words often join up.
const drawn_gaps: List<Text> = gaps + List.filled(10, Text(" "))

type Word = Int where 0 <= it < words.size
type Gap = Int where 0 <= it < drawn_gaps.size
type Phrase = List<(Word, Gap)>

fn text_of(phrase: Phrase) -> Text {
  phrase.map(((word, gap)) => words[word] + drawn_gaps[gap]).join("")
}

fn value_of(number: Number) -> Text {
  if number.kind is :digits(digits) { "string {digits}" } else { "{number.value}" }
}

// Undoes the changes one at a time, as an editor would. Going backward keeps their spans true.
fn undone(new: Rewritten, old_text: Str) -> Text {
  var text = copy new.text
  for change in reverse new.changes {
    text = text[..change.new_span.start]
      + old_text[change.old_span.start..change.old_span.end]
      + text[change.new_span.end..]
  }

  text
}

fn check(text: Str, mode: Mode, limit: Limit) {
  vocabulary = extended()
  new = rewrite(text, mode, vocabulary, limit)
  numbers = scan(text, mode, vocabulary)
  expect scan(new.text, mode, vocabulary).map(value_of) == numbers.map(value_of)
  expect undone(new, text) == text
  for change in new.changes {
    expect numbers.any(number => {
      number.span.start <= change.old_span.start < change.old_span.end <= number.span.end
    })

    figures = new.text[change.new_span.start..change.new_span.end]
    expect figures.get(0) is some('0'..='9')
  }
}

test "no number changes, and undoing gives back the old text" (
  text: Text,
  phrase: Phrase,
  mode: Mode,
) {
  check(each(text, text_of(phrase)), mode, each(0, 10))
}

// A rewrite that gave up on a hard text would keep the rules above.
test "each sentence is rewritten as it would be alone" (first: Phrase, second: Phrase, mode: Mode) {
  limit = each(0, 10)
  (a, b) = ("So {text_of(first)}! ", "So {text_of(second)}! ")
  expect rewritten("{a}Ninety! {b}", mode, limit)
    == "{rewritten(a, mode, limit)}90! {rewritten(b, mode, limit)}"
}

test "a few words that are said again and again keep their numbers, and don't stop a rewrite" (
  phrase: Phrase,
  mode: Mode,
) {
  text = text_of(phrase.first_items(each(2..6))).repeat(12) + "! Ninety"
  check(text, mode, 0)
  expect rewritten(text, mode, 0).ends_with("! 90")
}

test "every two words, with every gap, keep their numbers, and don't stop a rewrite" {
  set_time_limit(120s)
  mode = each(Mode.all)
  first = each(words)
  vocabulary = extended()
  for gap in gaps {
    text = words.map(second => "{first}{gap}{second}! ").join("") + "Ninety"
    check(text, mode, 0)
    expect rewrite(text, mode, vocabulary, 0).text.ends_with("! 90")
  }
}
