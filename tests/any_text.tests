// Rules that hold for any text, tried on random runs of the words that matter.

import spoken { Mode, Number, Span, Vocabulary, parse, scan, spell }
import ./helpers { extended }

const words: List<Text> = [
  "zero", "one", "two", "five", "twelve", "nineteen", "twenty", "thirty", "hundred", "thousand",
  "million", "first", "second", "third", "twentieth", "hundredth", "thousandth", "seconds",
  "thirds", "hundredths", "half", "halves", "quarter", "quarters", "dozen", "and", "a", "of",
  "point", "oh", "minus", "double", "that", "café", "0", "7", "007", "1,200", "2.5", ".5", "3/4",
  "2½", "21st", "1,2", "between", "June",
]

// The last of these are only numbers in the extended vocabulary.
const more_words: List<Text> =
  words + ["lakh", "crore", "googol", "score", "niner", "ZÉRO", "nineth", "bn", "dot", "2.5bn"]

// Four gaps in five are spaces, so that most words can join up.
const gaps: List<Text> = List.filled(8, Text(" ")) + ["-", ", "]

type Word = Int where 0 <= it < more_words.size
type Gap = Int where 0 <= it < gaps.size
type Phrase = List<(Word, Gap)>

fn text_of(phrase: Phrase) -> Text {
  phrase.map(((word, gap)) => more_words[word] + gaps[gap]).join("")
}

fn vocabulary_of(is_extended: Bool) -> Vocabulary {
  if is_extended { extended() } else { Vocabulary.english() }
}

fn check_spans(text: Str, mode: Mode, vocabulary: Vocabulary) {
  var end = 0
  for number in scan(text, mode, vocabulary) {
    expect end <= number.span.start < number.span.end
    own = text.slice(number.span.start, number.span.end)
    expect own is some(words_of_number)
      and words_of_number.trim_chars(ascii_set(" ,")) == words_of_number
    end = number.span.end
  }
}

test "spans are in order, and never cut a character" (text: Text, phrase: Phrase, mode: Mode) {
  vocabulary = vocabulary_of(each(false, true))
  check_spans(text, mode, vocabulary)
  check_spans(text_of(phrase), mode, vocabulary)
}

// If it didn't, a span would have left out some of its number's words, or taken another's.
fn check_alone(text: Str, mode: Mode, vocabulary: Vocabulary) {
  for number in scan(text, mode, vocabulary) {
    own = text[number.span.start..number.span.end]

    // The "of" in "one hundredth of it" decides what it is, without being part of it.
    after = text[number.span.end..].trim_start_chars(ascii_set(" -"))
    var again = scan(if after.starts_with("of") { "{own} of" } else { own }, mode, vocabulary)

    // A bare "quarter" is only a number when it's of one, as in "quarter of a hundred two".
    if own.ends_with("quarter") and again.is_empty() and after.starts_with("of") {
      again = scan("{own} of a hundred two", mode, vocabulary).first_items(1)
    }

    expect again == [Number { ..number, span: Span { start: 0, end: own.size } }]
  }
}

test "a number's own words read as the same number" (phrase: Phrase, mode: Mode) {
  check_alone(text_of(phrase), mode, vocabulary_of(each(false, true)))
}

test "a fraction that stands alone before \"of a\" reads as the same number by itself" {
  fraction = each("half", "quarter", "minus quarter", "a third", "one hundredth", "2.5")
  check_alone("{fraction} of a hundred and five", each(Mode.all), Vocabulary.english())
}

test "in every three words, a number's own words read as the same number" {
  set_time_limit(120s)
  mode = each(Mode.all)
  first = each(words)
  vocabulary = Vocabulary.english()
  for second in words {
    for third in words { check_alone("{first} {second} {third}", mode, vocabulary) }
  }
}

test "numbers with anything between them stay apart" (numbers: List<Int>) {
  gap = each(" or ", "; ", ". ", " - ", "\n\n", "/")
  found = scan(numbers.map(number => spell(number)).join(gap))
  expect found.map(number => number.value.to_int()) == numbers.map(number => some(number))
}

test "a number carries on over one line break of any kind, and never over two" {
  line = each("\n", "\r", "\r\n", "\u{b}", "\u{85}", "\u{2028}")
  joint = each("", "-")
  expect scan("twenty{joint}{line}five").size == 1
  expect scan("twenty{joint}{line}{each("", " ")}{each(line, "\u{2028}", "\u{2029}")}five").size
    == 2
}

test "whitespace around a text makes no difference" (phrase: Phrase, mode: Mode) {
  text = each(text_of(phrase), text_of(phrase.first_items(1)), "oh", "(oh")
  padded = each("\n\n{text}", "{text}\n\n", " {text}\t")
  expect scan(padded, mode).map(number => (number.value, number.kind))
    == scan(text, mode).map(number => (number.value, number.kind))
}

// Returns what a scan finds, with each span counted in words so that their lengths don't matter.
fn found_in(text: Str, mode: Mode) -> List<Text> {
  scan(text, mode, extended()).map(number => {
    before = text[..number.span.start].replace("-", " ").count(" ")
    "{before} {number.value} {number.kind}"
  })
}

test "an added word reads as the word that it stands for" (phrase: Phrase, mode: Mode) {
  text = text_of(phrase)
  var english = copy text
  for (added, known) in [
    ("niner", "nine"),
    ("ZÉRO", "zero"),
    ("nineth", "ninth"),
    ("bn", "billion"),
    ("dot", "point"),
  ] {
    english = english.replace(added, known)
  }

  expect found_in(text, mode) == found_in(english, mode)
}

test "case and the kind of space make no difference" (phrase: Phrase, mode: Mode) {
  var text = text_of(phrase)
  space = each("\t", "\n", " \r\n ", "\u{a0}")
  other = text.upper_ascii().replace(" ", space)

  // A line break after thousand or more may settle a cut, so both texts have those.
  if space.has('\n') {
    for scale in ["thousand", "million", "lakh", "crore", "googol", "bn"] {
      text = text.replace("{scale} ", "{scale}\n")
    }
  }

  expect scan(other, mode, extended()).map(number => (number.value, number.kind))
    == scan(text, mode, extended()).map(number => (number.value, number.kind))
}

// A reader that passed over a number would keep every rule above.
test "no cardinal or numeral is passed over" (phrase: Phrase) {
  cardinals = [
    "zero", "one", "two", "five", "twelve", "nineteen", "twenty", "thirty", "hundred", "thousand",
    "million", "lakh", "crore", "googol", "niner", "ZÉRO", "bn",
  ]
  numbers = scan(text_of(phrase), each(Mode.ordinary, :year), extended())
  var start = 0
  for at, (word, gap) in phrase {
    said = more_words[word]

    // "In twenty-thirds" names a unit.
    is_unit = said is "twenty" | "thirty"
      and gaps[gap] == "-"
      and phrase.get(at + 1) is some((next, _))
      and more_words[next] == "thirds"
    if (cardinals.has(said) or said.bytes.any(byte => byte.is_digit())) and not is_unit {
      expect numbers.any(number => number.span.start <= start < number.span.end)
    }

    start += text_of([(word, gap)]).size
  }
}
