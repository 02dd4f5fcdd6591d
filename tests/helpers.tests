import big { Integer }
import spoken { Fraction, Mode, Span, Vocabulary }

// Returns the value and kind of a text that is one number, as in "205 cardinal".
pub fn parsed(text: Str, mode: Mode = :ordinary) -> Text {
  number = spoken.parse(text, mode) catch e { return "{e}" }
  "{number.value} {number.kind}"
}

// Returns none unless the text is just one number.
pub fn value_alone(text: Str) -> Fraction? {
  (spoken.parse(text) catch _ { return none }).value
}

// Returns the text with each number's words replaced by its value in brackets.
pub fn marked(
  text: Str,
  mode: Mode = :ordinary,
  vocabulary: Vocabulary = Vocabulary.english(),
) -> Text {
  var out = "", at: Size = 0
  for number in spoken.scan(text, mode, vocabulary) {
    out.add("{text[at..number.span.start]}[{number.value}]")
    at = number.span.end
  }

  out + text[at..]
}

// Returns the words, value and kind of each number, as in "five = 5 cardinal; half = 1/2 fraction".
pub fn listed(text: Str, mode: Mode = :ordinary) -> Text {
  spoken.scan(text, mode)
    .map(number => "{text[number.span.start..number.span.end]} = {number.value} {number.kind}")
    .join("; ")
}

pub fn extended() -> Vocabulary {
  var vocabulary = Vocabulary.english()
  vocabulary.add("lakh", :scale(5))
  vocabulary.add("Crore", :scale(7))
  vocabulary.add("googol", :scale(100))
  vocabulary.add("score", :group(20))
  vocabulary.add("niner", :cardinal(9))
  vocabulary.add("Zéro", :cardinal(0))
  vocabulary.add("nineth", :ordinal(9))
  vocabulary.add("bn", :same_as("Billion"))
  vocabulary.add("dot", :same_as("point"))
  vocabulary
}

// Returns the text with its numbers in figures.
pub fn rewritten(text: Str, mode: Mode = :ordinary, limit: spoken.Limit = 10) -> Text {
  spoken.rewrite(text, mode, extended(), limit).text
}

// ## Spelled numbers

// A number's digits in threes, from the highest. The longest that can be spelled has 66 digits.
pub type Group = Int where 0 <= it <= 999
pub type Groups = List<Group> where it.size <= 22

pub fn integer_of(groups: [Group]) -> Integer {
  var number = Integer.from_int(0)
  for group in groups { number = number.mul_int(1000).add_int(group) }
  number
}

// Whether all the words are found as this number, in each mode that can have its sign.
pub fn is_whole_after_between(spelling: Str, number: Integer) -> Bool {
  text = "between {spelling}"
  whole = (Fraction.from_integer(number), Span { start: "between ".size, end: text.size })
  modes = Mode.all.filter(mode => mode != :digits or not number.negative)
  modes.all(mode => spoken.scan(text, mode).map(found => (found.value, found.span)) == [whole])
}
