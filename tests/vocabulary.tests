import spoken { Definition, Mode, Vocabulary, parse, rewrite, spell }
import ./helpers { extended, marked }

fn marked_with_more_words(text: Str) -> Text { marked(text, vocabulary: extended()) }

test marked_with_more_words {
  "one crore twenty lakh fifty thousand" => "[12050000]"
  "two lakh fifty thousand crore"        => "[2500000000000]"
  "one lakh two lakh"                    => "[100000] [200000]"
  "four score and seven years ago"       => "[87] years ago"
  "the score was twenty niner"           => "the score was [29]"
  "ZÉRO dot five"                        => "[1/2]"
  "twenty-nineth"                        => "[29]"
  "£2.5bn"                               => "£[2500000000]"
}

test "a scale may be larger than any in English" {
  expect marked_with_more_words("a googol and one") == "[1{"0".repeat(99)}1]"
}

test "a scale that would take too long to work out is refused" {
  var vocabulary = Vocabulary.english()
  exponent = each(1001, 1_000_000_000_000)
  expect vocabulary.add("huge", :scale(exponent)) fails :scale_too_large("huge")
  expect marked("two huge", vocabulary: vocabulary) == "[2] huge"

  vocabulary.add("huge", :scale(1000))
  expect marked("two huge", each(Mode.all), vocabulary) == "[2{"0".repeat(1000)}]"
}

test "added words work in every mode" {
  expect marked("nineteen oh niner", :year, extended()) == "[1909]"
  expect parse("zéro niner", :digits, extended()).kind == :digits("09")
}

test "a month that's been given a meaning is no longer a month, but the others are" {
  var vocabulary = Vocabulary.english()
  vocabulary.add("June", :group(20))
  expect marked("June twenty nineteen eighty-four", :year, vocabulary) == "June [2019] [84]"
  expect marked("May twenty nineteen eighty-four", :year, vocabulary) == "May [20] [1984]"
}

test "an added sign is read, and a rewrite keeps it" {
  var vocabulary = Vocabulary.english()
  vocabulary.add("less", :same_as("minus"))
  expect marked("less five", vocabulary: vocabulary) == "[-5]"
  expect rewrite("less twelve", vocabulary: vocabulary).text == "less 12"
}

test "only the form that's added is known" {
  expect marked_with_more_words("two lakhs") == "[2] lakhs"
}

test "adding a word leaves the standard vocabulary alone" {
  _ = extended()
  expect marked("two lakh") == "[2] lakh"
}

test "a word that couldn't be found in a text is refused" {
  var vocabulary = Vocabulary.english()
  word = each("", "baker's dozen", "half-dozen", "2k", "12", " k", "%")
  expect vocabulary.add(word, :group(13)) fails :not_a_word(_)
}

test "a word in any script can be added, unless it has a spacing vowel sign or a joiner" {
  var vocabulary = Vocabulary.english()
  refused = each("लाख", "करोड़", "লাখ", "கோடி", "ए\u{200d}क")
  expect vocabulary.add(refused, :scale(5)) fails :not_a_word(_)

  word = each("एक", "万", "zwölf")
  vocabulary.add(word, :cardinal(12))
  expect marked(word, vocabulary: vocabulary) == "[12]"
}

test "a word has one meaning" {
  var vocabulary = extended()
  vocabulary.add("LAKH", :scale(5))
  expect vocabulary.add("Billion", :scale(12)) fails :already_defined("Billion")
  expect vocabulary.add("lac", :same_as("lack")) fails :unknown_word("lack")
  expect marked("a billion lac", vocabulary: vocabulary) == "[1000000000] lac"
}

fn refusal(word: Str, definition: Definition) -> Text {
  var vocabulary = Vocabulary.english()
  vocabulary.add(word, definition) catch e { return "{e}" }
  "it was added"
}

test refusal {
  "2k", :scale(3)         => `"2k" isn't a single word`
  "Billion", :scale(12)   => `"Billion" already has another meaning`
  "lac", :same_as("lack") => `"lack" isn't in the vocabulary`
}

test "spelled numbers read back whatever is added" (
  number: Int,
  definition: Definition,
  mode: Mode,
) {
  var vocabulary = Vocabulary.english()
  for word in spell(number).replace("-", " ").words() {
    vocabulary.add(word, definition) catch _ {}
  }

  // These are accepted, and only resemble the words of a spelling.
  for word in ["twentyone", "hundreds", "minuses", "fíve"] { vocabulary.add(word, :same_as("six")) }

  expect parse(spell(number), vocabulary: vocabulary).value.to_int() == number
  if mode != :digits or number >= 0 {
    expect parse(spell(number), mode, vocabulary).value.to_int() == number
  }
}
