import ./vocabulary

const five = Meaning.cardinal(:small(5))
const twenty = Meaning.cardinal(:small(20))

fn meanings(text: Str) -> List<Meaning> {
  tokens_of(text, vocabulary.standard).list.map(token => token.meaning)
}

test meanings {
  ""                            => []
  "FIVE Thousand"               => [five, :cardinal(:scale(3))]
  "five old red apples, and..." => [five, :other_word, :comma, :conjunction, :boundary]
  "twenty\u{a0}five"            => [twenty, five]
  "twenty\r\n  five"            => [twenty, five]
  "twenty\n \nfive"             => [twenty, :boundary, five]
  "twenty - five"               => [twenty, :boundary, five]
  "twenty- five"                => [twenty, :boundary, five]
  "twenty—five"                 => [twenty, :boundary, five]
  "'five'"                      => [:boundary, five, :boundary]
  "six\u{ad}teen"               => [:cardinal(:small(16))]
}

test "part of a word isn't a number" {
  word = each("someone", "one's", "one’s", "line_two", "tené", "ten\u{301}", "two2")
  expect meanings(word).all(meaning => meaning == :other_word)
}

test "a hyphen ties two words, even at the end of a line" {
  tokens =
    tokens_of(each("twenty-five", "twenty\u{2011}five", "twenty-\n five"), vocabulary.standard)
  expect tokens.at(0) == twenty and tokens.at(1) == five
  expect tokens.is_hyphenated(1) and not tokens.is_hyphenated(0)
}

test "a span counts bytes" {
  expect tokens_of("é twenty-five", vocabulary.standard).span(1, 3) == Span { start: 3, end: 14 }
}
