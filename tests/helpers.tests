import spoken { Mode, Vocabulary }

// Returns the value and kind of a text that is one number, as in "205 cardinal".
pub fn parsed(text: Str, mode: Mode = :ordinary) -> Text {
  number = spoken.parse(text, mode) catch e { return "{e}" }
  "{number.value} {number.kind}"
}

// Returns the text with each number's words replaced by its value in brackets.
pub fn marked(
  text: Str,
  mode: Mode = :ordinary,
  vocabulary: Vocabulary = Vocabulary.english(),
) -> Text {
  var out = "", at: Size = 0
  for number in spoken.scan(text, mode, vocabulary) {
    out.add("{text[at..number.span.start]}[{number.value}]")
    at = number.span.end
  }

  out + text[at..]
}
