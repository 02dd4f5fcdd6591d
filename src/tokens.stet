// The tokens of a text, which numbers are read from. splitting.stet makes them.

import ./meaning { Meaning }
import ./span { Span }

// A token is hyphenated if a hyphen ties it to the word before it.
pub data Token { meaning: Meaning, span: Span, is_hyphenated: Bool, ends_line: Bool = false }

pub type Tokens { pub readonly list: List<Token> }
  claim every token in @list { token.span.start < token.span.end }
  claim every later in 0..@list.size {
    every earlier in 0..later { @list[earlier].span.end <= @list[later].span.start }
  }

// Whether the tokens all lie in the text before this byte.
pub spec fn Tokens.end_by(self, text: Str, byte: Int) -> Bool {
  every token in @list { token.span.is_in(text) and token.span.end <= byte }
}

// Whether the tokens are just these words, and run from the text's first byte to its last.
pub spec fn Tokens.are_all_of(self, text: Str, words: [Meaning]) -> Bool {
  @words() == words and @size() > 0 and @span(0, @size()) == Span { start: 0, end: text.size }
}

pub fn Tokens.new() -> Tokens { Tokens { list: [] } }

pub fn Tokens.add(edit self, take meaning: Meaning, span: Span, is_hyphenated: Bool = false) {
  proved require span.start < span.end and every token in @list { token.span.end <= span.start }

  // Most of a text isn't numbers, and one token is enough to keep two numbers apart.
  if meaning is :other_word | :boundary and @list.last()?.meaning == meaning { return }
  @list.push(Token { meaning, span, is_hyphenated })
}

pub fn Tokens.end_line(edit self) {
  if @size() > 0 { @list[@size() - 1].ends_line = true }
}

pub fn Tokens.size(self) -> Size { @list.size }

// What each token means, from first to last.
pub spec fn Tokens.words(self) -> [Meaning] {
  opaque

  claim result.size == @list.size

  @list.map(token => token.meaning)
}

// Any position may be asked for, since the text has a boundary on either side.
pub fn Tokens.at(self, position: Int) -> Meaning {
  claim result == :boundary or 0 <= position < @size()
  claim result == if 0 <= position < @size() { @words()[position] } else { :boundary }

  @list.get(position)?.meaning else :boundary
}

// Counts back from the end, so `from_end(1)` is what the last token means.
pub fn Tokens.from_end(self, count: Size) -> Meaning { @at(@size() - count) }

// The tokens from `start` up to, but not including, `end`, as if the text had no others.
pub fn Tokens.only(self, start: Size, end: Size) -> Tokens {
  require start <= end <= @size()
  claim result.words() == @words()[start..end]

  Tokens { list: copy @list[start..end] }
}

// The tokens that lie in these bytes, as if the text had no others.
pub fn Tokens.inside(self, bytes: Span) -> Tokens {
  claim every token in result.list { bytes.holds(token.span) and @list.has(token) }

  rest = @list[@list.partition_point(token => token.span.start < bytes.start)..]
  Tokens { list: copy rest[..rest.partition_point(token => token.span.end <= bytes.end)] }
}

// Whether any token from `start` up to, but not including, `end` passes the test.
pub fn Tokens.has(self, start: Int, end: Int, test: fn(Meaning) -> Bool) -> Bool {
  for at in start..end {
    if test(@at(at)) { return true }
  }

  false
}

pub fn Tokens.is_hyphenated(self, position: Int) -> Bool {
  @list.get(position) is some(token) and token.is_hyphenated
}

// Whether a line break comes after this token, with no hyphen before it.
pub fn Tokens.ends_line(self, position: Int) -> Bool {
  @list.get(position) is some(token) and token.ends_line
}

// Returns the span of the tokens from `start` up to, but not including, `end`.
pub fn Tokens.span(self, start: Size, end: Size) -> Span {
  require start < end <= @size()

  Span { start: @list[start].span.start, end: @list[end - 1].span.end }
}
