// Splits a text into the tokens that numbers are read from.

part proofs/tokens

import unicode
import ./characters { char_at, is_hyphen, is_raised_digit }
import ./english { name_of }
import ./meaning { Meaning }
import ./numerals { is_list, numeral_meaning, split_figures }
import ./ratios { is_proper }
import ./skipped { skipped_scales_end }
import ./spaces { line_breaks, space_end }
import ./span { Span }
import ./standard { is_spelling }
import ./vocabulary { Vocabulary }
import ./words {
  begins_numeral, is_plain_word, may_be_sign, numeral_after_symbol, possessive_start,
  word_after_hyphen, word_end,
}

// A token is hyphenated if a hyphen ties it to the word before it.
data Token { meaning: Meaning, span: Span, is_hyphenated: Bool, ends_line: Bool = false }

pub type Tokens { list: List<Token> }
  claim every token in @list { token.span.start < token.span.end }
  claim every later in 0..@list.size {
    every earlier in 0..later { @list[earlier].span.end <= @list[later].span.start }
  }

// Whether the tokens all lie in the text before this byte.
pub spec fn Tokens.end_by(self, text: Str, byte: Int) -> Bool {
  every token in @list { token.span.is_in(text) and token.span.end <= byte }
}

// Whether the tokens are just these words, and run from the text's first byte to its last.
pub spec fn Tokens.are_all_of(self, text: Str, words: [Meaning]) -> Bool {
  @words() == words and @size() > 0 and @span(0, @size()) == Span { start: 0, end: text.size }
}

pub fn Tokens.new(text: Str, vocabulary: Vocabulary) -> Tokens {
  claim result.end_by(text, text.size)

  // A spelled number is split into the words that it was spelled with, in any vocabulary.
  claim every words: List<Meaning> {
    if is_spelling(text, words) { result.are_all_of(text, words) }
  }

  var tokens = Tokens { list: [] }, at: Size = 0
  while char_at(text, at) is some(c) {
    invariant every words: List<Meaning> {
      if is_spelling(text, words) {
        tokens.are_before(words, at) or tokens.stop_at(text, words, at)
      }
    }

    proof word_in_text(text, tokens.size())
    end = word_end(text, at)
    if tokens.at(tokens.size() - 1) is :minus
        and currency_end(text, at, vocabulary) is some(after) {
      at = after  // The currency in "-$5" or "minus US$5" doesn't part the sign from its number.
    } else if end > at {
      at = tokens.add_words(text, Span { start: at, end }, vocabulary)
    } else if c.is_space() {
      gap = Span { start: at, end: space_end(text, at) }
      is_inner = gap.start > 0 and gap.end < text.size
      breaks = if is_inner { line_breaks(text[gap.start..gap.end]) } else { 0 }
      if breaks == 1 { tokens.end_line() }
      if breaks > 1 { tokens.add(:boundary, gap) }
      at = gap.end
    } else {
      mark = Span { start: at, end: at + c.utf8_size() }
      tokens.add(tokens.mark_meaning(text, mark, c, vocabulary), mark)
      at = mark.end
    }
  }

  proof word_in_text(text, tokens.size())
  tokens
}

fn Tokens.mark_meaning(self, text: Str, mark: Span, c: Char, vocabulary: Vocabulary) -> Meaning {
  if c == ',' { return :comma }
  is_sign = (may_be_sign(text, mark.start, c)
      or is_hyphen(c) and @has_negative_range_at(text, mark.start))
    and (begins_numeral(text, mark.end) or currency_end(text, mark.end, vocabulary) is not none)
  if is_sign { :minus } else { :boundary }
}

// Whether negative figures and one hyphen come straight before this byte, as in "-10--5".
fn Tokens.has_negative_range_at(self, text: Str, byte: Size) -> Bool {
  [.., figures, _] = @list else return false
  dash = char_at(text, figures.span.end) else return false
  if not is_hyphen(dash) or figures.span.end + dash.utf8_size() != byte { return false }
  match (@at(@size() - 4), @at(@size() - 3), figures.meaning) {
    (_, :minus, :cardinal(:numeral(_)) | :decimal_numeral(_) | :ratio_numeral(_)) => true
    (:minus, :cardinal(:numeral(_)), :ratio_numeral(part)) => is_proper(part)  // "-1 1/2"
    else => false
  }
}

// If the "$" of "$5" or the "US$" of "US$5" begins here, returns where it ends.
fn currency_end(text: Str, start: Size, vocabulary: Vocabulary) -> Size? {
  claim if result is some(end) { start < end <= text.size }
  claim every end in start..=text.size {
    if is_plain_word(text, start, end) { result is none }
  }

  symbol = word_end(text, start)
  end = try numeral_after_symbol(text, symbol)
  letters = try text.slice(start, symbol)
  if letters.char_count() > 3 or not letters.chars.all(c => unicode.is_letter(c)) { return none }

  // To pass over the "six" of "minus six$5" would drop a number.
  if vocabulary.meaning_of(letters) is :cardinal(_) | :ordinal(_) { none } else { end }
}

// Adds a word and those that hyphens tie to it, and returns where the last one ends.
fn Tokens.add_words(edit self, text: Str, first: Span, vocabulary: Vocabulary) -> Size {
  proved require @end_by(text, first.start) and first.is_in(text)
  claim @end_by(text, result) and first.start < result <= text.size
  claim every words: List<Meaning> {
    if is_spelling(text, words) and (old self).are_before_word(words, first) {
      @stop_at(text, words, result)
    }
  }

  var word = first
  loop {
    invariant every words: List<Meaning> {
      if is_spelling(text, words) and (old self).are_before_word(words, first) {
        @are_before_word(words, word)
      }
    }

    decreases text.size - word.end

    proof word_in_text(text, @size())
    if is_list(text[word.start..word.end]) {
      @add_list(text, word, vocabulary)
    } else {
      @add_word(text, word, word != first, vocabulary)
    }

    proof word_in_text(text, @size())
    is_unread = @at(@size() - 1) is :other_word | :unread_ratio(_)
    end = if is_unread { skipped_scales_end(text, word, vocabulary) } else { word.end }
    word = word_after_hyphen(text, end) else return end
  }
}

fn Tokens.add_list(edit self, text: Str, list: Span, vocabulary: Vocabulary) {
  proved require @end_by(text, list.start) and list.is_in(text)
  claim @end_by(text, list.end)

  var start = list.start
  for at in list.start..list.end {
    if text[at] != ',' { continue }
    if start < at { @add_word(text, Span { start, end: at }, false, vocabulary) }

    start = at + 1
    @add(:comma, Span { start: at, end: start })
  }

  if start < list.end { @add_word(text, Span { ..list, start }, false, vocabulary) }
}

fn Tokens.add_word(edit self, text: Str, span: Span, is_hyphenated: Bool, vocabulary: Vocabulary) {
  proved require @end_by(text, span.start) and span.is_in(text)
  claim @end_by(text, span.end)
  claim every meaning: Meaning {
    if name_of(meaning) == text[span.start..span.end] {
      @list == old @list + [Token { meaning, span, is_hyphenated }]
    }
  }

  word = text[span.start..span.end]
  (figures, suffix) = split_figures(word)
  if figures.is_empty() {
    meaning = vocabulary.meaning_of(word)
    if meaning is not :other_word { return @add(meaning, span, is_hyphenated) }
    if begins_numeral(word, 0) {
      return @add(@unread_figures(word, vocabulary), span, is_hyphenated)
    }

    return @add_unknown_word(text, span, is_hyphenated, vocabulary)
  }

  if numeral_meaning(figures, suffix) is some(meaning) { return @add(meaning, span, is_hyphenated) }

  // "2½" and "2.5million" are two tokens. Other suffixes, as in "5k" and "1e5", may change the
  // value in ways that the vocabulary doesn't know, so those words aren't numbers.
  second = vocabulary.meaning_of(suffix)
  if not suffix.is_empty()
      and second is :cardinal(:scale(_)) | :ratio_numeral(_)
      and numeral_meaning(figures, "") is some(first) {
    middle = span.start + figures.size
    @add(first, Span { ..span, end: middle }, is_hyphenated)
    @add(second, Span { ..span, start: middle })
  } else {
    @add(@unread_figures(word, vocabulary), span, is_hyphenated)
  }
}

// Figures that aren't a number are like any other word, unless they may end a mixed number.
fn Tokens.unread_figures(self, word: Str, vocabulary: Vocabulary) -> Meaning {
  claim result is :other_word | :unread_ratio(_)

  // A long decimal or ratio is slow to work out, so that's only done where it could matter.
  (figures, suffix) = split_figures(word)
  if @at(@size() - 1) is not :cardinal(:numeral(_)) or figures.has('.') { return :other_word }
  if not suffix.chars.any(c => unicode.is_letter(c) or is_raised_digit(c)) { return :other_word }

  front = match char_at(word, 0) {
    some(sign) if figures.is_empty() => vocabulary.meaning_of("{sign}")
    else => numeral_meaning(figures, "") else :other_word
  }

  if front is :ratio_numeral(value) { :unread_ratio(value) } else { :other_word }
}

// The word may be a number word with "'s", and then "two million's" mustn't be left as two.
fn Tokens.add_unknown_word(
  edit self,
  text: Str,
  span: Span,
  is_hyphenated: Bool,
  vocabulary: Vocabulary,
) {
  proved require @end_by(text, span.start) and span.is_in(text)
  claim @end_by(text, span.end)

  end = possessive_start(text, span.start, span.end)
    else return @add(:other_word, span, is_hyphenated)
  meaning = vocabulary.meaning_of(text[span.start..end])
  is_number = match meaning {
    :cardinal(:small(1)) => @ends_inside_number()  // By itself, "one's" is a pronoun.
    :cardinal(_) | :ordinal(_) | :ordinals(_) | :portion(_) | :portions(_) | :group(_) | :oh => true
    else => false
  }

  if not is_number { return @add(:other_word, span, is_hyphenated) }
  @add(meaning, Span { ..span, end }, is_hyphenated)
  @add(:other_word, Span { ..span, start: end })
}

// Whether a number has begun that the next word could carry on.
fn Tokens.ends_inside_number(self) -> Bool {
  (@at(@size() - 2), @at(@size() - 1)) is (_, :cardinal(_) | :oh)
    | (:cardinal(_) | :group(_), :conjunction | :point)
}

fn Tokens.add(edit self, take meaning: Meaning, span: Span, is_hyphenated: Bool = false) {
  proved require span.start < span.end and every token in @list { token.span.end <= span.start }

  // Most of a text isn't numbers, and one token is enough to keep two numbers apart.
  if meaning is :other_word | :boundary and @list.last()?.meaning == meaning { return }
  @list.push(Token { meaning, span, is_hyphenated })
}

fn Tokens.end_line(edit self) {
  if @size() > 0 { @list[@size() - 1].ends_line = true }
}

pub fn Tokens.size(self) -> Size { @list.size }

// What each token means, from first to last.
pub spec fn Tokens.words(self) -> [Meaning] {
  opaque

  claim result.size == @list.size

  @list.map(token => token.meaning)
}

// Any position may be asked for, since the text has a boundary on either side.
pub fn Tokens.at(self, position: Int) -> Meaning {
  claim result == :boundary or 0 <= position < @size()
  claim result == if 0 <= position < @size() { @words()[position] } else { :boundary }

  @list.get(position)?.meaning else :boundary
}

// The tokens from `start` up to, but not including, `end`, as if the text had no others.
pub fn Tokens.only(self, start: Size, end: Size) -> Tokens {
  require start <= end <= @size()
  claim result.words() == @words()[start..end]

  Tokens { list: copy @list[start..end] }
}

// The tokens that lie in these bytes, as if the text had no others.
pub fn Tokens.inside(self, bytes: Span) -> Tokens {
  claim every token in result.list { bytes.holds(token.span) and @list.has(token) }

  rest = @list[@list.partition_point(token => token.span.start < bytes.start)..]
  Tokens { list: copy rest[..rest.partition_point(token => token.span.end <= bytes.end)] }
}

// Whether any token from `start` up to, but not including, `end` passes the test.
pub fn Tokens.has(self, start: Int, end: Int, test: fn(Meaning) -> Bool) -> Bool {
  for at in start..end {
    if test(@at(at)) { return true }
  }

  false
}

pub fn Tokens.is_hyphenated(self, position: Int) -> Bool {
  @list.get(position) is some(token) and token.is_hyphenated
}

// Whether a line break comes after this token, with no hyphen before it.
pub fn Tokens.ends_line(self, position: Int) -> Bool {
  @list.get(position) is some(token) and token.ends_line
}

// Returns the span of the tokens from `start` up to, but not including, `end`.
pub fn Tokens.span(self, start: Size, end: Size) -> Span {
  require start < end <= @size()

  Span { start: @list[start].span.start, end: @list[end - 1].span.end }
}
