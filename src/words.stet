// Finds where a word begins and ends, and which word comes next. A numeral counts as a word.

import unicode
import ./characters {
  char_at, char_before, follows_opening, is_dash, is_digit_at, is_figure, is_hyphen,
  is_raised_digit,
}
import ./spaces { line_breaks, space_end }
import ./span { Span }

fn is_word_char(c: Char) -> Bool {
  if Int(c) < 128 { return c is 'a'..='z' | 'A'..='Z' | '0'..='9' }
  if c is '¼'..='¾' | '⅐'..='⅞' { return true }
  unicode.is_letter(c) or unicode.is_digit(c) or unicode.category(c) == :nonspacing_mark
}

// Whether these bytes are small letters, and then come a space, a hyphen or the end of the text.
pub spec fn is_plain_word(text: [u8], start: Int, end: Int) -> Bool {
  0 <= start <= end <= text.size
    and (every at in start..end { 'a' <= text[at] <= 'z' })
    and (end == text.size or text[end] is ' ' | '-')
}

// Returns the end of the word that begins at `start`, or `start` if none does.
pub fn word_end(text: Str, start: Size) -> Size {
  claim start <= result
  claim if start < result {
    result <= text.size and text.is_boundary(start) and text.is_boundary(result)
  }

  claim every stop in start..=text.size {
    if is_plain_word(text, start, stop) { result == stop }
  }

  var end = start
  if is_leading_point(text, start) { end += 1 }
  while char_at(text, end) is some(c) {
    if not is_word_char(c) and not (end > start and is_inside_word(text, start, end, c)) { break }
    end += c.utf8_size()
  }

  end
}

// Keeps "one's", "line_two", "1.2.3", "1e-5" and "10⁻⁵" whole, so that no part is read alone.
fn is_inside_word(text: Str, start: Size, at: Size, c: Char) -> Bool {
  after = at + c.utf8_size()
  match c {
    '\'' | '’' | '_' | '\u{ad}' => char_at(text, after) is some(next) and is_word_char(next)
    ',' | '.' | '/' | '\u{2044}' => is_digit_at(text, at - 1) and is_digit_at(text, after)
    '+' | '-' | '\u{2212}' => at - 2 >= start
      and is_digit_at(text, at - 2)
      and text.get(at - 1) is some('e' | 'E')
      and is_digit_at(text, after)
    '⁺' | '⁻' =>
      follows_figures(text, at) and char_at(text, after) is some(next) and is_raised_digit(next)
    else => is_raised_digit(c) and follows_figures(text, at)
  }
}

fn follows_figures(text: Str, at: Size) -> Bool {
  char_before(text, at) is some(c) and (is_figure(c) or is_raised_digit(c) or c is '⁺' | '⁻')
}

// The point of ".5" is, but not that of "No.5".
fn is_leading_point(text: Str, at: Size) -> Bool {
  text.get(at) == '.'
    and is_digit_at(text, at + 1)
    and (follows_opening(text, at) or char_before(text, at) is some(c) and is_dash(c))
}

pub fn begins_numeral(text: Str, at: Size) -> Bool {
  (char_at(text, at) is some(c) and is_figure(c)) or is_leading_point(text, at)
}

// A line may be wrapped after the hyphen.
pub fn word_after_hyphen(text: Str, at: Size) -> Span? {
  claim if result is some(word) { at < word.start and word.is_in(text) }
  claim if text.get(at) is none | some(' ') { result is none }
  claim every end in at + 2..=text.size {
    if text[at] == '-' and is_plain_word(text, at + 1, end) {
      result == Span { start: at + 1, end }
    }
  }

  hyphen = try char_at(text, at)
  if not is_hyphen(hyphen) { return none }

  after = at + hyphen.utf8_size()
  start = space_end(text, after)
  if start > after and line_breaks(text[after..start]) != 1 { return none }
  end = word_end(text, start)
  if end > start { Span { start, end } } else { none }
}

// Returns where the next word would begin, if a hyphen or spaces lead straight on to one.
pub fn next_word_start(text: Str, at: Size) -> Size? {
  if word_after_hyphen(text, at) is some(word) { return word.start }
  end = space_end(text, at)
  if end > at and line_breaks(text[at..end]) <= 1 { end } else { none }
}

pub fn word_after(text: Str, at: Size) -> Span? {
  claim if result is some(word) { at < word.start and word.is_in(text) }

  start = try next_word_start(text, at)
  end = word_end(text, start)
  if start < end { Span { start, end } } else { none }
}
