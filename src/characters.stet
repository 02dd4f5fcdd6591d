// Finds the characters of a text, and tells the kinds of mark apart.

import unicode

// Returns the character that starts at this byte, or none at the end of the text.
pub fn char_at(text: Str, at: Int) -> Char? {
  claim if result is some(c) {
    0 <= at
      and at + c.utf8_size() <= text.size
      and text.is_boundary(at)
      and text.is_boundary(at + c.utf8_size())
  }

  claim (result is not none) == (at < text.size and text.is_boundary(at))
  claim if result is some(c) {
    utf8_whole(text, at)
      and Int(c) == utf8_point(text, at)
      and c.utf8_size() == utf8_width(text[at])
  }

  var rest = try text.slice(at, text.size)
  rest.next_char()
}

pub fn char_before(text: Str, at: Size) -> Char? {
  var before = try text.slice(0, at)
  before.next_back()
}

pub fn is_digit_at(text: Str, at: Int) -> Bool { text.get(at) is some('0'..='9') }

pub fn is_figure(c: Char) -> Bool { c is '0'..='9' | '¼'..='¾' | '⅐'..='⅞' }

pub fn is_raised_digit(c: Char) -> Bool { c is '⁰' | '¹' | '²' | '³' | '⁴'..='⁹' }

pub fn is_currency(c: Char) -> Bool { unicode.category(c) == :currency_symbol }

pub fn is_hyphen(c: Char) -> Bool { c is '-' | '\u{2010}' | '\u{2011}' }

pub fn is_dash(c: Char) -> Bool { c is '-' | '\u{2010}'..='\u{2013}' | '\u{2212}' }

// Whether something new begins here. If not, a dash or a point goes with what's before it.
pub fn follows_opening(text: Str, at: Size) -> Bool {
  var before = text.slice(0, at) else return false
  var is_after_currency = false
  while before.next_back() is some(c) {
    decreases before.size

    if is_currency(c) {
      is_after_currency = true
    } else if not may_open_or_close(c) {
      // The symbol opens "US$-5", but closes the first half of "5€-10€".
      return if is_after_currency { not c.is_digit() } else { is_opening(c) }
    }
  }

  true
}

// Only what's before one of these shows which it does. The format characters are invisible.
pub fn may_open_or_close(c: Char) -> Bool {
  c is '"' | '\'' | '`' | '*' | '_' or unicode.category(c) == :format
}

fn is_opening(c: Char) -> Bool {
  c.is_space()
    or c is ':' | ';' | ',' | '/' | '^' | '—'
    or unicode.category(c) is :open_punctuation | :initial_punctuation | :math_symbol
}
