// Finds where a word begins and ends. A numeral counts as a word.

import unicode

// Returns the character that starts at this byte, or none at the end of the text.
pub fn char_at(text: Str, at: Int) -> Char? {
  claim if result is some(c) {
    0 <= at
      and at + c.utf8_size() <= text.size
      and text.is_boundary(at)
      and text.is_boundary(at + c.utf8_size())
  }

  claim (result is not none) == (at < text.size and text.is_boundary(at))
  claim if result is some(c) {
    utf8_whole(text, at)
      and Int(c) == utf8_point(text, at)
      and c.utf8_size() == utf8_width(text[at])
  }

  var rest = try text.slice(at, text.size)
  rest.next_char()
}

// Whether every character that begins in these bytes is whitespace.
pub spec fn is_all_space(text: Str, start: Int, end: Int) -> Bool {
  every at in max(start, 0)..min(end, text.size) {
    if text.is_boundary(at) { char_at(text, at) is some(c) and c.is_space() }
  }
}

fn is_word_char(c: Char) -> Bool {
  if Int(c) < 128 { return c is 'a'..='z' | 'A'..='Z' | '0'..='9' }
  if c is '¼'..='¾' | '⅐'..='⅞' { return true }
  unicode.is_letter(c) or unicode.is_digit(c) or unicode.category(c) == :nonspacing_mark
}

// Whether these bytes are small letters, and then come a space, a hyphen or the end of the text.
pub spec fn is_plain_word(text: [u8], start: Int, end: Int) -> Bool {
  0 <= start <= end <= text.size
    and (every at in start..end { 'a' <= text[at] <= 'z' })
    and (end == text.size or text[end] is ' ' | '-')
}

// Returns the end of the word that begins at `start`, or `start` if none does.
pub fn word_end(text: Str, start: Size) -> Size {
  claim start <= result
  claim if start < result {
    result <= text.size and text.is_boundary(start) and text.is_boundary(result)
  }

  claim every stop in start..=text.size {
    if is_plain_word(text, start, stop) { result == stop }
  }

  var end = start
  if is_leading_point(text, start) { end += 1 }
  while char_at(text, end) is some(c) {
    if not is_word_char(c) and not (end > start and is_inside_word(text, start, end, c)) { break }
    end += c.utf8_size()
  }

  end
}

// Keeps "one's", "line_two", "1.2.3", "1e-5" and "10⁻⁵" whole, so that no part is read alone.
fn is_inside_word(text: Str, start: Size, at: Size, c: Char) -> Bool {
  after = at + c.utf8_size()
  match c {
    '\'' | '’' | '_' | '\u{ad}' => char_at(text, after) is some(next) and is_word_char(next)
    ',' | '.' | '/' | '\u{2044}' => is_digit_at(text, at - 1) and is_digit_at(text, after)
    '+' | '-' | '\u{2212}' => at - 2 >= start
      and is_digit_at(text, at - 2)
      and text.get(at - 1) is some('e' | 'E')
      and is_digit_at(text, after)
    '⁺' | '⁻' =>
      follows_figures(text, at) and char_at(text, after) is some(next) and is_raised_digit(next)
    else => is_raised_digit(c) and follows_figures(text, at)
  }
}

fn follows_figures(text: Str, at: Size) -> Bool {
  char_before(text, at) is some(c) and (is_figure(c) or is_raised_digit(c) or c is '⁺' | '⁻')
}

fn is_figure(c: Char) -> Bool { c is '0'..='9' | '¼'..='¾' | '⅐'..='⅞' }

pub fn is_raised_digit(c: Char) -> Bool { c is '⁰' | '¹' | '²' | '³' | '⁴'..='⁹' }

// Returns the "bn" of "R2.5bn", or none if the word has no figure of any script.
pub fn after_last_figure(word: Str) -> Str? {
  // This is quick, and settles most words.
  if word.bytes.all(byte => byte.is_letter()) { return none }

  var before = word
  while before.next_back() is some(c) {
    decreases before.size

    if is_figure(c) or is_raised_digit(c) or unicode.is_digit(c) {
      return word.slice(before.size + c.utf8_size(), word.size)
    }
  }

  none
}

// Returns where the word's "'s" begins. After just one letter, as in "two o's", that's a plural.
pub fn possessive_start(text: Str, start: Size, end: Size) -> Size? {
  claim if result is some(at) { start < at < end and text.is_boundary(at) }

  if text.get(end - 1) is not some('s' | 'S') { return none }
  mark = try char_before(text, try Size.of(end - 1))
  at = end - 1 - mark.utf8_size()
  if mark is '\'' | '’' and start + 1 < at and text.is_boundary(at) { at } else { none }
}

// The point of ".5" is, but not that of "No.5".
fn is_leading_point(text: Str, at: Size) -> Bool {
  text.get(at) == '.'
    and is_digit_at(text, at + 1)
    and (follows_opening(text, at) or char_before(text, at) is some(c) and is_dash(c))
}

// Whether this is a sign if figures follow it. The last dash of "-5" or "3–-5" is, but not that of
// "3-5", "3%-5%" or "+/-5".
pub fn may_be_sign(text: Str, at: Size, c: Char) -> Bool {
  if not is_dash(c) or follows_plus(text, at) { return false }
  follows_opening(text, at) or is_sign_after_dash(text, at, c)
}

// Two hyphens don't count, since they're mostly one long dash, as in "pages 10--15".
fn is_sign_after_dash(text: Str, at: Size, sign: Char) -> Bool {
  var before = text.slice(0, at) else return false
  while before.next_back() is some(c) {
    decreases before.size

    if may_open_or_close(c) { continue }
    return is_dash(c) and (sign == '\u{2212}' or is_hyphen(sign) and not is_hyphen(c))
  }

  false
}

pub fn begins_numeral(text: Str, at: Size) -> Bool {
  (char_at(text, at) is some(c) and is_figure(c)) or is_leading_point(text, at)
}

// If a currency's symbol is here, and then a numeral, returns where that begins.
pub fn numeral_after_symbol(text: Str, at: Size) -> Size? {
  symbol = try char_at(text, at)
  after = at + symbol.utf8_size()
  if is_currency(symbol) and begins_numeral(text, after) { after } else { none }
}

fn is_currency(c: Char) -> Bool { unicode.category(c) == :currency_symbol }

pub fn is_hyphen(c: Char) -> Bool { c is '-' | '\u{2010}' | '\u{2011}' }

fn is_dash(c: Char) -> Bool { c is '-' | '\u{2010}'..='\u{2013}' | '\u{2212}' }

fn follows_plus(text: Str, at: Size) -> Bool {
  text.get(at - 1) == '+' or text.get(at - 2) == '+' and text.get(at - 1) == '/'
}

// Whether something new begins here. If not, a dash or a point goes with what's before it.
fn follows_opening(text: Str, at: Size) -> Bool {
  var before = text.slice(0, at) else return false
  var is_after_currency = false
  while before.next_back() is some(c) {
    decreases before.size

    if is_currency(c) {
      is_after_currency = true
    } else if not may_open_or_close(c) {
      // The symbol opens "US$-5", but closes the first half of "5€-10€".
      return if is_after_currency { not c.is_digit() } else { is_opening(c) }
    }
  }

  true
}

// Only what's before one of these shows which it does. The format characters are invisible.
fn may_open_or_close(c: Char) -> Bool {
  c is '"' | '\'' | '`' | '*' | '_' or unicode.category(c) == :format
}

fn is_opening(c: Char) -> Bool {
  c.is_space()
    or c is ':' | ';' | ',' | '/' | '^' | '—'
    or unicode.category(c) is :open_punctuation | :initial_punctuation | :math_symbol
}

fn char_before(text: Str, at: Size) -> Char? {
  var before = try text.slice(0, at)
  before.next_back()
}

fn is_digit_at(text: Str, at: Int) -> Bool { text.get(at) is some('0'..='9') }
