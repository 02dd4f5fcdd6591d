// Decides whether a dash is a minus sign, and finds any currency between a sign and its figures.

import unicode
import ./characters { char_at, follows_opening, is_currency, is_dash, is_hyphen, may_open_or_close }
import ./ratios { is_proper }
import ./span { Span }
import ./tokens { Tokens }
import ./vocabulary { Vocabulary }
import ./words { begins_numeral, is_plain_word, word_end }

const minus_sign = '\u{2212}'

// Whether the character at `mark` is a sign, given the tokens that come before it. The last dash of
// "-5", "-$5" or "3–-5" is, but not that of "3-5", "3%-5%" or "+/-5".
pub fn is_sign(text: Str, mark: Span, c: Char, earlier: Tokens, vocabulary: Vocabulary) -> Bool {
  is_dash(c)
    and not follows_plus(text, mark.start)
    and (follows_opening(text, mark.start) or is_sign_in_range(text, mark.start, c, earlier))
    and (begins_numeral(text, mark.end) or currency_end(text, mark.end, vocabulary) is not none)
}

fn follows_plus(text: Str, at: Size) -> Bool {
  text.get(at - 1) == '+' or text.get(at - 2) == '+' and text.get(at - 1) == '/'
}

// Whether this is the second of two dashes, and the first is that of a range.
fn is_sign_in_range(text: Str, at: Size, sign: Char, earlier: Tokens) -> Bool {
  dash = dash_before(text, at) else return false
  if is_hyphen(dash) and is_hyphen(sign) {
    // Two hyphens are one long dash in "pages 10--15", but not in "-10--5".
    negative_figures_end(earlier) == at - dash.utf8_size()
  } else {
    sign == minus_sign or is_hyphen(sign)
  }
}

// Quotes and the like may come between, as in "**−10**–**−5**".
fn dash_before(text: Str, at: Size) -> Char? {
  var before = try text.slice(0, at)
  while before.next_back() is some(c) {
    decreases before.size

    if not may_open_or_close(c) {
      return if is_dash(c) { c } else { none }
    }
  }

  none
}

// If the tokens end in negative figures and then a dash, returns the byte after those figures.
fn negative_figures_end(tokens: Tokens) -> Int? {
  [.., figures, _] = tokens.list else return none
  is_negative = match (tokens.from_end(4), tokens.from_end(3), figures.meaning) {
    (_, :minus, :cardinal(:numeral(_)) | :decimal_numeral(_) | :ratio_numeral(_)) => true
    (:minus, :cardinal(:numeral(_)), :ratio_numeral(part)) => is_proper(part)  // "-1 1/2"
    else => false
  }

  if is_negative { figures.span.end } else { none }
}

// If the "$" of "$5" or the "US$" of "US$5" begins here, returns where it ends.
pub fn currency_end(text: Str, start: Size, vocabulary: Vocabulary) -> Size? {
  claim if result is some(end) { start < end <= text.size }
  claim every end in start..=text.size {
    if is_plain_word(text, start, end) { result is none }
  }

  symbol = word_end(text, start)
  end = try numeral_after_symbol(text, symbol)
  letters = try text.slice(start, symbol)
  if letters.char_count() > 3 or not letters.chars.all(c => unicode.is_letter(c)) { return none }

  // To pass over the "six" of "minus six$5" would drop a number.
  if vocabulary.meaning_of(letters) is :cardinal(_) | :ordinal(_) { none } else { end }
}

// If a currency's symbol is here, and then a numeral, returns where that begins.
fn numeral_after_symbol(text: Str, at: Size) -> Size? {
  symbol = try char_at(text, at)
  after = at + symbol.utf8_size()
  if is_currency(symbol) and begins_numeral(text, after) { after } else { none }
}
