// Finds where a word begins and ends.

import unicode

// Returns the character that starts at this byte, or none at the end of the text.
pub fn char_at(text: Str, at: Int) -> Char? { (try text.bytes.decode_char(at)).0 }

pub fn is_word_char(c: Char) -> Bool {
  if Int(c) < 128 { return c is 'a'..='z' | 'A'..='Z' | '0'..='9' }
  unicode.is_letter(c) or unicode.is_digit(c) or unicode.category(c) == :nonspacing_mark
}

// Returns the end of the word that begins at `start`, or `start` if none does.
pub fn word_end(text: Str, start: Size) -> Size {
  var end = start
  while char_at(text, end) is some(c) {
    after = end + c.utf8_size()
    if not is_word_char(c) and not (end > start and is_inside_word(c, char_at(text, after))) {
      break
    }

    end = after
  }

  end
}

// Keeps "one's", "line_two" and a word with a soft hyphen whole, so that a part isn't read alone.
fn is_inside_word(c: Char, next: Char?) -> Bool {
  c is '\'' | '’' | '_' | '\u{ad}' and next is some(following) and is_word_char(following)
}
