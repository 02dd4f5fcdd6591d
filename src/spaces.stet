// Measures the whitespace between words.

import ./characters { char_at }
import ./span { Span }

// Whether every character that begins in these bytes is whitespace.
pub spec fn is_all_space(text: Str, start: Int, end: Int) -> Bool {
  every at in max(start, 0)..min(end, text.size) {
    if text.is_boundary(at) { char_at(text, at) is some(c) and c.is_space() }
  }
}

pub fn space_end(text: Str, start: Size) -> Size {
  claim start <= result and (result == start or Span { start, end: result }.is_in(text))
  claim is_all_space(text, start, result)
  claim if char_at(text, result) is some(c) { not c.is_space() }
  claim if text.get(start) is some('a'..='z') { result == start }
  claim if text.get(start) == ' ' and text.get(start + 1) is some('a'..='z') { result == start + 1 }

  var end = start
  while char_at(text, end) is some(c) and c.is_space() { end += c.utf8_size() }
  end
}

// A single line break may be only wrapping, so a number carries on over it. CR LF is one break, and
// the paragraph separator is as good as two.
pub fn line_breaks(gap: Str) -> Int {
  if gap == " " { return 0 }
  max(gap.count("\n"), gap.count("\r"))
    + gap.count("\u{b}")
    + gap.count("\u{85}")
    + gap.count("\u{2028}")
    + 2 * gap.count("\u{2029}")
}
