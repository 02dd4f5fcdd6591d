// Finds the "'s" of a word such as "million's", and decides whether what's before it is a number.

import ./characters { char_before }
import ./meaning { Meaning }
import ./tokens { Tokens }

// Returns where the word's "'s" begins. After just one letter, as in "two o's", that's a plural.
pub fn possessive_start(text: Str, start: Size, end: Size) -> Size? {
  claim if result is some(at) { start < at < end and text.is_boundary(at) }

  if text.get(end - 1) is not some('s' | 'S') { return none }
  mark = try char_before(text, try Size.of(end - 1))
  at = end - 1 - mark.utf8_size()
  if mark is '\'' | '’' and start + 1 < at and text.is_boundary(at) { at } else { none }
}

// Whether a word keeps its meaning with "'s" after it, given the tokens that come before it.
pub fn is_number_before_possessive(meaning: Meaning, earlier: Tokens) -> Bool {
  match meaning {
    :cardinal(:small(1)) => ends_inside_number(earlier)  // By itself, "one's" is a pronoun.
    :cardinal(_) | :ordinal(_) | :ordinals(_) | :portion(_) | :portions(_) | :group(_) | :oh => true
    else => false
  }
}

// Whether a number has begun that the next word could carry on.
fn ends_inside_number(tokens: Tokens) -> Bool {
  (tokens.from_end(2), tokens.from_end(1)) is (_, :cardinal(_) | :oh)
    | (:cardinal(_) | :group(_), :conjunction | :point)
}
