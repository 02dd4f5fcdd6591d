// Figures that aren't clearly one number, such as "R2.5", "5k" and "1/2in", are skipped. So is the
// rest of their number, or "R2.5 million" would be a million, and "1 1/2in" would be one.

import unicode
import ./characters { char_at, is_figure, is_raised_digit }
import ./meaning { Meaning }
import ./numerals { numeral_meaning, split_figures }
import ./possessives { possessive_start }
import ./ratios { is_proper }
import ./scales { Scales }
import ./sum { power_of_ten }
import ./tokens { Tokens }
import ./vocabulary { Vocabulary }
import ./words { begins_numeral, word_after }

// ## The whole number before them

// Skipped figures are like any other word, unless they may end a mixed number that the earlier
// tokens began.
pub fn skipped_meaning(word: Str, earlier: Tokens, vocabulary: Vocabulary) -> Meaning {
  claim result is :other_word | :skipped_ratio(_)

  // A long decimal or ratio is slow to work out, so that's only done where it could matter.
  (figures, suffix) = split_figures(word)
  if earlier.from_end(1) is not :cardinal(:numeral(_)) or figures.has('.') { return :other_word }
  if not suffix.chars.any(c => unicode.is_letter(c) or is_raised_digit(c)) { return :other_word }

  front = match char_at(word, 0) {
    some(sign) if figures.is_empty() => vocabulary.meaning_of("{sign}")
    else => numeral_meaning(figures, "") else :other_word
  }

  if front is :ratio_numeral(value) { :skipped_ratio(value) } else { :other_word }
}

// Whether this is the "1" of "1 1/2in", which is skipped whole, as "1½in" is. The "1" keeps its
// token, since it's still a digit in a string, and still the places of "two point 1 1/2in".
pub fn begins_skipped_mixed(tokens: Tokens, at: Size) -> Bool {
  (tokens.at(at), tokens.at(at + 1)) is (:cardinal(:numeral(_)), :skipped_ratio(part))
    and is_proper(part)
}

// ## The scales after them

// Whether a word that was given this meaning is skipped figures which a scale could multiply. "5k",
// "R2.5" and "R3hundred" are, but not "B2B".
pub fn is_skipped_count(word: Str, meaning: Meaning, vocabulary: Vocabulary) -> Bool {
  claim if result { meaning is :other_word | :skipped_ratio(_) }

  if meaning is not :other_word | :skipped_ratio(_) { return false }
  suffix = after_last_figure(word) else return false
  suffix.is_empty()
    or begins_numeral(word, 0)
    or vocabulary.meaning_of(suffix) is :cardinal(:scale(_))
}

// Returns the "bn" of "R2.5bn", or none if the word has no figure of any script.
fn after_last_figure(word: Str) -> Str? {
  // This is quick, and settles most words.
  if word.bytes.all(byte => byte.is_letter()) { return none }

  var before = word
  while before.next_back() is some(c) {
    decreases before.size

    if is_figure(c) or is_raised_digit(c) or unicode.is_digit(c) {
      return word.slice(before.size + c.utf8_size(), word.size)
    }
  }

  none
}

// Given where some skipped figures end, returns where the scales that would have multiplied them
// end. That's the same place if there are none.
pub fn skipped_scales_end(text: Str, figures_end: Size, vocabulary: Vocabulary) -> Size {
  proved require figures_end <= text.size
  claim figures_end <= result <= text.size

  var scales = Scales(), end = figures_end
  while word_after(text, end) is some(next) {
    decreases text.size - end

    stem_end = possessive_start(text, next.start, next.end) else next.end
    meaning = vocabulary.meaning_of(text[next.start..stem_end])
    multiplies = match meaning {
      :cardinal(:scale(exponent)) | :ordinal(:scale(exponent)) =>
        scales.stack(power_of_ten(exponent))
      :group(_) => end == figures_end  // "R2 dozen million"
      else => false
    }

    if not multiplies { break }
    end = next.end
    if meaning is :ordinal(_) or stem_end < end { break }
  }

  end
}
