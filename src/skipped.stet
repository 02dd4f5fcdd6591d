// Passes over the scales of figures that aren't read, so that "R2.5 million" isn't one million.

import big { Nat }
import ./possessives { possessive_start }
import ./span { Span }
import ./sum { Piece, Sum, power_of_ten }
import ./vocabulary { Vocabulary }
import ./words { after_last_figure, begins_numeral, word_after }

// Given a word that isn't a number, returns where the scales that would have multiplied it end.
// That's the word's own end if there are none.
pub fn skipped_scales_end(text: Str, word: Span, vocabulary: Vocabulary) -> Size {
  proved require word.is_in(text)
  claim word.end <= result <= text.size

  if not could_count_scale(text[word.start..word.end], vocabulary) { return word.end }

  // The scales have to stack as they would after a numeral.
  one = Nat.from_u64(1)
  var sum = Sum(Piece { value: one, room: one, joint: :space, start: 0 }), end = word.end
  while word_after(text, end) is some(next) {
    decreases text.size - end

    stem_end = possessive_start(text, next.start, next.end) else next.end
    meaning = vocabulary.meaning_of(text[next.start..stem_end])
    multiplies = match meaning {
      :cardinal(:scale(exponent)) | :ordinal(:scale(exponent)) =>
        sum.multiply(power_of_ten(exponent))
      :group(_) => end == word.end  // "R2 dozen million"
      else => false
    }

    if not multiplies { break }
    end = next.end
    if meaning is :ordinal(_) or stem_end < end { break }
  }

  end
}

// "5k", "R2.5" and "R3hundred" could, but not "B2B".
fn could_count_scale(word: Str, vocabulary: Vocabulary) -> Bool {
  suffix = after_last_figure(word) else return false
  suffix.is_empty()
    or begins_numeral(word, 0)
    or vocabulary.meaning_of(suffix) is :cardinal(:scale(_))
}
