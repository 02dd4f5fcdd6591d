// Splits a text into the tokens that numbers are read from.

part proofs/splitting

import ./characters { char_at }
import ./english { name_of }
import ./meaning { Meaning }
import ./numerals { is_list, numeral_meaning, split_figures }
import ./possessives { is_number_before_possessive, possessive_start }
import ./signs { currency_end, is_sign }
import ./skipped { is_skipped_count, skipped_meaning, skipped_scales_end }
import ./spaces { line_breaks, space_end }
import ./span { Span }
import ./standard { is_spelling }
import ./tokens { Token, Tokens }
import ./vocabulary { Vocabulary }
import ./words { begins_numeral, is_plain_word, word_after_hyphen, word_end }

pub fn tokens_of(text: Str, vocabulary: Vocabulary) -> Tokens {
  claim result.end_by(text, text.size)

  // A spelled number is split into the words that it was spelled with, in any vocabulary.
  claim every words: List<Meaning> {
    if is_spelling(text, words) { result.are_all_of(text, words) }
  }

  var tokens = Tokens(), at: Size = 0
  while char_at(text, at) is some(c) {
    invariant every words: List<Meaning> {
      if is_spelling(text, words) {
        are_before(tokens, words, at) or stop_at(tokens, text, words, at)
      }
    }

    proof word_in_text(text, tokens.size())
    end = word_end(text, at)
    if tokens.from_end(1) is :minus and currency_end(text, at, vocabulary) is some(after) {
      at = after  // The currency in "-$5" or "minus US$5" doesn't part the sign from its number.
    } else if end > at {
      at = add_words(edit tokens, text, Span { start: at, end }, vocabulary)
    } else if c.is_space() {
      gap = Span { start: at, end: space_end(text, at) }
      is_inner = gap.start > 0 and gap.end < text.size
      breaks = if is_inner { line_breaks(text[gap.start..gap.end]) } else { 0 }
      if breaks == 1 { tokens.end_line() }
      if breaks > 1 { tokens.add(:boundary, gap) }
      at = gap.end
    } else {
      mark = Span { start: at, end: at + c.utf8_size() }
      tokens.add(mark_meaning(tokens, text, mark, c, vocabulary), mark)
      at = mark.end
    }
  }

  proof word_in_text(text, tokens.size())
  tokens
}

fn mark_meaning(tokens: Tokens, text: Str, mark: Span, c: Char, vocabulary: Vocabulary) -> Meaning {
  if c == ',' { return :comma }
  if is_sign(text, mark, c, tokens, vocabulary) { :minus } else { :boundary }
}

// Adds a word and those that hyphens tie to it, and returns where the last one ends. The scales of
// skipped figures are passed over, and get no tokens.
fn add_words(edit tokens: Tokens, text: Str, first: Span, vocabulary: Vocabulary) -> Size {
  proved require tokens.end_by(text, first.start) and first.is_in(text)
  claim tokens.end_by(text, result) and first.start < result <= text.size
  claim every words: List<Meaning> {
    if is_spelling(text, words) and are_before_word(old tokens, words, first) {
      stop_at(tokens, text, words, result)
    }
  }

  var word = first
  loop {
    invariant every words: List<Meaning> {
      if is_spelling(text, words) and are_before_word(old tokens, words, first) {
        are_before_word(tokens, words, word)
      }
    }

    decreases text.size - word.end

    proof word_in_text(text, tokens.size())
    if is_list(text[word.start..word.end]) {
      add_list(edit tokens, text, word, vocabulary)
    } else {
      add_word(edit tokens, text, word, word != first, vocabulary)
    }

    proof word_in_text(text, tokens.size())
    is_skipped = is_skipped_count(text[word.start..word.end], tokens.from_end(1), vocabulary)
    end = if is_skipped { skipped_scales_end(text, word.end, vocabulary) } else { word.end }
    word = word_after_hyphen(text, end) else return end
  }
}

fn add_list(edit tokens: Tokens, text: Str, list: Span, vocabulary: Vocabulary) {
  proved require tokens.end_by(text, list.start) and list.is_in(text)
  claim tokens.end_by(text, list.end)

  var start = list.start
  for at in list.start..list.end {
    if text[at] != ',' { continue }
    if start < at {
      add_word(edit tokens, text, Span { start, end: at }, false, vocabulary)
    }

    start = at + 1
    tokens.add(:comma, Span { start: at, end: start })
  }

  if start < list.end {
    add_word(edit tokens, text, Span { ..list, start }, false, vocabulary)
  }
}

fn add_word(
  edit tokens: Tokens,
  text: Str,
  span: Span,
  is_hyphenated: Bool,
  vocabulary: Vocabulary,
) {
  proved require tokens.end_by(text, span.start) and span.is_in(text)
  claim tokens.end_by(text, span.end)
  claim every meaning: Meaning {
    if name_of(meaning) == text[span.start..span.end] {
      tokens.list == old tokens.list + [Token { meaning, span, is_hyphenated }]
    }
  }

  word = text[span.start..span.end]
  (figures, suffix) = split_figures(word)
  if figures.is_empty() {
    meaning = vocabulary.meaning_of(word)
    if meaning is not :other_word { return tokens.add(meaning, span, is_hyphenated) }
    if begins_numeral(word, 0) {
      return tokens.add(skipped_meaning(word, tokens, vocabulary), span, is_hyphenated)
    }

    return add_unknown_word(edit tokens, text, span, is_hyphenated, vocabulary)
  }

  if numeral_meaning(figures, suffix) is some(meaning) {
    return tokens.add(meaning, span, is_hyphenated)
  }

  // "2½" and "2.5million" are two tokens. Other suffixes, as in "5k" and "1e5", may change the
  // value in ways that the vocabulary doesn't know, so those words aren't numbers.
  second = vocabulary.meaning_of(suffix)
  if not suffix.is_empty()
      and second is :cardinal(:scale(_)) | :ratio_numeral(_)
      and numeral_meaning(figures, "") is some(first) {
    middle = span.start + figures.size
    tokens.add(first, Span { ..span, end: middle }, is_hyphenated)
    tokens.add(second, Span { ..span, start: middle })
  } else {
    tokens.add(skipped_meaning(word, tokens, vocabulary), span, is_hyphenated)
  }
}

// The word may be a number word with "'s", and then "two million's" mustn't be left as two.
fn add_unknown_word(
  edit tokens: Tokens,
  text: Str,
  span: Span,
  is_hyphenated: Bool,
  vocabulary: Vocabulary,
) {
  proved require tokens.end_by(text, span.start) and span.is_in(text)
  claim tokens.end_by(text, span.end)

  end = possessive_start(text, span.start, span.end)
    else return tokens.add(:other_word, span, is_hyphenated)
  meaning = vocabulary.meaning_of(text[span.start..end])
  if not is_number_before_possessive(meaning, tokens) {
    return tokens.add(:other_word, span, is_hyphenated)
  }

  tokens.add(meaning, Span { ..span, end }, is_hyphenated)
  tokens.add(:other_word, Span { ..span, start: end })
}
