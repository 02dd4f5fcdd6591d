// Lemmas that a spelled number is split into the words that it was spelled with.

part of splitting

import ../standard { text_for }

// The byte after the first `count` words of a spelling.
spec fn end_of(words: [Meaning], count: Int) -> Int {
  opaque

  if 0 <= count <= words.size { text_for(words[..count]).size } else { 0 }
}

spec fn start_of(words: [Meaning], at: Int) -> Int {
  if at == 0 { 0 } else { end_of(words, at) + 1 }
}

// Whether the tokens are the first words of this spelling.
spec fn are_start_of(tokens: Tokens, words: [Meaning]) -> Bool {
  tokens.list.size <= words.size
    and (every at in 0..tokens.list.size { tokens.list[at].meaning == words[at] })
    and (tokens.list.size == 0
      or tokens.list[0].span.start == 0
        and tokens.list[tokens.list.size - 1].span.end == end_of(words, tokens.list.size))
}

// Whether the spelling's next word begins at this byte.
spec fn are_before(tokens: Tokens, words: [Meaning], byte: Int) -> Bool {
  are_start_of(tokens, words)
    and tokens.list.size < words.size
    and byte == start_of(words, tokens.list.size)
}

spec fn are_before_word(tokens: Tokens, words: [Meaning], word: Span) -> Bool {
  are_before(tokens, words, word.start) and word.end == end_of(words, tokens.list.size + 1)
}

// Whether the last token ends at this byte, and no hyphen comes next.
spec fn stop_at(tokens: Tokens, text: Str, words: [Meaning], byte: Int) -> Bool {
  are_start_of(tokens, words)
    and tokens.list.size > 0
    and byte == end_of(words, tokens.list.size)
    and text.get(byte) != '-'
}

proof fn spelling_begins_with(words: [Meaning], count: Int) {
  require 0 <= count <= words.size
  decreases words.size
  claim text_for(words[..count]).is_prefix_of(text_for(words))

  if count < words.size { spelling_begins_with(words[..words.size - 1], count) }
}

spec fn has_word(text: [u8], words: [Meaning], at: Int) -> Bool {
  (start, end) = (start_of(words, at), end_of(words, at + 1))
  0 <= at < words.size
    and 0 <= start < end <= text.size
    and name_of(words[at]) is some(name)
    and text[start..end] == name.bytes
    and (every byte in start..end { 'a' <= text[byte] <= 'z' })
    and (at == 0 or start > 0 and text[start - 1] is ' ' | '-')
}

proof fn one_word_in_text(text: [u8], words: [Meaning], at: Int) {
  require is_spelling(text, words), 0 <= at < words.size
  claim has_word(text, words, at)

  spelling_begins_with(words, at + 1)
}

proof fn one_gap_in_text(text: [u8], words: [Meaning], count: Int) {
  require is_spelling(text, words), 0 < count <= words.size

  spec end = end_of(words, count)
  claim if count == words.size {
    end == text.size
  } else {
    0 <= end < text.size and text[end] is ' ' | '-'
  }

  if count < words.size { one_word_in_text(text, words, count) }
}

proof fn word_in_text(text: Str, at: Int) {
  require at >= 0
  claim every words: List<Meaning> {
    if is_spelling(text, words) {
      words.size > 0
        and if at < words.size {
          has_word(text, words, at)
            and is_plain_word(text, start_of(words, at), end_of(words, at + 1))
        }
    }
  } by {
    if at < words.size {
      one_word_in_text(text, words, at)
      one_gap_in_text(text, words, at + 1)
    }
  }
}
