// Ties the pieces of a sum to the words that they were read from. Only proofs use this.

import big { power }
import ./meaning { Meaning }
import ./sum { Piece, is_multiplied, total_of }
import ./whole_grammar { amount_of, highest_word, joint_size, may_follow, places_of, whole_value }

// Whether the words are a whole number that ends in its highest word, as "two hundred" does.
pub spec fn is_round(words: [Meaning], value: Int) -> Bool {
  words.size > 0
    and whole_value(words) == value
    and every at in 0..words.size { places_of(words[at]) <= places_of(words[words.size - 1]) }
}

// Whether the piece has the value of its words, and the room that the last of them leaves.
pub spec fn is_piece(piece: Piece, words: [Meaning], end: Int) -> Bool {
  opaque

  claim if result { piece.start < end <= words.size }
  claim if result { piece.room.value() == power(10, places_of(words[end - 1])) }

  piece.start < end <= words.size
    and is_round(words[piece.start + joint_size(words[piece.start..end])..end], piece.value.value())
    and piece.room.value() == power(10, places_of(words[end - 1]))
}

pub spec fn end_of(pieces: [Piece], at: Int, words: [Meaning]) -> Int {
  if 0 <= at + 1 < pieces.size { pieces[at + 1].start } else { words.size }
}

// Whether `later`, whose words stop at `end`, goes in the room that `earlier` leaves.
pub spec fn is_link(earlier: Piece, later: Piece, words: [Meaning], end: Int) -> Bool {
  opaque
  0 < later.start < end <= words.size
    and earlier.value.value() > 0
    and 0 < later.value.value() < earlier.room.value()
    and may_follow(places_of(words[later.start - 1]), words[later.start..end])
}

// Whether the words, from the first piece's start to their end, are just these pieces.
pub spec fn are_pieces(pieces: [Piece], words: [Meaning]) -> Bool {
  opaque

  pieces.size > 0
    and pieces[0].start < words.size
    and words[pieces[0].start] is not :comma | :conjunction
    and (every at in 0..pieces.size { is_piece(pieces[at], words, end_of(pieces, at, words)) })
    and every at in 1..pieces.size {
      is_link(pieces[at - 1], pieces[at], words, end_of(pieces, at, words))
    }
}

// ## Powers of ten

pub proof fn powers_grow(low: Int, high: Int) {
  require 0 <= low < high
  claim 10 * power(10, low) <= power(10, high)

  if low + 1 < high { powers_grow(low, high - 1) }
}

pub proof fn first_powers(places: Int) {
  claim power(10, 0) == 1 and power(10, 1) == 10 and power(10, 2) == 100 and power(10, 3) == 1000
  claim if places >= 3 { power(10, places) >= 1000 }
}

// A multiple of one power that's below another leaves a whole step to spare.
proof fn leaves_room(count: Int, low: Int, high: Int) {
  require 0 <= low, 0 <= high, count > 0, count * power(10, low) < power(10, high)
  claim low < high and (count + 1) * power(10, low) <= power(10, high)
}

// ## The grammar, from left to right

pub proof fn one_word(word: Meaning) {
  claim match amount_of(word) {
    some(:small(value)) => is_round([word], value)
    some(:numeral(digits)) => is_round([word], value_of_digits(digits, 10))
    some(:scale(exponent)) =>
      is_round([word], power(10, exponent)) and is_round([:article, word], power(10, exponent))
    none => true
  }
}

proof fn round_leaves_room(words: [Meaning], value: Int, high: Int) {
  require is_round(words, value), 0 <= high, 0 < value < power(10, high)

  spec low = places_of(words[words.size - 1])
  claim low < high and value + power(10, low) <= power(10, high)

  before = words[..words.size - 1]
  count = if low == 0 {
    value
  } else if low == 1 {
    value / 10
  } else if before.size == 0 or before == [:article] {
    1
  } else {
    whole_value(before) else 0
  }

  leaves_room(count, low, high)
}

pub proof fn scale_multiplies(words: [Meaning], value: Int, scale: Meaning) {
  require whole_value(words) == value, amount_of(scale) is some(:scale(_))
  require every word in words { places_of(word) <= places_of(scale) }
  claim is_round(words + [scale], value * power(10, places_of(scale)))
}

pub proof fn rest_is_added(head: [Meaning], value: Int, after: [Meaning], rest: Int) {
  require is_round(head, value), value > 0

  spec places = places_of(head[head.size - 1])

  require may_follow(places, after), whole_value(after[joint_size(after)..]) == rest
  require 0 < rest < power(10, places), every word in after { places_of(word) < places }

  claim whole_value(head + after) == value + rest

  prove highest_word(head) == head.size - 1
}

// ## Pieces

// The words from a piece on are worth the total of the pieces from there.
pub proof fn pieces_add_up(pieces: [Piece], words: [Meaning], first: Int) {
  require are_pieces(pieces, words), 0 <= first < pieces.size

  spec start = pieces[first].start
  spec end = end_of(pieces, first, words)

  decreases pieces.size - first

  claim start < end <= words.size and joint_size(words[start..]) == joint_size(words[start..end])
  claim whole_value(words[start + joint_size(words[start..])..]) == total_of(pieces[first..])
  claim every at in start..words.size { places_of(words[at]) <= places_of(words[end - 1]) }
  claim pieces[first].value.value()
    <= total_of(pieces[first..])
    < pieces[first].value.value() + pieces[first].room.value()

  prove is_piece(pieces[first], words, end)
  body = start + joint_size(words[start..end])

  if first + 1 == pieces.size { return }

  pieces_add_up(pieces, words, first + 1)
  next = pieces[first + 1]
  next_end = end_of(pieces, first + 1, words)
  prove is_piece(next, words, next_end) and is_link(pieces[first], next, words, next_end)
  next_body = end + joint_size(words[end..next_end])
  round_leaves_room(words[next_body..next_end], next.value.value(), places_of(words[end - 1]))
  rest_is_added(
    words[body..end],
    pieces[first].value.value(),
    words[end..],
    total_of(pieces[first + 1..]),
  )
}

proof fn starts_grow(pieces: [Piece], words: [Meaning], low: Int, high: Int) {
  require are_pieces(pieces, words), 0 <= low < high < pieces.size
  claim pieces[low].start < end_of(pieces, low, words) <= pieces[high].start < words.size

  if low + 1 < high { starts_grow(pieces, words, low + 1, high) }
}

pub proof fn cut_keeps_pieces(pieces: [Piece], words: [Meaning], cut: Int) {
  require are_pieces(pieces, words), 0 < cut < pieces.size
  claim pieces[cut].start < words.size and are_pieces(pieces[..cut], words[..pieces[cut].start])

  (kept, fewer) = (pieces[..cut], words[..pieces[cut].start])
  prove every at in 0..cut {
    is_piece(kept[at], fewer, end_of(kept, at, fewer))
      and (at == 0 or is_link(kept[at - 1], kept[at], fewer, end_of(kept, at, fewer)))
  } by {
    starts_grow(pieces, words, at, cut)
  }
}

proof fn one_more_piece(pieces: [Piece], piece: Piece, words: [Meaning]) {
  require is_piece(piece, words, words.size), are_pieces(pieces, words[..piece.start])
  require is_link(pieces[pieces.size - 1], piece, words, words.size)
  claim are_pieces(pieces + [piece], words)
}

// The piece is the last word, after any comma or "and".
pub proof fn word_adds_piece(pieces: [Piece], piece: Piece, words: [Meaning]) {
  require piece.start < words.size, are_pieces(pieces, words[..piece.start])

  spec last = words[words.size - 1]

  require piece.start + joint_size(words[piece.start..]) == words.size - 1
  require may_follow(places_of(words[piece.start - 1]), words[piece.start..])
  require is_round([last], piece.value.value()), piece.room.value() == power(10, places_of(last))
  require pieces[pieces.size - 1].value.value() > 0
  require 0 < piece.value.value() < pieces[pieces.size - 1].room.value()

  claim are_pieces(pieces + [piece], words)

  one_more_piece(pieces, piece, words)
}

pub proof fn scale_merges_pieces(
  before: [Piece],
  after: [Piece],
  words: [Meaning],
  scale: Meaning,
) {
  require are_pieces(before, words), amount_of(scale) is some(:scale(_))
  require is_multiplied(before, after, power(10, places_of(scale)))
  claim are_pieces(after, words + [scale])

  first = after.size - 1
  (piece, longer, end) = (after[first], words + [scale], end_of(before, first, words))
  pieces_add_up(before, words, first)
  if places_of(scale) < places_of(words[end - 1]) {
    powers_grow(places_of(scale), places_of(words[end - 1]))
  }

  body = piece.start + joint_size(words[piece.start..])
  scale_multiplies(words[body..], total_of(before[first..]), scale)
  prove joint_size(longer[piece.start..longer.size]) == joint_size(words[piece.start..])
  if first > 0 {
    cut_keeps_pieces(before, words, first)
    prove is_link(before[first - 1], before[first], words, end)

    one_more_piece(before[..first], piece, longer)
  }
}
