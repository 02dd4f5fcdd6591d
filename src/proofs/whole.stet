// Lemmas that each step of reading keeps a whole number true to its words.

part of whole

import ../pieces as lemmas
import ../whole_grammar { joint_size, may_follow }

spec fn is_piece_for(piece: Piece, word: Meaning) -> Bool {
  piece.room.value() == power(10, places_of(word)) and match amount_of(word) {
    some(:small(value)) => piece.value.value() == value
    some(:numeral(digits)) => piece.value.value() == value_of_digits(digits, 10)
    some(:scale(exponent)) => piece.value.value() == power(10, exponent)
    none => false
  }
}

proof fn first_word_is_piece(piece: Piece, words: [Meaning]) {
  require piece.start < words.size

  spec last = words[words.size - 1]

  require is_piece_for(piece, last)
  require piece.start == words.size - 1
    or piece.start == words.size - 2
      and words[piece.start] is :article
      and last is :cardinal(:scale(_))

  claim are_pieces([piece], words)
}

pub proof fn Whole.has_room_of_last_word(self, tokens: Tokens) {
  require @is_read_from(tokens)

  spec room = @sum.last().room.value()
  spec places = places_of(tokens.words()[@end - 1])
  claim room == power(10, places) and amount_of(tokens.words()[@end - 1]) is not none
  claim (room >= 10) == (places >= 1)
    and (room >= 100) == (places >= 2)
    and (room >= 1000) == (places >= 3)
    and (room >= 1_000_000) == (places >= 6)
  claim if places <= 1 { room == 1 + 9 * places }

  prove lemmas.is_piece(@sum.pieces[@sum.pieces.size - 1], tokens.words()[..@end], @end)
}

pub proof fn Whole.adds_up(self, tokens: Tokens) {
  require @is_read_from(tokens)
  claim @has_value_of_words(tokens)

  @has_room_of_last_word(tokens)
  lemmas.pieces_add_up(@sum.pieces, tokens.words()[..@end], 0)
}

pub proof fn Whole.cut_is_read(self, longer: Whole, tokens: Tokens) {
  require longer.is_read_from(tokens), @is_cut_from(longer)
  claim @is_read_from(tokens) and @start() == longer.start()
  claim @end == longer.end or @end < longer.end and tokens.words()[@end - 1] is :cardinal(_)

  if @sum.pieces.size < longer.sum.pieces.size {
    lemmas.cut_keeps_pieces(longer.sum.pieces, tokens.words()[..longer.end], @sum.pieces.size)
    @has_room_of_last_word(tokens)
  }
}

proof fn Whole.scale_is_read(self, shorter: Whole, tokens: Tokens) {
  require shorter.is_read_from(tokens), tokens.words()[shorter.end - 1] is :cardinal(_)
  require @end == shorter.end + 1 <= tokens.size()

  spec scale = tokens.words()[shorter.end]

  require amount_of(scale) is some(:scale(_))
  require is_multiplied(shorter.sum.pieces, @sum.pieces, power(10, places_of(scale)))

  claim @is_read_from(tokens) and @start() == shorter.start()

  lemmas.scale_merges_pieces(shorter.sum.pieces, @sum.pieces, tokens.words()[..shorter.end], scale)
}

proof fn Whole.piece_is_read(self, shorter: Whole, tokens: Tokens) {
  require shorter.is_read_from(tokens), tokens.words()[shorter.end - 1] is :cardinal(_)
  require shorter.end < @end <= tokens.size()

  spec piece = @sum.pieces[@sum.pieces.size - 1]
  spec own = tokens.words()[shorter.end..@end]

  require @sum.pieces == shorter.sum.pieces + [piece], piece.start == shorter.end
  require is_piece_for(piece, tokens.words()[@end - 1])
  require joint_size(own) == own.size - 1,
    may_follow(places_of(tokens.words()[shorter.end - 1]), own)
  require piece.value.value() > 0, shorter.sum.last().value.value() > 0

  claim @is_read_from(tokens) and @start() == shorter.start()

  lemmas.word_adds_piece(shorter.sum.pieces, piece, tokens.words()[..@end])
}
