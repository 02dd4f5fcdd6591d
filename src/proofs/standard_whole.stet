// Lemmas that a whole number takes every word of a standard spelling.

part of whole

import ../standard { is_standard_word }

// What's true of the pieces all the way through a standard spelling.
spec fn Whole.is_standard_so_far(self, tokens: Tokens) -> Bool {
  opaque

  0 < @end <= tokens.size()
    and (every piece in @sum.pieces { piece.joint != :comma })
    and (@end == tokens.size() or every piece in @sum.pieces { piece.value.value() > 0 })
    and (every piece in @sum.pieces {
      piece.room.value() >= 1000 or piece.value.value() + piece.room.value() <= 1000
    })
    and if tokens.words()[@end - 1] is :cardinal(:small(value)) {
      @sum.last().value.value() == value
        and (@sum.last().start == @end - 1
          or @end - 2 > @start() and tokens.words()[@end - 2] is :conjunction)
    }
}

proof fn Whole.rooms_shrink(self, tokens: Tokens, earlier: Int, later: Int) {
  require @is_read_from(tokens), 0 <= earlier <= later < @sum.pieces.size

  spec end = lemmas.end_of(@sum.pieces, earlier, tokens.words()[..@end])
  claim @start() < end <= @end
  claim @sum.pieces[earlier].room.value() == power(10, places_of(tokens.words()[end - 1]))
  claim @sum.pieces[earlier].room.value() >= @sum.pieces[later].room.value()

  words = tokens.words()[..@end]
  later_end = lemmas.end_of(@sum.pieces, later, words)
  prove lemmas.is_piece(@sum.pieces[earlier], words, end)
    and lemmas.is_piece(@sum.pieces[later], words, later_end)
  lemmas.pieces_add_up(@sum.pieces, words, earlier)
  if places_of(words[later_end - 1]) < places_of(words[end - 1]) {
    lemmas.powers_grow(places_of(words[later_end - 1]), places_of(words[end - 1]))
  }
}

// The first piece that the next word multiplies, if that's a scale.
spec fn Whole.count_start(self, exponent: Int) -> Int {
  last = @sum.pieces.size - 1
  if exponent == 2 {
    last
  } else {
    @sum.pieces.find_where(piece => piece.room.value() < 1000) else last
  }
}

proof fn Whole.hundred_fits(self, tokens: Tokens) {
  require @is_read_from(tokens), is_standard_from(tokens, @start()), @is_standard_so_far(tokens)
  require @end < tokens.size(), tokens.words()[@end] is :cardinal(:scale(2))

  spec last = @sum.pieces.size - 1
  claim is_plain_count(@sum.pieces, last, 100) and 0 < total_of(@sum.pieces[last..]) <= 9
  claim every at in 0..last { @sum.pieces[at].room.value() >= 1000 }

  own = tokens.words()[@start()..]
  prove is_standard_word(own, @end - @start())
  prove every at in 0..last { @sum.pieces[at].room.value() >= 1000 } by {
    @rooms_shrink(tokens, at, last - 1)
    lemmas.first_powers(places_of(tokens.words()[@end - 2]))
  }
}

proof fn Whole.large_scale_fits(self, tokens: Tokens, exponent: Int) {
  require @is_read_from(tokens), is_standard_from(tokens, @start()), @is_standard_so_far(tokens)
  require @end < tokens.size(), tokens.words()[@end] is :cardinal(:scale(_))
  require exponent == places_of(tokens.words()[@end]) >= 3
  claim is_plain_count(@sum.pieces, @count_start(exponent), power(10, exponent))

  (own, first, scale) = (tokens.words()[@start()..], @count_start(exponent), power(10, exponent))
  prove is_standard_word(own, @end - @start())
  lemmas.first_powers(exponent)
  prove every at in first..@sum.pieces.size { 0 < @sum.pieces[at].room.value() < 1000 } by {
    @rooms_shrink(tokens, first, at)
  }

  prove every at in 0..first { @sum.pieces[at].room.value() >= 1000 * scale } by {
    @rooms_shrink(tokens, at, at)
    end = lemmas.end_of(@sum.pieces, at, tokens.words()[..@end])
    places = places_of(own[end - 1 - @start()])
    prove places >= exponent + 3
    big.exponents_add(10, 3, exponent)
    if places > exponent + 3 { lemmas.powers_grow(exponent + 3, places) }
  }

  lemmas.pieces_add_up(@sum.pieces, tokens.words()[..@end], first)
}

// The next word of a standard spelling is one that the number takes.
proof fn Whole.next_word_fits(self, tokens: Tokens) {
  require @is_read_from(tokens), is_standard_from(tokens, @start()), @is_standard_so_far(tokens)
  require @end < tokens.size()
  claim match tokens.words()[@end] {
    :conjunction => tokens.at(@end + 1) is :cardinal(:small(1..=99))
      and @sum.last().room.value() >= 100
      and @sum.last().value.value() > 0
    :cardinal(:small(value)) =>
      0 < value < @sum.last().room.value() and @sum.last().value.value() > 0
    :cardinal(:scale(exponent)) =>
      is_plain_count(@sum.pieces, @count_start(exponent), power(10, exponent))
    else => false
  }

  prove is_standard_word(tokens.words()[@start()..], @end - @start())

  if tokens.words()[@end] is :conjunction {
    prove is_standard_word(tokens.words()[@start()..], @end + 1 - @start())
    @has_room_of_last_word(tokens)
  }

  if tokens.words()[@end] is :cardinal(:scale(exponent)) {
    if exponent == 2 { @hundred_fits(tokens) } else { @large_scale_fits(tokens, exponent) }
  }
}

proof fn Whole.stays_standard(self, shorter: Whole, tokens: Tokens) {
  require shorter.is_read_from(tokens), is_standard_from(tokens, shorter.start())
  require shorter.is_standard_so_far(tokens), @end <= tokens.size()
  require @end == shorter.end + if tokens.words()[shorter.end] is :conjunction { 2 } else { 1 }

  spec word = tokens.words()[@end - 1]
  spec piece = @sum.last()

  require match word {
    :cardinal(:small(value)) => @sum.pieces == shorter.sum.pieces + [piece]
      and piece.value.value() == value > 0
      and piece.room.value() <= 10
      and piece.start == shorter.end
      and piece.joint != :comma
    :cardinal(:scale(exponent)) => @end == shorter.end + 1
      and is_multiplied(shorter.sum.pieces, @sum.pieces, power(10, exponent))
    else => false
  }

  claim @is_standard_so_far(tokens)

  if word is :cardinal(:scale(exponent)) {
    lemmas.first_powers(exponent)
    if exponent == 2 { shorter.hundred_fits(tokens) }
  }
}

pub proof fn only_cardinals_from(tokens: Tokens, start: Int) {
  require is_standard_from(tokens, start)
  claim tokens.words()[start] is :cardinal(:small(_))
  claim every at in start..tokens.size() {
    tokens.words()[at] is :cardinal(:small(_) | :scale(_)) | :conjunction
  }
}
