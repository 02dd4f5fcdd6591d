// A whole number as it's spoken: a run of pieces, each in the room that the one before it leaves.
// "Two thousand three hundred and forty" has the pieces 2000, 300 and 40.

import big { Nat, NatDivision }

// What comes between a piece and the one before it.
pub type Joint = space | line_break | hyphen | conjunction | comma

pub data Piece {
  value: Nat,
  room: Nat,  // The next piece must be below this: 1000 after "two thousand", and 10 after "forty".
  joint: Joint,
  start: Size,  // The position of the piece's first token, or of the "and" or comma before it
  is_squared: Bool = false,  // Whether its scale was said twice, as in "a million million"
}

pub type Sum { pub readonly pieces: List<Piece> } where pieces.size > 0
  // No piece is added into a place that an earlier piece has filled.
  claim every at in 1..@pieces.size { @pieces[at].value.value() < @pieces[at - 1].room.value() }

pub fn Sum.new(take first: Piece) -> Sum { Sum { pieces: [first] } }

pub fn Sum.last(self) -> read Piece { @pieces[@pieces.size - 1] }

pub fn Sum.value(self) -> Nat { total(@pieces) }

pub spec fn total_of(pieces: [Piece]) -> Int { pieces.sum(piece => piece.value.value()) }

// Returns false if the piece can't be part of this number.
pub fn Sum.add(edit self, take piece: Piece) -> Bool {
  if piece.value.is_zero() or @last().value.is_zero() { return false }
  if piece.value.compare(@last().room) >= 0 { return false }
  @pieces.push(piece)
  true
}

// Multiplies the pieces that are below the scale, and leaves them as one piece. Returns false if
// the scale can't be part of this number.
pub fn Sum.multiply(edit self, scale: Nat) -> Bool {
  claim if result { is_multiplied(old @pieces, @pieces, scale.value()) } else { self == old self }
  claim every first in 0..old @pieces.size {
    if is_plain_count(old @pieces, first, scale.value()) { result }
  }

  first = @multiplier_start(scale)
  if not can_multiply(@pieces[first..], scale) { return false }
  value = total(@pieces[first..]).mul(scale)
  if first > 0 and value.compare(@pieces[first - 1].room) >= 0 { return false }

  is_squared = @pieces[first].room == scale
  @pieces[first] = Piece { ..@pieces[first], value, room: scale, is_squared }
  @pieces.truncate(first + 1)
  true
}

// Whether the last pieces of `before` were multiplied by the scale, to make the last of `after`.
pub spec fn is_multiplied(before: [Piece], after: [Piece], scale: Int) -> Bool {
  first = after.size - 1
  0 <= first < before.size
    and after[..first] == before[..first]
    and before[first].room.value() <= scale
    and after[first].start == before[first].start
    and after[first].joint == before[first].joint
    and after[first].value.value() == total_of(before[first..]) * scale
    and after[first].room.value() == scale
    and (first == 0 or after[first].value.value() < before[first - 1].room.value())
}

// Whether the pieces from `first` on are the usual count of this scale, as "two hundred five" is in
// "one million two hundred five thousand".
pub spec fn is_plain_count(pieces: [Piece], first: Int, scale: Int) -> Bool {
  0 <= first < pieces.size
    and (every at in 0..first { pieces[at].room.value() >= scale })
    and (every at in first..pieces.size { 0 < pieces[at].room.value() < min(scale, 1000) })
    and (first == 0 or total_of(pieces[first..]) * scale < pieces[first - 1].room.value())
}

// Keeps the first `count` pieces.
pub fn Sum.truncate(edit self, count: Size) {
  require count > 0

  @pieces.truncate(count)
}

// Returns the first piece that a scale would multiply. That's at least the last piece.
pub fn Sum.multiplier_start(self, scale: Nat) -> Size {
  @pieces.find_where(piece => piece.room.compare(scale) < 0) else (@pieces.size - 1)
}

// Whether people say these pieces before this scale, as one number.
pub fn can_multiply(pieces: [Piece], scale: Nat) -> Bool {
  first = pieces.first() else return false
  can_stack(first.room, first.is_squared, scale) and every_gap_is_short(pieces)
}

// Whether a scale may multiply what already ends in the scale `last`.
pub fn can_stack(last: Nat, is_squared: Bool, scale: Nat) -> Bool {
  match last.compare(scale) {
    -1 => true
    // "A million million" is a number, but "a hundred hundred" and a third "million" aren't.
    0 => is_at_least(scale, 1000) and not is_squared
    else => false
  }
}

// "Two thousand five hundred million" is one number, but "five hundred thousand one million" and
// "five hundred thousand and two hundred million" are each two.
fn every_gap_is_short(pieces: [Piece]) -> Bool {
  claim if every piece in pieces { 0 < piece.room.value() < 1000 } { result }

  for at in 1..pieces.size {
    before = pieces[at - 1]
    if before.ends_in_thousand_or_more() and pieces[at].is_set_off() { return false }
    if not is_within_a_thousand_times(before.room, pieces[at].room) { return false }
  }

  true
}

// A piece that ends in a scale leaves that scale as its room. Any other leaves ten at most.
pub fn Piece.ends_in_scale(self) -> Bool { is_at_least(@room, 100) }
pub fn Piece.ends_in_thousand_or_more(self) -> Bool { is_at_least(@room, 1000) }
pub fn Piece.ends_in_million_or_more(self) -> Bool { is_at_least(@room, 1_000_000) }

pub fn Piece.is_set_off(self) -> Bool { @joint is :conjunction | :comma }

pub fn total(pieces: [Piece]) -> Nat {
  claim result.value() == total_of(pieces)

  var sum = Nat.zero()
  for piece in pieces { sum = sum.add(piece.value) }
  sum
}

pub fn is_at_least(number: Nat, limit: u64) -> Bool { number.compare(Nat.from_u64(limit)) >= 0 }

fn is_within_a_thousand_times(large: Nat, small: Nat) -> Bool {
  large.compare(small.mul(Nat.from_u64(1000))) < 0
}

pub fn power_of_ten(exponent: Size) -> Nat { Nat.from_u64(10).pow(exponent) }

pub fn divide(number: Nat, divisor: Nat) -> NatDivision {
  require not divisor.is_zero()

  number.div_rem(divisor) else panic("only zero can't divide a number")
}

// Returns none unless the text is one or more digits.
pub fn from_digits(digits: Str) -> Nat? { Nat.parse_decimal(digits, max_digits: digits.size) }
