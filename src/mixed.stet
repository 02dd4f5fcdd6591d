// Reads numbers that have a fraction and perhaps scales after it, as in "three and a half thousand"
// and "a quarter of a million".

import big { Nat }
import ./ratios { is_proper, read_ratio }
import ./reading { Reading, is_within }
import ./sum { Piece, Sum, is_at_least, power_of_ten }
import ./tokens { Tokens }
import ./whole { Whole, is_scale }

// Reads a proper fraction after a whole number, as in "one and a half" and "1 1/2".
pub fn read_mixed(tokens: Tokens, whole: Whole) -> Reading? {
  proved require whole.is_in_order(tokens)
  claim is_within(result, tokens, whole.start())

  start = match (tokens.at(whole.end - 1), tokens.at(whole.end)) {
    (_, :conjunction) => whole.end + 1
    (:cardinal(:numeral(_)), :ratio_numeral(_)) => whole.end
    else => return none
  }

  var tail = try read_ratio(tokens, start)
  if not is_proper(tail.value) { return none }

  room = whole.sum.last().room
  if is_at_least(room, 1000) {
    // "A million and a half million" is two numbers.
    if is_scale(tokens, tail.end) { return none }
    if is_a_portion(tokens, start) { tail.value = tail.value.times(room) }
  }

  with_tail(tokens, whole, tail)
}

// In "a million and a half", the half is half of a million.
pub fn is_a_portion(tokens: Tokens, at: Size) -> Bool {
  tokens.at(at) is :article and tokens.at(at + 1) is :portion(_)
}

// "One hundred and three quarters" begins with the whole number 103. This gives back the words
// after its last "and", to be the numerator.
pub fn read_mixed_within(tokens: Tokens, take whole: Whole) -> Reading? {
  proved require whole.is_in_order(tokens)
  claim is_within(result, tokens, (old whole).start())

  cut = 1 + try whole.sum.pieces[1..].find_last_where(piece => piece.joint == :conjunction)
  whole.end_before_piece(cut)
  read_mixed(tokens, whole)
}

// Adds a fraction to a whole number, and multiplies by any scales that follow the fraction.
pub fn with_tail(tokens: Tokens, take whole: Whole, take tail: Reading) -> Reading {
  proved require whole.is_in_order(tokens) and whole.end <= tail.end <= tokens.size()
  claim (old whole).start() < result.end <= tokens.size()

  // A scale always multiplies the last piece, and the fraction goes with that. It's multiplied just
  // once, since reducing a long fraction is slow.
  var factor = Nat.from_u64(1)
  whole.end = tail.end
  while tokens.at(whole.end) is :cardinal(:scale(exponent)) {
    invariant whole.start() == (old whole).start() and whole.is_in_order(tokens)
    decreases tokens.size() - whole.end

    if not whole.take_scale(exponent) { break }
    factor = factor.mul(power_of_ten(exponent))
  }

  reading = whole.reading(:cardinal)
  if whole.end < tail.end { return reading }  // The fraction was given back to the next number.
  if whole.end > tail.end { tail.value = tail.value.times(factor) }
  Reading { value: reading.value.add(tail.value), kind: tail.kind, end: whole.end }
}

// Multiplies a fraction by any scales after it, as in "half a million".
pub fn with_scales(tokens: Tokens, take share: Reading) -> Reading {
  require 0 < share.end <= tokens.size()
  claim (old share).end <= result.end <= tokens.size()

  after = after_of_a(tokens, share.end)
  if is_scale(tokens, after) { share.end = after }
  zero = Piece { value: Nat.zero(), room: Nat.from_u64(1), joint: :space, start: share.end - 1 }
  with_tail(tokens, Whole { sum: Sum(zero), end: share.end }, share)
}

// Skips "of a", or the "a" of "half a million". In "2.50 a hundred", the "a" means "per".
pub fn after_of_a(tokens: Tokens, at: Size) -> Size {
  match (tokens.at(at), tokens.at(at + 1)) {
    (:of, :article) => at + 2
    (:article, _) if tokens.at(at - 1) is :portion(_) => at + 1
    else => at
  }
}
