// Reads numbers that have a fraction and perhaps scales after it, as in "three and a half thousand"
// and "a quarter of a million".

part proofs/mixed

import big { Nat, power }
import ./decimals { read_decimals }
import ./fraction { Fraction }
import ./grammar { is_part, is_quantity, is_scaled, is_tail, scales_value }
import ./meaning { Meaning }
import ./pieces { are_pieces }
import ./ratios { is_proper, read_ratio }
import ./reading { Reading, is_within }
import ./scales { Scales }
import ./sum { power_of_ten, total_of }
import ./tokens { Tokens }
import ./whole { Whole, is_scale, is_standard_from, only_cardinals_from, read_whole }

// Whether a reading that began at `start` has a value and a kind that its words can have.
pub spec fn is_quantity_at(reading: Reading?, tokens: Tokens, start: Int) -> Bool {
  opaque

  if reading is some(found) {
    is_quantity(found.words(tokens, start), found.value, found.kind)
  }
}

pub spec fn is_part_at(reading: Reading, tokens: Tokens, start: Int) -> Bool {
  is_part(reading.words(tokens, start), reading.value, reading.kind)
}

// Reads a whole number along with the decimals or the fraction that's added to it, if there is one.
pub fn read_with_tail(tokens: Tokens, whole: Whole) -> Reading? {
  proved require whole.is_read_from(tokens) and whole.ends_in(tokens, :cardinal)
  claim is_within(result, tokens, whole.start()) and is_quantity_at(result, tokens, whole.start())
  claim if whole.end == tokens.size() and is_standard_from(tokens, whole.start()) { result is none }

  if read_decimals(tokens, whole.end, follows_whole: true) is some(decimals) {
    return with_tail(tokens, whole, decimals)
  }

  read_mixed_within(tokens, whole) else read_mixed(tokens, whole)
}

// Reads a proper fraction after a whole number, as in "one and a half" and "1 1/2". If the fraction
// begins the next number, this returns just the whole one, so that no numerator is added to it.
fn read_mixed(tokens: Tokens, whole: Whole) -> Reading? {
  proved require whole.is_read_from(tokens) and whole.ends_in(tokens, :cardinal)
  claim is_within(result, tokens, whole.start()) and is_quantity_at(result, tokens, whole.start())
  claim if whole.end == tokens.size() { result is none }
  claim if is_standard_from(tokens, whole.start()) { result is none } by {
    only_cardinals_from(tokens, whole.start())
  }

  start = match (tokens.at(whole.end - 1), tokens.at(whole.end)) {
    (_, :conjunction) => whole.end + 1
    (:cardinal(:numeral(_)), :ratio_numeral(_)) => whole.end
    else => return none
  }

  var tail = try read_ratio(tokens, start)
  if not is_proper(tail.value) { return none }

  spec ratio = tail.value
  last = whole.sum.last()
  if last.ends_in_thousand_or_more() {
    // "A million and a half million" and "ten thousand and a third of a million" are two numbers.
    if is_scale(tokens, after_of_a(tokens, tail.end)) {
      proof whole_is_quantity(whole, whole.reading(:cardinal), tokens)
      return whole.reading(:cardinal)
    }

    is_of_scale = is_a_portion(tokens, start)
      or last.ends_in_million_or_more() and is_everyday_ratio(tokens, start, tail.end)
    if is_of_scale { tail.value = tail.value.times(last.room) }
  }

  proof {
    whole.has_room_of_last_word(tokens)
    if last.room.value() >= 1000
        and tokens.at(start) is :article
        and tokens.at(start + 1) is :portion(size) {
      tail.value.portion_in_steps(ratio, size, last.room.value())
    }

    ratio_is_tail(tokens.words(), whole.end, start, tail.end, ratio, tail.value)
  }

  with_tail(tokens, whole, tail)
}

// Whether a ratio is in halves, thirds or quarters, as in "a million and three quarters".
fn is_everyday_ratio(tokens: Tokens, start: Size, end: Size) -> Bool {
  end == start + 2
    and tokens.at(start + 1) is :portion(_)
      | :portions(_)
      | :ordinal(:small(3 | 4))
      | :ordinals(:small(3 | 4))
}

// In "a thousand and a half", the half is half of a thousand.
pub fn is_a_portion(tokens: Tokens, at: Size) -> Bool {
  tokens.at(at) is :article and tokens.at(at + 1) is :portion(_)
}

// "One hundred and three quarters" begins with the whole number 103. This gives back the words
// after its last "and", to be the numerator.
fn read_mixed_within(tokens: Tokens, take whole: Whole) -> Reading? {
  proved require whole.is_read_from(tokens)
  claim is_within(result, tokens, (old whole).start())
  claim is_quantity_at(result, tokens, (old whole).start())
  claim if is_standard_from(tokens, (old whole).start()) { result is none }

  cut = 1 + try whole.sum.pieces[1..].find_last_where(piece => piece.joint == :conjunction)
  spec longer = whole
  whole.end_before_piece(cut)
  proof whole.cut_is_read(longer, tokens)
  read_mixed(tokens, whole)
}

// Adds a fraction to a whole number, and multiplies by any scales that follow the fraction.
fn with_tail(tokens: Tokens, take whole: Whole, take tail: Reading) -> Reading {
  proved require whole.is_read_from(tokens) and whole.ends_in(tokens, :cardinal)
  proved require whole.end < tail.end <= tokens.size()
  proved require is_tail(
    tokens.at(whole.end - 1),
    tail.words(tokens, whole.end),
    tail.value,
    tail.kind,
  )
  claim (old whole).start() < result.end <= tokens.size()
  claim is_quantity_at(result, tokens, (old whole).start())

  spec head = whole
  spec part = tail.value
  factor = take_scales(edit whole, tokens, tail.end)
  reading = whole.reading(:cardinal)
  if whole.end < tail.end {  // The fraction was given back to the next number.
    proof whole.cut_is_read(head, tokens)
    proof whole_is_quantity(whole, reading, tokens)
    return reading
  }

  if whole.end > tail.end { tail.value = tail.value.times(factor) }
  value = reading.value.add(tail.value)
  proof value.mixed_in_steps(total_of(whole.sum.pieces), part, factor.value(), tail.value)
  proof mixed_from_parts(head, whole, tokens, tail.end, part, Reading {
    value,
    kind: tail.kind,
    end: whole.end,
  })

  Reading { value, kind: tail.kind, end: whole.end }
}

// Takes the scales that begin at `first`, after a fraction, and returns their product. A scale
// always multiplies the last piece, and so the fraction too. That's left for the caller to do just
// once, since reducing a long fraction is slow.
fn take_scales(edit whole: Whole, tokens: Tokens, first: Size) -> Nat {
  spec head = old whole
  proved require whole.is_in_order(tokens) and whole.end <= first <= tokens.size()
  claim whole.start() == head.start() and whole.is_in_order(tokens)
  claim if whole.end < first {
    whole.is_cut_from(head) and whole.sum.pieces.size < head.sum.pieces.size
  } else {
    has_scales_after(whole, head, tokens, first)
      and scales_value(tokens.words()[first..whole.end]) == result.value()
  }

  var factor = Nat.from_u64(1)
  whole.end = first
  while tokens.at(whole.end) is :cardinal(:scale(exponent)) {
    invariant whole.start() == head.start() and whole.is_in_order(tokens) and first <= whole.end
    decreases tokens.size() - whole.end

    spec before = whole
    if not whole.take_scale(tokens, exponent) { break }
    proof one_more_scale(whole, before, head, tokens, first)
    factor = factor.mul(power_of_ten(exponent))
  }

  factor
}

// Multiplies a fraction by any scales after it, as in "half a million".
pub fn with_scales(tokens: Tokens, take share: Reading) -> Reading {
  require 0 < share.end <= tokens.size()
  claim (old share).end <= result.end <= tokens.size() and result.kind == old share.kind
  claim is_scaled(result.words(tokens, old share.end), old share.value, result.value)
  claim every start in 0..old share.end {
    if is_part_at(old share, tokens, start) { is_quantity_at(result, tokens, start) }
  } by {
    share_from_parts(old share, result, tokens, start)
  }

  after = after_of_a(tokens, share.end)
  first = if is_scale(tokens, after) { after } else { share.end }
  (scales, end) = read_scales(tokens, first)
  if end == first { return share }

  // "Half of a hundred and fifty" is two numbers, as "half of two hundred and fifty" is.
  if tokens.at(share.end) is :of and adds_to(scales, end, tokens, share.end + 1) { return share }

  proof scales_after_of_a(tokens.words(), share.end, first, end)
  Reading { ..share, value: share.value.times(scales.product), end }
}

// Returns the scales that begin at `first`, and the position of the token after them.
fn read_scales(tokens: Tokens, first: Size) -> (Scales, Size) {
  proved require first <= tokens.size()
  claim first <= result.1 <= tokens.size()
  claim scales_value(tokens.words()[first..result.1]) == result.0.product.value()
  claim if is_scale(tokens, first) { result.1 > first }

  var scales = Scales(), end = first
  while tokens.at(end) is :cardinal(:scale(exponent)) {
    invariant end > first or scales.last.value() == 1
    decreases tokens.size() - end

    if not scales.stack(power_of_ten(exponent)) { break }
    end += 1
  }

  (scales, end)
}

// Whether the number that begins at `start` adds something to these scales, which come first in it,
// and stop at `end`.
fn adds_to(scales: Scales, end: Size, tokens: Tokens, start: Size) -> Bool {
  match tokens.at(end) {
    // "A quarter of a million and five hundred thousand" is the two ends of a range.
    :conjunction if scales.end_in_thousand_or_more() => return false
    :ordinal(:scale(_)) => return false  // This multiplies them.
    else => {}
  }

  whole = read_whole(tokens, start, :ordinal) else return false
  longer = if whole.ends_in(tokens, :cardinal) { read_with_tail(tokens, whole) } else { none }
  (longer?.end else whole.end) > end
}

// Skips "of a", or the "a" of "half a million". In "2.50 a hundred", the "a" means "per".
pub fn after_of_a(tokens: Tokens, at: Size) -> Size {
  match (tokens.at(at), tokens.at(at + 1)) {
    (:of, :article) => at + 2
    (:article, _) if tokens.at(at - 1) is :portion(_) => at + 1
    else => at
  }
}
