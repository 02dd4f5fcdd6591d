// Reads whole numbers.

part proofs/whole, proofs/standard_whole

import big { Nat, power }
import ./fraction { Fraction }
import ./meaning { Amount, Digits, Exponent, Meaning, Small }
import ./neighbors { find_cut, follows_between }
import ./pieces { are_pieces }
import ./reading { Kind, Reading }
import ./standard { is_standard }
import ./sum {
  Joint, Piece, Sum, from_digits, is_multiplied, is_plain_count, power_of_ten, total_of,
}
import ./tokens { Tokens }
import ./whole_grammar { amount_of, cardinal_value, ordinal_value, places_of }

// The form of a number word. All but the last word of a number are cardinal.
pub type Form = cardinal | ordinal | plural

// A whole number, and the position of the token after it.
pub data Whole { sum: Sum, end: Size }

pub spec fn Whole.start(self) -> Int { @sum.pieces[0].start }

// Whether each piece has tokens of its own, so that the number can end before any but the first.
pub spec fn Whole.is_in_order(self, tokens: Tokens) -> Bool {
  @end <= tokens.size() and every later in 0..@sum.pieces.size {
    @sum.pieces[later].start < @end
      and every earlier in 0..later { @sum.pieces[earlier].start < @sum.pieces[later].start }
  }
}

// Whether each piece has the value of its own tokens, and only the last token may be an ordinal.
pub spec fn Whole.is_read_from(self, tokens: Tokens) -> Bool {
  @is_in_order(tokens)
    and are_pieces(@sum.pieces, tokens.words()[..@end])
    and every at in @start()..@end - 1 { tokens.words()[at] is not :ordinal(_) | :ordinals(_) }
}

// Whether the number has the value that the grammar gives its words.
pub spec fn Whole.has_value_of_words(self, tokens: Tokens) -> Bool {
  if not @start() < @end <= tokens.size() { return false }
  words = tokens.words()[@start()..@end]
  match tokens.words()[@end - 1] {
    :cardinal(_) => cardinal_value(words) == total_of(@sum.pieces)
    :ordinal(_) | :ordinals(_) => ordinal_value(words) == total_of(@sum.pieces)
    else => false
  }
}

// Whether this is the other number, or is what's left when that gives back some pieces.
pub spec fn Whole.is_cut_from(self, other: Whole) -> Bool {
  count = @sum.pieces.size
  count <= other.sum.pieces.size
    and @sum.pieces == other.sum.pieces[..count]
    and @end
      == if count < other.sum.pieces.size { other.sum.pieces[count].start } else { other.end }
}

// Whether the rest of the text is a number as the package spells it, with no sign.
pub spec fn is_standard_from(tokens: Tokens, start: Int) -> Bool {
  0 <= start < tokens.size() and is_standard(tokens.words()[start..])
}

// Reads the longest whole number that begins at `start`. Its last word may be cardinal, or have the
// form `ending`.
pub fn read_whole(tokens: Tokens, start: Size, ending: Form = :cardinal) -> Whole? {
  claim if result is some(found) { found.start() == start and found.is_read_from(tokens) }
  claim if result is some(found) { found.has_value_of_words(tokens) }
  claim if result is some(found) {
    found.ends_in(tokens, :cardinal) or found.ends_in(tokens, ending)
  }

  claim if tokens.at(start) is :cardinal(_) { result is not none }
  claim if result is not none and tokens.at(start) is :article { is_scale(tokens, start + 1) }

  // A number that the package spelled is read to its end.
  claim if is_standard_from(tokens, start) { result is some(found) and found.end == tokens.size() }

  var whole = try read_first_piece(tokens, start, ending)
  while whole.ends_in(tokens, :cardinal) {
    invariant whole.start() == start and whole.is_read_from(tokens)
    invariant whole.ends_in(tokens, :cardinal) or whole.ends_in(tokens, ending)
    invariant if is_standard_from(tokens, start) { whole.is_standard_so_far(tokens) }
    decreases tokens.size() - whole.end

    if not whole.take_next_word(tokens, ending) { break }
  }

  if whole.unscaled_piece(tokens) is some(cut) {
    spec longer = whole
    whole.end_before_piece(cut)
    proof whole.cut_is_read(longer, tokens)
  }

  proof whole.adds_up(tokens)
  whole
}

// Some pieces only belong to a number if a scale multiplies them. Returns one that had none.
fn Whole.unscaled_piece(self, tokens: Tokens) -> Size? {
  // "Two thousand, five hundred" is one number, but "in two thousand, five people left" has two.
  first_comma = @sum.pieces.find_where(piece => piece.joint == :comma)
  if first_comma is some(at) and at > 0 and not @sum.pieces[at].ends_in_scale() { return at }

  // So is "3 million 200 thousand", but not "3 million 20 years ago".
  ends_in_numeral = tokens.at(@end - 1) is :cardinal(:numeral(_)) | :ordinal(:numeral(_))
  if ends_in_numeral and @sum.pieces.size > 1 { @sum.pieces.size - 1 } else { none }
}

pub fn Whole.reading(self, kind: Kind) -> Reading {
  claim result.value.equals_int(total_of(@sum.pieces))
    and result.kind == kind
    and result.end == @end

  Reading { value: Fraction.from_integer(@sum.value().to_integer()), kind, end: @end }
}

pub fn Whole.ends_in(self, tokens: Tokens, form: Form) -> Bool {
  amount_in_form(tokens.at(@end - 1), form) is not none
}

fn amount_in_form(meaning: Meaning, form: Form) -> Amount? {
  match (meaning, form) {
    (:cardinal(amount), :cardinal) | (:ordinal(amount), :ordinal) => amount
    (:ordinals(amount), :plural) => amount
    else => none
  }
}

fn amount_at(tokens: Tokens, at: Size, ending: Form) -> Amount? {
  meaning = tokens.at(at)
  amount_in_form(meaning, :cardinal) else amount_in_form(meaning, ending)
}

fn read_first_piece(tokens: Tokens, start: Size, ending: Form) -> Whole? {
  claim if result is some(found) { found.start() == start and found.is_read_from(tokens) }
  claim if result is not none and tokens.at(start) is :article { is_scale(tokens, start + 1) }
  claim if tokens.at(start) is :cardinal(_) { result is some(found) and found.end == start + 1 }
  claim if is_standard_from(tokens, start) {
    result is some(found) and found.is_standard_so_far(tokens)
  }

  // "A hundred" and "hundred" are both one hundred.
  has_article = tokens.at(start) is :article and is_scale(tokens, start + 1)
  at = if has_article { start + 1 } else { start }
  piece = match try amount_at(tokens, at, ending) {
    :small(value) => small_piece(value, :space, start)
    :numeral(digits) => numeral_piece(digits, :space, start)
    :scale(exponent) => {
      scale = power_of_ten(exponent)
      Piece { value: scale, room: scale, joint: :space, start }
    }
  }

  proof first_word_is_piece(piece, tokens.words()[..at + 1])
  Whole { sum: Sum(piece), end: at + 1 }
}

// Returns false when the number has ended.
fn Whole.take_next_word(edit self, tokens: Tokens, ending: Form) -> Bool {
  proved require @is_read_from(tokens) and @ends_in(tokens, :cardinal)
  claim @start() == (old self).start() and @is_read_from(tokens)
  claim @ends_in(tokens, :cardinal) or @ends_in(tokens, ending)
  claim if result { @end > old @end }
  claim if is_standard_from(tokens, @start()) and (old self).is_standard_so_far(tokens) {
    @is_standard_so_far(tokens) and (result or @end == tokens.size())
  }

  spec before = self
  spec is_spelled =
    is_standard_from(tokens, @start()) and @is_standard_so_far(tokens) and @end < tokens.size()
  proof if is_spelled {
    only_cardinals_from(tokens, @start())
    @next_word_fits(tokens)
  }

  proof before.has_room_of_last_word(tokens)
  (joint, at) = @next_joint(tokens) else return false
  if ending != :plural and begins_hyphenated_ratio(tokens, at) { return false }
  amount = amount_at(tokens, at, ending) else return false
  is_taken = match amount {
    :scale(exponent) => at == @end and @take_scale(tokens, exponent)
    :small(value) => @take_piece(small_piece(value, joint, @end), at + 1)
    :numeral(digits) => {
      may_join = @sum.last().ends_in_scale() and not digits.starts_with("0")
      may_join and @take_piece(numeral_piece(digits, joint, @end), at + 1)
    }
  }

  proof if not is_taken {
    @cut_is_read(before, tokens)
  } else if amount is :scale(_) {
    @scale_is_read(before, tokens)
  } else {
    @piece_is_read(before, tokens)
  }

  proof if is_spelled { @stays_standard(before, tokens) }
  is_taken
}

fn Whole.take_piece(edit self, take piece: Piece, end: Size) -> Bool {
  is_added = @sum.add(piece)
  if is_added { @end = end }
  is_added
}

// Hyphens tell "twenty one-hundredths" from "twenty-one hundredths".
pub fn begins_hyphenated_ratio(tokens: Tokens, start: Size) -> Bool {
  claim if result {
    any at in start..tokens.size() {
      tokens.words()[at] is :ordinals(_) | :portion(_) | :portions(_)
    }
  }

  if tokens.is_hyphenated(start) { return false }
  var at = start
  while tokens.at(at) is :cardinal(_) and tokens.is_hyphenated(at + 1) {
    decreases tokens.size() - at

    at += 1
  }

  match tokens.at(at) {
    :ordinals(:small(2)) => tokens.at(at - 1) is :cardinal(:small(30))  // Else it's a time.
    :ordinals(_) | :portion(_) | :portions(_) => true
    else => false
  }
}

// Returns false if the scale belongs to the next number, and gives back any words that go with it.
pub fn Whole.take_scale(edit self, tokens: Tokens, exponent: Exponent) -> Bool {
  require @end < Size.largest()
  claim if result {
    is_multiplied(old @sum.pieces, @sum.pieces, power(10, exponent)) and @end == old @end + 1
  } else {
    @is_cut_from(old self)
  }

  claim every first in 0..old @sum.pieces.size {
    if is_plain_count(old @sum.pieces, first, power(10, exponent)) { result }
  }

  scale = power_of_ten(exponent)
  if @sum.multiply(scale) {
    @end += 1
    return true
  }

  if find_cut(@sum, scale, @begins_range(tokens)) is some(cut) { @end_before_piece(cut) }
  false
}

// A whole number is read after its sign, so this steps back over that.
fn Whole.begins_range(self, tokens: Tokens) -> Bool {
  start = @sum.pieces[0].start
  follows_between(tokens, if tokens.at(start - 1) is :minus { start - 1 } else { start })
}

pub fn Whole.end_before_piece(edit self, cut: Size) {
  require 0 < cut < @sum.pieces.size

  @end = @sum.pieces[cut].start
  @sum.truncate(cut)
}

// Returns how another piece would be joined on, and the position of its first word.
fn Whole.next_joint(self, tokens: Tokens) -> (Joint, Size)? {
  last = @sum.last()
  match tokens.at(@end) {
    :conjunction if last.ends_in_scale() => (:conjunction, @end + 1)
    :comma if last.ends_in_thousand_or_more() => (:comma, @word_after_comma(tokens))
    :conjunction | :comma => none
    _ if tokens.is_hyphenated(@end) => (:hyphen, @end)
    _ if tokens.ends_line(@end - 1) => (:line_break, @end)
    else => (:space, @end)
  }
}

// Only a number that already has a comma may go on with ", and".
fn Whole.word_after_comma(self, tokens: Tokens) -> Size {
  require @end < tokens.size()

  has_comma = @sum.pieces.any(piece => piece.joint == :comma)
  if has_comma and tokens.at(@end + 1) is :conjunction { @end + 2 } else { @end + 1 }
}

pub fn is_scale(tokens: Tokens, at: Size) -> Bool { tokens.at(at) is :cardinal(:scale(_)) }

fn small_piece(value: Small, joint: Joint, start: Size) -> Piece {
  room = room_after(value)
  Piece { value: Nat.from_u64(u64(value)), room: Nat.from_u64(u64(room)), joint, start }
}

// A numeral is complete, so "20 five" is two numbers.
fn numeral_piece(digits: Digits, joint: Joint, start: Size) -> Piece {
  value = from_digits(digits) else panic("Digits has only digits")
  Piece { value, room: Nat.from_u64(1), joint, start }
}

// Only "twenty" to "ninety" leave room for another word.
pub fn room_after(value: Small) -> Small {
  if value >= 20 and value % 10 == 0 { 10 } else { 1 }
}
