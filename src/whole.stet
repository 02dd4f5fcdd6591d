// Reads whole numbers.

import big { Nat }
import ./fraction { Fraction }
import ./meaning { Amount, Digits, Exponent, Meaning, Small }
import ./neighbors { find_cut }
import ./reading { Kind, Reading }
import ./sum { Joint, Piece, Sum, from_digits, is_at_least, power_of_ten }
import ./tokens { Tokens }

// The form of a number word. All but the last word of a number are cardinal.
pub type Form = cardinal | ordinal | plural

// A whole number, and the position of the token after it.
pub data Whole { sum: Sum, end: Size }

// Reads the longest whole number that begins at `start`. Its last word may be cardinal, or have the
// form `ending`.
pub fn read_whole(tokens: Tokens, start: Size, ending: Form = :cardinal) -> Whole? {
  var whole = try read_first_piece(tokens, start, ending)
  while whole.ends_in(tokens, :cardinal) and whole.take_next_word(tokens, ending) {}
  whole
}

pub fn Whole.reading(self, kind: Kind) -> Reading {
  Reading { value: Fraction.from_integer(@sum.value().to_integer()), kind, end: @end }
}

pub fn Whole.ends_in(self, tokens: Tokens, form: Form) -> Bool {
  amount_in_form(tokens.at(@end - 1), form) is not none
}

fn amount_in_form(meaning: Meaning, form: Form) -> Amount? {
  match (meaning, form) {
    (:cardinal(amount), :cardinal) | (:ordinal(amount), :ordinal) => amount
    (:ordinals(amount), :plural) => amount
    else => none
  }
}

fn amount_at(tokens: Tokens, at: Size, ending: Form) -> Amount? {
  meaning = tokens.at(at)
  amount_in_form(meaning, :cardinal) else amount_in_form(meaning, ending)
}

fn read_first_piece(tokens: Tokens, start: Size, ending: Form) -> Whole? {
  // "A hundred" and "hundred" are both one hundred.
  has_article = tokens.at(start) is :article and is_scale(tokens, start + 1)
  at = if has_article { start + 1 } else { start }
  piece = match try amount_at(tokens, at, ending) {
    :small(value) => small_piece(value, :space, start)
    :numeral(digits) => numeral_piece(digits, :space, start)
    :scale(exponent) => {
      scale = power_of_ten(exponent)
      Piece { value: scale, room: scale, joint: :space, start }
    }
  }

  Whole { sum: Sum(piece), end: at + 1 }
}

// Returns false when the number has ended.
fn Whole.take_next_word(edit self, tokens: Tokens, ending: Form) -> Bool {
  (joint, at) = @next_joint(tokens, ending) else return false
  if ending != :plural and begins_hyphenated_ratio(tokens, at) { return false }
  amount = amount_at(tokens, at, ending) else return false
  match amount {
    :scale(exponent) => at == @end and @take_scale(exponent)
    :small(value) => @take_piece(small_piece(value, joint, @end), at)
    // "3 million 200 thousand" is one number, but "3 million 20 years ago" has two.
    :numeral(digits) => is_at_least(@sum.last().room, 100)
      and tokens.at(at) is :cardinal(_)
      and is_scale(tokens, at + 1)
      and @take_piece(numeral_piece(digits, joint, @end), at)
  }
}

fn Whole.take_piece(edit self, take piece: Piece, at: Size) -> Bool {
  is_added = @sum.add(piece)
  if is_added { @end = at + 1 }
  is_added
}

// Hyphens tell "twenty one-hundredths" from "twenty-one hundredths".
fn begins_hyphenated_ratio(tokens: Tokens, start: Size) -> Bool {
  if tokens.is_hyphenated(start) { return false }
  var at = start
  while tokens.at(at) is :cardinal(_) and tokens.is_hyphenated(at + 1) { at += 1 }
  match tokens.at(at) {
    :ordinals(:small(2)) => tokens.at(at - 1) is :cardinal(:small(30))  // Else it's a time.
    :ordinals(_) | :portion(_) | :portions(_) => true
    else => false
  }
}

// Returns false if the scale belongs to the next number, and gives back any words that go with it.
pub fn Whole.take_scale(edit self, exponent: Exponent) -> Bool {
  scale = power_of_ten(exponent)
  if @sum.multiply(scale) {
    @end += 1
    return true
  }

  if find_cut(@sum, scale) is some(cut) { @end_before_piece(cut) }
  false
}

pub fn Whole.end_before_piece(edit self, cut: Size) {
  @end = @sum.pieces[cut].start
  @sum.truncate(cut)
}

// Returns how another piece would be joined on, and the position of its first word.
fn Whole.next_joint(self, tokens: Tokens, ending: Form) -> (Joint, Size)? {
  room = @sum.last().room
  match tokens.at(@end) {
    :conjunction => if is_at_least(room, 100) { (:conjunction, @end + 1) } else { none }
    :comma => if is_at_least(room, 1000) {
      (:comma, try @word_after_comma(tokens, ending))
    } else {
      none
    }
    else => (if tokens.is_hyphenated(@end) { :hyphen } else { :space }, @end)
  }
}

// The comma in "in two thousand, five people left" ends a number. So a number's first comma has to
// lead to a scale, as in "two thousand, five hundred".
fn Whole.word_after_comma(self, tokens: Tokens, ending: Form) -> Size? {
  after = @end + 1
  if @sum.pieces.any(piece => piece.joint == :comma) {
    return if tokens.at(after) is :conjunction { after + 1 } else { after }
  }

  if leads_to_scale(tokens, after, ending) { after } else { none }
}

fn leads_to_scale(tokens: Tokens, at: Size, ending: Form) -> Bool {
  is_compound = tokens.at(at) is :cardinal(:small(tens))
    and tokens.at(at + 1) is :cardinal(:small(units))
    and 0 < units < room_after(tens)
  amount_at(tokens, at + if is_compound { 2 } else { 1 }, ending) is some(:scale(_))
}

pub fn is_scale(tokens: Tokens, at: Size) -> Bool { tokens.at(at) is :cardinal(:scale(_)) }

fn small_piece(value: Small, joint: Joint, start: Size) -> Piece {
  room = room_after(value)
  Piece { value: Nat.from_u64(u64(value)), room: Nat.from_u64(u64(room)), joint, start }
}

// A numeral is complete, so "20 five" is two numbers.
fn numeral_piece(digits: Digits, joint: Joint, start: Size) -> Piece {
  value = from_digits(digits) else panic("Digits has only digits")
  Piece { value, room: Nat.from_u64(1), joint, start }
}

// Only "twenty" to "ninety" leave room for another word.
pub fn room_after(value: Small) -> Small {
  if value >= 20 and value % 10 == 0 { 10 } else { 1 }
}
