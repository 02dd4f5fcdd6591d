// Reads whole numbers.

import big { Nat }
import ./meaning { Exponent, Small }
import ./neighbors { find_cut }
import ./sum { Joint, Piece, Sum, is_at_least, power_of_ten }
import ./tokens { Tokens }

// A whole number, and the position of the token after it.
pub data Whole { sum: Sum, end: Size }

// Reads the longest whole number that begins at `start`.
pub fn read_whole(tokens: Tokens, start: Size) -> Whole? {
  var whole = try read_first_piece(tokens, start)
  while whole.take_next_word(tokens) {}
  whole
}

fn read_first_piece(tokens: Tokens, start: Size) -> Whole? {
  (value, end) = match tokens.at(start) {
    :cardinal(:small(value)) => (value, start + 1)
    :cardinal(:scale(_)) => (1, start)  // "Hundred" by itself is one hundred.
    :article if tokens.at(start + 1) is :cardinal(:scale(_)) => (1, start + 1)
    else => return none
  }

  Whole { sum: Sum(small_piece(value, :space, start)), end }
}

// Returns false when the number has ended.
fn Whole.take_next_word(edit self, tokens: Tokens) -> Bool {
  if tokens.at(@end) is :cardinal(:scale(exponent)) { return @take_scale(exponent) }

  (joint, at) = @next_joint(tokens) else return false
  :cardinal(:small(value)) = tokens.at(at) else return false
  if not @sum.add(small_piece(value, joint, @end)) { return false }
  @end = at + 1
  true
}

fn Whole.take_scale(edit self, exponent: Exponent) -> Bool {
  scale = power_of_ten(exponent)
  if @sum.multiply(scale) {
    @end += 1
    return true
  }

  if find_cut(@sum, scale) is some(cut) { @end_before_piece(cut) }
  false
}

fn Whole.end_before_piece(edit self, cut: Size) {
  @end = @sum.pieces[cut].start
  @sum.truncate(cut)
}

// Returns how another piece would be joined on, and the position of its first word.
fn Whole.next_joint(self, tokens: Tokens) -> (Joint, Size)? {
  room = @sum.last().room
  match tokens.at(@end) {
    :conjunction => if is_at_least(room, 100) { (:conjunction, @end + 1) } else { none }
    :comma => if is_at_least(room, 1000) { (:comma, try @word_after_comma(tokens)) } else { none }
    else => (if tokens.is_hyphenated(@end) { :hyphen } else { :space }, @end)
  }
}

// The comma in "in two thousand, five people left" ends a number. So a number's first comma has to
// lead to a scale, as in "two thousand, five hundred".
fn Whole.word_after_comma(self, tokens: Tokens) -> Size? {
  after = @end + 1
  if @sum.pieces.any(piece => piece.joint == :comma) {
    return if tokens.at(after) is :conjunction { after + 1 } else { after }
  }

  if leads_to_scale(tokens, after) { after } else { none }
}

fn leads_to_scale(tokens: Tokens, at: Size) -> Bool {
  match (tokens.at(at), tokens.at(at + 1)) {
    (:cardinal(:small(tens)), :cardinal(:small(units))) if 0 < units < room_after(tens) =>
      is_scale(tokens, at + 2)
    else => is_scale(tokens, at + 1)
  }
}

fn is_scale(tokens: Tokens, at: Size) -> Bool { tokens.at(at) is :cardinal(:scale(_)) }

fn small_piece(value: Small, joint: Joint, start: Size) -> Piece {
  room = room_after(value)
  Piece { value: Nat.from_u64(u64(value)), room: Nat.from_u64(u64(room)), joint, start }
}

// Only "twenty" to "ninety" leave room for another word.
fn room_after(value: Small) -> Small {
  if value >= 20 and value % 10 == 0 { 10 } else { 1 }
}
