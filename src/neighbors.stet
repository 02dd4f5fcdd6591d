// Decides where a number ends when it has run on into the next one.
//
// "One hundred and two" is a number until another "hundred" follows. That scale can't be part of
// it, so the "two" must have begun a second number, and has to be given back.

import big { Nat }
import ./sum { Sum, can_multiply, total }

// The sizes of the two numbers that a cut would leave.
data Pair { larger: Nat, smaller: Nat }

// Given a scale that the sum has refused, returns the first piece that belongs to the next number.
// Returns none if the next number begins with the scale itself. `is_range` says that the sum comes
// straight after "between".
pub fn find_cut(sum: Sum, scale: Nat, is_range: Bool) -> Size? {
  claim if result is some(cut) { 0 < cut < sum.pieces.size }

  // People mostly say numbers of a similar size side by side, as the ends of a range or in a list.
  cuts = possible_cuts(sum, scale, is_range)
  var best = try cuts.first()
  for cut in cuts[1..] {
    if pair_at(sum, scale, cut).is_closer_than(pair_at(sum, scale, best)) { best = cut }
  }

  best
}

// Returns the cuts that size has to choose among, which is just one if something else settles it.
fn possible_cuts(sum: Sum, scale: Nat, is_range: Bool) -> List<Size> {
  claim every cut in result { 0 < cut < sum.pieces.size }

  var cuts = List<Size>(), list_cut: Size? = none, has_paused = false
  for at in max(sum.multiplier_start(scale), 1)..sum.pieces.size {
    if not can_multiply(sum.pieces[at..], scale) { continue }
    before = sum.pieces[at - 1]
    piece = sum.pieces[at]

    if before.ends_in_thousand_or_more() {
      // In "between ten thousand and twenty thousand", the "and" settles it.
      if piece.joint == :conjunction { return [at] }

      // Failing that, the last of these does, as in "fifty thousand, two hundred fifty thousand".
      if piece.joint is :comma | :line_break and not is_range { list_cut = at }
    }

    // A cut never parts "twenty-five".
    if piece.joint == :hyphen and not before.ends_in_scale() { continue }

    // A range's cut never passes over an "and" or a comma for a mere space.
    if piece.is_set_off() or not has_paused { cuts.push(at) }
    if piece.is_set_off() and is_range { has_paused = true }
  }

  if list_cut is some(cut) { [cut] } else { cuts }
}

fn pair_at(sum: Sum, scale: Nat, cut: Size) -> Pair {
  require cut < sum.pieces.size

  a = total(sum.pieces[..cut])
  b = total(sum.pieces[cut..]).mul(scale)
  if a.compare(b) > 0 { Pair { larger: a, smaller: b } } else { Pair { larger: b, smaller: a } }
}

// Compares the two ratios.
fn Pair.is_closer_than(self, other: Pair) -> Bool {
  @larger.mul(other.smaller).compare(other.larger.mul(@smaller)) < 0
}
