// Decides where a number ends when it has run on into the next one.
//
// "One hundred and two" is a number until another "hundred" follows. That scale can't be part of
// it, so the "two" must have begun a second number, and has to be given back.

import big { Nat }
import ./sum { Sum, can_multiply, total }
import ./tokens { Tokens }

// The sizes of the two numbers that a cut would leave.
data Pair { larger: Nat, smaller: Nat }

// Whether the number that begins at `start`, with any sign, comes straight after "between". If so,
// it's probably both ends of a range, with an "and" between them.
pub fn follows_between(tokens: Tokens, start: Size) -> Bool { tokens.at(start - 1) is :between }

// Given a scale that the sum has refused, returns the first piece that belongs to the next number.
// Returns none if the next number begins with the scale itself. `is_range` says that the sum comes
// straight after "between".
pub fn find_cut(sum: Sum, scale: Nat, is_range: Bool) -> Size? {
  claim if result is some(cut) { 0 < cut < sum.pieces.size }

  // The first rule that finds a cut settles it. A range isn't a list, so it skips the second.
  cuts = possible_cuts(sum, scale)
  if cut_at_and(sum, cuts) is some(cut) { return cut }
  if is_range { return closest_cut(sum, scale, range_cuts(sum, cuts)) }
  list_cut(sum, cuts) else closest_cut(sum, scale, cuts)
}

// Whether each cut leaves the sum a piece on either side.
spec fn are_inside(cuts: [Size], sum: Sum) -> Bool {
  every cut in cuts { 0 < cut < sum.pieces.size }
}

// Returns each cut that leaves the scale a count, and doesn't part "twenty-five".
fn possible_cuts(sum: Sum, scale: Nat) -> List<Size> {
  claim are_inside(result, sum)

  var cuts = List<Size>()
  for at in max(sum.multiplier_start(scale), 1)..sum.pieces.size {
    if sum.pieces[at].joint == :hyphen and not sum.pieces[at - 1].ends_in_scale() { continue }
    if can_multiply(sum.pieces[at..], scale) { cuts.push(at) }
  }

  cuts
}

// The first "and" after thousand or more, as in "ten thousand and twenty thousand".
fn cut_at_and(sum: Sum, cuts: [Size]) -> Size? {
  proved require are_inside(cuts, sum)

  for cut in cuts {
    is_at_and = sum.pieces[cut].joint == :conjunction
    if is_at_and and sum.pieces[cut - 1].ends_in_thousand_or_more() { return cut }
  }

  none
}

// The last comma or line break after thousand or more, as in "fifty thousand, two hundred fifty
// thousand".
fn list_cut(sum: Sum, cuts: [Size]) -> Size? {
  proved require are_inside(cuts, sum)

  for cut in reverse cuts {
    is_at_break = sum.pieces[cut].joint is :comma | :line_break
    if is_at_break and sum.pieces[cut - 1].ends_in_thousand_or_more() { return cut }
  }

  none
}

// People mostly say numbers of a similar size side by side. The earliest cut wins a tie.
fn closest_cut(sum: Sum, scale: Nat, cuts: [Size]) -> Size? {
  proved require are_inside(cuts, sum)
  claim if result is some(cut) { 0 < cut < sum.pieces.size }

  var best = try cuts.first()
  for cut in cuts[1..] {
    if pair_at(sum, scale, cut).is_closer_than(pair_at(sum, scale, best)) { best = cut }
  }

  best
}

// Once it has passed an "and" or a comma, a range is only cut at another of those. So "between nine
// hundred and twenty five hundred" is 900 and 2,500, though 920 and 500 are closer in size.
fn range_cuts(sum: Sum, take cuts: List<Size>) -> List<Size> {
  proved require are_inside(cuts, sum)
  claim are_inside(result, sum)

  first = cuts.find_where(cut => sum.pieces[cut].is_set_off()) else return cuts
  cuts[..first] + cuts[first..].filter(cut => sum.pieces[cut].is_set_off())
}

fn pair_at(sum: Sum, scale: Nat, cut: Size) -> Pair {
  require cut < sum.pieces.size

  a = total(sum.pieces[..cut])
  b = total(sum.pieces[cut..]).mul(scale)
  if a.compare(b) > 0 { Pair { larger: a, smaller: b } } else { Pair { larger: b, smaller: a } }
}

// Compares the two ratios.
fn Pair.is_closer_than(self, other: Pair) -> Bool {
  @larger.mul(other.smaller).compare(other.larger.mul(@smaller)) < 0
}
