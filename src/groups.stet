// Reads numbers that are counted in groups, as in "two dozen" and "four score and seven".

part proofs/groups

import big { Nat }
import ./fraction { Fraction }
import ./grammar { follows_groups, is_count, is_remainder, is_unsigned }
import ./mixed { after_of_a, is_quantity_at, is_a_portion, with_scales }
import ./quantity { read_quantity }
import ./reading { Reading, is_within, reads_back }
import ./tokens { Tokens }
import ./whole { is_scale }

// Reads an unsigned number, and multiplies it by the group that follows it, if there is one.
pub fn read_grouped(tokens: Tokens, start: Size) -> Reading? {
  claim is_within(result, tokens, start)
  claim if result is some(found) {
    is_unsigned(found.words(tokens, start), found.value, found.kind)
  }

  claim reads_back(result, tokens, start)

  count = if tokens.at(start) is :article and tokens.at(start + 1) is :group(_) {
    Reading { value: Fraction.from_int(1), kind: :cardinal, end: start + 1 }
  } else {
    try read_quantity(tokens, start)
  }

  at = group_position(tokens, count)
  :group(size) = tokens.at(at) else return count
  if count.kind == :ordinal { return count }
  spec counted = count
  group = Nat.from_u64(u64(size))
  groups = Reading { ..count, value: count.value.times(group), end: at + 1 }
  reading = read_after_group(tokens, groups, group)
  proof grouped_from_parts(counted, groups, reading, tokens, start)
  reading
}

// Reads any scales after some groups, or else what's left over from them.
fn read_after_group(tokens: Tokens, groups: Reading, group: Nat) -> Reading {
  require 0 < groups.end <= tokens.size()
  claim groups.end <= result.end <= tokens.size()
  claim follows_groups(
    result.words(tokens, groups.end),
    groups.value,
    groups.kind,
    group.value(),
    result.value,
    result.kind,
  )

  if is_scale(tokens, groups.end) { return with_scales(tokens, groups) }
  if groups.kind != :cardinal { return groups }

  rest = read_remainder(tokens, groups.end, group) else return groups
  Reading { ..rest, value: groups.value.add(rest.value) }
}

// Returns where a group would be if this number counted it.
fn group_position(tokens: Tokens, count: Reading) -> Size {
  if count.kind == :fraction { after_of_a(tokens, count.end) } else { count.end }
}

// Reads "and" and less than one more group. In "a dozen and a half", that's half of a dozen.
fn read_remainder(tokens: Tokens, at: Size, group: Nat) -> Reading? {
  claim is_within(result, tokens, at)
  claim if result is some(found) {
    is_remainder(found.words(tokens, at), group.value(), found.value, found.kind)
  }

  if tokens.at(at) is not :conjunction or tokens.at(at + 1) is :portion(_) { return none }
  var rest = try read_quantity(tokens, at + 1)
  if rest.kind is not :cardinal | :fraction { return none }
  if tokens.at(group_position(tokens, rest)) is :group(_) { return none }
  spec part = rest
  if is_a_portion(tokens, at + 1) { rest.value = rest.value.times(group) }

  numerator = rest.value.numerator.magnitude
  if numerator.is_zero() or numerator.compare(group.mul(rest.value.denominator)) >= 0 {
    return none
  }

  proof remainder_from_parts(part, rest.value, tokens, at, group.value())
  rest
}
