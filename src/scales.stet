// Scales that have no whole number before them, as in "half a hundred thousand" and "R3 hundred
// thousand". They stack as they would after one.

import big { Nat }
import ./sum { can_stack, is_at_least }

// Both numbers are one until there's a scale.
pub type Scales { pub readonly product: Nat, pub readonly last: Nat, is_squared: Bool }

pub fn Scales.new() -> Scales {
  Scales { product: Nat.from_u64(1), last: Nat.from_u64(1), is_squared: false }
}

// Returns false if the scale can't follow the others.
pub fn Scales.stack(edit self, take scale: Nat) -> Bool {
  if not can_stack(@last, @is_squared, scale) { return false }
  @product = @product.mul(scale)
  @is_squared = @last == scale
  @last = scale
  true
}

pub fn Scales.end_in_thousand_or_more(self) -> Bool { is_at_least(@last, 1000) }
