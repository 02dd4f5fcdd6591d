// The greatest common divisor. `big` has one too, but nothing is proved about it, and `==` on
// fractions depends on it.

part proofs/gcd

import big { Nat }

pub spec data Weights { first: Int, second: Int }

pub spec fn Weights.total(self, a: Int, b: Int) -> Int { @first * a + @second * b }

// Whether `number` is a multiple of `a` plus a multiple of `b`. If so, whatever divides both of
// those divides it too.
pub spec fn is_combination(number: Int, a: Int, b: Int) -> Bool {
  opaque
  any weights: Weights { weights.total(a, b) == number }
}

pub spec fn is_gcd(divisor: Int, a: Int, b: Int) -> Bool {
  divisor > 0 and a % divisor == 0 and b % divisor == 0 and is_combination(divisor, a, b)
}

// Whether the two pairs can be made from each other, and so have the same common divisors.
spec fn are_equivalent(a: Int, b: Int, c: Int, d: Int) -> Bool {
  is_combination(a, c, d)
    and is_combination(b, c, d)
    and is_combination(c, a, b)
    and is_combination(d, a, b)
}

// Uses Lehmer's method, which does most of Euclid's divisions on just the leading bits.
pub fn gcd(a: Nat, b: Nat) -> Nat {
  require not b.is_zero()
  claim is_gcd(result.value(), a.value(), b.value())

  if a.to_u64() is some(x) and b.to_u64() is some(y) { return Nat.from_u64(short_gcd(x, y)) }

  var larger = copy a, smaller = copy b
  proof equivalent_to_itself(a.value(), b.value())
  while not smaller.is_zero() {
    // No step changes the common divisors, so the last number that isn't zero is the greatest.
    invariant are_equivalent(a.value(), b.value(), larger.value(), smaller.value())
    decreases smaller.value()

    next = many_steps(larger, smaller) else one_step(larger, smaller)
    proof equivalent_in_turn(
      a.value(),
      b.value(),
      larger.value(),
      smaller.value(),
      next.0.value(),
      next.1.value(),
    )
    (larger, smaller) = next
  }

  proof gcd_at_zero(a.value(), b.value(), larger.value())
  larger
}

fn short_gcd(a: u64, b: u64) -> u64 {
  require b > 0
  claim is_gcd(result, a, b)

  var larger = a, smaller = b
  proof equivalent_to_itself(a, b)
  while smaller > 0 {
    proof equivalent_by_division(larger, smaller)
    proof equivalent_in_turn(a, b, larger, smaller, smaller, larger % smaller)
    (larger, smaller) = (smaller, larger % smaller)
  }

  larger
}

spec fn is_progress(larger: Nat, smaller: Nat, next: (Nat, Nat)) -> Bool {
  are_equivalent(larger.value(), smaller.value(), next.0.value(), next.1.value())
    and next.0.value() > 0
    and next.1.value() < smaller.value()
}

fn one_step(larger: Nat, smaller: Nat) -> (Nat, Nat) {
  require not smaller.is_zero()
  claim is_progress(larger, smaller, result)

  division = larger.div_rem(smaller) else panic("the divisor isn't zero")
  proof equivalent_by_division(larger.value(), smaller.value())
  (smaller, division.remainder)
}

const leading_bits = 126

// Returns none if the numbers are short, or their leading bits are no help.
fn many_steps(larger: Nat, smaller: Nat) -> (Nat, Nat)? {
  claim if result is some(next) { is_progress(larger, smaller, next) }

  shift = try Size.of(larger.bit_length() - leading_bits)
  (first, second) = rows_for(try leading(larger, shift), try leading(smaller, shift))
  next = (first.applied(larger, smaller), second.applied(larger, smaller))
  if next.0.is_zero() or next.1.compare(smaller) >= 0 { return none }
  proof equivalent_by_steps(
    larger.value(),
    smaller.value(),
    first.of_larger,
    first.of_smaller,
    second.of_larger,
    second.of_smaller,
    next.0.value(),
    next.1.value(),
  )
  next
}

type Leading = i128 where 0 <= it < 1 << leading_bits

fn leading(number: Nat, shift: Size) -> Leading? {
  Leading.of(try number.shr(shift).to_integer().to_i128())
}

// How many of each number make up one of Euclid's remainders.
data Row { of_larger: Int, of_smaller: Int }

// Divides until half of the bits are used up. The last quotients may be wrong for the whole
// numbers, but that only costs time, since steps with any quotient can be undone.
fn rows_for(larger: Leading, smaller: Leading) -> (Row, Row) {
  claim can_undo(result.0, result.1)

  var dividend = larger, divisor = smaller
  var first = Row { of_larger: 1, of_smaller: 0 }, second = Row { of_larger: 0, of_smaller: 1 }
  while divisor >= 1 << (leading_bits / 2) {
    decreases divisor

    quotient = Int.of(dividend / divisor) else break
    next = first.minus(quotient, second) else break
    (dividend, divisor) = (divisor, dividend % divisor)
    (first, second) = (second, next)
  }

  (first, second)
}

spec fn can_undo(first: Row, second: Row) -> Bool {
  determinant = first.of_larger * second.of_smaller - first.of_smaller * second.of_larger
  determinant == 1 or determinant == -1
}

fn Row.minus(self, count: Int, other: Row) -> Row? {
  Row {
    of_larger: try Int.of(@of_larger - i128(count) * other.of_larger),
    of_smaller: try Int.of(@of_smaller - i128(count) * other.of_smaller),
  }
}

fn Row.applied(self, larger: Nat, smaller: Nat) -> Nat {
  spec total = @of_larger * larger.value() + @of_smaller * smaller.value()
  claim result.value() == total or result.value() == -total

  larger.to_integer().mul_int(@of_larger).add(smaller.to_integer().mul_int(@of_smaller)).magnitude
}
