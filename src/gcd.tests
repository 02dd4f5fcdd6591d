// The proofs cover the answer. These cover the long numbers that no other test has.

test "the greatest common divisor agrees with the one in big" (
  a: List<u64>,
  b: List<u64>,
  common: List<u64>,
) {
  factor = Nat.from_limbs(common + [1])
  (x, y) = (Nat.from_limbs(a).mul(factor), Nat.from_limbs(b + [1]).mul(factor))
  expect gcd(x, y) == x.gcd(y)
}

test "neighboring Fibonacci numbers, which take the most steps, have no common divisor" {
  var smaller = Nat.from_u64(1), larger = Nat.from_u64(1)
  for _ in 0..600 {
    (smaller, larger) = (larger, larger.add(smaller))
    expect gcd(larger, smaller) == Nat.from_u64(1) and gcd(smaller, larger) == Nat.from_u64(1)
  }
}
