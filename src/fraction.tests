type Denominator = u16 where it > 0

fn over(numerator: Int, denominator: Int) -> Fraction {
  Fraction.of(Integer.from_int(numerator), Nat.from_u64(u64(denominator))) else panic("over zero")
}

test "a fraction is kept in lowest terms" {
  expect "{over(50, 100)}" == "1/2"
  expect "{over(-14, 4)}" == "-7/2"
  expect "{over(0, 9)}" == "0"
  expect over(12, 4) == Fraction.from_int(3)
}

test "nothing is divided by zero" { expect Fraction.of(Integer.from_int(1), Nat.zero()) is none }

test "a conversion never drops part of the value" {
  expect over(7, 2).to_int() is none
  expect over(-8, 2).to_int() == -4
  expect over(Int.max_value(), 1).add(over(1, 1)).to_int() is none
  expect over(7, 2).to_float() == 3.5
}

test "arithmetic follows the school rules" (a: i16, b: Denominator, c: i16, d: Denominator) {
  expect over(a, b).add(over(c, d)) == over(Int(a) * d + Int(c) * b, Int(b) * d)
  expect over(a, b).mul(over(c, d)) == over(Int(a) * c, Int(b) * d)
  expect over(a, b).neg() == over(-Int(a), b)
}
