// Exact fractions of any size.

import big { Integer, Nat }

// A fraction in lowest terms, so `==` compares values.
pub type Fraction { pub readonly numerator: Integer, pub readonly denominator: Nat }
  where not denominator.is_zero()

pub Fraction is Equal

// Prints as "205" or "-7/2".
pub Fraction is Shown {
  fn text(self) -> Text {
    if @is_whole() { @numerator.decimal() } else { "{@numerator}/{@denominator}" }
  }
}

// Whether the fraction is exactly top / bottom.
pub spec fn Fraction.equals_ratio(self, top: Int, bottom: Int) -> Bool {
  @numerator.value() * bottom == top * @denominator.value()
}

pub fn Fraction.from_int(whole: Int) -> Fraction { Fraction.from_integer(Integer.from_int(whole)) }

pub fn Fraction.from_integer(take whole: Integer) -> Fraction {
  Fraction { numerator: whole, denominator: Nat.from_u64(1) }
}

// Returns numerator / denominator in lowest terms, or none if the denominator is zero.
pub fn Fraction.of(numerator: Integer, denominator: Nat) -> Fraction? {
  claim (result is none) == (denominator.value() == 0)
  claim if result is some(fraction) {
    fraction.equals_ratio(numerator.value(), denominator.value())
  }

  if denominator.is_zero() { none } else { reduced(numerator, denominator) }
}

fn reduced(numerator: Integer, denominator: Nat) -> Fraction {
  require not denominator.is_zero()
  claim result.equals_ratio(numerator.value(), denominator.value())

  common = numerator.magnitude.gcd(denominator)
  magnitude = divide_exactly(numerator.magnitude, common)
  Fraction {
    numerator: Integer.from_sign_and_magnitude(numerator.negative, magnitude),
    denominator: divide_exactly(denominator, common),
  }
}

fn divide_exactly(number: Nat, divisor: Nat) -> Nat {
  claim result.value() * divisor.value() == number.value() and divisor.value() > 0

  division = number.div_rem(divisor) else panic("a common divisor is never zero")
  if not division.remainder.is_zero() { panic("a common divisor leaves no remainder") }
  division.quotient
}

pub fn Fraction.add(self, other: Fraction) -> Fraction {
  claim result.equals_ratio(
    @numerator.value() * other.denominator.value() + other.numerator.value() * @denominator.value(),
    @denominator.value() * other.denominator.value(),
  )

  left = @numerator.mul(other.denominator.to_integer())
  right = other.numerator.mul(@denominator.to_integer())
  reduced(left.add(right), @denominator.mul(other.denominator))
}

pub fn Fraction.mul(self, other: Fraction) -> Fraction {
  claim result.equals_ratio(
    @numerator.value() * other.numerator.value(),
    @denominator.value() * other.denominator.value(),
  )

  reduced(@numerator.mul(other.numerator), @denominator.mul(other.denominator))
}

internal fn Fraction.times(self, factor: Nat) -> Fraction {
  claim result.equals_ratio(@numerator.value() * factor.value(), @denominator.value())

  reduced(@numerator.mul(factor.to_integer()), @denominator)
}

pub fn Fraction.neg(self) -> Fraction {
  Fraction { numerator: @numerator.neg(), denominator: @denominator }
}

pub fn Fraction.is_whole(self) -> Bool { @denominator.to_u64() == 1 }

// Returns none if the value isn't whole, or doesn't fit in an Int.
pub fn Fraction.to_int(self) -> Int? {
  if @is_whole() { @numerator.to_int() } else { none }
}

// Returns the nearest float, or none if that would be infinite.
pub fn Fraction.to_float(self) -> F64? { @numerator.divide_to_float(@denominator.to_integer()) }
