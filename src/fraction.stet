// Exact fractions of any size.

part proofs/fraction

import big { Integer, Nat }
import ./gcd { Weights, combination_by, gcd, is_combination }

// A fraction in lowest terms, so `==` compares values.
pub type Fraction { pub readonly numerator: Integer, pub readonly denominator: Nat }
  where not denominator.is_zero()
  claim are_coprime(@numerator.value(), @denominator.value())

// Whether no number above 1 divides both, since it would then have to divide 1.
pub spec fn are_coprime(a: Int, b: Int) -> Bool { is_combination(1, a, b) }

// Two fractions are `==` exactly when their values are equal.
pub proof fn Fraction.equals_by_value(self, other: Fraction) {
  claim (self == other) == @equals_ratio(other.numerator.value(), other.denominator.value())

  if @equals_ratio(other.numerator.value(), other.denominator.value()) {
    denominator_is_least(
      @numerator.value(),
      @denominator.value(),
      other.numerator.value(),
      other.denominator.value(),
    )
    denominator_is_least(
      other.numerator.value(),
      other.denominator.value(),
      @numerator.value(),
      @denominator.value(),
    )
    @numerator.equals_by_value(other.numerator)
    @denominator.equals_by_value(other.denominator)
  }
}

pub Fraction is Equal

// Prints as "205" or "-7/2".
pub Fraction is Shown {
  fn text(self) -> Text {
    if @is_whole() { @numerator.decimal() } else { "{@numerator}/{@denominator}" }
  }
}

// Whether the fraction is exactly top / bottom.
pub spec fn Fraction.equals_ratio(self, top: Int, bottom: Int) -> Bool {
  @numerator.value() * bottom == top * @denominator.value()
}

// Whether the fraction is exactly this whole number.
pub spec fn Fraction.equals_int(self, whole: Int) -> Bool {
  @numerator.value() == whole and @denominator.value() == 1
}

// Whether the fraction is exactly whole + part * factor.
pub spec fn Fraction.equals_mixed(self, whole: Int, part: Fraction, factor: Int) -> Bool {
  opaque

  bottom = part.denominator.value()
  @equals_ratio(whole * bottom + part.numerator.value() * factor, bottom)
}

pub spec fn Fraction.equals_product(self, other: Fraction, factor: Int) -> Bool {
  @equals_ratio(other.numerator.value() * factor, other.denominator.value())
}

pub spec fn Fraction.equals_sum(self, a: Fraction, b: Fraction) -> Bool {
  @equals_ratio(
    a.numerator.value() * b.denominator.value() + b.numerator.value() * a.denominator.value(),
    a.denominator.value() * b.denominator.value(),
  )
}

pub spec fn Fraction.is_opposite_of(self, other: Fraction) -> Bool {
  @numerator.value() == -other.numerator.value() and @denominator == other.denominator
}

pub spec fn Fraction.is_below(self, limit: Int) -> Bool {
  @numerator.value() < limit * @denominator.value()
}

pub fn Fraction.from_int(whole: Int) -> Fraction {
  claim result.equals_int(whole)

  Fraction.from_integer(Integer.from_int(whole))
}

pub fn Fraction.from_integer(take whole: Integer) -> Fraction {
  claim result.equals_int((old whole).value())

  proof combination_by(1, whole.value(), 1, Weights { first: 0, second: 1 })
  Fraction { numerator: whole, denominator: Nat.from_u64(1) }
}

// Returns numerator / denominator in lowest terms, or none if the denominator is zero.
pub fn Fraction.of(numerator: Integer, denominator: Nat) -> Fraction? {
  claim (result is none) == (denominator.value() == 0)
  claim if result is some(fraction) {
    fraction.equals_ratio(numerator.value(), denominator.value())
  }

  if denominator.is_zero() { none } else { reduced(numerator, denominator) }
}

fn reduced(numerator: Integer, denominator: Nat) -> Fraction {
  require not denominator.is_zero()
  claim result.equals_ratio(numerator.value(), denominator.value())

  common = gcd(numerator.magnitude, denominator)
  magnitude = divide_exactly(numerator.magnitude, common)
  lowest = divide_exactly(denominator, common)
  proof coprime_once_divided(common.value(), magnitude.value(), lowest.value())
  proof coprime_with_either_sign(magnitude.value(), lowest.value())
  Fraction {
    numerator: Integer.from_sign_and_magnitude(numerator.negative, magnitude),
    denominator: lowest,
  }
}

fn divide_exactly(number: Nat, divisor: Nat) -> Nat {
  proved require divisor.value() > 0 and number.value() % divisor.value() == 0
  claim result.value() * divisor.value() == number.value()

  division = number.div_rem(divisor) else panic("a common divisor is never zero")
  division.quotient
}

pub fn Fraction.add(self, other: Fraction) -> Fraction {
  claim result.equals_sum(self, other)

  left = @numerator.mul(other.denominator.to_integer())
  right = other.numerator.mul(@denominator.to_integer())
  reduced(left.add(right), @denominator.mul(other.denominator))
}

pub fn Fraction.mul(self, other: Fraction) -> Fraction {
  claim result.equals_ratio(
    @numerator.value() * other.numerator.value(),
    @denominator.value() * other.denominator.value(),
  )

  reduced(@numerator.mul(other.numerator), @denominator.mul(other.denominator))
}

internal fn Fraction.times(self, factor: Nat) -> Fraction {
  claim result.equals_product(self, factor.value())

  reduced(@numerator.mul(factor.to_integer()), @denominator)
}

pub fn Fraction.neg(self) -> Fraction {
  claim result.is_opposite_of(self)

  proof coprime_with_either_sign(@numerator.value(), @denominator.value())
  Fraction { numerator: @numerator.neg(), denominator: @denominator }
}

pub fn Fraction.is_whole(self) -> Bool {
  claim result == (@numerator.value() % @denominator.value() == 0)

  proof if @numerator.value() % @denominator.value() == 0 {
    denominator_is_least(
      @numerator.value(),
      @denominator.value(),
      @numerator.value() / @denominator.value(),
      1,
    )
  }

  @denominator.to_u64() == 1
}

// Returns none if the value isn't whole, or doesn't fit in an Int.
pub fn Fraction.to_int(self) -> Int? {
  claim every whole: Int { (result == whole) == @equals_int(whole) }

  if @is_whole() { @numerator.to_int() } else { none }
}

// Returns the nearest float, or none if that would be infinite.
pub fn Fraction.to_float(self) -> F64? { @numerator.divide_to_float(@denominator.to_integer()) }
