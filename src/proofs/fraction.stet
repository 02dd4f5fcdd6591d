// Lemmas about lowest terms.

part of fraction

proof fn coprime_once_divided(common: Int, a: Int, b: Int) {
  require common > 0, is_combination(common, a * common, b * common)
  claim are_coprime(a, b)
}

proof fn coprime_with_either_sign(a: Int, b: Int) {
  require are_coprime(a, b)
  claim are_coprime(-a, b)

  prove every weights: Weights {
    if weights.total(a, b) == 1 { are_coprime(-a, b) }
  } by {
    combination_by(1, -a, b, Weights { ..weights, first: -weights.first })
  }
}

// No fraction with the same value as a / b has a smaller denominator.
proof fn denominator_is_least(a: Int, b: Int, c: Int, d: Int) {
  require are_coprime(a, b), a * d == c * b, b > 0, d > 0
  claim b <= d

  prove every weights: Weights {
    if weights.total(a, b) == 1 { b <= d }
  } by {
    prove d == b * weights.total(c, d)
  }
}

// Ties what `times` and then `add` claim to `equals_mixed`.
pub proof fn Fraction.mixed_in_steps(
  self,
  whole: Int,
  part: Fraction,
  factor: Int,
  product: Fraction,
) {
  require product.equals_ratio(part.numerator.value() * factor, part.denominator.value())
  require @equals_ratio(
    whole * product.denominator.value() + product.numerator.value(),
    product.denominator.value(),
  )
  claim @equals_mixed(whole, part, factor)

  (top, bottom) = (part.numerator.value(), part.denominator.value())
  prove product.denominator.value() * (@numerator.value() * bottom)
    == product.denominator.value() * ((whole * bottom + top * factor) * @denominator.value())
}

pub proof fn Fraction.portion_in_steps(self, portion: Fraction, size: Int, unit: Int) {
  require portion.equals_ratio(1, size)
  require @equals_ratio(portion.numerator.value() * unit, portion.denominator.value())
  claim @equals_ratio(unit, size)

  prove portion.denominator.value() * (@numerator.value() * size)
    == portion.denominator.value() * (unit * @denominator.value())
}
