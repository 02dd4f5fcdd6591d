// Lemmas about lowest terms.

part of fraction

proof fn coprime_once_divided(common: Int, a: Int, b: Int) {
  require common > 0, is_combination(common, a * common, b * common)
  claim are_coprime(a, b)

  prove every weights: Weights {
    if weights.total(a * common, b * common) == common { are_coprime(a, b) }
  } by {
    combination_by(1, a, b, weights)
  }
}

proof fn coprime_with_either_sign(a: Int, b: Int) {
  require are_coprime(a, b)
  claim are_coprime(-a, b)

  prove every weights: Weights {
    if weights.total(a, b) == 1 { are_coprime(-a, b) }
  } by {
    combination_by(1, -a, b, Weights { ..weights, first: -weights.first })
  }
}

// No fraction with the same value as a / b has a smaller denominator.
proof fn denominator_is_least(a: Int, b: Int, c: Int, d: Int) {
  require are_coprime(a, b), a * d == c * b, b > 0, d > 0
  claim b <= d

  prove every weights: Weights {
    if weights.total(a, b) == 1 { b <= d }
  } by {
    prove d == b * weights.total(c, d)
  }
}
