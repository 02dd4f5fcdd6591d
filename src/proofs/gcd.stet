// Lemmas about combinations of two numbers.

part of gcd

pub proof fn combination_by(number: Int, a: Int, b: Int, weights: Weights) {
  require weights.total(a, b) == number
  claim is_combination(number, a, b)
}

proof fn combination_in_turn(number: Int, c: Int, d: Int, a: Int, b: Int) {
  require is_combination(number, c, d), is_combination(c, a, b), is_combination(d, a, b)
  claim is_combination(number, a, b)

  prove every outer: Weights {
    every of_c: Weights {
      every of_d: Weights {
        if outer.total(c, d) == number and of_c.total(a, b) == c and of_d.total(a, b) == d {
          is_combination(number, a, b)
        }
      }
    }
  } by {
    combination_by(number, a, b, Weights {
      first: outer.total(of_c.first, of_d.first),
      second: outer.total(of_c.second, of_d.second),
    })
  }
}

proof fn equivalent_to_itself(a: Int, b: Int) {
  claim are_equivalent(a, b, a, b)

  combination_by(a, a, b, Weights { first: 1, second: 0 })
  combination_by(b, a, b, Weights { first: 0, second: 1 })
}

proof fn equivalent_in_turn(a: Int, b: Int, c: Int, d: Int, e: Int, f: Int) {
  require are_equivalent(a, b, c, d), are_equivalent(c, d, e, f)
  claim are_equivalent(a, b, e, f)

  combination_in_turn(a, c, d, e, f)
  combination_in_turn(b, c, d, e, f)
  combination_in_turn(e, c, d, a, b)
  combination_in_turn(f, c, d, a, b)
}

// The matrix with the rows (p, q) and (r, s) takes a and b to c and d, apart from their signs.
proof fn equivalent_by_steps(a: Int, b: Int, p: Int, q: Int, r: Int, s: Int, c: Int, d: Int) {
  require p * s - q * r == 1 or p * s - q * r == -1
  require c == p * a + q * b or c == -(p * a + q * b)
  require d == r * a + s * b or d == -(r * a + s * b)
  claim are_equivalent(a, b, c, d)

  sign_c = if c == p * a + q * b { 1 } else { -1 }
  sign_d = if d == r * a + s * b { 1 } else { -1 }
  sign = if p * s - q * r == 1 { 1 } else { -1 }
  combination_by(c, a, b, Weights { first: sign_c * p, second: sign_c * q })
  combination_by(d, a, b, Weights { first: sign_d * r, second: sign_d * s })
  combination_by(a, c, d, Weights { first: sign * sign_c * s, second: -sign * sign_d * q })
  combination_by(b, c, d, Weights { first: -sign * sign_c * r, second: sign * sign_d * p })
}

proof fn equivalent_by_division(a: Int, b: Int) {
  require a >= 0, b > 0
  claim are_equivalent(a, b, b, a % b)

  equivalent_by_steps(a, b, 0, 1, 1, -(a / b), b, a % b)
}

proof fn gcd_at_zero(a: Int, b: Int, divisor: Int) {
  require are_equivalent(a, b, divisor, 0), a >= 0, b >= 0, divisor > 0
  claim is_gcd(divisor, a, b)
}
