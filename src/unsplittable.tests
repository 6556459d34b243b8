import ./samples { fraction_of }

fn passes(text: Str) -> Bool { is_unsplittable(fraction_of(text).top) }

test "what needs irrational coefficients passes, even if it splits modulo every prime" {
  expect passes(each("x^3 - 2", "x^4 + 1", "x^4 - 10x^2 + 1", "(x^3 - 2)(5x^3 + x + 1)"))
}

test "a near miss passes, once the modulus is large enough to show it" {
  expect passes(each("x^100 + x - 3", "(x^2 + 1)(x^2 + 2) + 3^100"))
}

test "a linear or quadratic factor doesn't, however large it is" {
  factor = each("x", "x - 1", "3x + 2", "x^2 + 1", "2x^2 - 7", "10^40x^2 - 10^50x + 7", "x + 3^90")
  expect not passes("({factor})({each("x^3 - 2", "7x^4 + 1", "x - 5")})")
}

test "nothing is ruled out by a wrong or missing suggestion" {
  poly = Poly.of([1, 0, 0, 0, 1])
  bound = factor_bound(poly) else panic("0 and 1 aren't roots")
  found = modular_roots.find(poly.mul(Poly.x()), bound.shl(32))
  lifts = found.quadratics()
  wrong = lifts.map(lift => Quadratic { ..lift, c: lift.c.add_int(found.prime) })
  expect rules_out(poly, bound, found.prime, found.exponent, lifts)
  expect not rules_out(poly, bound, found.prime, found.exponent, lifts[1..])
  expect not rules_out(poly, bound, found.prime, found.exponent, wrong)
}

// By Landau's inequality, this tries every factor that such a small polynomial could have.
fn has_small_factor(poly: Poly) -> Bool {
  for a in 0..=3 {
    for b in -15..=15 {
      for c in -3..=3 {
        factor = Poly.of([a, b, c])
        if factor.degree() >= 1 and poly.divide(factor).remainder.is_zero() { return true }
      }
    }
  }

  false
}

type Small = Int where -3 <= it <= 3

test "it passes just when trial division finds no factor" (coefficients: [Small; 6]) {
  poly = Poly.of(coefficients.map(n => Int(n)))
  if poly.degree() < 1 or poly.gcd(poly.derivative()).degree() > 0 { return }
  expect is_unsplittable(poly) == not has_small_factor(poly)
}
