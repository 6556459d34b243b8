import ./samples { fraction_of }

fn poly(text: Str) -> Poly { fraction_of(text).top }

fn factors(written: [(Str, Size)]) -> List<Factor> {
  written.map(((text, power)) => Factor { base: poly(text), power })
}

test "repeated factors are separated, and put in order" {
  expect factorize(poly("-6(x^2 + 1)^2(x + 1)(x - 2)(x - 1)^3x")) == Factorization {
    constant: Integer.from_int(-6),
    simple: factors([("x", 1), ("x - 1", 3), ("x + 1", 1), ("x - 2", 1), ("x^2 + 1", 2)]),
    unsplit: [],
  }
}

test "a polynomial with no rational root is still split into quadratics" {
  expect factorize(poly("x^4 + 4")).simple == factors([("x^2 - 2x + 2", 1), ("x^2 + 2x + 2", 1)])
  expect factorize(poly("x^4 - 5x^2 + 6")).simple == factors([("x^2 - 2", 1), ("x^2 - 3", 1)])
}

test "what needs irrational coefficients stays unsplit" {
  found = factorize(poly("(x^4 + 1)(x^3 - 2)^2(2x + 1)"))
  expect found.simple == factors([("2x + 1", 1)])
  expect found.unsplit == factors([("x^4 + 1", 1), ("x^3 - 2", 2)])
}

test "coefficients that are too large to factor are no obstacle" {
  expect factorize(poly("(x - 2^127 + 1)((2^89 - 1)x^2 + 2^107 - 1)")).simple
    == factors([("x - 2^127 + 1", 1), ("(2^89 - 1)x^2 + 2^107 - 1", 1)])
}

expect factorize(poly("5"))
  == Factorization { constant: Integer.from_int(5), simple: [], unsplit: [] }

data Planted { a: i8, b: i16, c: i32, is_repeated: Bool }

fn has_rational_root(quadratic: Poly) -> Bool {
  [c, b, a] = quadratic.coefficients else return false
  discriminant = b.mul(b).sub(a.mul(c).mul_int(4))
  discriminant.sign() >= 0 and discriminant.magnitude.sqrt().pow(2) == discriminant.magnitude
}

test "every planted factor is found, and nothing else" (planted: [Planted?; 5], has_hard: Bool) {
  // This quartic has roots modulo every prime, so it offers many wrong candidates.
  hard = if has_hard { factors([("x^4 - 10x^2 + 1", 1)]) } else { [] }
  var whole = product(hard)
  for each in planted {
    some(Planted { a, b, c, is_repeated }) = each else continue
    base = Poly.of([Int(a), Int(b), Int(c)])
    if not base.is_zero() {
      whole = whole.mul(base.pow(if is_repeated { 2 } else { 1 }))
    }
  }

  found = factorize(whole)
  expect product(found.factors()).scale(found.constant) == whole
  expect found.unsplit == hard
  for factor in found.simple {
    expect 1 <= factor.base.degree() <= 2 and not has_rational_root(factor.base)
    expect found.simple.count(other => other.base.gcd(factor.base).degree() > 0) == 1
  }
}
