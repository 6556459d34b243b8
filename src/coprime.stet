// A proved check that two polynomials are never zero at the same point.
import big { Integer }
import ./integers { gcd, one, zero }
import ./poly { Poly }

// Here sa + tb is a number other than 0, so no real or complex x makes both a and b zero.
pub spec fn is_witness(s: Poly, a: Poly, t: Poly, b: Poly, number: Integer) -> Bool {
  number.value() != 0 and every x: Int { s.at(x) * a.at(x) + t.at(x) * b.at(x) == number.value() }
}

pub spec fn share_no_zero(a: Poly, b: Poly) -> Bool {
  any s: Poly {
    any t: Poly {
      any number: Integer { is_witness(s, a, t, b, number) }
    }
  }
}

pub fn are_coprime(a: Poly, b: Poly) -> Bool {
  claim if result { share_no_zero(a, b) }

  // Euclid's algorithm isn't proved, so its answer is multiplied out.
  Combination { s, t, value } = lowest_combination(a, b)
  number = value.coefficient(0)
  if number.is_zero() or s.mul(a).add(t.mul(b)) != Poly.constant(number) { return false }
  prove is_witness(s, a, t, b, number)
  true
}

// The value is sa + tb.
data Combination { s: Poly, t: Poly, value: Poly }

// This is Euclid's algorithm, keeping track of how each remainder was made.
fn lowest_combination(a: Poly, b: Poly) -> Combination {
  var larger = Combination { s: Poly.constant(one), t: Poly.constant(zero), value: a }
  var smaller = Combination { s: Poly.constant(zero), t: Poly.constant(one), value: b }
  while smaller.value.degree() > 0 {
    remainder = larger.modulo(smaller)
    larger = replace(edit smaller, remainder)
  }

  if smaller.value.is_zero() { larger } else { smaller }
}

fn Combination.modulo(self, divisor: Combination) -> Combination {
  division = @value.divide(divisor.value)
  s = @s.scale(division.scale).sub(division.quotient.mul(divisor.s))
  t = @t.scale(division.scale).sub(division.quotient.mul(divisor.t))
  common = gcd(s.content(), t.content())
  Combination {
    s: s.unscale(common),
    t: t.unscale(common),
    value: division.remainder.unscale(common),
  }
}

expect are_coprime(Poly.of([1, 0, -2]), Poly.of([3, 1]))
expect are_coprime(Poly.of([5]), Poly.of([1, 0, 0, -2]))
expect not are_coprime(Poly.of([1, 0, 0, 0, -4]), Poly.of([1, 0, -2, 0]))
expect not are_coprime(Poly.of([]), Poly.x())

test "the check passes just when there's no common factor" (
  a: [i8; 4],
  b: [i8; 3],
  shared: [i8; 2],
) {
  factor = Poly.of(shared.map(n => Int(n)))
  f = Poly.of(a.map(n => Int(n))).mul(factor)
  g = Poly.of(b.map(n => Int(n))).mul(factor)
  expect are_coprime(f, g) == (f.gcd(g).degree() == 0)
}
