// Polynomials with rational coefficients, written over one common denominator.
import big { Integer }
import ./integers { exact_quotient, gcd, lcm, one, zero }
import ./poly { Poly }
import ./ratio { Ratio }

// It's kept in lowest terms, so `==` compares polynomials.
pub type RatioPoly { pub readonly top: Poly, pub readonly bottom: Integer } where bottom.sign() > 0

pub fn RatioPoly.new(top: Poly, bottom: Integer = one) -> RatioPoly {
  require not bottom.is_zero()

  common = gcd(bottom, top.content()).mul_int(bottom.sign())
  RatioPoly { top: top.unscale(common), bottom: exact_quotient(bottom, common) }
}

pub fn RatioPoly.constant(value: Ratio) -> RatioPoly {
  RatioPoly(Poly.constant(value.top), value.bottom)
}

pub fn RatioPoly.is_zero(self) -> Bool { @top.is_zero() }
pub fn RatioPoly.degree(self) -> Int { @top.degree() }
pub fn RatioPoly.coefficient(self, power: Int) -> Ratio { Ratio(@top.coefficient(power), @bottom) }
pub fn RatioPoly.value_at(self, x: Ratio) -> Ratio { @top.value_at(x).div(Ratio.whole(@bottom)) }

pub fn RatioPoly.add(self, other: RatioPoly) -> RatioPoly {
  RatioPoly(@top.scale(other.bottom).add(other.top.scale(@bottom)), @bottom.mul(other.bottom))
}

pub fn RatioPoly.sub(self, other: RatioPoly) -> RatioPoly { @add(other.scale(Ratio.of(-1))) }

pub fn RatioPoly.scale(self, factor: Ratio) -> RatioPoly {
  RatioPoly(@top.scale(factor.top), @bottom.mul(factor.bottom))
}

pub fn RatioPoly.mul(self, other: Poly) -> RatioPoly { RatioPoly(@top.mul(other), @bottom) }

pub fn RatioPoly.compose(self, inner: Poly) -> RatioPoly { RatioPoly(@top.compose(inner), @bottom) }

pub fn RatioPoly.derivative(self) -> RatioPoly { RatioPoly(@top.derivative(), @bottom) }

// Returns the antiderivative that's 0 at 0.
pub fn RatioPoly.integral(self) -> RatioPoly {
  var common = copy one
  for power, coefficient in @top.coefficients {
    if not coefficient.is_zero() { common = lcm(common, Integer.from_int(power + 1)) }
  }

  var raised: List<Integer> = [zero]
  for power, coefficient in @top.coefficients {
    raised.push(exact_quotient(coefficient.mul(common), Integer.from_int(power + 1)))
  }

  RatioPoly(Poly(raised), @bottom.mul(common))
}

pub data LongDivision { quotient: RatioPoly, remainder: RatioPoly }

pub fn RatioPoly.divide(self, divisor: Poly) -> LongDivision {
  require not divisor.is_zero()

  division = @top.divide(divisor)
  bottom = @bottom.mul(division.scale)
  LongDivision {
    quotient: RatioPoly(division.quotient, bottom),
    remainder: RatioPoly(division.remainder, bottom),
  }
}

test "x^2 divided by 2x + 1 is x/2 - 1/4, with 1/4 left over" {
  division = RatioPoly(Poly.of([1, 0, 0])).divide(Poly.of([2, 1]))
  expect division.quotient.coefficient(1) == Ratio.of(1, 2)
  expect division.quotient.coefficient(0) == Ratio.of(-1, 4)
  expect division.remainder == RatioPoly.constant(Ratio.of(1, 4))
}

test "equal polynomials compare equal, however they were made" (a: List<i8>, b: List<i8>, n: u8) {
  f = RatioPoly(Poly.of(a.map(c => Int(c))), Integer.from_int(-1 - Int(n)))
  g = RatioPoly(Poly.of(b.map(c => Int(c))), Integer.from_int(6))
  expect f.add(g).sub(g) == f
}

test "differentiating undoes integrating" (coefficients: List<Int>) {
  f = RatioPoly(Poly.of(coefficients), Integer.from_int(6))
  expect f.integral().derivative() == f and f.integral().coefficient(0).is_zero()
}
