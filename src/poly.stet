// Polynomials with integer coefficients. The claims say what each operation does to the value at
// every integer x, which settles the polynomial.
import big { Integer }
import ./integers { one, zero }
import ./ratio { Ratio }

// The constant term comes first.
pub type Poly { pub readonly coefficients: List<Integer> }
  // There are no leading zeros, so `==` compares polynomials, and the degree is the true one.
  claim if @coefficients.last() is some(last) { last.value() != 0 }

pub spec fn item(coefficients: [Integer], at: Int) -> Int {
  if 0 <= at < coefficients.size { coefficients[at].value() } else { 0 }
}

pub spec fn evaluate(coefficients: [Integer], x: Int) -> Int {
  last = coefficients.last() else return 0
  degree = coefficients.size - 1
  evaluate(coefficients[..degree], x) + last.value() * x.power(degree)
}

pub spec fn Poly.at(self, x: Int) -> Int { evaluate(@coefficients, x) }

pub fn Poly.new(take coefficients: List<Integer>) -> Poly {
  claim every x: Int { result.at(x) == evaluate(old coefficients, x) }

  while coefficients.last() is some(last) and last.is_zero() { _ = coefficients.pop() }

  Poly { coefficients }
}

pub fn Poly.constant(n: Integer) -> Poly {
  claim every x: Int { result.at(x) == n.value() }

  Poly([n])
}

// Takes the coefficients in the order that they're written, so [1, 0, -4] is x^2 - 4.
pub fn Poly.of(coefficients: [Int]) -> Poly {
  Poly(coefficients.reversed().map(n => Integer.from_int(n)))
}

pub fn Poly.power_of_x(exponent: Size) -> Poly { Poly(List.filled(exponent, zero) + [copy one]) }

pub fn Poly.x() -> Poly { Poly.power_of_x(1) }

pub fn Poly.is_zero(self) -> Bool { @coefficients.is_empty() }

// The degree of the zero polynomial is -1.
pub fn Poly.degree(self) -> Int { @coefficients.size - 1 }

pub fn Poly.coefficient(self, power: Int) -> Integer {
  if 0 <= power <= @degree() { @coefficients[power] } else { zero }
}

pub fn Poly.leading(self) -> Integer { @coefficient(@degree()) }

// Adds `factor` times x^shift times `terms` to `total`. All of the arithmetic is built on this.
fn add_multiple(edit total: List<Integer>, terms: [Integer], factor: Integer, shift: Size) {
  claim every x: Int {
    evaluate(total, x)
      == evaluate(old total, x) + factor.value() * x.power(shift) * evaluate(terms, x)
  }

  if factor.is_zero() { return }

  while total.size < shift + terms.size { total.push(zero) }

  for power, term in terms {
    invariant every x: Int {
      evaluate(total, x)
        == evaluate(old total, x) + factor.value() * x.power(shift) * evaluate(terms[..power], x)
    }

    spec before = total
    total[shift + power] = total[shift + power].add(factor.mul(term))
    prove every x: Int {
      evaluate(total, x)
        == evaluate(before, x) + factor.value() * x.power(shift) * (term.value() * x.power(power))
    } by {
      one_term_changes(before, total, shift + power, x)
      power_of_sum(x, shift, power)
    }
  }
}

pub fn Poly.add(self, other: Poly) -> Poly {
  claim every x: Int { result.at(x) == @at(x) + other.at(x) }

  var total = copy @coefficients
  add_multiple(edit total, other.coefficients, one, 0)
  Poly(total)
}

pub fn Poly.scale(self, factor: Integer) -> Poly {
  claim every x: Int { result.at(x) == factor.value() * @at(x) }

  var total = List<Integer>()
  add_multiple(edit total, @coefficients, factor, 0)
  Poly(total)
}

pub fn Poly.neg(self) -> Poly {
  claim is_multiple(result.coefficients, @coefficients, -1)
  claim every x: Int { result.at(x) == -@at(x) }

  var coefficients = copy @coefficients
  multiply(edit coefficients, one.neg())
  Poly { coefficients }
}

pub fn Poly.sub(self, other: Poly) -> Poly { @add(other.neg()) }

pub fn Poly.mul(self, other: Poly) -> Poly {
  claim every x: Int { result.at(x) == @at(x) * other.at(x) }

  var total = List<Integer>()
  for power, factor in @coefficients { add_multiple(edit total, other.coefficients, factor, power) }

  Poly(total)
}

pub fn Poly.pow(self, exponent: Size) -> Poly {
  claim every x: Int { result.at(x) == @at(x).power(exponent) }

  if exponent == 0 { return Poly.constant(one) }
  half = @pow(exponent / 2)
  square = half.mul(half)
  prove every x: Int { square.at(x) == @at(x).power(exponent / 2 * 2) } by {
    power_of_sum(@at(x), exponent / 2, exponent / 2)
  }

  if exponent % 2 == 0 { square } else { @mul(square) }
}

pub fn Poly.derivative(self) -> Poly {
  var lowered = List<Integer>()
  for power in 1..=@degree() { lowered.push(@coefficients[power].mul_int(power)) }
  Poly(lowered)
}

pub fn Poly.value_at(self, x: Ratio) -> Ratio {
  // This is Horner's rule on a fraction that's only reduced at the end.
  var top = zero, bottom = one
  for coefficient in reverse @coefficients {
    bottom = bottom.mul(x.bottom)
    top = top.mul(x.top).add(coefficient.mul(bottom))
  }

  Ratio(top, bottom)
}

// Puts `inner` in place of x.
pub fn Poly.compose(self, inner: Poly) -> Poly {
  var total = Poly.constant(zero)
  for coefficient in reverse @coefficients {
    total = inner.mul(total).add(Poly.constant(coefficient))
  }

  total
}

// Returns the largest k for which this is a polynomial in x^k, or 0 if it's a constant.
pub fn Poly.exponent_gcd(self) -> Int {
  var common = 0
  for power, coefficient in @coefficients {
    if not coefficient.is_zero() { common = common.gcd(power) }
  }

  common
}

// Rewrites a polynomial in x^k as one in u, where u = x^k.
pub fn Poly.in_terms_of_power(self, k: Int) -> Poly {
  require k >= 1, @exponent_gcd() % k == 0

  Poly(@coefficients.chunks(k).map(chunk => copy chunk[0]))
}

// Returns where a linear polynomial is zero.
pub fn Poly.root(self) -> Ratio {
  require @degree() == 1

  Ratio(@coefficient(0).neg(), @leading())
}

// This is b^2 - 4ac for ax^2 + bx + c.
pub spec fn discriminant_of(coefficients: [Integer]) -> Int {
  [c, b, a] = coefficients else return 0
  b.value() * b.value() - 4 * a.value() * c.value()
}

pub fn Poly.discriminant(self) -> Integer {
  require @degree() == 2
  claim result.value() == discriminant_of(@coefficients)

  @coefficient(1).pow(2).sub(@leading().mul(@coefficient(0)).mul_int(4))
}

// The greatest common divisor of the coefficients, with the sign of the leading one.
pub fn Poly.content(self) -> Integer {
  var common = zero
  for coefficient in @coefficients { common = integers.gcd(common, coefficient) }
  common.mul_int(@leading().sign())
}

// Divides by a number that's known to be a factor of every coefficient.
pub fn Poly.unscale(self, factor: Integer) -> Poly {
  claim every x: Int { factor.value() * result.at(x) == @at(x) }

  quotients = @coefficients.map(coefficient => integers.exact_quotient(coefficient, factor))
  proof all_terms_scale(quotients, @coefficients, factor.value())
  Poly(quotients)
}

// Divides out the content, which leaves a positive leading coefficient.
pub fn Poly.primitive(self) -> Poly { @unscale(@content()) }

// The dividend times `scale` is `quotient` times the divisor, plus `remainder`. The scale keeps the
// coefficients whole, and is 1 unless it's needed.
pub data Division { scale: Integer, quotient: Poly, remainder: Poly }

pub fn Poly.divide(self, divisor: Poly) -> Division {
  require not divisor.is_zero()
  claim every x: Int {
    result.scale.value() * @at(x) == result.quotient.at(x) * divisor.at(x) + result.remainder.at(x)
  }

  lead = divisor.leading()
  var scale = one, rest = copy @coefficients
  var quotient = List.filled(max(@degree() - divisor.degree() + 1, 0), zero)
  proof all_terms_scale(quotient, quotient, 0)
  for shift in reverse 0..quotient.size {
    invariant every i in 0..shift { quotient[i].value() == 0 }
    invariant every x: Int {
      scale.value() * @at(x) == evaluate(quotient, x) * divisor.at(x) + evaluate(rest, x)
    }

    top = shift + divisor.degree()
    missing = integers.exact_quotient(lead.abs(), integers.gcd(lead, rest[top]))
    if missing != one {
      scale = scale.mul(missing)
      multiply(edit rest, missing)
      multiply(edit quotient, missing)
    }

    spec before = quotient
    quotient[shift] = integers.exact_quotient(rest[top], lead)
    prove every x: Int {
      evaluate(quotient, x) == evaluate(before, x) + quotient[shift].value() * x.power(shift)
    } by {
      one_term_changes(before, quotient, shift, x)
    }

    add_multiple(edit rest, divisor.coefficients, quotient[shift].neg(), shift)
  }

  Division { scale, quotient: Poly(quotient), remainder: Poly(rest) }
}

fn multiply(edit coefficients: List<Integer>, factor: Integer) {
  claim is_multiple(coefficients, old coefficients, factor.value())
  claim every x: Int {
    evaluate(coefficients, x) == factor.value() * evaluate(old coefficients, x)
  }

  for edit coefficient in coefficients { coefficient = coefficient.mul(factor) }
  proof all_terms_scale(old coefficients, coefficients, factor.value())
}

// Returns none unless the quotient has integer coefficients and nothing is left over.
pub fn Poly.divide_evenly(self, divisor: Poly) -> Poly? {
  require not divisor.is_zero()
  claim if result is some(quotient) {
    every x: Int { quotient.at(x) * divisor.at(x) == @at(x) }
  }

  division = @divide(divisor)
  if division.scale == one and division.remainder.is_zero() { division.quotient } else { none }
}

// Divides by a polynomial that's known to be a factor.
pub fn Poly.without_factor(self, factor: Poly) -> Poly {
  claim every x: Int { result.at(x) * factor.at(x) == @at(x) }

  @divide_evenly(factor) else panic("the divisor is a factor")
}

// Returns the primitive common factor of highest degree, by Euclid's algorithm.
pub fn Poly.gcd(self, other: Poly) -> Poly {
  var larger = @primitive(), smaller = other.primitive()
  while not smaller.is_zero() {
    remainder = larger.divide(smaller).remainder.primitive()
    larger = replace(edit smaller, remainder)
  }

  larger
}

spec fn is_multiple(after: [Integer], before: [Integer], factor: Int) -> Bool {
  after.size == before.size
    and every i in 0..after.size { after[i].value() == factor * before[i].value() }
}

proof fn all_terms_scale(before: [Integer], after: [Integer], factor: Int) {
  require is_multiple(after, before, factor)
  claim every x: Int { evaluate(after, x) == factor * evaluate(before, x) }

  last = before.size - 1
  if last >= 0 { all_terms_scale(before[..last], after[..last], factor) }
}

proof fn one_term_changes(before: [Integer], after: [Integer], at: Int, x: Int) {
  require 0 <= at < before.size, after.size == before.size
  require every i in 0..before.size { i == at or after[i] == before[i] }
  claim evaluate(after, x)
    == evaluate(before, x) + (after[at].value() - before[at].value()) * x.power(at)

  last = before.size - 1
  if at < last { one_term_changes(before[..last], after[..last], at, x) }
}
