// Why the degrees decide: far enough out, a polynomial is about the size of its leading power.
part of growth

spec fn weight(coefficients: [Integer]) -> Int {
  claim result >= 0

  last = coefficients.last() else return 0
  weight(coefficients[..coefficients.size - 1]) + last.value().abs()
}

spec fn far_out(fraction: Fraction) -> Whole {
  Whole { value: 2 * (weight(fraction.top.coefficients) + weight(fraction.bottom.coefficients)) }
}

proof fn size_of_product(a: Int, b: Int) { claim (a * b).abs() == a.abs() * b.abs() }

proof fn size_of_power(x: Int, n: Int) {
  require n >= 0
  claim x.power(n).abs() == x.abs().power(n)

  if n > 0 { size_of_power(x, n - 1) }
}

proof fn is_at_most_power(coefficients: [Integer], x: Int, degree: Int) {
  require x != 0, coefficients.size <= degree + 1, degree >= 0
  claim evaluate(coefficients, x).abs() <= weight(coefficients) * x.abs().power(degree)

  if coefficients.last() is some(last) {
    spec power = coefficients.size - 1
    is_at_most_power(coefficients[..power], x, degree)
    size_of_power(x, power)
    size_of_product(last.value(), x.power(power))
    power_grows_with_exponent(x.abs(), power, degree)
  }
}

proof fn is_at_least_half_power(poly: Poly, x: Int) {
  require not poly.coefficients.is_empty(), x.abs() >= 2 * weight(poly.coefficients)
  claim x != 0 and 2 * poly.at(x).abs() >= x.abs().power(poly.coefficients.size - 1) > 0

  spec degree = poly.coefficients.size - 1
  spec lead = poly.coefficients[degree].value()
  spec rest = poly.coefficients[..degree]
  size_of_power(x, degree)
  size_of_product(lead, x.power(degree))
  if degree > 0 {
    is_at_most_power(rest, x, degree - 1)
    prove 2 * weight(rest) * x.abs().power(degree - 1) <= x.abs() * x.abs().power(degree - 1)
  }
}

proof fn degrees_decide(fraction: Fraction, n: Whole) {
  require n == far_out(fraction)
  claim if fraction.top.coefficients.is_empty()
      or fraction.top.coefficients.size + 2 <= fraction.bottom.coefficients.size {
    is_below_inverse_square(fraction, n.value) and has_thin_tails(fraction)
  } else {
    is_above_reciprocal(fraction, n.value) and has_thick_tails(fraction)
  }

  spec top = fraction.top
  spec bottom = fraction.bottom
  if 1 <= top.coefficients.size <= bottom.coefficients.size - 2 {
    prove every x: Whole {
      if x.value.abs() >= n.value {
        x.value * x.value * top.at(x.value).abs() <= n.value * bottom.at(x.value).abs()
      }
    } by {
      is_outgrown(top, bottom, n.value, x.value)
    }
  } else if not top.coefficients.is_empty() {
    prove every x: Whole {
      if x.value.abs() >= n.value {
        0 < bottom.at(x.value).abs() <= n.value * x.value.abs() * top.at(x.value).abs()
      }
    } by {
      is_at_least_half_power(bottom, x.value)
      keeps_up(top, bottom, n.value, x.value)
    }
  }
}

proof fn is_outgrown(top: Poly, bottom: Poly, n: Int, x: Int) {
  require 1 <= top.coefficients.size <= bottom.coefficients.size - 2
  require x.abs() >= n >= 2 * (weight(top.coefficients) + weight(bottom.coefficients))
  claim x * x * top.at(x).abs() <= n * bottom.at(x).abs()

  spec degree = bottom.coefficients.size - 1
  is_at_least_half_power(bottom, x)
  is_at_most_power(top.coefficients, x, degree - 2)
  prove x * x * top.at(x).abs() <= x * x * (weight(top.coefficients) * x.abs().power(degree - 2))
  prove x * x * top.at(x).abs() <= weight(top.coefficients) * x.abs().power(degree)
}

proof fn keeps_up(top: Poly, bottom: Poly, n: Int, x: Int) {
  require top.coefficients.size >= 1, bottom.coefficients.size <= top.coefficients.size + 1
  require x.abs() >= n >= 2 * (weight(top.coefficients) + weight(bottom.coefficients))
  claim bottom.at(x).abs() <= n * x.abs() * top.at(x).abs()

  spec degree = top.coefficients.size - 1
  is_at_least_half_power(top, x)
  is_at_most_power(bottom.coefficients, x, degree + 1)
}
