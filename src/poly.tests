expect Poly.of([0, 0, 1, 2]).degree() == 1
expect Poly.of([0]).is_zero()
expect Poly.of([1, 1]).pow(3) == Poly.of([1, 3, 3, 1])
expect Poly.of([1, 1]).mul(Poly.of([1, -1])) == Poly.of([1, 0, -1])
expect Poly.of([1, 2, 3]).sub(Poly.of([1, 2, 0])) == Poly.of([3])
expect Poly.of([2, 0, 5, 7]).derivative() == Poly.of([6, 0, 5])
expect Poly.of([4, 0, 1]).value_at(Ratio.of(-1, 3)) == Ratio.of(13, 9)

test "the product rule holds" (a: List<Int>, b: List<Int>) {
  f = Poly.of(a)
  g = Poly.of(b)
  expect f.mul(g).derivative() == f.derivative().mul(g).add(f.mul(g.derivative()))
}

test "the value of a product is the product of the values" (
  a: List<Int>,
  b: List<Int>,
  top: i8,
  bottom: u8,
) {
  x = Ratio.of(top, Int(bottom) + 1)
  f = Poly.of(a)
  g = Poly.of(b)
  expect f.mul(g).value_at(x) == f.value_at(x).mul(g.value_at(x))
}

expect Poly.of([-4, 6]).primitive() == Poly.of([2, -3])
expect Poly.of([]).primitive().is_zero()
expect Poly.of([1, 0, -1]).divide_evenly(Poly.of([1, 1])) == Poly.of([1, -1])
expect Poly.of([1, 0, -1]).divide_evenly(Poly.of([2, 2])) is none
expect Poly.of([1, 0, 1]).divide_evenly(Poly.of([1, 1])) is none
expect Poly.of([2, 0, -2]).gcd(Poly.of([-3, 6, -3])) == Poly.of([1, -1])
expect Poly.of([]).gcd(Poly.of([2, 4])) == Poly.of([1, 2])

test "a quotient and its remainder give back the dividend" (a: List<Int>, b: List<Int>) {
  dividend = Poly.of(a)
  divisor = Poly.of(b)
  if divisor.is_zero() { return }
  Division { scale, quotient, remainder } = dividend.divide(divisor)
  expect scale.sign() > 0 and remainder.degree() < divisor.degree()
  expect quotient.mul(divisor).add(remainder) == dividend.scale(scale)
}

test "a planted common factor is found" (a: [Int; 4], b: [Int; 3]) {
  common = Poly.of(a)
  f = Poly.of(b)
  next_to_f = f.add(Poly.of([1]))  // This has no factor in common with f.
  expect common.mul(f).gcd(common.mul(next_to_f)) == common.primitive()
}

test "a polynomial in x^k is rewritten in u, and u is put back" (coefficients: List<i8>) {
  poly = Poly.of(coefficients.map(n => Int(n)))
  k = each(1, 2, 5)
  spread = poly.compose(Poly.power_of_x(k))
  expect spread.value_at(Ratio.of(-2, 3)) == poly.value_at(Ratio.of(-2, 3).pow(k))
  expect spread.exponent_gcd() == k * poly.exponent_gcd()
  expect spread.in_terms_of_power(k) == poly
}

expect Poly.of([1, 0, -1]).compose(Poly.of([2, 3])) == Poly.of([4, 12, 8])
expect Poly.of([1, 0, 1, 0, 0, 0, 7]).exponent_gcd() == 2
