expect Poly.of([0, 0, 1, 2]).degree() == 1
expect Poly.of([0]).is_zero()
expect Poly.of([1, 1]).pow(3) == Poly.of([1, 3, 3, 1])
expect Poly.of([1, 1]).mul(Poly.of([1, -1])) == Poly.of([1, 0, -1])
expect Poly.of([1, 2, 3]).sub(Poly.of([1, 2, 0])) == Poly.of([3])
expect Poly.of([2, 0, 5, 7]).derivative() == Poly.of([6, 0, 5])
expect Poly.of([4, 0, 1]).value_at(Ratio.of(-1, 3)) == Ratio.of(13, 9)

test "the product rule holds" (a: List<Int>, b: List<Int>) {
  f = Poly.of(a)
  g = Poly.of(b)
  expect f.mul(g).derivative() == f.derivative().mul(g).add(f.mul(g.derivative()))
}

test "the value of a product is the product of the values" (
  a: List<Int>,
  b: List<Int>,
  top: i8,
  bottom: u8,
) {
  x = Ratio.of(top, Int(bottom) + 1)
  f = Poly.of(a)
  g = Poly.of(b)
  expect f.mul(g).value_at(x) == f.value_at(x).mul(g.value_at(x))
}
