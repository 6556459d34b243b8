import ./ratio { Ratio }
import ./samples { Base, at, fraction_of }

fn close_to_zero(take bracket: Bracket, poly: Poly) -> Ratio {
  tolerance = Ratio.of(1, 1_000_000_000_000)
  loop {
    if bracket.low is :finite(a)
        and bracket.high is :finite(b)
        and b.sub(a).sub(tolerance).sign() < 0 {
      return a.midpoint(b)
    }

    bracket.narrow(poly)
  }
}

fn roots(text: Str, low: Limit = :minus_infinity, high: Limit = :infinity) -> List<F64> {
  poly = fraction_of(text).top
  find(poly, low, high).map(bracket => {
    root = close_to_zero(bracket, poly)
    root.top.divide_to_float(root.bottom) else panic("the root fits a float")
  })
}

fn are_close(a: [F64], b: [F64]) -> Bool {
  a.size == b.size and every i in 0..a.size { (a[i] - b[i]).abs() < 1e-11 }
}

test "the known roots are found in every small interval, its ends included" {
  base = each(Base.all)
  expect are_close(roots(base.text), base.roots)
  for low in -5..5 {
    for high in low + 1..=5 {
      expected = base.roots.filter(root => F64(low) <= root * 2.0 <= F64(high))
      expect are_close(roots(base.text, at(low, 2), at(high, 2)), expected)
    }
  }
}

test "roots that floats couldn't tell apart are counted" {
  expect roots("10^60(x - 1)^2 - 2").size == 2
  expect roots("10^60(x - 1)^2 + 2").is_empty()
  expect roots("x^9 - 2(1000000x - 1)^2", at(0), at(1)).size == 2
}

test "a root that's far away is found" {
  expect roots("x^3 - 2*10^90", at(-5), :infinity).size == 1
  expect roots("x^3 - 2*10^90", :minus_infinity, at(5)).is_empty()
}
