import ./poly { Poly }
import ./samples { Sample, fraction_of }

test "without permission, nothing is substituted" {
  found = solve(fraction_of("x^2/(x^3 + 2)"), may_substitute: false)
  expect found.substituted is none and found.integral.unsolved is not none and found.needs_option
}

// Returns u'f(u) for u = x^k, whose integral is that of f with x^k put in.
fn disguised(f: Fraction, k: Size) -> Fraction {
  u = Poly.power_of_x(k)
  Fraction(f.top.compose(u).mul(u.derivative()), f.bottom.compose(u))
}

test "a fraction that splits is still solved when it's disguised by x^k" (sample: Sample) {
  if integrate(sample.fraction()).unsolved is not none { return }
  given = disguised(sample.fraction(), each(2, 3))
  found = solve(given, may_substitute: true)
  expect found.integral.unsolved is none and adds_up(found.integral.solved.derivative(), given)
}

test "any fraction keeps its derivative, whether or not a substitution works" (sample: Sample) {
  expect adds_up(
    solve(sample.fraction(), may_substitute: true).integral.derivative(),
    sample.fraction(),
  )
}
