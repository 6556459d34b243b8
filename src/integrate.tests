import ./samples { Sample, fraction_of }

test "1/(x^2 + x + 1) gives (2√3/3) arctan((2x + 1)/√3)" {
  square = Square { u: RatioPoly(Poly.of([2, 1])), d: Ratio.of(3).top }
  expect integrate(fraction_of("1/(x^2 + x + 1)")).solved
    == Antiderivative.of_term(Ratio.of(2, 3), :arctan(square))
}

test "a piece that can't be split adds nothing to what's solved" {
  found = integrate(fraction_of("1/x + 1/(x^4 + 1)"))
  expect found.solved == Antiderivative.of_term(Ratio.of(1), :log(Poly.x()))
  expect found.unsolved is not none
}

test "an inverse tangent that cancels between powers is dropped" {
  expect integrate(fraction_of("(1 - x^2)/(x^2 + 1)^2")).solved.terms.is_empty()
}

test "every fraction's integral passes the check of its derivative" (sample: Sample) {
  expect adds_up(integrate(sample.fraction()).derivative(), sample.fraction())
}
