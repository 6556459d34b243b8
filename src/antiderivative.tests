import ./integrate { integrate }
import ./notation { Notation }
import ./piece { adds_up }
import ./samples { fraction_of }

fn has_derivative(function: Antiderivative, text: Str) -> Bool {
  adds_up(function.derivative(), fraction_of(text))
}

test "each kind of term has the derivative that a table gives" {
  square = Square { u: RatioPoly(Poly.of([2, 1])), d: Integer.from_int(3) }
  expect has_derivative(Antiderivative.of_term(Ratio.of(3), :log(Poly.of([2, 1]))), "6/(2x + 1)")
  expect has_derivative(Antiderivative.of_term(Ratio.of(2, 3), :arctan(square)), "1/(x^2 + x + 1)")
  expect has_derivative(
    Antiderivative.of_term(Ratio.of(1, 6), :log_ratio(square)),
    "1/(2x^2 + 2x - 1)",
  )

  factors: List<Factor> = [Factor { base: Poly.of([1, 0, 1]), power: 2 }]
  fraction = Antiderivative.of_fraction(Piece { top: RatioPoly(Poly.x()), factors })
  expect has_derivative(fraction, "(1 - 3x^2)/(x^2 + 1)^3")
}

test "like terms are collected, and dropped if they cancel" {
  var total = Antiderivative.of_term(Ratio.of(1), :log(Poly.x()))
  total.add(Antiderivative.of_fraction(Piece { top: RatioPoly(Poly.x()) }))
  once = copy total
  total.add(once)
  expect total.terms.size == 1 and total.fractions.size == 1 and has_derivative(total, "2 + 2/x")
  total.add(once, Ratio.of(-2))
  expect total == Antiderivative()
}

// Integrates the fraction, and puts `inner` in place of its variable.
fn composed(text: Str, inner: Str) -> Text {
  function = integrate(fraction_of(text)).solved.compose(fraction_of(inner).top)
  Notation { variable: "x" }.antiderivative(function)
}

test "a polynomial can be put into each kind of term" {
  expect composed("2u + 1 + 1/(u + 1)^3", "x^2") == "x^4 + x^2 - 1/(2(x^2 + 1)^2)"
  expect composed("1/(u^2 + u + 1)", "x^3") == "(2√3/3) arctan((2x^3 + 1)/√3)"
  expect composed("1/(u^2 - 2)", "x^2") == "(√2/4) ln|(x^2 - √2)/(x^2 + √2)|"
  expect composed("1/u^3", "x^3 + 2") == "-1/(2(x^3 + 2)^2)"
}

test "a power of x^k becomes a power of x" {
  expect composed("1/u^3 + 1/(2u)", "x^4") == "-1/(2x^8) + 2 ln|x|"
}

test "the logarithm of a polynomial has bars just when it has a real zero" {
  expect composed("1/(u + 1)", "x^4") == "ln(x^4 + 1)"
  expect composed("1/(u - 2)", "x^4") == "ln|x^4 - 2|"
  expect composed("1/(u + 2)", "x^3") == "ln|x^3 + 2|"
  expect composed("(2u + 3)/(u^2 + 3u + 1)", "x^2") == "ln(x^4 + 3x^2 + 1)"
  expect composed("(2u + 3)/(u^2 + 3u + 1)", "x^3") == "ln|x^6 + 3x^3 + 1|"
  expect composed("(2u - 3)/(u^2 - 3u + 1)", "x^2") == "ln|x^4 - 3x^2 + 1|"
  expect composed("(2u - 1)/(u^2 - u + 1)", "x^2") == "ln(x^4 - x^2 + 1)"
  expect composed("1/u", "x^4 + x + 1") == "ln(x^4 + x + 1)"
  expect composed("1/u", "x^4 + 3x + 1") == "ln|x^4 + 3x + 1|"
  expect composed("1/u", "x^4 + 2x") == "ln|x^4 + 2x|"
}
