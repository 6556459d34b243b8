import ./piece { adds_up }
import ./samples { fraction_of }

fn has_derivative(function: Antiderivative, text: Str) -> Bool {
  adds_up(function.derivative(), fraction_of(text))
}

test "each kind of term has the derivative that a table gives" {
  square = Square { u: RatioPoly(Poly.of([2, 1])), d: Integer.from_int(3) }
  expect has_derivative(Antiderivative.of_term(Ratio.of(3), :log(Poly.of([2, 1]))), "6/(2x + 1)")
  expect has_derivative(Antiderivative.of_term(Ratio.of(2, 3), :arctan(square)), "1/(x^2 + x + 1)")
  expect has_derivative(
    Antiderivative.of_term(Ratio.of(1, 6), :log_ratio(square)),
    "1/(2x^2 + 2x - 1)",
  )

  factors: List<Factor> = [Factor { base: Poly.of([1, 0, 1]), power: 2 }]
  fraction = Antiderivative.of_fraction(Piece { top: RatioPoly(Poly.of([1, 0])), factors })
  expect has_derivative(fraction, "(1 - 3x^2)/(x^2 + 1)^3")
}

test "like terms are collected, and dropped if they cancel" {
  var total = Antiderivative.of_term(Ratio.of(1), :log(Poly.of([1, 0])))
  total.add(Antiderivative.of_fraction(Piece { top: RatioPoly(Poly.of([1, 0])) }))
  once = copy total
  total.add(once)
  expect total.terms.size == 1 and total.fractions.size == 1 and has_derivative(total, "2 + 2/x")
  total.add(once, Ratio.of(-2))
  expect total == Antiderivative()
}
