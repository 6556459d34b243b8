import ./samples { fraction_of }

fn rewritten(text: Str) -> Text { Notation { variable: "x" }.fraction(fraction_of(text)) }

expect sum(["0", "-a", "b", "-c"]) == "-a + b - c"
expect sum([]) == "0"
expect multiple(Ratio.of(-3, 2), "ln|x|", " ") == "-(3/2) ln|x|"
expect multiple(Ratio.of(-1), "A") == "-A"
expect rewritten("(2x^3 - 6x + 1)/4") == "x^3/2 - 3x/2 + 1/4"
expect rewritten("(1 - x)/x^2") == "-(x - 1)/x^2"
expect rewritten("3/(2x)") == "3/(2x)"
expect rewritten("0/x") == "0/x"

test "a written fraction reads back the same" (top: List<i8>, bottom: List<i8>) {
  above = Poly.of(top.map(n => Int(n)))
  below = Poly.of(bottom.map(n => Int(n)))
  if below.is_zero() { return }
  fraction = Fraction(above, below)
  expect fraction_of(Notation { variable: "x" }.fraction(fraction)) == fraction
}
