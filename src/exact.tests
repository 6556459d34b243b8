import ./integrate { integrate }
import ./notation { exact_value }
import ./poly { Poly }
import ./samples { at, fraction_of }

fn between(text: Str, from: Limit, to: Limit) -> Text {
  function = integrate(fraction_of(text)).solved
  exact_value(value_at(function, to).sub(value_at(function, from)))
}

test "logarithms are combined, and cancel where they can" {
  expect between("1/(x^2 - 1)", at(2), at(3)) == "(1/2) ln(3/2)"
  expect between("1/x", at(2), at(8)) == "ln(4)"
  expect between("1/x", at(-3), at(-2)) == "-ln(3/2)"
  expect between("1/x - 2/(x + 2)", at(1), at(4)) == "0"
  expect between("x^2/(x + 1)", at(0), at(1)) == "-1/2 + ln(2)"
  expect between("1/(x^2 - 2)", at(-1), at(1)) == "(√2/2) ln|(1 - √2)/(1 + √2)|"
}

test "the usual angles become multiples of π" {
  expect between("1/(x^2 + 1)", at(-1), at(1)) == "π/2"
  expect between("1/(x^2 + x + 1)", at(0), at(1)) == "π√3/9"
  expect between("1/(x^2 + 1)", at(-2), at(2)) == "2 arctan(2)"
  expect between("x^4(1 - x)^4/(1 + x^2)", at(0), at(1)) == "22/7 - π"
}

test "an infinite limit takes the value that's approached" {
  expect between("1/(x^2 + 1)", :minus_infinity, :infinity) == "π"
  expect between("1/(x^3 + 1)", at(0), :infinity) == "2π√3/9"
  expect between("1/(x(2x + 1))", at(1), :infinity) == "ln(3/2)"
  expect between("1/x^2", :minus_infinity, at(-2)) == "1/2"
}

test "an even power of x rises at both ends, and an odd one doesn't" {
  arctan = integrate(fraction_of("1/(x^2 + 1)")).solved
  expect exact_value(value_at(arctan.compose(Poly.power_of_x(2)), :minus_infinity)) == "π/2"
  expect exact_value(value_at(arctan.compose(Poly.power_of_x(3)), :minus_infinity)) == "-π/2"
  expect exact_value(value_at(arctan.compose(Poly.power_of_x(each(2, 3))), :infinity)) == "π/2"
}
