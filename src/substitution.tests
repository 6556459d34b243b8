import ./decompose { decompose }
import ./notation { Notation }
import ./samples { fraction_of }

// Gives the scope, u and the fraction in u.
fn chosen(text: Str) -> Text {
  found = find(decompose(fraction_of(text))) else return "none"
  u = Notation { variable: "x" }.poly(found.u)
  "{found.scope.name}, {u}, {Notation { variable: "u" }.fraction(found.in_u)}"
}

test "u is the product of the distinct factors if the numerator is a multiple of its derivative" {
  expect chosen("(x^4 + 1)/(x^5 + 5x + 1)^2") == "whole, x^5 + 5x + 1, 1/(5u^2)"
  expect chosen("(2x^3 + 1)/(x^3(x^3 + 2)^3)") == "whole, x^4 + 2x, 1/(2u^3)"
  expect chosen("(3x^2 + 1)/(1/2 - x/3 - x^3/3)") == "whole, 2x^3 + 2x - 3, -3/u"
  expect chosen("(3x^2 + 1)(x - 1)/((x^3 + x + 1)(x - 1))") == "whole, x^3 + x + 1, 1/u"
}

test "u is the largest power of x that fits" {
  expect chosen("x/(x^4 + 1)") == "whole, x^2, 1/(2u^2 + 2)"
  expect chosen("1/(x(x^4 + 1))") == "whole, x^4, 1/(4u^2 + 4u)"
  expect chosen("1/(x^4(x^3 + 2))") == "whole, x^3, 1/(3u^3 + 6u^2)"
  expect chosen("x^5/(x^12 + 2)") == "whole, x^6, 1/(6u^2 + 12)"
  expect chosen("x^5/(x^3 + 2)") == "whole, x^3, u/(3u + 6)"
}

test "u = g comes before u = x^k, and the whole fraction before its piece" {
  expect chosen("x^2/(x^3 + 2)") == "whole, x^3 + 2, 1/(3u)"
  expect chosen("x^2 + x^2/(x^3 + 2)") == "whole, x^3, (u + 3)/(3u + 6)"
  expect chosen("x + x^2/(x^3 + 2)") == "piece, x^3 + 2, 1/(3u)"
  expect chosen("1/(x - 1) + x/(x^4 + 1)") == "piece, x^2, 1/(2u^2 + 2)"
}

test "the piece is tried if the whole fraction can't be split in u" {
  expect chosen("1/x + (3x^5 + x)/(x^6 + x^2 + 1)^2") == "piece, x^6 + x^2 + 1, 1/(2u^2)"
}

test "there's none for an integral that's solved already, or that wouldn't be" {
  expect chosen(each("0", "x^3", "x/(x^2 + 1)", "x/(x^4 - 1)", "x^3/(x^4 + 4)")) == "none"
  expect chosen(each("1/(x^4 + 1)", "x/(x^6 + 2)", "(x^2 + 1)/(x^3 + 2)")) == "none"
}

test "the piece isn't split further, and there's no second substitution" {
  expect chosen("x^2/(x^3 + 2) + x/(x^4 + 1)") == "none"
  expect chosen("(3x^2 + 1)/(x^3 + x + 1) + (3x^2 + 1)/(x^3 + x + 1)^2") == "none"
}
