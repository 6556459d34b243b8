import ./decimal
import ./exact { Amount, Constant }
import ./integrate { integrate }
import ./poly { Poly }
import ./samples { at, fraction_of }

fn times(top: Int, bottom: Int, take constant: Constant) -> Amount {
  Amount { coefficient: Ratio.of(top, bottom), constant }
}

fn accepts(text: Str, from: Limit, to: Limit, amounts: [Amount]) -> Bool {
  value = Exact(amounts)
  confirms(integrate(fraction_of(text)).solved, from, to, value, decimal.approximate(value))
}

test "a value from a table is accepted, and isn't if a term is slightly off or the limits swap" {
  two = Integer.from_int(2)
  cases: List<(Str, Limit, Limit, List<Amount>)> = [
    ("1/x", at(-3), at(-2), [times(1, 1, :log(Ratio.of(2, 3)))]),
    ("1/(x(2x + 1))", at(1), :infinity, [times(1, 1, :log(Ratio.of(3, 2)))]),
    ("x^4(1 - x)^4/(1 + x^2)", at(0), at(1), [times(22, 7, :unit), times(-1, 1, :pi(one))]),
    ("1/(x^2 + 2)", :minus_infinity, :infinity, [times(1, 2, :pi(two))]),
    ("1/(x^2 + 2)", at(-5), at(0), [times(1, 2, :arctan(Ratio.of(5), two))]),
    ("1/(x^2 - 2)", at(0), at(1, 2), [times(1, 4, :log_ratio(Ratio.of(1, 2), two))]),
    ("1/(x^2 - 2)", :minus_infinity, at(-3), [times(-1, 4, :log_ratio(Ratio.of(3), two))]),
  ]
  (text, from, to, amounts) = cases[each(0..7)]
  expect accepts(text, from, to, amounts)
  expect not accepts(text, to, from, amounts)
  for amount in amounts {
    slip = Amount { ..amount, coefficient: Ratio.of(1, 10).pow(29) }
    expect not accepts(text, from, to, amounts + [slip])
  }
}

test "a function of x^k is checked at negative limits, where k decides the sign" {
  k = each(2, 3)
  function = integrate(fraction_of("1/(x^2 + 1)")).solved.compose(Poly.power_of_x(k))
  quarters = each(1, -1)
  value = Exact([times(quarters, 4, :pi(one))])
  is_right = quarters == if k == 2 { -1 } else { 1 }
  expect confirms(function, :minus_infinity, at(-1), value, decimal.approximate(value)) == is_right
  expect confirms(function, at(-1), at(0), value, decimal.approximate(value)) == is_right
}

test "the rational part has to be exact, however small it is" {
  tiny = Amount { coefficient: Ratio.of(1, 10).pow(99), constant: :unit }
  expect accepts("99/x^100", at(10), :infinity, [tiny])
  expect not accepts("99/x^100", at(10), :infinity, [])
}

test "no value is accepted where the antiderivative has no limit" {
  expect not accepts("1/x", at(1), :infinity, [])
  expect not accepts("x", :minus_infinity, at(0), [])
}

test "a right value isn't accepted with a wrong decimal" {
  half = Exact([times(1, 2, :unit)])
  function = integrate(fraction_of("x")).solved
  expect confirms(function, at(0), at(1), half, Ratio.of(1, 2))
  expect not confirms(function, at(0), at(1), half, Ratio.of(1, 3))
}
