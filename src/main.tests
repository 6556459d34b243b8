// This calls main's helpers directly. The tests that run the whole command are in command/.

fn limit_refusal(text: Str) -> Text {
  _ = read_limit("--to", text) catch e { return e.message }
  "accepted"
}

test "any two factors in a limit need a sign between them, though not in the fraction" {
  (open, close) = each(("", ""), ("-", " + 1"), ("2*", "/3"), ("1/[7 − (", ")]^2"))
  left = open + each("1", "1 ", "0.5 ", "(2)", "[1 + 2]\t", "2^3", "2^(-1)")
  right = each("(1/2)", "(3)", "[6]", "(-2)^2") + close
  expect limit_refusal(left + right).starts_with("--to, column {left.char_count() + 1}: a product")

  product = read_formula("the fraction", left + right, :fraction).fraction
  value = Ratio(product.top.coefficient(0), product.bottom.coefficient(0))
  for sign in ["*", "·", "×"] {
    expect read_limit("--to", left + sign + right) == :finite(value)
  }
}
