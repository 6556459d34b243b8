fn reads_as(text: Str, top: [Int], bottom: [Int]) -> Bool {
  formula(text).fraction == Fraction(Poly.of(top), Poly.of(bottom))
}

fn refusal(text: Str) -> Text {
  _ = formula(text) catch e { return "{e.column}: {e.message}" }
  "accepted"
}

test "the usual notation is read" {
  expect reads_as("(3x^2 + 1)/(x(x - 1)^2)", [3, 0, 1], [1, -2, 1, 0])
  expect reads_as("1/[(x-1)(x+1)]", [1], [1, 0, -1])
  expect reads_as("2*x**2 − 3·x", [2, -3, 0], [1])
  expect reads_as("0.1x + .25", [2, 5], [20])
  expect reads_as("x^-2 + x^(-1)", [1, 1], [1, 0, 0])
  expect formula("1/(t + 1)").variable == "t"
  expect formula("1/2").variable is none
}

test "operators bind as they do in algebra" {
  expect reads_as("-x^2", [-1, 0, 0], [1])
  expect reads_as("x - 1 - 2", [1, -3], [1])
  expect reads_as("x - -2x + +1", [3, 1], [1])
  expect reads_as("x + 1/x - 1", [1, -1, 1], [1, 0])
  expect reads_as("1/x/2", [1], [2, 0])
  expect reads_as("1/2*x", [1, 0], [2])
  expect reads_as("3x^2/-2", [-3, 0, 0], [2])
}

test "text that could mean two things is refused" {
  expect refusal("1/2x").starts_with("4: is this part of the denominator?")
  expect refusal("1/(x-1)(x+1)").starts_with("8: is this part of the denominator?")
  expect refusal("x2") == "2: expected an operator, but found 2"
  expect refusal("1 000") == "3: expected an operator, but found 0"
  expect refusal("x^2^3") == "4: expected an operator, but found ^"
  expect refusal("1e-3") == "2: only a ratio of polynomials is accepted, so e can't be used"
}

test "what isn't a ratio of polynomials is refused" {
  expect refusal("") == "1: expected a number, a lowercase letter or (, but the text ended"
  expect refusal("(x + 1]") == "7: expected an operator or ), but found ]"
  expect refusal("1/(x − x)") == "3: this divides by zero"
  expect refusal("1 + 0^-1") == "5: this divides by zero"
  expect refusal("x + .") == "5: a decimal point needs a digit beside it"
  expect refusal("x^0.5") == "3: an exponent has to be an integer"
  expect refusal("x^(1/2)") == "4: an exponent has to be an integer"
  expect refusal("2^x") == "3: an exponent has to be an integer"
  expect refusal("x^99999999999999999999") == "3: this exponent is too large"
  expect refusal("sin(x)").ends_with("this has both s and i")
  expect refusal("(".repeat(5000)).ends_with("this is nested too deeply")
}

table Token | text: Str {
  x         | "x"
  y         | "y"
  zero      | "0 "
  two       | "2 "
  point     | "."
  plus      | "+"
  minus     | "−"
  times     | "*"
  over      | "/"
  power     | "^"
  open      | "("
  close     | ")"
  other     | "√"
}

test "any text is either read or refused at one of its columns" (tokens: List<Token>) {
  text = tokens.map(token => token.text).join("")
  _ = formula(text) catch e { expect 1 <= e.column <= text.char_count() + 1 }
}
