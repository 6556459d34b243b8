import sim
import ./parse
import ./samples { fraction_of }

fn is_refused(text: Str) -> Bool {
  _ = parse.formula(text) catch e {
    expect e.message.contains("too large")
    return true
  }

  false
}

test "each limit can be reached, and can't be passed" {
  nines = "9".repeat(10_000)
  zeros = "0".repeat(9998)
  cases: List<(Text, Text)> = [
    ("2^10000", "1^10001"),
    ("2^-10000", "1^(-10001)"),
    ("0^10000", "0^99999999999999999999"),
    ("x^-1000", "x^-1001"),
    ("(x^1000)^0", "(x^1001)^0"),
    ("x^1000/x^1000", "x^1000/x^1000*x"),
    ("x^600x^400*0", "x^600x^401*0"),
    ("1/x^600/x^400", "1/x^600/x^401"),
    ("x^999 + 1/x - x^999", "x^1000 + 1/x - x^1000"),
    ("x^1000/(x^2 + 1) - x^1000/(x^2 + 2)", "x^1000/(x^2 + 1) + x^1000/(x^2 + 2)"),
    ("1/x^1000 + 1/x^1000", "1/x^1000 + 1/(x + 1)"),
    ("1/(x^501 - 1) + 1/(x^500 - 1)", "1/(x^501 - 1) + 1/(x^500 + 1)"),
    ("00{nines}", "100{zeros}"),
    (".{zeros}1000", ".{zeros}01"),
    ("-{nines} + 1 - 1", "-{nines} - 1 + 1"),
    ("10^-9999", "10^-10000"),
    ("10^9999*9/9", "10^9999*10/10"),
    ("10^9999/7*(14/3)", "10^9999/11*(14/3)"),
    ("(7*10^4999(x + 1))^2", "(8*10^4999(x + 1))^2"),
    // The first has a coefficient whose square is too large, but other terms cancel some of it.
    ("(37*10^4998(x^2 + 3x - 1))^2", "(38*10^4998(x^2 + 3x - 1))^2"),
  ]
  for (within, beyond) in cases {
    expect not is_refused(within)
    expect is_refused(beyond)
  }
}

fn is_too_large(fraction: Fraction) -> Bool {
  [fraction.top, fraction.bottom].any(part => {
    part.degree() > 1000 or part.coefficients.any(n => n.magnitude.decimal().size > 10_000)
  })
}

// A text, and what it comes to with each step multiplied out in full. That's none if a step is too
// large.
data Drawn { text: Text, fraction: Fraction? }

fn step(text: Str, fraction: Fraction?) -> Drawn {
  is_within = fraction is some(whole) and not is_too_large(whole)
  Drawn { text: "({text})", fraction: if is_within { fraction } else { none } }
}

fn combined(a: Fraction?, operator: Str, b: Fraction?) -> Fraction? {
  left = try a
  right = try b
  match operator {
    "+" => left.add(right)
    "-" => left.add(right.neg())
    "/" => left.mul(right.reciprocal() else panic("0 isn't drawn"))
    else => left.mul(right)
  }
}

fn draw(parts: [Str], depth: Int) -> Drawn {
  if depth == 0 or Sim.below(5) == 0 {
    text = parts[Sim.below(parts.size)]
    return step(text, fraction_of(text))
  }

  left = draw(parts, depth - 1)
  operator = ["+", "-", "*", "", "/", "^"][Sim.below(6)]
  if operator == "^" {
    exponent = Sim.below(4)
    return step("{left.text}^{exponent}", left.fraction.map(base => base.pow(exponent)))
  }

  right = draw(parts, depth - 1)
  both = combined(left.fraction, operator, right.fraction)
  if both?.is_zero() == true { left } else { step(left.text + operator + right.text, both) }
}

test "text is refused just when some step has too high a degree" (_: u8) {
  drawn = draw(["x", "x^333", "x^-500", "x^501", "x^500 + 1", "1/(x^250 - 1)", "x/(x^750 - 1)"], 2)
  expect (drawn.text, is_refused(drawn.text)) == (drawn.text, drawn.fraction is none)
}

test "text is refused just when some step has too long a coefficient" (_: u8) {
  drawn = draw(["x - 9", "0.1", "10^3333", "10^-5000", "10^5000 - 1", "7*10^4999(x + 1)"], 2)
  expect (drawn.text, is_refused(drawn.text)) == (drawn.text, drawn.fraction is none)
}
