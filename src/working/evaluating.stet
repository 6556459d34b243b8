// The steps that only a definite integral has.
part of working

const check_title = "Check whether the denominator reaches zero between the limits"

fn Working.check_finds_poles(edit self, fraction: Fraction, poles: [Zero]) {
  @step(check_title)
  @line("It does: {@notation.poly(fraction.bottom)} is zero at {places(poles, @notation)}.")
  @line("The numerator isn't zero there, so the function blows up, and the area is unbounded.")
  @line("Subtracting the values of an antiderivative at the limits would give a wrong answer.")
}

fn Working.check_passes(edit self, fraction: Fraction, check: ZeroCheck, limits: Limits) {
  @step(check_title)
  denominator = @notation.poly(fraction.bottom)
  if fraction.bottom.degree() == 0 {
    @line("The function is a polynomial, so it doesn't blow up.")
  } else if check.poles_outside.is_empty() {
    @line("{denominator} has no real zeros.")
  } else {
    @line("{denominator} is zero only at {places(check.poles_outside, @notation)}.")
    @line("So it's never zero from {limits.from} to {limits.to}.")
  }

  if not check.holes.is_empty() {
    @line(
      "The canceled factor is zero at {places(check.holes, @notation)}, but a hole doesn't change the integral."
    )
  }
}

fn Working.check_infinity(edit self, fraction: Fraction, converges: Bool) {
  if fraction.is_zero() { return }
  @step("Check how fast the function dies away at infinity")
  @line(
    "The numerator has degree {fraction.top.degree()}, and the denominator has degree {fraction.bottom.degree()}."
  )
  @line(
    if converges {
      "The denominator's is higher by at least 2, so the integral converges."
    } else {
      "The denominator's would have to be higher by at least 2 for the integral to converge."
    }
  )
}

// Names the zeros from left to right, as in "x = -√2, x = 0 and x ≈ 1.2599210499".
fn places(points: [Zero], notation: Notation) -> Text {
  var in_order = copy points
  in_order.sort_with((a, b) => a.is_before(b))
  listed(in_order.map(point => place(point, notation)))
}

fn place(point: Zero, notation: Notation) -> Text {
  Zero { base, bracket } = point
  x = notation.variable
  match base.degree() {
    1 => "{x} = {base.root()}"
    // A base rises through its larger root, since its leading coefficient is positive.
    2 => "{x} = {quadratic_root(base, is_larger: zeros.sign_at(base, bracket.low) < 0)}"
    else => "{x} ≈ {rounded(point)}"
  }
}

// The zero has to be irrational. Then it isn't halfway between two decimals, so both ends of its
// bracket come to round alike.
fn rounded(point: Zero) -> Text {
  var bracket = copy point.bracket
  loop {
    if bracket.low is :finite(low) and bracket.high is :finite(high) {
      digits = decimal.of_ratio(low)
      if digits == decimal.of_ratio(high) { return digits }
    }

    bracket.narrow(point.base)
  }
}

fn Working.evaluate(edit self, found: Convergent, limits: Limits) {
  evaluation = found.evaluation else return
  antiderivative = @notation.antiderivative(found.solution.integral.solved)
  if antiderivative == "0" { return }

  @step(
    if found.solution.integral.unsolved is none {
      "Evaluate at the limits"
    } else {
      "Evaluate the solved part at the limits"
    }
  )
  name = if @letters.has("F") { "I" } else { "F" }
  @line("{name}({@notation.variable}) = {antiderivative}")
  @line(@value_at(name, limits.to, evaluation.at_to))
  @line(@value_at(name, limits.from, evaluation.at_from))
  @line("{name}({limits.to}) - {name}({limits.from}) = {exact_value(evaluation.difference)}")
}

fn Working.value_at(self, name: Str, limit: Limit, value: Exact) -> Text {
  note = if limit.is_finite() { "" } else { ", taking the limit as {@notation.variable} → {limit}" }
  "{name}({limit}) = {exact_value(value)}{note}"
}
