// The steps that lead from the pieces to their integrals.
part of working

fn Working.integrate(edit self, breakdown: Breakdown, will_substitute: Bool = false) {
  parts = breakdown.parts
  if parts.whole.is_zero() and breakdown.of_simple.is_empty() { return }

  @step("Integrate each piece")
  if not parts.whole.is_zero() {
    @line(@equation(Piece { top: parts.whole }, @notation.antiderivative(breakdown.of_whole)))
  }

  // The powers of one quadratic share most of their steps, which are only shown once.
  var shown = Set<Text>()
  for each in breakdown.of_simple {
    piece = each.simple.piece()
    conclusion = @equation(piece, @notation.antiderivative(each.integral))
    if each.steps.is_empty() {
      @line(conclusion)
      continue
    }

    @line("For {@notation.piece(piece)}:")
    lines =
      each.steps.flat_map(step => @explain(step, each.simple)).filter(line => not shown.has(line))
    for line in lines { @line(line, 2) }
    if not lines.any(line => line.ends_with(conclusion)) { @line("So {conclusion}", 2) }
    shown.extend(lines)
  }

  if parts.unsolved is some(unsolved) {
    fate = if will_substitute { "needs a substitution" } else { "stays unsolved" }
    @line("{@integral(@notation.piece(unsolved))} {fate}.")
  }
}

fn Working.equation(self, integrand: Piece, result: Str) -> Text {
  "{@integral(@notation.piece(integrand))} = {result}"
}

fn Working.explain(self, step: Step, simple: Simple) -> List<Text> {
  base = simple.factor.base
  match step {
    :split_top(times, constant) => {
      derivative = "({@notation.poly(base.derivative())})"
      parts = sum([multiple(times, derivative), "{constant}"])
      [
        "Bring out the derivative of {@notation.poly(base)}: {@notation.ratio_poly(simple.top)} = {parts}",
      ]
    }
    :substitute(integral) => {
      piece = Piece { top: RatioPoly(base.derivative()), factors: [simple.factor] }
      ["By substitution, {@equation(piece, @notation.antiderivative(integral))}"]
    }
    :lower_power(Reduction { power, fraction, multiple: times }) => {
      lower = multiple(times, @integral(@notation.piece(reciprocal(base, power - 1))), " ")
      [
        "By the reduction formula, {@equation(reciprocal(base, power), sum([@notation.piece(fraction), lower]))}",
      ]
    }
    :complete_square(integral) => {
      standard =
        "By the standard form, {@equation(reciprocal(base, 1), @notation.antiderivative(integral))}"
      if base.coefficient(1).is_zero() { [standard] } else { [@completed_square(base), standard] }
    }
  }
}

fn reciprocal(base: Poly, power: Size) -> Piece {
  Piece { top: RatioPoly(Poly.constant(one)), factors: [Factor { base, power }] }
}

fn Working.completed_square(self, quadratic: Poly) -> Text {
  vertex = quadratic.derivative().root()
  square = "({sum([@notation.variable, "{vertex.neg()}"])})^2"
  form = sum([multiple(Ratio.whole(quadratic.leading()), square), "{quadratic.value_at(vertex)}"])
  "Complete the square: {@notation.poly(quadratic)} = {form}"
}
