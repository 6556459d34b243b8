// The steps that take an integral into a new variable, and back.
part of working

fn Working.substitute(edit self, substituted: Substituted) {
  Substitution { integrand, u, in_u, .. } = substituted.substitution
  own = copy @notation
  other = Notation { variable: if own.variable == "u" { "w" } else { "u" } }
  definition = "{other.variable} = {own.poly(u)}"
  before = @integral(match integrand {
    :expanded(fraction) => own.fraction(fraction)
    :factored(piece) => own.piece(piece)
  })

  @step("Substitute {definition}")
  differential = "d{other.variable} = {grouped(own.poly(u.derivative()))} d{own.variable}"
  @line("{differential}, so {before} = {problem_text(in_u, other, none)}")

  @notation = other
  @split(in_u, substituted.integral.breakdown.parts)
  @integrate(substituted.integral.breakdown)
  @notation = own

  @step("Put back {definition}")
  @line("{before} = {@notation.antiderivative(substituted.put_back)}")
}
