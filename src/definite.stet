// Decides whether a definite integral converges, and evaluates it only if it does.
import ./coprime { are_coprime, share_no_zero }
import ./antiderivative { Antiderivative }
import ./decimal
import ./decompose { Decomposition }
import ./exact { Exact, value_at }
import ./factor { Factor, factorize }
import ./fraction { Fraction }
import ./growth { dies_away, has_thick_tails, has_thin_tails }
import ./integrate { integrate }
import ./limit { Limit, nothing_is_between_reversed }
import ./piece { Piece, is_sum_of }
import ./poly { Poly }
import ./ratio { Ratio }
import ./recheck
import ./solution { Solution, finish, solve }
import ./zeros { Bracket, avoids_zero }

// The limits may be in either order.
pub data Limits { from: Limit, to: Limit }

pub fn Limits.low(self) -> read Limit {
  if @to.is_before(@from) { @to } else { @from }
}

pub fn Limits.high(self) -> read Limit {
  if @to.is_before(@from) { @from } else { @to }
}

pub fn Limits.are_finite(self) -> Bool {
  claim result == (@from is :finite(_) and @to is :finite(_))

  @from.is_finite() and @to.is_finite()
}

// A zero of one factor of the denominator.
pub data Zero { base: Poly, bracket: Bracket }

// No two factors share a zero, so the brackets of different zeros always come apart.
pub fn Zero.is_before(self, other: Zero) -> Bool {
  if self == other { return false }
  var mine = copy @bracket, theirs = copy other.bracket
  while mine.low.is_before(theirs.high) and theirs.low.is_before(mine.high) {
    mine.narrow(@base)
    theirs.narrow(other.base)
  }

  mine.low.is_before(theirs.low)
}

pub type Outcome =
  | no_length
  | diverges_at(poles: List<Zero>)
  | diverges_at_infinity(ZeroCheck)
  | converges(Convergent)

// The denominator's zeros, when none of them is a pole between the limits.
pub data ZeroCheck {
  poles_outside: List<Zero>,
  holes: List<Zero>,  // These are between the limits, but the numerator cancels them.
}

pub data Convergent {
  zero_check: ZeroCheck,
  solution: Solution,

  // This is none if the solved and unsolved pieces only converge when they're taken together.
  evaluation: Evaluation?,
}

// These are values of the solved part of the integral.
pub data Evaluation { at_from: Exact, at_to: Exact, difference: Exact, approximation: Ratio }

pub fn Evaluation.is_confirmed(self, solved: Antiderivative, limits: Limits) -> Bool {
  recheck.confirms(solved, limits.from, limits.to, @difference, @approximation)
}

// This names both orders, so that it doesn't depend on the code that puts the limits in order.
pub spec fn have_no_zero(factors: [Factor], limits: Limits) -> Bool {
  every factor in factors {
    avoids_zero(factor.base, limits.from, limits.to)
      and avoids_zero(factor.base, limits.to, limits.from)
  }
}

// One of the factors is zero there, somewhere between the limits.
pub spec fn Zero.is_of(self, factors: [Factor], limits: Limits) -> Bool {
  factors.any(factor => factor.base == @base)
    and @bracket.has_zero_of(@base)
    and (@bracket.is_within(limits.from, limits.to) or @bracket.is_within(limits.to, limits.from))
}

// The piece's denominator is zero at each of these, and its numerator isn't, so it blows up there.
pub spec fn are_poles(poles: [Zero], piece: Piece, limits: Limits) -> Bool {
  piece.is_proper() and every pole in poles {
    pole.is_of(piece.factors, limits) and share_no_zero(piece.top.top, pole.base)
  }
}

pub fn examine(given: Fraction, limits: Limits, may_substitute: Bool) -> Outcome {
  // An integral only gets a value if the function is a polynomial plus a fraction whose denominator
  // is never zero between the limits, even at an irrational number.
  claim if result is :converges(found) {
    is_sum_of(given, found.solution.integral.breakdown.parts.whole_and_proper())
      and have_no_zero(found.solution.integral.breakdown.parts.proper.factors, limits)
  }

  // It's only said to blow up if it really does, in each place that's reported.
  claim if result is :diverges_at(poles) {
    not poles.is_empty() and any parts: Decomposition {
      is_sum_of(given, parts.whole_and_proper()) and are_poles(poles, parts.proper, limits)
    }
  }

  // With an infinite limit, it only converges if the area out there is finite, and is only said to
  // diverge at infinity if it isn't.
  claim if result is :converges(_) { limits.are_finite() or has_thin_tails(given) }
  claim if result is :diverges_at_infinity(_) { not limits.are_finite() and has_thick_tails(given) }

  // A value comes from an antiderivative that passed its check, and was worked out in two ways.
  // It's only left out if an unsolved piece, on its own, would diverge at an infinite limit.
  claim if result is :converges(found) {
    is_sum_of(given, found.solution.integral.derivative()) and match found.evaluation {
      some(evaluation) => evaluation.is_confirmed(found.solution.integral.solved, limits)
        and evaluation.approximation == decimal.approximate(evaluation.difference)
      none => not limits.are_finite()
        and found.solution.integral.unsolved is some(piece)
        and has_thick_tails(piece.fraction())
    }
  }

  claim if result is :converges(found) {
    is_sum_of(given, found.solution.integral.breakdown.parts.pieces())
      and found.solution.integral.breakdown.parts.is_fully_split()
  }

  claim if result is :converges(found) { found.solution == solve(given, may_substitute) }

  claim (result is :no_length)
    == not (limits.from.is_before(limits.to) or limits.to.is_before(limits.from))

  if not limits.low().is_before(limits.high()) { return :no_length }

  // This runs the two halves of `solve` itself, with the checks between them. The checks need the
  // factors from the first half, and a divergent integral is spared the second, which can be slow.
  integral = integrate(given)
  parts = integral.breakdown.parts
  poles = poles_of(parts.proper, limits)
  if not poles.is_empty() { return :diverges_at(poles) }

  zero_check = ZeroCheck {
    poles_outside: zeros_of(parts.proper.factors, Limits { from: :minus_infinity, to: :infinity }),
    holes: zeros_of(factorize(given.common_factor()).factors(), limits),
  }

  if not limits.are_finite() and not dies_away(given) { return :diverges_at_infinity(zero_check) }

  solution = finish(given, integral, may_substitute)
  is_tangled = not limits.are_finite()
    and solution.integral.unsolved is some(piece)
    and not dies_away(piece.fraction())
  :converges(Convergent {
    zero_check,
    solution,
    evaluation: if is_tangled { none } else { evaluate(solution.integral.solved, limits) },
  })
}

pub proof fn substitution_keeps_divergence(given: Fraction, limits: Limits) {
  claim if examine(given, limits, may_substitute: false) returns without {
    if examine(given, limits, may_substitute: true) returns allowed {
      if without is :converges(_) { allowed is :converges(_) } else { allowed == without }
    }
  }
}

fn poles_of(piece: Piece, limits: Limits) -> List<Zero> {
  claim if result.is_empty() { have_no_zero(piece.factors, limits) }
  claim if piece.is_proper() { are_poles(result, piece, limits) }

  poles = zeros_of(piece.factors, limits)
  for factor in piece.factors {
    if poles.any(pole => pole.base == factor.base) and not are_coprime(piece.top.top, factor.base) {
      panic("the fraction is in lowest terms")
    }
  }

  poles
}

fn zeros_of(factors: [Factor], limits: Limits) -> List<Zero> {
  claim if result.is_empty() { have_no_zero(factors, limits) }
  claim every zero in result { zero.is_of(factors, limits) }

  proof if limits.low().is_before(limits.high()) {
    nothing_is_between_reversed(limits.low(), limits.high())
  }

  factors.flat_map(factor => {
    zeros.find(factor.base, limits.low(), limits.high())
      .map(bracket => Zero { base: factor.base, bracket })
  })
}

fn evaluate(solved: Antiderivative, limits: Limits) -> Evaluation {
  claim result.is_confirmed(solved, limits)
  claim result.approximation == decimal.approximate(result.difference)

  at_from = value_at(solved, limits.from)
  at_to = value_at(solved, limits.to)
  difference = at_to.sub(at_from)
  found = Evaluation { at_from, at_to, difference, approximation: decimal.approximate(difference) }
  if not found.is_confirmed(solved, limits) { panic("the value is the same by both methods") }
  found
}
