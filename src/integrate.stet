// Integrates the pieces of a fraction, and keeps the steps for the working.
import ./antiderivative { Antiderivative, Square }
import ./decompose { Decomposition, Simple, decompose }
import ./factor { Factor }
import ./fraction { Fraction }
import ./integers
import ./piece { Piece, adds_up, is_sum_of }
import ./poly { Poly }
import ./ratio { Ratio }
import ./ratio_poly { RatioPoly }

// The steps for a fraction over a power of a quadratic q.
pub type Step =
  | split_top(multiple: Ratio, constant: Ratio)  // The top is multiple · q' + constant.
  | substitute(Antiderivative)                   // This is the integral of q' over that power.
  | lower_power(Reduction)
  | complete_square(Antiderivative)  // This is the integral of 1/q.

// The integral of 1/q^power is `fraction`, plus `multiple` times that of 1/q^(power - 1).
pub data Reduction { power: Size, fraction: Piece, multiple: Ratio }

pub data PieceIntegral { simple: Simple, steps: List<Step>, integral: Antiderivative }

// How a fraction was split and its pieces integrated, as far as that gets with no substitution.
pub type Breakdown {
  pub readonly parts: Decomposition,
  pub readonly of_whole: Antiderivative,
  pub readonly of_simple: List<PieceIntegral>,
}

// The integral is `solved`, plus that of any unsolved piece.
pub type Integral {
  pub readonly solved: Antiderivative,
  pub readonly unsolved: Piece?,
  pub readonly breakdown: Breakdown,
}

pub fn Integral.derivative(self) -> List<Piece> {
  var pieces = @solved.derivative()
  if @unsolved is some(unsolved) { pieces.push(unsolved) }
  pieces
}

pub fn integrate(given: Fraction) -> Integral {
  claim is_sum_of(given, result.breakdown.parts.whole_and_proper())
  claim is_sum_of(given, result.breakdown.parts.pieces())
  claim result.breakdown.parts.is_fully_split()
  claim is_sum_of(given, result.derivative())
  claim result.unsolved == result.breakdown.parts.unsolved

  parts = decompose(given)
  of_whole = Antiderivative.of_fraction(Piece { top: parts.whole.integral() })
  of_simple =
    parts.simple.filter(each => not each.top.is_zero()).map(each => integrate_simple(each))
  var solved = copy of_whole
  for each in of_simple { solved.add(each.integral) }

  breakdown = Breakdown { parts, of_whole, of_simple }
  found = Integral { solved, unsolved: breakdown.parts.unsolved, breakdown }
  if not adds_up(found.derivative(), given) { panic("the answer's derivative is the fraction") }
  found
}

// Takes an antiderivative of the whole fraction that was found in some other way.
pub fn Integral.solved_as(take self, take solved: Antiderivative) -> Integral {
  Integral { solved, unsolved: none, breakdown: @breakdown }
}

fn integrate_simple(simple: Simple) -> PieceIntegral {
  base = simple.factor.base
  division = simple.top.divide(base.derivative())
  multiple = division.quotient.coefficient(0)
  constant = division.remainder.coefficient(0)

  substituted = integrate_derivative_over(simple.factor)
  var integral = Antiderivative(), steps = List<Step>()
  integral.add(substituted, multiple)

  // Over a linear base, the top is just a multiple of the derivative, and no steps are needed.
  if base.degree() == 1 { return PieceIntegral { simple, steps, integral } }

  if not multiple.is_zero() {
    if simple.top != RatioPoly(base.derivative()) { steps.push(:split_top(multiple, constant)) }
    steps.push(:substitute(substituted))
  }

  if constant.is_zero() { return PieceIntegral { simple, steps, integral } }

  var weight = copy constant
  for power in reverse 2..=simple.factor.power {
    reduction = reduce(base, power)
    integral.add(Antiderivative.of_fraction(reduction.fraction), weight)
    weight = weight.mul(reduction.multiple)
    steps.push(:lower_power(reduction))
  }

  last = integrate_reciprocal(base)
  integral.add(last, weight)
  steps.push(:complete_square(last))
  PieceIntegral { simple, steps, integral }
}

// Integrates q'/q^n, by substituting for q.
fn integrate_derivative_over(factor: Factor) -> Antiderivative {
  if factor.power == 1 {
    return Antiderivative.of_term(Ratio.of(1), :log(factor.base))
  }

  power = factor.power - 1
  top = RatioPoly.constant(Ratio.of(-1, power))
  Antiderivative.of_fraction(Piece { top, factors: [Factor { base: factor.base, power }] })
}

// With D = 4ac - b^2, ∫ 1/q^n = q'/((n - 1) D q^(n - 1)) + (2n - 3) 2a/((n - 1) D) ∫ 1/q^(n - 1).
fn reduce(quadratic: Poly, power: Size) -> Reduction {
  bottom = quadratic.discriminant().mul_int(1 - power)
  Reduction {
    power,
    fraction: Piece {
      top: RatioPoly(quadratic.derivative(), bottom),
      factors: [Factor { base: quadratic, power: power - 1 }],
    },
    multiple: Ratio(quadratic.leading().mul_int(2 * (2 * power - 3)), bottom),
  }
}

// Integrates 1/q. If its discriminant is ±s^2 d and u = q'/s, then 4aq = s^2 (u^2 ∓ d).
fn integrate_reciprocal(quadratic: Poly) -> Antiderivative {
  discriminant = quadratic.discriminant()
  (s, d) = integers.simplify_root(discriminant.abs())
  square = Square { u: RatioPoly(quadratic.derivative(), s), d }
  unit = Ratio(integers.one, s.mul(d))
  if discriminant.sign() < 0 {
    Antiderivative.of_term(unit.mul(Ratio.of(2)), :arctan(square))
  } else {
    Antiderivative.of_term(unit, :log_ratio(square))
  }
}
