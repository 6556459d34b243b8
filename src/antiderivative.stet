// Sums of fractions, logarithms and inverse tangents, and their derivatives.
import big { Integer }
import ./factor { Factor }
import ./piece { Piece }
import ./poly { Poly }
import ./ratio { Ratio }
import ./ratio_poly { RatioPoly }

// A quadratic with its square completed is a multiple of u^2 + d or u^2 - d. Here u is linear,
// until a substitution is put back. Its leading coefficient is positive, and so is d.
pub data Square { u: RatioPoly, d: Integer }

// The √d in front of the last two lets every coefficient be rational.
pub type Function =
  | log(Poly)          // ln|p|
  | arctan(Square)     // √d arctan(u/√d)
  | log_ratio(Square)  // √d ln|(u - √d)/(u + √d)|

pub data Term { coefficient: Ratio, function: Function }

// Like terms are collected, and none is 0.
pub type Antiderivative {
  pub readonly fractions: List<Piece> = [],
  pub readonly terms: List<Term> = [],
}

pub fn Antiderivative.new() -> Antiderivative { Antiderivative {} }

pub fn Antiderivative.of_fraction(fraction: Piece) -> Antiderivative {
  Antiderivative { fractions: if fraction.top.is_zero() { [] } else { [fraction] } }
}

pub fn Antiderivative.of_term(coefficient: Ratio, function: Function) -> Antiderivative {
  Antiderivative {
    terms: if coefficient.is_zero() { [] } else { [Term { coefficient, function }] },
  }
}

// Adds `factor` times `other`.
pub fn Antiderivative.add(edit self, other: Antiderivative, factor: Ratio = Ratio.of(1)) {
  for fraction in other.fractions {
    top = fraction.top.scale(factor)
    if edit @fractions.first_where(own => own.factors == fraction.factors) is some(like) {
      like.top = like.top.add(top)
    } else {
      @fractions.push(Piece { top, factors: fraction.factors })
    }
  }

  for term in other.terms {
    coefficient = term.coefficient.mul(factor)
    if edit @terms.first_where(own => own.function == term.function) is some(like) {
      like.coefficient = like.coefficient.add(coefficient)
    } else {
      @terms.push(Term { coefficient, function: term.function })
    }
  }

  @fractions.retain(fraction => not fraction.top.is_zero())
  @terms.retain(term => not term.coefficient.is_zero())
}

// Puts `inner` in place of the variable.
pub fn Antiderivative.compose(self, inner: Poly) -> Antiderivative {
  Antiderivative {
    fractions: @fractions.map(fraction => Piece {
      top: fraction.top.compose(inner),
      factors: fraction.factors.map(factor => compose_factor(factor, inner)),
    }),
    terms: @terms.map(term => term.compose(inner)),
  }
}

// A base mustn't have a repeated factor, so (x^k)^n becomes a power of x.
fn compose_factor(factor: Factor, inner: Poly) -> Factor {
  base = factor.base.compose(inner)
  if base == Poly.power_of_x(base.degree()) {
    Factor { base: Poly.x(), power: factor.power * base.degree() }
  } else {
    Factor { base, power: factor.power }
  }
}

fn Term.compose(self, inner: Poly) -> Term {
  match @function {
    :log(p) => {
      Factor { base, power } = compose_factor(Factor { base: p, power: 1 }, inner)
      Term { coefficient: @coefficient.mul(Ratio.of(power)), function: :log(base) }
    }
    :arctan(square) => Term { ..self, function: :arctan(square.compose(inner)) }
    :log_ratio(square) => Term { ..self, function: :log_ratio(square.compose(inner)) }
  }
}

fn Square.compose(self, inner: Poly) -> Square { Square { u: @u.compose(inner), d: @d } }

// This checks the integration, so it uses only the rules of differentiation.
pub fn Antiderivative.derivative(self) -> List<Piece> {
  var pieces = List<Piece>()
  for fraction in @fractions { pieces.append(fraction_derivative(fraction)) }
  for term in @terms { pieces.push(term.derivative()) }
  pieces
}

// By the product rule, there's a piece for the top and one for each factor.
fn fraction_derivative(fraction: Piece) -> List<Piece> {
  var pieces: List<Piece> = [Piece { top: fraction.top.derivative(), factors: fraction.factors }]
  for at, factor in fraction.factors {
    var factors = copy fraction.factors
    factors[at].power += 1
    top = fraction.top.mul(factor.base.derivative()).scale(Ratio.of(-factor.power))
    pieces.push(Piece { top, factors })
  }

  pieces
}

fn Term.derivative(self) -> Piece {
  (top, bottom) = match @function {
    :log(p) => (RatioPoly(p.derivative()), RatioPoly(p))
    :arctan(Square { u, d }) => (u.derivative().scale(Ratio.whole(d)), square_plus(u, d))
    :log_ratio(Square { u, d }) => {
      (u.derivative().scale(Ratio.whole(d.mul_int(2))), square_plus(u, d.neg()))
    }
  }

  Piece {
    top: top.scale(@coefficient.mul(Ratio(bottom.bottom, bottom.top.content()))),
    factors: [Factor { base: bottom.top.primitive(), power: 1 }],
  }
}

fn square_plus(u: RatioPoly, n: Integer) -> RatioPoly {
  RatioPoly(u.top.pow(2), u.bottom.pow(2)).add(RatioPoly.constant(Ratio.whole(n)))
}
