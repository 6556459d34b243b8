// Looks for a substitution that turns an unsolved integral into one that splits completely.
import ./decompose { Decomposition }
import ./factor { Factor, factorize, product }
import ./fraction { Fraction }
import ./integers { one }
import ./piece { Piece }
import ./poly { Poly }
import ./ratio { Ratio }

// What a substitution is applied to: all of the fraction, or just its unsolved piece.
pub type Scope = whole | piece

// The function of x, in the form that the working shows.
pub type Integrand = expanded(Fraction) | factored(Piece)

// The integral of `integrand` dx is that of `in_u` du.
pub data Substitution { scope: Scope, integrand: Integrand, u: Poly, in_u: Fraction }

// Returns none if the pieces are all solved already, or if no substitution solves the rest.
pub fn find(parts: Decomposition) -> Substitution? {
  piece = try parts.unsolved
  if parts.whole.is_zero() and by_denominator(:whole, parts.proper) is some(found) { return found }
  if by_power(:whole, :expanded(parts.fraction)) is some(found) { return found }

  if parts.whole.is_zero() and parts.simple.is_empty() { return none }  // The piece is all of it.
  by_denominator(:piece, piece) else by_power(:piece, :factored(piece))
}

// Tries u = g, which turns a number times g'/g^n into that number over u^n.
fn by_denominator(scope: Scope, piece: Piece) -> Substitution? {
  n = piece.factors[0].power
  if piece.factors.any(factor => factor.power != n) { return none }

  g = product(piece.factors.map(factor => Factor { base: factor.base, power: 1 }))
  slope = g.derivative()
  if piece.top.top.primitive() != slope.primitive() { return none }

  number = piece.top.coefficient(slope.degree()).div(Ratio.whole(slope.leading()))
  Substitution {
    scope,
    integrand: :factored(Piece { top: piece.top, factors: [Factor { base: g, power: n }] }),
    u: g,
    in_u: Fraction.constant(number).mul(Fraction(Poly.constant(one), Poly.power_of_x(n))),
  }
}

// Tries u = x^k. Then dx/x is du/(ku), so if x times the fraction is R(x^k), that leaves R(u)/(ku).
fn by_power(scope: Scope, take integrand: Integrand) -> Substitution? {
  raised = times_x(integrand.fraction())
  Fraction { top, bottom } = raised
  k = top.exponent_gcd().gcd(bottom.exponent_gcd())
  if k < 2 { return none }

  below = bottom.in_terms_of_power(k)
  if not factorize(below).unsplit.is_empty() { return none }
  in_u = over_x(Fraction(top.in_terms_of_power(k), below.mul(Poly.of([k]))))
  Substitution { scope, integrand, u: Poly.power_of_x(k), in_u }
}

fn Integrand.fraction(self) -> Fraction {
  match self {
    :expanded(fraction) => fraction
    :factored(piece) => piece.fraction()
  }
}

// These two keep a fraction in lowest terms, without the cost of Euclid's algorithm.
fn times_x(fraction: Fraction) -> Fraction {
  x = Poly.x()
  if fraction.bottom.coefficient(0).is_zero() {
    Fraction(fraction.top, fraction.bottom.without_factor(x))
  } else {
    Fraction(fraction.top.mul(x), fraction.bottom)
  }
}

fn over_x(fraction: Fraction) -> Fraction {
  x = Poly.x()
  if fraction.top.coefficient(0).is_zero() {
    Fraction(fraction.top.without_factor(x), fraction.bottom)
  } else {
    Fraction(fraction.top, fraction.bottom.mul(x))
  }
}
