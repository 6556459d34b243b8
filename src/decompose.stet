// Splits a fraction into a whole part, simple fractions, and a rest that can't be split.
import ./factor { Factor, factorize, product }
import ./fraction { Fraction }
import ./integers { is_never_square, is_square, one }
import ./piece { Piece, adds_up, is_sum_of }
import ./poly { Poly, discriminant_of }
import ./ratio { Ratio }
import ./ratio_poly { RatioPoly }
import ./unsplittable { has_no_simple_factor, is_unsplittable }

// A fraction over a power of a linear or quadratic base. Its top has a lower degree than the base.
pub data Simple { top: RatioPoly, factor: Factor }

pub fn Simple.piece(self) -> Piece { Piece { top: @top, factors: [@factor] } }

pub type Decomposition {
  pub readonly fraction: Fraction,  // This is what was split, in lowest terms.
  pub readonly whole: RatioPoly,
  pub readonly proper: Piece,  // This is what the whole part leaves, and what the rest add up to.
  pub readonly simple: List<Simple>,  // There's one for each power of a base, even if its top is 0.
  pub readonly unsolved: Piece?,
}

// Lists everything that the fraction was split into, in the order that it's written.
pub fn Decomposition.pieces(self) -> List<Piece> {
  var pieces: List<Piece> = [Piece { top: @whole }]
  for simple in @simple { pieces.push(simple.piece()) }
  if @unsolved is some(unsolved) { pieces.push(unsolved) }
  pieces
}

pub fn Decomposition.whole_and_proper(self) -> List<Piece> { [Piece { top: @whole }, @proper] }

// It's a number over a power of a linear base, or is at most linear over a power of a quadratic
// that has no rational root.
pub spec fn Simple.is_simple(self) -> Bool {
  base = @factor.base.coefficients
  @factor.power >= 1
    and @top.top.coefficients.size < base.size
    and (base.size == 2 or (base.size == 3 and is_never_square(discriminant_of(base))))
}

// The whole part is divided out, and the other pieces are simple, but for any unsolved one. That
// isn't 0, and no linear or quadratic factor is left in its denominator.
pub spec fn Decomposition.is_fully_split(self) -> Bool {
  is_rest_hard = if @unsolved is some(rest) {
    rest.is_proper() and not rest.top.top.coefficients.is_empty() and every factor in rest.factors {
      factor.base.coefficients.size > 3 and has_no_simple_factor(factor.base)
    }
  } else {
    true
  }

  @proper.is_proper() and is_rest_hard and every simple in @simple { simple.is_simple() }
}

pub fn decompose(given: Fraction) -> Decomposition {
  claim is_sum_of(given, result.whole_and_proper())
  claim is_sum_of(given, result.pieces())
  claim result.is_fully_split()

  found = split(given.in_lowest_terms())
  if not adds_up(found.whole_and_proper(), given) { panic("dividing and factoring keep the value") }
  if not adds_up(found.pieces(), given) { panic("the pieces add back to the fraction") }
  if not found.has_simple_pieces() { panic("the pieces can't be split further") }
  found
}

fn Decomposition.has_simple_pieces(self) -> Bool {
  claim if result { @is_fully_split() }

  if @unsolved is some(rest) {
    if rest.top.is_zero() or not rest.has_no_whole_part() { return false }
    if not rest.factors.all(factor => factor.base.degree() > 2 and is_unsplittable(factor.base)) {
      return false
    }
  }

  @proper.has_no_whole_part() and @simple.all(simple => simple.is_irreducible())
}

fn Simple.is_irreducible(self) -> Bool {
  claim if result { @is_simple() }

  Factor { base, power } = @factor
  power >= 1
    and @top.degree() < base.degree()
    and (base.degree() == 1 or (base.degree() == 2 and not is_square(base.discriminant())))
}

fn split(fraction: Fraction) -> Decomposition {
  division = RatioPoly(fraction.top).divide(fraction.bottom)
  factorization = factorize(fraction.bottom)
  remainder = division.remainder.scale(Ratio(one, factorization.constant))

  // What's still to be split is `top` over `bottom`.
  var top = copy remainder, bottom = fraction.bottom.primitive(), simple = List<Simple>()
  for factor in factorization.simple {
    bottom = bottom.without_factor(factor.expanded())
    simple.append(split_off(edit top, factor, bottom))
  }

  Decomposition {
    fraction,
    whole: division.quotient,
    proper: Piece { top: remainder, factors: factorization.factors() },
    simple,
    unsolved: if factorization.unsplit.is_empty() {
      none
    } else {
      Piece { top, factors: factorization.unsplit }
    },
  }
}

// Takes the simple fractions for `factor` out of top/(factor · others), which leaves top/others.
//
// This is the cover-up method. Over the highest power, the numerator has to equal top/others at the
// base's roots. Subtracting that fraction cancels one power of the base, and the next is found in
// the same way.
fn split_off(edit top: RatioPoly, factor: Factor, others: Poly) -> List<Simple> {
  base = factor.base
  reciprocal = reciprocal_modulo(others, base)
  var found = List<Simple>()
  for power in reverse 1..=factor.power {
    numerator = top.mul(reciprocal.top).scale(Ratio(one, reciprocal.bottom)).divide(base).remainder
    top = top.sub(numerator.mul(others)).divide(base).quotient
    found.push(Simple { top: numerator, factor: Factor { base, power } })
  }

  found.reversed()
}

// Returns what equals 1/poly at the roots of a linear or quadratic base, by rationalizing.
fn reciprocal_modulo(poly: Poly, base: Poly) -> RatioPoly {
  reduced = RatioPoly(poly).divide(base).remainder

  // The roots of ax^2 + bx + c add up to -b/a, so at one root, px + q has the conjugate
  // p(-b/a - x) + q. This is `a` times that, and a constant if the base is linear.
  p = reduced.top.coefficient(1)
  q = reduced.top.coefficient(0)
  a = base.leading()
  conjugate = Poly([q.mul(a).sub(p.mul(base.coefficient(1))), p.mul(a).neg()])

  norm = reduced.mul(conjugate).divide(base).remainder.coefficient(0)
  RatioPoly(conjugate).scale(Ratio.of(1).div(norm))
}
