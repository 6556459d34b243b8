// Fractions over factored denominators, and the check that some of them add up to a given one.
import big { Integer }
import ./factor { Factor, product, product_at }
import ./fraction { Fraction }
import ./integers { one, zero }
import ./poly { Poly }
import ./ratio { Value }
import ./ratio_poly { RatioPoly }

// A polynomial divided by the product of some factors. With none, it's just the polynomial.
pub data Piece { top: RatioPoly, factors: List<Factor> = [] }

pub spec fn Piece.at(self, x: Int) -> Value {
  Value { top: @top.top.at(x), bottom: @top.bottom.value() * product_at(@factors, x) }
}

pub spec fn sum_at(pieces: [Piece], x: Int) -> Value {
  last = pieces.last() else return Value { top: 0, bottom: 1 }
  a = sum_at(pieces[..pieces.size - 1], x)
  b = last.at(x)
  Value { top: a.top * b.bottom + b.top * a.bottom, bottom: a.bottom * b.bottom }
}

// Wherever the fraction is defined, so is every piece, and their sum equals it. An Int has more
// values than any polynomial here has roots, so they're then equal as functions of any real x.
pub spec fn is_sum_of(fraction: Fraction, pieces: [Piece]) -> Bool {
  every x: Int {
    if fraction.bottom.at(x) != 0 {
      sum_at(pieces, x).equals(fraction.top.at(x), fraction.bottom.at(x))
    }
  }
}

// Its numerator has a lower degree than its denominator, and each factor really appears there.
pub spec fn Piece.is_proper(self) -> Bool {
  @top.top.coefficients.size
      <= @factors.sum(factor => (factor.base.coefficients.size - 1) * factor.power)
    and every factor in @factors { factor.power >= 1 }
}

pub fn Piece.has_no_whole_part(self) -> Bool {
  claim result == @is_proper()

  @top.degree() < @factors.sum(factor => factor.base.degree() * factor.power)
    and @factors.all(factor => factor.power >= 1)
}

// Multiplies out the denominator.
pub fn Piece.fraction(self) -> Fraction { Fraction(@top.top, product(@factors).scale(@top.bottom)) }

// Puts the pieces over the fraction's denominator, and compares the numerators.
pub fn adds_up(pieces: [Piece], fraction: Fraction) -> Bool {
  claim if result { is_sum_of(fraction, pieces) }

  scale = common_scale(pieces)
  if scale.is_zero() { return false }
  common = fraction.bottom.scale(scale)

  var total = Poly.constant(zero)
  for done, piece in pieces {
    invariant every x: Int {
      if common.at(x) != 0 { sum_at(pieces[..done], x).equals(total.at(x), common.at(x)) }
    }

    top = piece.top_over(common) else return false
    total = total.add(top)
  }

  total == fraction.top.scale(scale)
}

fn common_scale(pieces: [Piece]) -> Integer {
  var scale = one
  for piece in pieces { scale = integers.lcm(scale, piece.top.bottom) }
  scale
}

// Returns the piece's numerator when it's written over `common`, or none if it can't be.
fn Piece.top_over(self, common: Poly) -> Poly? {
  claim if result is some(top) {
    every x: Int {
      if common.at(x) != 0 { @at(x).equals(top.at(x), common.at(x)) }
    }
  }

  bottom = product(@factors).scale(@top.bottom)
  if bottom.is_zero() { return none }
  @top.top.mul(try common.divide_evenly(bottom))
}
