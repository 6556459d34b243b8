// One polynomial divided by another. The claims say what each operation does to the value at every
// integer x where its operands are defined, which settles the fraction.
import ./integers
import ./poly { Poly }
import ./ratio { Ratio, Value }
import ./ratio_poly { RatioPoly }

// A factor such as x - 1 that the two parts share is kept, so that the working can cancel it.
pub type Fraction { pub readonly top: Poly, pub readonly bottom: Poly } where not bottom.is_zero()

pub spec fn Fraction.at(self, x: Int) -> Value { Value { top: @top.at(x), bottom: @bottom.at(x) } }

// At x, the fraction is top/bottom, if that's defined.
pub spec fn Fraction.is_at(self, x: Int, top: Int, bottom: Int) -> Bool {
  bottom == 0 or @at(x).equals(top, bottom)
}

// Cancels any common number, and makes the denominator's leading coefficient positive.
pub fn Fraction.new(top: Poly, bottom: Poly) -> Fraction {
  require not bottom.is_zero()
  claim every x: Int { result.is_at(x, top.at(x), bottom.at(x)) }

  common = integers.gcd(top.content(), bottom.content()).mul_int(bottom.leading().sign())
  Fraction { top: top.unscale(common), bottom: bottom.unscale(common) }
}

pub fn Fraction.of(value: RatioPoly) -> Fraction {
  Fraction(value.top, Poly.constant(value.bottom))
}

pub fn Fraction.constant(value: Ratio) -> Fraction { Fraction.of(RatioPoly.constant(value)) }
pub fn Fraction.is_zero(self) -> Bool { @top.is_zero() }

pub fn Fraction.neg(self) -> Fraction {
  claim every x: Int { result.is_at(x, -@top.at(x), @bottom.at(x)) }

  Fraction { top: @top.neg(), bottom: @bottom }
}

pub fn Fraction.add(self, other: Fraction) -> Fraction {
  claim every x: Int {
    a = @at(x)
    b = other.at(x)
    result.is_at(x, a.top * b.bottom + b.top * a.bottom, a.bottom * b.bottom)
  }

  common = @bottom.gcd(other.bottom)
  mine = @bottom.without_factor(common)
  theirs = other.bottom.without_factor(common)
  Fraction(@top.mul(theirs).add(other.top.mul(mine)), @bottom.mul(theirs))
}

pub fn Fraction.mul(self, other: Fraction) -> Fraction {
  claim every x: Int {
    result.is_at(x, @top.at(x) * other.top.at(x), @bottom.at(x) * other.bottom.at(x))
  }

  Fraction(@top.mul(other.top), @bottom.mul(other.bottom))
}

pub fn Fraction.reciprocal(self) -> Fraction? {
  claim match result {
    some(flipped) => every x: Int { flipped.is_at(x, @bottom.at(x), @top.at(x)) }
    none => every x: Int { @top.at(x) == 0 }
  }

  if @is_zero() { none } else { Fraction(@bottom, @top) }
}

pub fn Fraction.pow(self, exponent: Size) -> Fraction {
  claim every x: Int {
    result.is_at(x, @top.at(x).power(exponent), @bottom.at(x).power(exponent))
  }

  Fraction { top: @top.pow(exponent), bottom: @bottom.pow(exponent) }
}

pub fn Fraction.common_factor(self) -> Poly { @top.gcd(@bottom) }

pub fn Fraction.in_lowest_terms(self) -> Fraction {
  claim every x: Int { result.is_at(x, @top.at(x), @bottom.at(x)) }

  common = @common_factor()
  Fraction(@top.without_factor(common), @bottom.without_factor(common))
}

test "a sum is taken over the lowest common denominator" {
  sum = Fraction(Poly.of([1]), Poly.x()).add(Fraction(Poly.of([1]), Poly.of([2, 0, 0])))
  expect sum == Fraction(Poly.of([2, 1]), Poly.of([2, 0, 0]))
}

test "a common factor stays until it's canceled" {
  fraction = Fraction(Poly.of([2, 0, -2]), Poly.of([-4, 4]))
  expect fraction.top == Poly.of([-1, 0, 1]) and fraction.bottom == Poly.of([2, -2])
  expect fraction.in_lowest_terms() == Fraction(Poly.of([-1, -1]), Poly.of([2]))
}
