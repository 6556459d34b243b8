// How a fraction behaves far from 0, which decides whether its integral to infinity converges.
//
// The claims speak of whole numbers. That's enough, since a fraction times a power of x only rises
// or only falls once x is far enough out.
part proofs/growth

import big { Integer }
import ./fraction { Fraction }
import ./integers { Whole }
import ./poly { Poly, evaluate }

// Far out on both sides, its size is at most n/x^2, which has a finite area there.
pub spec fn has_thin_tails(fraction: Fraction) -> Bool {
  any n: Whole { is_below_inverse_square(fraction, n.value) }
}

// Far out on both sides, its size is at least 1/(n|x|), which has an infinite area there.
pub spec fn has_thick_tails(fraction: Fraction) -> Bool {
  any n: Whole { is_above_reciprocal(fraction, n.value) }
}

pub spec fn is_below_inverse_square(fraction: Fraction, n: Int) -> Bool {
  every x: Whole {
    if x.value.abs() >= n {
      x.value * x.value * fraction.top.at(x.value).abs() <= n * fraction.bottom.at(x.value).abs()
    }
  }
}

pub spec fn is_above_reciprocal(fraction: Fraction, n: Int) -> Bool {
  every x: Whole {
    if x.value.abs() >= n {
      0 < fraction.bottom.at(x.value).abs() <= n * x.value.abs() * fraction.top.at(x.value).abs()
    }
  }
}

pub fn dies_away(fraction: Fraction) -> Bool {
  claim if result { has_thin_tails(fraction) } else { has_thick_tails(fraction) }

  proof degrees_decide(fraction, far_out(fraction))
  fraction.is_zero() or fraction.top.degree() + 2 <= fraction.bottom.degree()
}
