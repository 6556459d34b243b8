// The limits on the size of what's typed.
import ./fraction { Fraction }
import ./poly { Poly }

pub spec fn fits(fraction: Fraction) -> Bool {
  part_fits(fraction.top) and part_fits(fraction.bottom)
}

spec fn part_fits(part: Poly) -> Bool {
  part.degree() <= 1000 and every n in part.coefficients { n.value().abs() < 10.power(10_000) }
}
