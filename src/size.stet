// The limits on the size of what's typed, and arithmetic that keeps to them. Each operation first
// refuses what's sure to be too large, so that it never has to work out much more than would fit.
import big { Integer }
import ./fraction { Fraction }
import ./poly { Poly }
import ./shared_degree

const max_exponent = 10_000
const max_degree = 1000
const max_digits = 10_000

const least_too_long = Integer.from_int(10).pow(max_digits)

pub type Exponent = Int where 0 <= it <= max_exponent

// The limit that was passed.
pub type TooLarge = exponent | degree | digits

pub fn TooLarge.message(self) -> Text {
  "this is too large: " + match self {
    :exponent =>
      "an exponent has to be from -{max_exponent.with_commas()} to {max_exponent.with_commas()}"
    :degree => "a numerator or denominator can't have a degree above {max_degree.with_commas()}"
    :digits => "a coefficient can't have more than {max_digits.with_commas()} digits"
  }
}

pub spec fn fits(fraction: Fraction) -> Bool {
  part_fits(fraction.top) and part_fits(fraction.bottom)
}

spec fn part_fits(part: Poly) -> Bool {
  part.degree() <= 1000 and every n in part.coefficients { n.value().abs() < 10.power(10_000) }
}

pub fn checked(take fraction: Fraction) -> Fraction {
  claim succeeds == fits(old fraction)
  claim if succeeds { result == old fraction }

  check_part(fraction.top)
  check_part(fraction.bottom)
  fraction
}

fn check_part(part: Poly) {
  check_degree(part.degree())
  if part.coefficients.any(n => is_too_long(n)) { fail TooLarge.digits }
}

fn is_too_long(n: Integer) -> Bool {
  claim result == (n.value().abs() >= 10.power(10_000))

  prove least_too_long.value() == 10.power(10_000)
  n.abs().compare(least_too_long) >= 0
}

fn check_degree(degree: Int) {
  if degree > max_degree { fail TooLarge.degree }
}

pub fn sum(a: Fraction, b: Fraction) -> Fraction {
  claim if succeeds { fits(result) and result == a.add(b) }

  in_common = shared_degree.upper_bound(a.bottom, b.bottom)
  check_degree(a.bottom.degree() + b.bottom.degree() - in_common)

  // The two halves of the numerator can only cancel at the top if they have the same degree.
  left = a.top.degree() + b.bottom.degree()
  right = b.top.degree() + a.bottom.degree()
  if left != right { check_degree(max(left, right) - in_common) }
  checked(a.add(b))
}

pub fn product(a: Fraction, b: Fraction) -> Fraction {
  claim if succeeds { fits(result) and result == a.mul(b) }

  check_degree(a.top.degree() + b.top.degree())
  check_degree(a.bottom.degree() + b.bottom.degree())
  checked(a.mul(b))
}

pub fn raised(base: Fraction, exponent: Exponent) -> Fraction {
  claim if succeeds { fits(result) and result == base.pow(exponent) }

  check_before_raising(base.top, exponent)
  check_before_raising(base.bottom, exponent)
  checked(base.pow(exponent))
}

// Somewhere on the unit circle, a polynomial is as large as its largest coefficient, c. So its nth
// power reaches c^n there, and has a coefficient of at least c^n over the number of its terms.
fn check_before_raising(part: Poly, exponent: Exponent) {
  check_degree(part.degree() * exponent)
  too_many_bits = least_too_long.mul_int(max_degree + 1).magnitude.bit_length()
  if part.coefficients.any(c => (c.magnitude.bit_length() - 1) * exponent >= too_many_bits) {
    fail TooLarge.digits
  }
}
