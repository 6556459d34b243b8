// What the rest of the program needs of big integers, beyond what `big` has.
import big { Integer }

pub const zero = Integer.from_int(0)
pub const one = Integer.from_int(1)

// A whole number for claims to range over. Unlike an Int or an Integer, it has no largest value.
pub spec data Whole { value: Int }

// Returns the greatest common divisor, which is never negative.
pub fn gcd(a: Integer, b: Integer) -> Integer { a.magnitude.gcd(b.magnitude).to_integer() }

// Returns the least common multiple of two positive numbers.
pub fn lcm(a: Integer, b: Integer) -> Integer { a.mul(exact_quotient(b, gcd(a, b))) }

// Returns none unless `divisor` goes into `n` with nothing left over.
pub fn divide(n: Integer, divisor: Integer) -> Integer? {
  division = try n.div_rem_truncated(divisor)
  if division.remainder.is_zero() { division.quotient } else { none }
}

// Divides by a number that's known to be a factor.
pub fn exact_quotient(n: Integer, factor: Integer) -> Integer {
  claim result.value() * factor.value() == n.value()

  divide(n, factor) else panic("the divisor is a factor")
}

// Returns the remainder from 0 up to a positive `modulus`.
pub fn modulo(n: Integer, modulus: Integer) -> Integer {
  claim if modulus.value() > 0 { result.value() == n.value().floor_mod(modulus.value()) }

  n.div_rem_floor(modulus)?.remainder else panic("the modulus is positive")
}

pub spec fn is_never_square(n: Int) -> Bool {
  every root: Whole { root.value * root.value != n }
}

pub fn is_square(n: Integer) -> Bool {
  claim if not result { is_never_square(n.value()) }

  if n.sign() < 0 { return false }

  // `sqrt` isn't proved, so n is only cleared if it's strictly between two neighboring squares.
  below = n.magnitude.sqrt().to_integer().abs()
  above = below.add(one)
  if below.mul(below).compare(n) >= 0 or n.compare(above.mul(above)) >= 0 { return true }
  prove every root: Whole { root.value * root.value != n.value() } by {
    if root.value.abs() <= below.value() {
      power_grows_with_base(root.value.abs(), below.value(), 2)
    } else {
      power_grows_with_base(above.value(), root.value.abs(), 2)
    }
  }

  false
}

// Returns s and d such that √n = s√d, for a positive n. If n is a square, d is 1. Finding every
// square factor is as hard as factoring, so the square of a large prime may be left in d.
pub fn simplify_root(n: Integer) -> (Integer, Integer) {
  var outside = copy one, inside = copy one, rest = copy n
  for trial in 2..10_000 {
    divisor = Integer.from_int(trial)
    if divisor.mul(divisor).compare(rest) > 0 { break }
    while divide(rest, divisor.mul(divisor)) is some(quotient) {
      rest = quotient
      outside = outside.mul(divisor)
    }

    if divide(rest, divisor) is some(quotient) {
      rest = quotient
      inside = inside.mul(divisor)
    }
  }

  root = rest.magnitude.sqrt().to_integer()
  if root.mul(root) == rest { (outside.mul(root), inside) } else { (outside, inside.mul(rest)) }
}

expect gcd(Integer.from_int(-12), Integer.from_int(18)) == Integer.from_int(6)
expect lcm(Integer.from_int(4), Integer.from_int(6)) == Integer.from_int(12)
expect divide(Integer.from_int(7), Integer.from_int(2)) is none
expect divide(one, zero) is none

expect List.filled_by(20, n => n - 2).filter(n => is_square(Integer.from_int(n)))
  == [0, 1, 4, 9, 16]

test "a square factor comes out of a root" (square_of: u32) {
  s = Integer.from_int(Int(square_of) + 1)
  d = Integer.from_int(each(1, 2, 3, 30, 9973))
  expect simplify_root(s.mul(s).mul(d)) == (s, d)
}
