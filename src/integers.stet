// What the rest of the program needs of big integers, beyond what `big` has.
import big { Integer }

pub const zero = Integer.from_int(0)
pub const one = Integer.from_int(1)

// Returns the greatest common divisor, which is never negative.
pub fn gcd(a: Integer, b: Integer) -> Integer { a.magnitude.gcd(b.magnitude).to_integer() }

// Returns the least common multiple of two positive numbers.
pub fn lcm(a: Integer, b: Integer) -> Integer { a.mul(exact_quotient(b, gcd(a, b))) }

// Returns none unless `divisor` goes into `n` with nothing left over.
pub fn divide(n: Integer, divisor: Integer) -> Integer? {
  division = try n.div_rem_truncated(divisor)
  if division.remainder.is_zero() { division.quotient } else { none }
}

// Divides by a number that's known to be a factor.
pub fn exact_quotient(n: Integer, factor: Integer) -> Integer {
  claim result.value() * factor.value() == n.value()

  divide(n, factor) else panic("the divisor is a factor")
}

// Returns the remainder from 0 up to a positive `modulus`.
pub fn modulo(n: Integer, modulus: Integer) -> Integer {
  n.div_rem_floor(modulus)?.remainder else panic("the modulus is positive")
}

expect gcd(Integer.from_int(-12), Integer.from_int(18)) == Integer.from_int(6)
expect lcm(Integer.from_int(4), Integer.from_int(6)) == Integer.from_int(12)
expect divide(Integer.from_int(7), Integer.from_int(2)) is none
expect divide(one, zero) is none
