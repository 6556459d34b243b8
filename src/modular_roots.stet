// Finds a polynomial's roots among the numbers a + bi, modulo a large power of a prime.
//
// Modulo a prime that's 3 more than a multiple of 4, every quadratic has its roots among these
// numbers. So they lead to all the linear and quadratic factors. Unlike the rational root test,
// this never has to factor a coefficient, which could take forever.
import big { Integer }
import ./integers { one, zero }
import ./poly { Poly }

pub data Complex { real: Integer, imaginary: Integer }

// The modulus is prime^exponent. Only one root of each conjugate pair is listed.
pub data Roots { prime: Int, exponent: Size, modulus: Integer, roots: List<Complex> }

// This is x^2 + bx + c.
pub data Quadratic { b: Integer, c: Integer }

pub fn Quadratic.with_roots(first: Complex, second: Complex) -> Quadratic {
  Quadratic { b: first.add(second).real.neg(), c: first.mul(second).real }
}

pub fn Quadratic.recover(self, lead: Integer, modulus: Integer) -> Poly {
  recover([copy @c, copy @b, copy one], lead, modulus)
}

// Returns the only factor over the integers that this monic, modular one could stand for.
pub fn recover(monic: [Integer], lead: Integer, modulus: Integer) -> Poly {
  half = modulus.shr(1)
  Poly(monic.map(n => integers.modulo(n.mul(lead).add(half), modulus).sub(half))).primitive()
}

// Lists every quadratic that divides the polynomial for this modulus.
pub fn Roots.quadratics(self) -> List<Quadratic> {
  var found = List<Quadratic>()
  for at, root in @roots {
    if not root.imaginary.is_zero() {
      found.push(Quadratic.with_roots(root, root.conjugate()))
      continue
    }

    for other in @roots[..at] {
      if other.imaginary.is_zero() { found.push(Quadratic.with_roots(root, other)) }
    }
  }

  found
}

// Returns the roots for a modulus above `bound`. The polynomial mustn't have a repeated factor.
pub fn find(poly: Poly, bound: Integer) -> Roots {
  require poly.degree() >= 1

  // A prime is only unsuitable if it divides the leading coefficient or the discriminant.
  var prime = 3
  loop {
    if is_prime(prime) and simple_roots(poly, prime) is some(roots) {
      return lift(poly, roots, prime, bound)
    }

    prime += 4
  }
}

pub fn is_prime(n: Int) -> Bool {
  every divisor in 2..=n.isqrt() { n % divisor != 0 }
}

// A root modulo the prime, with the reciprocal of the derivative there.
data Start { root: Complex, inverse_slope: Complex }

// Tries every a + bi. Returns none if the prime lowers the degree, or makes two roots coincide.
fn simple_roots(poly: Poly, prime: Int) -> List<Start>? {
  coefficients = residues(poly, prime)
  slopes = residues(poly.derivative(), prime)
  if coefficients.last() == 0 { return none }

  var starts = List<Start>()
  for b in 0..=prime / 2 {
    for a in 0..prime {
      if small_value(coefficients, a, b, prime) != (0, 0) { continue }
      (c, d) = small_value(slopes, a, b, prime)
      norm = (c * c + d * d) % prime
      inverse = try small_inverse(norm, prime)
      starts.push(Start {
        root: Complex.of(a, b),
        inverse_slope: Complex.of(c * inverse, -d * inverse),
      })
    }
  }

  starts
}

pub fn residues(poly: Poly, prime: Int) -> List<Int> {
  modulus = Integer.from_int(prime)
  poly.coefficients.map(
    n => integers.modulo(n, modulus).to_int() else panic("it's below the prime")
  )
}

fn small_value(coefficients: [Int], a: Int, b: Int, prime: Int) -> (Int, Int) {
  var value = (0, 0)
  for coefficient in reverse coefficients {
    (c, d) = value
    value = ((c * a - d * b + coefficient).floor_mod(prime), (c * b + d * a) % prime)
  }

  value
}

pub fn small_inverse(n: Int, prime: Int) -> Int? {
  claim if result is some(inverse) { prime > 0 and n * inverse % prime == 1 }

  for inverse in 1..prime {
    if n * inverse % prime == 1 { return inverse }
  }

  none
}

// Each round of Newton's method squares the modulus that the roots are right for (Hensel's lemma).
fn lift(poly: Poly, take starts: List<Start>, prime: Int, bound: Integer) -> Roots {
  derivative = poly.derivative()
  var modulus = Integer.from_int(prime), exponent: Size = 1
  while modulus.compare(bound) <= 0 {
    modulus = modulus.mul(modulus)
    exponent *= 2
    for edit start in starts {
      Start { root, inverse_slope } = start
      better = root.sub(value(poly, root, modulus).mul(inverse_slope)).modulo(modulus)
      correction = Complex.of(2, 0).sub(value(derivative, better, modulus).mul(inverse_slope))
      start = Start { root: better, inverse_slope: inverse_slope.mul(correction).modulo(modulus) }
    }
  }

  Roots { prime, exponent, modulus, roots: starts.map(start => start.root) }
}

fn value(poly: Poly, at: Complex, modulus: Integer) -> Complex {
  var total = Complex.of(0, 0)
  for coefficient in reverse poly.coefficients {
    total = total.mul(at).add(Complex { real: coefficient, imaginary: copy zero }).modulo(modulus)
  }

  total
}

fn Complex.of(real: Int, imaginary: Int) -> Complex {
  Complex { real: Integer.from_int(real), imaginary: Integer.from_int(imaginary) }
}

pub fn Complex.conjugate(self) -> Complex { Complex { real: @real, imaginary: @imaginary.neg() } }

pub fn Complex.add(self, other: Complex) -> Complex {
  Complex { real: @real.add(other.real), imaginary: @imaginary.add(other.imaginary) }
}

fn Complex.sub(self, other: Complex) -> Complex {
  Complex { real: @real.sub(other.real), imaginary: @imaginary.sub(other.imaginary) }
}

pub fn Complex.mul(self, other: Complex) -> Complex {
  Complex {
    real: @real.mul(other.real).sub(@imaginary.mul(other.imaginary)),
    imaginary: @real.mul(other.imaginary).add(@imaginary.mul(other.real)),
  }
}

fn Complex.modulo(self, modulus: Integer) -> Complex {
  Complex { real: integers.modulo(@real, modulus), imaginary: integers.modulo(@imaginary, modulus) }
}

test "a prime that would hide a root is passed over" {
  // 3 divides the leading coefficient, and the roots 1 and 8 coincide modulo 7.
  poly = Poly.of([3, 1]).mul(Poly.of([1, -1])).mul(Poly.of([1, -8])).mul(Poly.of([1, 0, 1]))
  found = find(poly, Integer.from_int(1000))
  expect found.modulus == Integer.from_int(11).pow(4)
  expect found.roots == [Complex.of(1, 0), Complex.of(4880, 0), Complex.of(8, 0), Complex.of(0, 1)]
}
