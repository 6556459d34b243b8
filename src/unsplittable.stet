// A proved check that a polynomial has no linear or quadratic factor.
//
// Such a factor would give x times the polynomial a quadratic one, with coefficients of a known
// size. So every quadratic is tried modulo a prime. One that divides there extends in only one way
// to a power of the prime, and it's ruled out if its coefficients are then too large.
part proofs/unsplittable

import big { Integer }
import ./integers { modulo, one, zero }
import ./modular_roots { Quadratic, small_inverse }
import ./poly { Poly, item }

// The polynomial is `factor` times `rest`, where the factor is linear or quadratic.
pub spec fn splits_as(poly: Poly, factor: Poly, rest: Poly) -> Bool {
  f = poly.coefficients
  q = factor.coefficients
  h = rest.coefficients
  2 <= q.size <= 3 and f.size == q.size + h.size - 1 and every i in 0..f.size {
    item(f, i)
      == item(q, 0) * item(h, i) + item(q, 1) * item(h, i - 1) + item(q, 2) * item(h, i - 2)
  }
}

// By Gauss's lemma, it then has no such factor with rational coefficients either.
pub spec fn has_no_simple_factor(poly: Poly) -> Bool {
  every factor: Poly {
    every rest: Poly { not splits_as(poly, factor, rest) }
  }
}

// The polynomial mustn't have a repeated factor.
pub fn is_unsplittable(poly: Poly) -> Bool {
  claim if result { has_no_simple_factor(poly) }

  bound = factor_bound(poly) else return false
  times_x = poly.mul(Poly.x())
  var precision = bound.shl(32)
  loop {
    // The roots only suggest what to look at, so nothing here depends on their being right.
    found = modular_roots.find(times_x, precision)
    lifts = found.quadratics()
    small = lifts.filter(lift => not is_too_large(lift, poly.leading(), bound, found.modulus))
    if small.is_empty() {
      return rules_out(poly, bound, found.prime, found.exponent, lifts)
    }

    // One that's small but isn't a factor only looks like one, and a higher power will show that.
    if small.any(
      lift => times_x.divide_evenly(lift.recover(poly.leading(), found.modulus)) is not none
    ) {
      return false
    }

    precision = found.modulus
  }
}

// Limits the coefficients of a factor, once that's scaled to have the polynomial's leading one. Its
// values at 0 and 1 divide the polynomial's. Returns none if either of those is 0.
fn factor_bound(poly: Poly) -> Integer? {
  claim if result is some(bound) { is_bound(poly.coefficients, bound.value()) }

  var at_one = copy zero
  for done, coefficient in poly.coefficients {
    invariant at_one.value() == total(poly.coefficients, done)

    at_one = at_one.add(coefficient)
  }

  if at_one.is_zero() or poly.coefficient(0).is_zero() { return none }
  lead = poly.leading().abs()
  lead.mul(lead.add(poly.coefficient(0).abs()).add(at_one.abs()))
}

// Is either coefficient, times `lead`, unlike every number from -bound to bound?
fn is_too_large(lift: Quadratic, lead: Integer, bound: Integer, modulus: Integer) -> Bool {
  is_far(lift.b.mul(lead), bound, modulus) or is_far(lift.c.mul(lead), bound, modulus)
}

fn is_far(n: Integer, bound: Integer, modulus: Integer) -> Bool {
  require modulus.sign() > 0
  claim result == is_out_of_range(n.value(), bound.value(), modulus.value())

  modulo(n.add(bound), modulus).compare(bound.mul_int(2)) > 0
}

fn rules_out(poly: Poly, bound: Integer, prime: Int, exponent: Size, lifts: [Quadratic]) -> Bool {
  require prime >= 2, exponent >= 1
  claim if result and is_bound(poly.coefficients, bound.value()) { has_no_simple_factor(poly) }

  modulus = Integer.from_int(prime).pow(exponent)
  residues = poly.coefficients.map(n => residue(n, prime))
  lead_inverse = small_inverse(residue(poly.leading(), prime), prime) else return false
  by_residues = Map.of(lifts, lift => ((residue(lift.b, prime), residue(lift.c, prime)), copy lift))

  spec search = Search { f: poly.coefficients, prime, exponent, bound: bound.value() }
  proof powers_agree(prime, exponent)
  prove are_residues(poly.coefficients, residues, prime)
  for b in 0..prime {
    for c in 0..prime {
      invariant every j in 0..c { search.is_cleared(b, j) }

      [u, v, s, t] = divide_twice(residues, b, c, prime)
      if (u, v) != (0, 0) {
        proof non_divisor_is_cleared(search, residues, b, c)
        continue
      }

      // It's prime to its cofactor, so it extends in only one way, which is `lift`.
      inverse =
        small_inverse((t * t - b * s * t + c * s * s).floor_mod(prime), prime) else return false
      lift = by_residues.get((b, c)) else return false
      if (residue(lift.b, prime), residue(lift.c, prime)) != (b, c) { return false }
      if not divides_modulo(poly, lift, modulus) { return false }
      prove remainder(poly.coefficients, -1, lift.b.value(), lift.c.value())
        .vanishes(modulus.value())
      if not is_too_large(lift, poly.leading(), bound, modulus) { return false }
      proof lift_clears(search, residues, b, c, Lift {
        b: lift.b.value(),
        c: lift.c.value(),
        inverse,
      })
    }
  }

  proof if is_bound(poly.coefficients, bound.value()) {
    nothing_is_left(poly, search, lead_inverse)
  }

  true
}

fn residue(n: Integer, prime: Int) -> Int {
  require prime > 0
  claim result == n.value().floor_mod(prime)

  modulo(n, Integer.from_int(prime)).to_int() else panic("it's below the prime")
}

// Divides x times the polynomial by x^2 + bx + c, which leaves ux + v, and then divides the
// quotient by it, which leaves sx + t.
fn divide_twice(residues: [Int], b: Int, c: Int, prime: Int) -> [Int; 4] {
  require prime > 0
  claim Remainders.of(result) == reduced(residues, -1, b, c, prime)

  var u = 0, v = 0, s = 0, t = 0
  for power in reverse -1..residues.size {
    invariant Remainders.of([u, v, s, t]) == reduced(residues, power, b, c, prime)

    next = if power < 0 { 0 } else { residues[power] }
    (s, t) = ((t - b * s).floor_mod(prime), (u - c * s).floor_mod(prime))
    (u, v) = ((v - b * u).floor_mod(prime), (next - c * u).floor_mod(prime))
  }

  [u, v, s, t]
}

// Does the quadratic divide x times the polynomial, for this modulus?
fn divides_modulo(poly: Poly, quadratic: Quadratic, modulus: Integer) -> Bool {
  require modulus.sign() > 0
  claim if result {
    remainder(poly.coefficients, -1, quadratic.b.value(), quadratic.c.value())
      .vanishes(modulus.value())
  }

  Quadratic { b, c } = quadratic
  var u = copy zero, v = copy zero
  for power in reverse -1..poly.coefficients.size {
    invariant remainder(poly.coefficients, power, b.value(), c.value())
      .is_like(Linear { u: u.value(), v: v.value() }, modulus.value())

    proof reducing_keeps_step(
      remainder(poly.coefficients, power + 1, b.value(), c.value()),
      Linear { u: u.value(), v: v.value() },
      b.value(),
      c.value(),
      item(poly.coefficients, power),
      item(poly.coefficients, power),
      modulus.value(),
    )
    next_u = modulo(v.sub(b.mul(u)), modulus)
    v = modulo(poly.coefficient(power).sub(c.mul(u)), modulus)
    u = next_u
  }

  u.is_zero() and v.is_zero()
}
