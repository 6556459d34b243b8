// A quick bound on the degree of two polynomials' common factor. Over the integers, Euclid's
// algorithm makes huge coefficients, but modulo a prime it can't.
import ./modular_roots { is_prime, residues }
import ./poly { Poly }

// A common factor is one modulo the prime too, where it keeps its degree so long as `a` does.
pub fn upper_bound(a: Poly, b: Poly) -> Int {
  require not a.is_zero()

  var prime = 1_000_003  // With one this large, the bound is nearly always exact.
  while not is_prime(prime) or residues(a, prime).last() == 0 { prime += 2 }

  var first = residues(b, prime), second = residues(a, prime)
  while not second.is_empty() {
    reduce(edit first, second, prime)
    swap(edit first, edit second)
  }

  first.size - 1
}

// Leaves a multiple of the remainder, with no leading zeros.
fn reduce(edit rest: List<Int>, divisor: [Int], prime: Int) {
  lead = divisor[divisor.size - 1]
  loop {
    while rest.last() == 0 { _ = rest.pop() }
    shift = rest.size - divisor.size
    if shift < 0 { return }

    top = rest[rest.size - 1]
    for power, edit n in rest {
      below = if power < shift { 0 } else { divisor[power - shift] }
      n = (n * lead - below * top).floor_mod(prime)
    }
  }
}

test "the bound is never below the true degree" (a: [i8; 4], b: [i8; 3], shared: [i8; 2]) {
  factor = Poly.of([each(0, 1, 1_000_003), shared[0], shared[1]])
  f = Poly.of(a.map(n => Int(n))).mul(factor)
  g = Poly.of(b.map(n => Int(n))).mul(factor)
  if not f.is_zero() { expect upper_bound(f, g) >= f.gcd(g).degree() }
}

expect upper_bound(Poly.of([1, 0, 1]).pow(3), Poly.of([1, -3]).pow(5)) == 0
expect upper_bound(Poly.of([1, 0, -9]).pow(3), Poly.of([1, -3]).pow(5)) == 3
