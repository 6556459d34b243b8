// Splits a polynomial into its linear and quadratic factors with rational coefficients.
import big { Integer }
import ./integers { one, zero }
import ./modular_roots { Quadratic, recover }
import ./poly { Poly }

// The base is primitive, and has no repeated factor.
pub data Factor { base: Poly, power: Size }

// The polynomial is `constant` times all the factors, and no two of those share a root.
pub data Factorization {
  constant: Integer,
  simple: List<Factor>,   // These are linear or quadratic, and don't split further.
  unsplit: List<Factor>,  // These have no linear or quadratic factor.
}

pub fn Factor.expanded(self) -> Poly { @base.pow(@power) }
pub fn Factorization.factors(self) -> List<Factor> { @simple + @unsplit }

pub spec fn product_at(factors: [Factor], x: Int) -> Int {
  last = factors.last() else return 1
  product_at(factors[..factors.size - 1], x) * last.base.at(x).power(last.power)
}

pub fn product(factors: [Factor]) -> Poly {
  claim every x: Int { result.at(x) == product_at(factors, x) }

  var total = Poly.constant(one)
  for factor in factors { total = total.mul(factor.expanded()) }

  total
}

pub fn factorize(poly: Poly) -> Factorization {
  require not poly.is_zero()

  var simple = List<Factor>(), unsplit = List<Factor>()
  for group in separate_repeats(poly.primitive()) {
    var rest = copy group.base
    for base in take_simple_factors(edit rest) { simple.push(Factor { base, power: group.power }) }
    if rest.degree() > 0 { unsplit.push(Factor { base: rest, power: group.power }) }
  }

  simple.sort_with((a, b) => comes_before(a.base, b.base))
  Factorization { constant: poly.content(), simple, unsplit }
}

// Groups the factors by how often they're repeated. A factor that a polynomial has n times is one
// that its derivative has n - 1 times.
fn separate_repeats(poly: Poly) -> List<Factor> {
  var groups = List<Factor>(), power: Size = 1
  var repeats = poly.gcd(poly.derivative())
  var at_least = poly.without_factor(repeats)  // These occur `power` times or more.
  while at_least.degree() > 0 {
    more = at_least.gcd(repeats)
    exactly = at_least.without_factor(more)
    if exactly.degree() > 0 { groups.push(Factor { base: exactly, power }) }
    repeats = repeats.without_factor(more)
    at_least = more
    power += 1
  }

  groups
}

// Divides the linear and quadratic factors out of a primitive polynomial with no repeated factor.
fn take_simple_factors(edit rest: Poly) -> List<Poly> {
  lead = rest.leading()
  found = modular_roots.find(rest, recovery_bound(rest))

  var factors = List<Poly>(), unpaired = List<modular_roots.Complex>()
  var pairs = List<(modular_roots.Complex, modular_roots.Complex)>()
  for root in found.roots {
    if not root.imaginary.is_zero() {
      pairs.push((root, root.conjugate()))
      continue
    }

    linear = recover([root.real.neg(), copy one], lead, found.modulus)
    if divide_out(edit rest, linear) {
      factors.push(linear)
    } else {
      for other in unpaired { pairs.push((root, other)) }
      unpaired.push(root)
    }
  }

  for (a, b) in pairs {
    quadratic = Quadratic.with_roots(a, b).recover(lead, found.modulus)
    if divide_out(edit rest, quadratic) { factors.push(quadratic) }
  }

  factors
}

// Scale a linear or quadratic factor to have the polynomial's leading coefficient. By Landau's
// inequality, its coefficients are then at most twice the sum of the sizes of the polynomial's. A
// modulus above twice that tells them all apart.
fn recovery_bound(poly: Poly) -> Integer {
  var total = zero
  for coefficient in poly.coefficients { total = total.add(coefficient.abs()) }
  total.mul_int(4)
}

// Returns false, and leaves `rest` alone, if the candidate isn't a factor of it.
fn divide_out(edit rest: Poly, candidate: Poly) -> Bool {
  // Nearly all wrong candidates fail this quick test of the constant terms.
  constant = rest.coefficient(0)
  if not constant.is_zero() and integers.divide(constant, candidate.coefficient(0)) is none {
    return false
  }

  rest = rest.divide_evenly(candidate) else return false
  true
}

// Gives the order that a textbook would: x, x - 1, x + 1, x - 2, and then the quadratics.
fn comes_before(a: Poly, b: Poly) -> Bool {
  if a.degree() != b.degree() { return a.degree() < b.degree() }
  power = a.sub(b).coefficients.find_where(n => not n.is_zero()) else return false
  left = a.coefficient(power)
  right = b.coefficient(power)
  (left.magnitude.compare(right.magnitude), left.sign()) < (0, right.sign())
}
