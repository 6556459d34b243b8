// Why a factor can't get past the search. Throughout, f stands for x times the polynomial, whose
// constant term is then item -1, and g for x^2 + bx + c.
part of unsplittable

spec fn divides(m: Int, n: Int) -> Bool {
  opaque
  m > 0 and n % m == 0
}

proof fn combine(m: Int, s: Int, x: Int, t: Int, y: Int) {
  require divides(m, x), divides(m, y)
  claim divides(m, s * x + t * y)
}

proof fn residue_is_like(n: Int, m: Int) {
  require m > 0
  claim divides(m, n - n.floor_mod(m))
}

proof fn residue_is_unique(n: Int, small: Int, m: Int) {
  require divides(m, n - small), 0 <= small < m
  claim n.floor_mod(m) == small
}

proof fn base_divides(prime: Int, exponent: Int, n: Int) {
  require prime > 0, exponent >= 1, divides(prime.power(exponent), n)
  claim divides(prime, n)
}

// An inverse modulo the prime gives one modulo each of its powers.
spec fn raised_inverse(n: Int, inverse: Int, exponent: Int) -> Int {
  if exponent <= 0 {
    0
  } else {
    inverse + (1 - n * inverse) * raised_inverse(n, inverse, exponent - 1)
  }
}

proof fn inverse_rises(n: Int, inverse: Int, prime: Int, exponent: Int) {
  require prime > 0, exponent >= 0, divides(prime, 1 - n * inverse)
  claim divides(prime.power(exponent), 1 - n * raised_inverse(n, inverse, exponent))

  if exponent > 0 { inverse_rises(n, inverse, prime, exponent - 1) }
}

// This is ux + v, a remainder of division by g.
spec data Linear { u: Int, v: Int }

spec fn Linear.is_like(self, other: Linear, m: Int) -> Bool {
  divides(m, @u - other.u) and divides(m, @v - other.v)
}

spec fn Linear.vanishes(self, m: Int) -> Bool { divides(m, @u) and divides(m, @v) }

// Brings down the next coefficient, as in long division.
spec fn Linear.step(self, b: Int, c: Int, next: Int) -> Linear {
  Linear { u: @v - b * @u, v: next - c * @u }
}

spec fn Linear.reduce(self, m: Int) -> Linear {
  if m > 0 { Linear { u: @u.floor_mod(m), v: @v.floor_mod(m) } } else { self }
}

// If this has an inverse, so does ux + v, modulo g.
spec fn Linear.norm(self, b: Int, c: Int) -> Int { @v * @v - b * @u * @v + c * @u * @u }

// What's left after dividing by g, as far down as the coefficient at `power`.
spec fn remainder(f: [Integer], power: Int, b: Int, c: Int) -> Linear {
  decreases f.size - power

  if power >= f.size { return Linear { u: 0, v: 0 } }
  remainder(f, power + 1, b, c).step(b, c, item(f, power))
}

// The quotient of f by x^2 + dx + e, modulo g.
spec fn cofactor(f: [Integer], power: Int, b: Int, c: Int, d: Int, e: Int) -> Linear {
  decreases f.size - power

  if power >= f.size { return Linear { u: 0, v: 0 } }
  cofactor(f, power + 1, b, c, d, e).step(b, c, remainder(f, power + 1, d, e).u)
}

proof fn reducing_keeps_step(r: Linear, s: Linear, b: Int, c: Int, x: Int, y: Int, m: Int) {
  require m > 0, r.is_like(s, m), x == y or divides(m, x - y)
  claim r.step(b, c, x).is_like(s.step(b, c, y).reduce(m), m)
}

// Quadratics that are alike modulo m leave remainders and cofactors that are too.
proof fn divisions_agree(f: [Integer], power: Int, g: Linear, h: Linear, k: Linear, m: Int) {
  require g.is_like(k, m), h.is_like(k, m)
  decreases f.size - power
  claim remainder(f, power, h.u, h.v).is_like(remainder(f, power, k.u, k.v), m)
  claim cofactor(f, power, g.u, g.v, h.u, h.v).is_like(cofactor(f, power, k.u, k.v, k.u, k.v), m)

  if power < f.size { divisions_agree(f, power + 1, g, h, k, m) }
}

// These are the remainder and the cofactor as `divide_twice` works them out, modulo the prime.
spec data Remainders { first: Linear, second: Linear }

spec fn Remainders.of(found: [Int; 4]) -> Remainders {
  [u, v, s, t] = found
  Remainders { first: Linear { u, v }, second: Linear { u: s, v: t } }
}

spec fn reduced(residues: [Int], power: Int, b: Int, c: Int, prime: Int) -> Remainders {
  decreases residues.size - power

  if power >= residues.size {
    return Remainders { first: Linear { u: 0, v: 0 }, second: Linear { u: 0, v: 0 } }
  }

  above = reduced(residues, power + 1, b, c, prime)
  next = if power < 0 { 0 } else { residues[power] }
  Remainders {
    first: above.first.step(b, c, next).reduce(prime),
    second: above.second.step(b, c, above.first.u).reduce(prime),
  }
}

spec fn are_residues(f: [Integer], residues: [Int], prime: Int) -> Bool {
  prime > 0
    and residues.size == f.size
    and every i in 0..f.size { residues[i] == f[i].value().floor_mod(prime) }
}

proof fn residues_agree(f: [Integer], residues: [Int], power: Int, b: Int, c: Int, prime: Int) {
  require are_residues(f, residues, prime)
  decreases f.size - power
  claim remainder(f, power, b, c).is_like(reduced(residues, power, b, c, prime).first, prime)
  claim cofactor(f, power, b, c, b, c).is_like(reduced(residues, power, b, c, prime).second, prime)

  if power < f.size {
    residues_agree(f, residues, power + 1, b, c, prime)
    spec exact = remainder(f, power + 1, b, c)
    spec above = reduced(residues, power + 1, b, c, prime)
    spec next = if power < 0 { 0 } else { residues[power] }
    reducing_keeps_step(exact, above.first, b, c, item(f, power), next, prime)
    reducing_keeps_step(
      cofactor(f, power + 1, b, c, b, c),
      above.second,
      b,
      c,
      exact.u,
      above.first.u,
      prime,
    )
  }
}

// The remainders for two quadratics differ by the cofactor times the quadratics' difference.
proof fn remainders_differ(f: [Integer], power: Int, b: Int, c: Int, d: Int, e: Int) {
  decreases f.size - power
  claim {
    s = cofactor(f, power, b, c, d, e)
    remainder(f, power, d, e).u - remainder(f, power, b, c).u
        == (b - d) * (s.v - b * s.u) + (c - e) * s.u
      and remainder(f, power, d, e).v - remainder(f, power, b, c).v
        == (c - e) * s.v - (b - d) * c * s.u
  }

  if power < f.size { remainders_differ(f, power + 1, b, c, d, e) }
}

// So if the cofactor has an inverse, only one of the quadratics can divide f (Hensel's lemma).
proof fn divisor_is_unique(f: [Integer], b: Int, c: Int, d: Int, e: Int, inverse: Int, m: Int) {
  require remainder(f, -1, b, c).vanishes(m), remainder(f, -1, d, e).vanishes(m)
  require divides(m, 1 - cofactor(f, -1, b, c, d, e).norm(b, c) * inverse)
  claim divides(m, b - d) and divides(m, c - e)

  remainders_differ(f, -1, b, c, d, e)
}

proof fn norms_agree(r: Linear, s: Linear, b: Int, c: Int, d: Int, e: Int, inverse: Int, m: Int) {
  require r.is_like(s, m),
    divides(m, b - d),
    divides(m, c - e),
    divides(m, 1 - s.norm(d, e) * inverse)
  claim divides(m, 1 - r.norm(b, c) * inverse)
}

// A quadratic factor ax^2 + bx + c of f. If the polynomial's own factor is linear, it's been
// multiplied by x, and the shift is 1.
spec data Split { a: Int, b: Int, c: Int, rest: [Integer], shift: Int }

spec fn Split.item(self, at: Int) -> Int { item(@rest, at + @shift) }

spec fn Split.gives(self, f: [Integer]) -> Bool {
  (@shift == 0 or (@shift == 1 and @c == 0))
    and f.size == @rest.size + 2 - @shift
    and every i in -1..f.size {
      item(f, i) == @c * @item(i) + @b * @item(i - 1) + @a * @item(i - 2)
    }
}

proof fn factor_divides(f: [Integer], split: Split, power: Int, b: Int, c: Int, m: Int) {
  require split.gives(f), -1 <= power <= f.size
  require divides(m, split.b - split.a * b), divides(m, split.c - split.a * c)
  decreases f.size - power
  claim remainder(f, power, b, c).is_like(
    Linear {
      u: split.a * split.item(power - 1),
      v: split.b * split.item(power - 1) + split.a * split.item(power - 2),
    },
    m,
  )

  if power < f.size { factor_divides(f, split, power + 1, b, c, m) }
}

// The sum of the first `size` coefficients. With all of them, it's the value at 1.
spec fn total(f: [Integer], size: Int) -> Int {
  if size <= 0 { 0 } else { total(f, size - 1) + item(f, size - 1) }
}

spec fn is_bound(f: [Integer], bound: Int) -> Bool {
  lead = item(f, f.size - 1).abs()
  item(f, 0) != 0
    and total(f, f.size) != 0
    and bound == lead * (lead + item(f, 0).abs() + total(f, f.size).abs())
}

proof fn totals_multiply(f: [Integer], split: Split, size: Int) {
  require split.gives(f), 0 <= size <= f.size
  claim total(f, size)
    == split.c * total(split.rest, size + split.shift)
      + split.b * total(split.rest, size + split.shift - 1)
      + split.a * total(split.rest, size + split.shift - 2)

  if size > 0 { totals_multiply(f, split, size - 1) }
}

proof fn factor_is_no_larger(a: Int, b: Int) {
  require a * b != 0
  claim a.abs() <= (a * b).abs() and b.abs() <= (a * b).abs()
}

proof fn product_is_bounded(a: Int, b: Int, most_a: Int, most_b: Int) {
  require a.abs() <= most_a, b.abs() <= most_b
  claim (a * b).abs() <= most_a * most_b
}

// Scaled to have f's leading coefficient, a factor is within the bound.
proof fn factor_is_small(f: [Integer], split: Split, bound: Int) {
  require split.gives(f), is_bound(f, bound), item(f, f.size - 1) != 0
  claim item(f, f.size - 1) == split.a * split.item(f.size - 3)
  claim (split.item(f.size - 3) * split.b).abs() <= bound
  claim (split.item(f.size - 3) * split.c).abs() <= bound

  spec lead = item(f, f.size - 1)
  prove split.item(f.size - 1) == 0 and split.item(f.size - 2) == 0
  prove lead == split.a * split.item(f.size - 3)
  factor_is_no_larger(split.a, split.item(f.size - 3))
  if split.c != 0 {
    prove item(f, 0) == split.c * split.item(0)
    factor_is_no_larger(split.c, split.item(0))
  }

  totals_multiply(f, split, f.size)
  factor_is_no_larger(split.a + split.b + split.c, total(split.rest, split.rest.size))
  spec most = lead.abs() + item(f, 0).abs() + total(f, f.size).abs()
  product_is_bounded(split.item(f.size - 3), split.b, lead.abs(), most)
  product_is_bounded(split.item(f.size - 3), split.c, lead.abs(), most)
}

spec fn is_out_of_range(n: Int, bound: Int, m: Int) -> Bool {
  m > 0 and (n + bound).floor_mod(m) > 2 * bound
}

proof fn small_is_in_range(n: Int, small: Int, bound: Int, m: Int) {
  require divides(m, n - small), small.abs() <= bound
  claim not is_out_of_range(n, bound, m)
}

spec data Search { f: [Integer], prime: Int, exponent: Int, bound: Int }

// A quadratic that divides f modulo the prime's power, and the inverse of its cofactor's norm.
spec data Lift { b: Int, c: Int, inverse: Int }

spec fn Search.is_cleared_by(self, b: Int, c: Int, lift: Lift) -> Bool {
  m = @prime.power(@exponent)
  lead = item(@f, @f.size - 1)
  divides(@prime, lift.b - b)
    and divides(@prime, lift.c - c)
    and divides(@prime, 1 - cofactor(@f, -1, b, c, b, c).norm(b, c) * lift.inverse)
    and remainder(@f, -1, lift.b, lift.c).vanishes(m)
    and (is_out_of_range(lift.b * lead, @bound, m) or is_out_of_range(lift.c * lead, @bound, m))
}

// No factor can be like x^2 + bx + c modulo the prime.
spec fn Search.is_cleared(self, b: Int, c: Int) -> Bool {
  opaque
  not remainder(@f, -1, b, c).vanishes(@prime) or any lift: Lift { @is_cleared_by(b, c, lift) }
}

proof fn non_divisor_is_cleared(search: Search, residues: [Int], b: Int, c: Int) {
  require are_residues(search.f, residues, search.prime)
  require reduced(residues, -1, b, c, search.prime).first != Linear { u: 0, v: 0 }
  claim search.is_cleared(b, c)

  residues_agree(search.f, residues, -1, b, c, search.prime)
  spec exact = remainder(search.f, -1, b, c)
  spec small = reduced(residues, -1, b, c, search.prime).first
  if exact.vanishes(search.prime) {
    residue_is_unique(exact.u, small.u, search.prime)
    residue_is_unique(exact.v, small.v, search.prime)
    residue_is_unique(exact.u, 0, search.prime)
    residue_is_unique(exact.v, 0, search.prime)
  }
}

proof fn lift_clears(search: Search, residues: [Int], b: Int, c: Int, lift: Lift) {
  require are_residues(search.f, residues, search.prime)
  require lift.b.floor_mod(search.prime) == b, lift.c.floor_mod(search.prime) == c
  require reduced(residues, -1, b, c, search.prime).second.norm(b, c).floor_mod(search.prime)
      * lift.inverse % search.prime
    == 1
  require remainder(search.f, -1, lift.b, lift.c).vanishes(search.prime.power(search.exponent))
  require is_out_of_range(
    lift.b * item(search.f, search.f.size - 1),
    search.bound,
    search.prime.power(search.exponent),
  )
    or is_out_of_range(
      lift.c * item(search.f, search.f.size - 1),
      search.bound,
      search.prime.power(search.exponent),
    )
  claim search.is_cleared(b, c)

  spec prime = search.prime
  spec small = reduced(residues, -1, b, c, prime).second
  residues_agree(search.f, residues, -1, b, c, prime)
  residue_is_like(lift.c, prime)
  norms_agree(cofactor(search.f, -1, b, c, b, c), small, b, c, b, c, lift.inverse, prime)
}

// Here g is a true factor, made monic modulo the prime's power.
proof fn true_factor_is_not_cleared(
  search: Search,
  g: Linear,
  b: Int,
  c: Int,
  small: Linear,
  lift: Lift,
) {
  require search.prime > 0, search.exponent >= 1, g.is_like(Linear { u: b, v: c }, search.prime)
  require remainder(search.f, -1, g.u, g.v).vanishes(search.prime.power(search.exponent))
  require small.u.abs() <= search.bound, small.v.abs() <= search.bound
  require divides(
    search.prime.power(search.exponent),
    g.u * item(search.f, search.f.size - 1) - small.u,
  )
  require divides(
    search.prime.power(search.exponent),
    g.v * item(search.f, search.f.size - 1) - small.v,
  )
  claim not search.is_cleared_by(b, c, lift)

  if search.is_cleared_by(b, c, lift) {
    spec f = search.f
    spec m = search.prime.power(search.exponent)
    spec lead = item(f, f.size - 1)
    spec s = cofactor(f, -1, g.u, g.v, lift.b, lift.c)
    divisions_agree(f, -1, g, Linear { u: lift.b, v: lift.c }, Linear { u: b, v: c }, search.prime)

    // The lift's inverse serves for g's cofactor too, so g is the lift, which then isn't too large.
    norms_agree(s, cofactor(f, -1, b, c, b, c), g.u, g.v, b, c, lift.inverse, search.prime)
    inverse_rises(s.norm(g.u, g.v), lift.inverse, search.prime, search.exponent)
    divisor_is_unique(
      f,
      g.u,
      g.v,
      lift.b,
      lift.c,
      raised_inverse(s.norm(g.u, g.v), lift.inverse, search.exponent),
      m,
    )
    combine(m, 1, g.u * lead - small.u, -lead, g.u - lift.b)
    combine(m, 1, g.v * lead - small.v, -lead, g.v - lift.c)
    small_is_in_range(lift.b * lead, small.u, search.bound, m)
    small_is_in_range(lift.c * lead, small.v, search.bound, m)
  }
}

spec fn Search.is_complete(self, lead_inverse: Int) -> Bool {
  lead = item(@f, @f.size - 1)
  @prime >= 2
    and @exponent >= 1
    and lead != 0
    and is_bound(@f, @bound)
    and divides(@prime, 1 - lead * lead_inverse)
    and every b in 0..@prime {
      every c in 0..@prime { @is_cleared(b, c) }
    }
}

// A factor would be like one of the quadratics that were tried, which then couldn't be cleared.
proof fn no_split_is_left(search: Search, lead_inverse: Int, split: Split) {
  require search.is_complete(lead_inverse)
  claim not split.gives(search.f)

  if split.gives(search.f) {
    spec f = search.f
    spec prime = search.prime
    spec m = prime.power(search.exponent)
    spec lead = item(f, f.size - 1)
    spec inverse = raised_inverse(lead, lead_inverse, search.exponent)
    spec small = Linear { u: split.item(f.size - 3) * split.b, v: split.item(f.size - 3) * split.c }
    spec g = Linear { u: small.u * inverse, v: small.v * inverse }
    factor_is_small(f, split, search.bound)
    inverse_rises(lead, lead_inverse, prime, search.exponent)
    made_monic(split.a, split.b, split.item(f.size - 3), lead, inverse, m)
    made_monic(split.a, split.c, split.item(f.size - 3), lead, inverse, m)
    factor_divides(f, split, -1, g.u, g.v, m)
    prove split.item(-2) == 0 and split.item(-3) == 0
    spec left = remainder(f, -1, g.u, g.v)

    spec b = g.u.floor_mod(prime)
    spec c = g.v.floor_mod(prime)
    divisions_agree(f, -1, g, g, Linear { u: b, v: c }, prime)
    base_divides(prime, search.exponent, left.u)
    combine(prime, 1, left.u, -1, left.u - remainder(f, -1, b, c).u)
    combine(prime, 1, left.v, -1, left.v - remainder(f, -1, b, c).v)
    prove remainder(f, -1, b, c).vanishes(prime)
    prove every lift: Lift { not search.is_cleared_by(b, c, lift) } by {
      true_factor_is_not_cleared(search, g, b, c, small, lift)
    }

    prove search.is_cleared(b, c)
  }
}

proof fn made_monic(a: Int, b: Int, scale: Int, lead: Int, inverse: Int, m: Int) {
  require lead == a * scale, divides(m, 1 - lead * inverse)
  claim divides(m, b - a * (scale * b * inverse))
    and divides(m, scale * b * inverse * lead - scale * b)
}

spec fn split_of(factor: Poly, rest: Poly) -> Split {
  q = factor.coefficients
  shift = 3 - q.size
  Split {
    a: item(q, 2 - shift),
    b: item(q, 1 - shift),
    c: item(q, -shift),
    rest: rest.coefficients,
    shift,
  }
}

proof fn nothing_is_left(poly: Poly, search: Search, lead_inverse: Int) {
  require search.f == poly.coefficients,
    search.prime >= 2,
    search.exponent >= 1,
    is_bound(search.f, search.bound)
  require item(search.f, search.f.size - 1).floor_mod(search.prime) * lead_inverse % search.prime
    == 1
  require every b in 0..search.prime {
    every c in 0..search.prime { search.is_cleared(b, c) }
  }

  claim has_no_simple_factor(poly)

  prove every factor: Poly {
    every rest: Poly { not splits_as(poly, factor, rest) }
  } by {
    no_split_is_left(search, lead_inverse, split_of(factor, rest))
  }
}

// The claims of `big` have their own word for a power.
proof fn powers_agree(base: Int, exponent: Int) {
  require exponent >= 0
  claim big.power(base, exponent) == base.power(exponent)

  if exponent > 0 { powers_agree(base, exponent - 1) }
}
