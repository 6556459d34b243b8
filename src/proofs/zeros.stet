// Why coefficients of one sign show that a polynomial has that sign across an interval.
part of zeros

// These are the numerators of high - low, x - low and high - x.
spec fn gap(low: Limit, high: Limit) -> Int {
  high.top().value() * low.bottom().value() - low.top().value() * high.bottom().value()
}

spec fn u(low: Limit, x: Ratio) -> Int {
  x.top.value() * low.bottom().value() - low.top().value() * x.bottom.value()
}

spec fn v(high: Limit, x: Ratio) -> Int {
  high.top().value() * x.bottom.value() - x.top.value() * high.bottom().value()
}

// Mixing the limits in the proportion u to v gives x, with both its parts multiplied by the gap.
spec fn mixed_top(low: Limit, high: Limit, x: Ratio) -> Int {
  high.top().value() * u(low, x) + low.top().value() * v(high, x)
}

spec fn mixed_bottom(low: Limit, high: Limit, x: Ratio) -> Int {
  high.bottom().value() * u(low, x) + low.bottom().value() * v(high, x)
}

spec fn in_u_and_v(coefficients: [Integer], low: Limit, high: Limit, x: Ratio) -> Int {
  form(coefficients, coefficients.size, u(low, x), v(high, x))
}

spec fn is_substituted(
  new: [Integer],
  original: [Integer],
  low: Limit,
  high: Limit,
  x: Ratio,
) -> Bool {
  in_u_and_v(new, low, high, x)
    == form(original, new.size, mixed_top(low, high, x), mixed_bottom(low, high, x))
}

spec fn is_times_linear(before: [Integer], after: [Integer], s: Int, t: Int) -> Bool {
  after.size == before.size + 1 and every i in 0..after.size {
    item(after, i) == s * item(before, i - 1) + t * item(before, i)
  }
}

proof fn linear_multiplies(before: [Integer], after: [Integer], s: Int, t: Int, a: Int, b: Int) {
  require is_times_linear(before, after, s, t)
  claim form(after, after.size, a, b) == (s * a + t * b) * form(before, before.size, a, b)

  linear_multiplies_prefix(before, after, s, t, after.size, a, b)
}

proof fn linear_multiplies_prefix(
  before: [Integer],
  after: [Integer],
  s: Int,
  t: Int,
  size: Int,
  a: Int,
  b: Int,
) {
  require is_times_linear(before, after, s, t), 0 <= size <= after.size
  claim form(after, size, a, b)
    == t * form(before, size, a, b) + s * a * form(before, size - 1, a, b)

  if size > 0 {
    linear_multiplies_prefix(before, after, s, t, size - 1, a, b)
  }
}

proof fn forms_add(
  f: [Integer],
  g: [Integer],
  total: [Integer],
  times: Int,
  size: Int,
  a: Int,
  b: Int,
) {
  require every i in 0..size { item(total, i) == item(f, i) + times * item(g, i) }
  claim form(total, size, a, b) == form(f, size, a, b) + times * form(g, size, a, b)

  if size > 0 { forms_add(f, g, total, times, size - 1, a, b) }
}

proof fn form_scales(f: [Integer], size: Int, scale: Int, a: Int, b: Int) {
  require size >= 1
  claim form(f, size, scale * a, scale * b) == scale.power(size - 1) * form(f, size, a, b)

  power_of_product(scale, a, size - 1)
  if size > 1 { form_scales(f, size - 1, scale, a, b) }
}

proof fn form_has_sign(f: [Integer], size: Int, sign: Int, a: Int, b: Int) {
  require size >= 1, a >= 0, b >= 0, a + b > 0
  require every i in 0..size { sign * item(f, i) > 0 }
  claim sign * form(f, size, a, b) > 0

  if size > 1 { form_has_sign(f, size - 1, sign, a, b) }
}

proof fn one_sign_is_enough(poly: Poly, new: [Integer], sign: Int, low: Limit, high: Limit) {
  require new.size == poly.coefficients.size >= 1, gap(low, high) > 0
  require every x: Ratio { is_substituted(new, poly.coefficients, low, high, x) }
  require every i in 0..new.size { sign * item(new, i) > 0 }
  claim has_sign(poly, sign, low, high)

  prove every x: Ratio {
    if is_between(low, x, high) {
      sign * form(poly.coefficients, new.size, x.top.value(), x.bottom.value()) > 0
    }
  } by {
    prove is_substituted(new, poly.coefficients, low, high, x)
    prove mixed_top(low, high, x) == gap(low, high) * x.top.value()
    prove mixed_bottom(low, high, x) == gap(low, high) * x.bottom.value()
    prove u(low, x) >= 0 and v(high, x) >= 0
    prove u(low, x) + v(high, x) > 0
    form_has_sign(new, new.size, sign, u(low, x), v(high, x))
    form_scales(poly.coefficients, new.size, gap(low, high), x.top.value(), x.bottom.value())
  }
}

proof fn intervals_join(poly: Poly, sign: Int, low: Limit, middle: Limit, high: Limit) {
  require has_sign(poly, sign, low, middle), has_sign(poly, sign, middle, high)
  claim has_sign(poly, sign, low, high)
}
