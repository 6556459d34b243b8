// Finds where a polynomial is zero in an interval, exactly and without factoring it.
//
// Every x between a/b and c/d is (cu + av)/(du + bv) for some u and v that aren't negative. Putting
// that into the polynomial gives one in u and v. If its coefficients all have one sign, there's no
// zero between, and if they change sign once, there's just one (Descartes' rule of signs).
// Otherwise the interval is split in two.
part proofs/zeros

import big { Integer }
import ./factor { factorize }
import ./integers { Whole, one, zero }
import ./limit { Limit, is_between, is_in_order, order_is_transitive, split_point }
import ./poly { Poly, item }
import ./ratio { Ratio, Value }

// The value at top/bottom of the first `size` coefficients, times bottom^(size - 1).
pub spec fn form(coefficients: [Integer], size: Int, top: Int, bottom: Int) -> Int {
  if size <= 0 { return 0 }
  form(coefficients, size - 1, top, bottom) * bottom
    + item(coefficients, size - 1) * top.power(size - 1)
}

// At every rational number from `low` to `high`, `sign` times the polynomial is at least 1/n.
pub spec fn clears(poly: Poly, sign: Int, n: Int, low: Limit, high: Limit) -> Bool {
  size = poly.coefficients.size
  n > 0 and every x: Value {
    if is_between(low, x, high) {
      n * (sign * form(poly.coefficients, size, x.top, x.bottom)) >= x.bottom.power(size - 1)
    }
  }
}

// It stays some fixed distance above 0, or below it. That rules out an irrational zero too, even a
// repeated one where the sign doesn't change, since the rational numbers come as close as you like.
pub spec fn avoids_zero(poly: Poly, low: Limit, high: Limit) -> Bool {
  any n: Whole {
    clears(poly, 1, n.value, low, high) or clears(poly, -1, n.value, low, high)
  }
}

// There's one zero between these, or at one of them.
pub data Bracket { low: Limit, high: Limit }

// This has the polynomial's sign at a finite limit. At an infinite one, only the leading term is
// left, so it has the sign that the polynomial ends up with.
pub spec fn height(poly: Poly, limit: Limit) -> Int {
  size = poly.coefficients.size
  match limit {
    :minus_infinity => form(poly.coefficients, size, -1, 0)
    :finite(x) => form(poly.coefficients, size, x.top.value(), x.bottom.value())
    :infinity => form(poly.coefficients, size, 1, 0)
  }
}

// It's zero at an end, or has opposite signs at the two, and so is zero somewhere between.
pub spec fn Bracket.has_zero_of(self, poly: Poly) -> Bool {
  height(poly, @low).sign() * height(poly, @high).sign() <= 0
}

pub spec fn Bracket.is_within(self, low: Limit, high: Limit) -> Bool {
  is_in_order(low, @low) and not is_in_order(@high, @low) and is_in_order(@high, high)
}

// Brackets each zero, from left to right. The polynomial mustn't have a repeated factor, nor a
// rational root unless it's linear.
pub fn find(poly: Poly, low: Limit, high: Limit) -> List<Bracket> {
  require poly.degree() >= 1, low.is_before(high)
  claim if result.is_empty() { avoids_zero(poly, low, high) }
  claim every bracket in result { bracket.is_within(low, high) and bracket.has_zero_of(poly) }

  var found = List<Bracket>(), left = copy low, rights: List<Limit> = [high]
  var sign = sign_at(poly, low)
  spec var n = 1  // Until a zero is found, the polynomial has stayed 1/n away from 0.
  while rights.last() is some(last) {
    invariant if rights.is_empty() { left == high } else { rights[0] == high }
    invariant sign == height(poly, left).sign() and is_in_order(low, left)
    invariant if rights.last() is some(next) { not is_in_order(next, left) }
    invariant every i in 1..rights.size { not is_in_order(rights[i - 1], rights[i]) }
    invariant every each in rights { is_in_order(each, high) }
    invariant if found.is_empty() {
      left == low or (sign != 0 and clears(poly, sign, n, low, left))
    }

    right = copy last
    proof order_is_transitive(low, left, right)
    signs = signs_between(poly, left, right)
    right_sign = sign_at(poly, right)
    if sign * right_sign > 0
        and suits_rule_of_signs(left, right)
        and signs.all(each => each == sign) {
      spec next = clearance(poly, left, right)
      proof if left != low and found.is_empty() {
        intervals_join(poly, sign, n, next, low, left, right)
      }

      spec n = if left == low { next } else { max(n, next) }
    } else if sign * right_sign <= 0 and sign_changes(signs) <= 1 {
      found.push(Bracket { low: left, high: right })
      sign = right_sign
    } else {
      middle = Limit.finite(split_point(left, right))
      proof order_is_transitive(middle, right, high)
      rights.push(middle)
      continue
    }

    left = right
    _ = rights.pop()
  }

  found
}

// The polynomial mustn't be a constant.
pub fn has_real_zero(poly: Poly) -> Bool {
  if poly.degree() % 2 == 1 { return true }
  if poly.degree() == 2 { return poly.discriminant().sign() >= 0 }

  // A polynomial in x^k is far quicker to search in u = x^k, over the values that u can take.
  k = poly.exponent_gcd()
  low: Limit = if k % 2 == 0 { :finite(Ratio.of(0)) } else { :minus_infinity }
  factors = factorize(poly.in_terms_of_power(k)).factors()
  factors.any(factor => not find(factor.base, low, :infinity).is_empty())
}

pub fn sign_at(poly: Poly, limit: Limit) -> Int {
  claim result == height(poly, limit).sign()

  top = limit.top()
  bottom = limit.bottom()
  var total = copy zero, top_power = copy one
  for done, coefficient in poly.coefficients {
    invariant total.value() == form(poly.coefficients, done, top.value(), bottom.value())
    invariant top_power.value() == top.value().power(done)

    total = total.mul(bottom).add(coefficient.mul(top_power))
    top_power = top_power.mul(top)
  }

  total.sign()
}

// Splits the bracket in two, and keeps the part that holds the zero.
pub fn Bracket.narrow(edit self, poly: Poly) {
  claim if (old @low).is_before(old @high) { @is_within(old @low, old @high) }
  claim if (old self).has_zero_of(poly) { @has_zero_of(poly) }

  middle = Limit.finite(split_point(@low, @high))
  if sign_at(poly, @low) * sign_at(poly, middle) > 0 { @low = middle } else { @high = middle }
}

// The substitution covers an interval that has some length and at least one finite end.
fn suits_rule_of_signs(low: Limit, high: Limit) -> Bool {
  claim result == (gap(low, high) > 0)

  low.top().mul(high.bottom()).compare(high.top().mul(low.bottom())) < 0
}

fn sign_changes(signs: [Int]) -> Int {
  nonzero = signs.filter(sign => sign != 0)
  max(nonzero.chunks_by(sign => sign).size - 1, 0)
}

// Returns the signs of the coefficients after the substitution, from the low end to the high.
fn signs_between(poly: Poly, low: Limit, high: Limit) -> List<Int> {
  require poly.degree() >= 1
  claim result.size == poly.coefficients.size and every sign in result { -1 <= sign <= 1 }
  claim every sign in -1..=1 {
    if sign != 0 and gap(low, high) > 0 and result.all(each => each == sign) {
      clears(poly, sign, clearance(poly, low, high), low, high)
    }
  }

  substituted = substitute(poly.coefficients, low, high)
  signs = substituted.map(coefficient => coefficient.sign())
  prove every sign in -1..=1 {
    if sign != 0 and gap(low, high) > 0 and signs.all(each => each == sign) {
      clears(poly, sign, clearance(poly, low, high), low, high)
    }
  } by {
    prove every i in 0..substituted.size { signs[i] == sign and sign * item(substituted, i) > 0 }
    one_sign_is_enough(poly, substituted, sign, low, high)
  }

  signs
}

// Works out the polynomial in u and v, by Horner's rule from the constant term up.
fn substitute(coefficients: [Integer], low: Limit, high: Limit) -> List<Integer> {
  claim result.size == coefficients.size
  claim every x: Value { is_substituted(result, coefficients, low, high, x) }

  var total = List<Integer>(), top_power: List<Integer> = [one]
  for done, coefficient in coefficients {
    invariant total.size == done and top_power.size == done + 1
    invariant every x: Value { is_substituted(total, coefficients, low, high, x) }
    invariant every x: Value {
      in_u_and_v(top_power, low, high, x) == mixed_top(low, high, x).power(done)
    }

    widened = times_linear(total, high.bottom(), low.bottom())
    next_total = List.filled_by(done + 1, at => widened[at].add(coefficient.mul(top_power[at])))
    next_power = times_linear(top_power, high.top(), low.top())
    prove every x: Value { is_substituted(next_total, coefficients, low, high, x) } by {
      linear_multiplies(
        total,
        widened,
        high.bottom().value(),
        low.bottom().value(),
        u(low, x),
        v(high, x),
      )
      forms_add(
        widened,
        top_power,
        next_total,
        coefficient.value(),
        done + 1,
        u(low, x),
        v(high, x),
      )
    }

    prove every x: Value {
      in_u_and_v(next_power, low, high, x) == mixed_top(low, high, x).power(done + 1)
    } by {
      linear_multiplies(
        top_power,
        next_power,
        high.top().value(),
        low.top().value(),
        u(low, x),
        v(high, x),
      )
    }

    total = next_total
    top_power = next_power
  }

  total
}

// Multiplies a polynomial in u and v by su + tv.
fn times_linear(coefficients: [Integer], s: Integer, t: Integer) -> List<Integer> {
  claim is_times_linear(coefficients, result, s.value(), t.value())

  List.filled_by(coefficients.size + 1, at => {
    from_u = if at > 0 { s.mul(coefficients[at - 1]) } else { copy zero }
    if at < coefficients.size { from_u.add(t.mul(coefficients[at])) } else { from_u }
  })
}
