// Works out a definite value a second way, to check the one that's printed.
//
// Nothing here simplifies, and it shares no series with decimal.stet. Keep it apart from that and
// from exact.stet, or one slip could change both answers.
import big { Integer }
import ./antiderivative { Antiderivative, Function, Square, Term }
import ./exact { Exact }
import ./integers { one, zero }
import ./limit { Limit }
import ./ratio { Ratio }

const tolerance = Ratio.of(1, 10).pow(30)

// This is well beyond the tolerance, to leave room for the errors of rounding.
const sum_bits = 140

// Is `value` the change in the function from one limit to the other? Its rational part has to be
// exactly right, and `approximation`, which stands for all of it, right to within the tolerance.
pub fn confirms(
  function: Antiderivative,
  from: Limit,
  to: Limit,
  value: Exact,
  approximation: Ratio,
) -> Bool {
  if not (from.is_finite() and to.is_finite() or levels_off(function)) { return false }

  rational = rational_part(function, to).sub(rational_part(function, from))
  claimed = value.amounts.first_where(amount => amount.constant is :unit)?.coefficient
  if rational != (claimed else Ratio.of(0)) { return false }

  var rest = copy zero
  for term in function.terms { rest = rest.add(term_at(term, to)).sub(term_at(term, from)) }
  error = rational.add(Ratio(rest, one.shl(sum_bits))).sub(approximation)
  error.abs().sub(tolerance).sign() < 0
}

// To have a limit at infinity, its fractions have to vanish, and its multiples of ln|x| cancel.
fn levels_off(function: Antiderivative) -> Bool {
  var growth = Ratio.of(0)
  for term in function.terms {
    if term.function is :log(p) {
      growth = growth.add(term.coefficient.mul(Ratio.of(p.degree())))
    }
  }

  growth.is_zero() and function.fractions.all(fraction => fraction.has_no_whole_part())
}

fn rational_part(function: Antiderivative, limit: Limit) -> Ratio {
  var total = Ratio.of(0)
  :finite(x) = limit else return total
  for fraction in function.fractions {
    var below = Ratio.of(1)
    for factor in fraction.factors { below = below.mul(factor.base.value_at(x).pow(factor.power)) }
    total = total.add(fraction.top.value_at(x).div(below))
  }

  total
}

// Returns the value times 2^sum_bits. At infinity, a logarithm leaves out its multiple of ln|x|.
fn term_at(term: Term, limit: Limit) -> Integer {
  (times, area) = as_area(term.function, limit)
  top = term.coefficient.top.mul(times)
  extra_bits = top.magnitude.bit_length()
  quotient(top.mul(area.scaled(sum_bits + extra_bits)), term.coefficient.bottom.shl(extra_bits))
}

// The area under 1/(1 - kt^2), from 0 to rise/run. The run isn't negative, and is 0 for infinity.
// If k is -1 that's an inverse tangent, and if k is 1 it's half of a logarithm.
data Area { k: Integer, rise: Integer, run: Integer }

// Writes the function's value as a whole multiple of an area.
fn as_area(function: Function, limit: Limit) -> (Integer, Area) {
  match function {
    :log(p) => {
      size = (if limit is :finite(x) { p.value_at(x) } else { Ratio.whole(p.leading()) }).abs()
      area = Area { k: one, rise: size.top.sub(size.bottom), run: size.top.add(size.bottom) }
      (Integer.from_int(2), area)
    }
    :arctan(square) => {
      (top, bottom) = u_at(square, limit)
      (copy square.d, Area { k: square.d.neg(), rise: top, run: square.d.mul(bottom) })
    }
    :log_ratio(square) => {
      (top, bottom) = u_at(square, limit)
      d = square.d
      area = if top.pow(2).compare(d.mul(bottom.pow(2))) < 0 {
        Area { k: d, rise: top, run: d.mul(bottom) }
      } else {
        Area { k: d, rise: bottom.mul_int(top.sign()), run: top.abs() }
      }

      (d.mul_int(-2), area)
    }
  }
}

// Returns the top and bottom of u. At infinity, the bottom is 0 and only the leading term is left.
fn u_at(square: Square, limit: Limit) -> (Integer, Integer) {
  u = square.u
  :finite(x) = limit else return (u.top.leading().mul(limit.top().pow(u.degree())), copy zero)
  value = u.value_at(x)
  (value.top, value.bottom)
}

// Returns the area times 2^bits, by Borchardt's method. Each pair of means halves the angle, and
// then the area is (1 + z/3 + z^2/5 + …) rise/a, where z = 1 - (g/a)^2.
fn Area.scaled(self, bits: Size) -> Integer {
  var a = @run.shl(bits), g = root(@run.pow(2).sub(@k.mul(@rise.pow(2))).shl(2 * bits))
  while a.sub(g).abs().shl(12).compare(a) > 0 {
    a = a.add(g).shr(1)
    g = root(a.mul(g))
  }

  z = quotient(a.pow(2).sub(g.pow(2)).shl(bits), a.pow(2))
  var series = copy zero, power = one.shl(bits), divisor = 1
  while power.abs().compare(one) > 0 {
    series = series.add(quotient(power, Integer.from_int(divisor)))
    power = power.mul(z).shr(bits)
    divisor += 2
  }

  quotient(series.mul(@rise).shl(bits), a)
}

fn root(n: Integer) -> Integer {
  require n.sign() > 0  // Otherwise the limit is a pole.

  n.magnitude.sqrt().to_integer()
}

fn quotient(n: Integer, divisor: Integer) -> Integer {
  n.div_rem_floor(divisor)?.quotient else panic("the divisor isn't 0")
}
