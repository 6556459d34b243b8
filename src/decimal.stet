// Decimal approximations. Exact answers often subtract huge, nearly equal terms, which would leave
// nothing of a float, so this works in fixed point with as many bits as the terms need.
import big { Integer }
import ./exact { Amount, Constant, Exact }
import ./integers { one, zero }
import ./ratio { Ratio }

const usual_places = 10
const max_places = 30
const significant_digits = 6

// These cover the 30 places that are checked, and nearly always settle the rounding.
const first_bits = 112

// These leave ample room for the errors of rounding in the series, and for their sum.
const spare_bits = 64

// Is the size of the value, times 10^places, at least 100,000?
spec fn has_six_digits(value: Ratio, places: Int) -> Bool {
  value.top.value().abs() * 10.power(places) >= 100_000 * value.bottom.value()
}

// The number is scaled/10^places.
data Rounded { scaled: Integer, places: Size }

fn round(value: Ratio) -> Rounded {
  // It has ten places, or just enough more to reach the sixth significant digit, up to 30.
  claim 10 <= result.places <= 30
  claim result.places == 30 or has_six_digits(value, result.places)
  claim result.places == 10 or not has_six_digits(value, result.places - 1)

  // It's off by at most half of its last place.
  claim {
    bottom = value.bottom.value()
    2 * (result.scaled.value() * bottom - value.top.value() * 10.power(result.places)).abs()
      <= bottom
  }

  ten = Integer.from_int(10)
  enough = value.bottom.mul(ten.pow(significant_digits - 1))
  var places: Size = usual_places, top = value.top.mul(ten.pow(usual_places))
  while places < max_places and top.abs().compare(enough) < 0 {
    invariant top.value() == value.top.value() * 10.power(places)

    places += 1
    top = top.mul(ten)
  }

  scaled = top.div_rounded(value.bottom, :half_even) else panic("a ratio's bottom isn't 0")
  Rounded { scaled, places }
}

pub fn of_ratio(value: Ratio) -> Text {
  Rounded { scaled, places } = round(value)
  digits = scaled.magnitude.decimal().pad_start(places + 1, '0')
  point = digits.size - places
  "{if scaled.negative { "-" } else { "" }}{digits[..point]}.{digits[point..]}"
}

// Returns a number that's within 2^-first_bits of the value, and has the same decimal.
pub fn approximate(value: Exact) -> Ratio {
  rational =
    value.amounts.first_where(amount => amount.constant is :unit)?.coefficient else Ratio.of(0)
  others = value.amounts.filter(amount => amount.constant is not :unit)
  if others.is_empty() { return rational }

  // The others come to an irrational number, whose rounding is settled in the end, or else to 0, as
  // arctan(1/2) + arctan(1/3) - π/4 does. Then a tie would never be settled, so they're taken to be
  // 0 once they've canceled far beyond what numbers of their length could do by chance.
  bits_to_vanish = first_bits + 3 * others.sum(amount => length_in_bits(amount))
  var bits: Size = first_bits
  loop {
    rest = sum_within(others, bits)
    error = Ratio(one, one.shl(bits))
    estimate = rational.add(rest)
    if round(estimate.sub(error)) == round(estimate.add(error)) { return estimate }
    if bits >= bits_to_vanish and rest.abs().sub(error).sign() <= 0 { return rational }
    bits *= 2
  }
}

// The error is below 2^-right_bits.
fn sum_within(amounts: [Amount], right_bits: Size) -> Ratio {
  var total = Ratio.of(0)
  for Amount { coefficient, constant } in amounts {
    // An error in the constant is multiplied by its coefficient, and by any √d.
    bits = right_bits + spare_bits + bit_length(coefficient.top) + bit_length(radicand(constant))
    total = total.add(coefficient.mul(Ratio(Fixed { bits }.constant(constant), one.shl(bits))))
  }

  total
}

// This counts every integer that the amount is written with.
fn length_in_bits(amount: Amount) -> Int {
  argument = match amount.constant {
    :unit | :pi(_) => Ratio.of(1)
    :log(u) | :log_ratio(u, _) | :arctan(u, _) => u
  }

  coefficient = amount.coefficient
  [
    coefficient.top,
    coefficient.bottom,
    argument.top,
    argument.bottom,
    radicand(amount.constant),
  ].sum(n => bit_length(n))
}

fn bit_length(n: Integer) -> Size { n.magnitude.bit_length() }

fn radicand(constant: Constant) -> Integer {
  match constant {
    :unit | :log(_) => one
    :log_ratio(_, d) | :arctan(_, d) | :pi(d) => d
  }
}

// Arithmetic on integers that each stand for a number times 2^bits.
data Fixed { bits: Size }

fn Fixed.constant(self, constant: Constant) -> Integer {
  root = @sqrt(radicand(constant).shl(@bits))
  value = match constant {
    :unit => @one()
    :log(ratio) => @ln_ratio(ratio)
    :log_ratio(u, d) => {
      // This is |u^2 - d|/(u + √d)^2, which doesn't lose precision when u is close to √d.
      above = u.mul(u).sub(Ratio.whole(d)).abs()
      @ln_ratio(above).sub(@ln(@div(u.top, u.bottom).add(root)).mul_int(2))
    }
    :arctan(u, _) => @arctan(@div(@div(u.top, u.bottom), root))
    :pi(_) => @arctan(@one()).mul_int(4)
  }

  @mul(root, value)
}

fn Fixed.one(self) -> Integer { one.shl(@bits) }
fn Fixed.mul(self, a: Integer, b: Integer) -> Integer { a.mul(b).shr(@bits) }
fn Fixed.div(self, a: Integer, b: Integer) -> Integer { truncated(a.shl(@bits), b) }
fn Fixed.sqrt(self, a: Integer) -> Integer { a.magnitude.shl(@bits).sqrt().to_integer() }

fn truncated(a: Integer, b: Integer) -> Integer {
  a.div_rem_truncated(b)?.quotient else panic("the divisor isn't 0")
}

fn Fixed.ln_ratio(self, ratio: Ratio) -> Integer {
  @ln(ratio.top.shl(@bits)).sub(@ln(ratio.bottom.shl(@bits)))
}

// Takes a number that's at least 1.
fn Fixed.ln(self, a: Integer) -> Integer {
  halvings = bit_length(a) - 1 - @bits
  @ln_up_to_two(a.shr(halvings)).add(@ln_up_to_two(@one().mul_int(2)).mul_int(halvings))
}

// ln(a) = 2(y + y^3/3 + y^5/5 + …), where y = (a - 1)/(a + 1).
fn Fixed.ln_up_to_two(self, a: Integer) -> Integer {
  @odd_series(@div(a.sub(@one()), a.add(@one())), 1).mul_int(2)
}

// Takes a number that isn't negative. Halving the angle twice makes the series converge quickly.
fn Fixed.arctan(self, tangent: Integer) -> Integer {
  var y = copy tangent
  for _ in 0..2 { y = @div(y, @one().add(@sqrt(@one().add(@mul(y, y))))) }
  @odd_series(y, -1).mul_int(4)
}

// Adds up y + sign · y^3/3 + y^5/5 + sign · y^7/7 + …, for y from 0 to 1/2.
fn Fixed.odd_series(self, y: Integer, sign: Int) -> Integer {
  square = @mul(y, y)
  var total = copy zero, power = copy y, divisor = 1
  while not power.is_zero() {
    total = total.add(truncated(power, Integer.from_int(divisor)))
    power = @mul(power.abs(), square).mul_int(power.sign() * sign)
    divisor += 2
  }

  total
}
