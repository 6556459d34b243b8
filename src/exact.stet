// The exact value of an antiderivative at a limit.
import big { Integer }
import ./antiderivative { Antiderivative, Square, Term }
import ./integers { exact_quotient, one }
import ./limit { Limit }
import ./piece { Piece }
import ./ratio { Ratio }
import ./zeros

// Every ratio here is positive.
pub type Constant =
  | unit
  | log(Ratio)
  | log_ratio(u: Ratio, d: Integer)  // √d ln|(u - √d)/(u + √d)|
  | arctan(u: Ratio, d: Integer)     // √d arctan(u/√d)
  | pi(d: Integer)                   // √d π

pub data Amount { coefficient: Ratio, constant: Constant }

// A sum in which like terms are collected, and none is 0.
pub type Exact { pub readonly amounts: List<Amount> }

pub fn Exact.new(amounts: [Amount]) -> Exact {
  var logs = List<Log>(), totals = Map<Constant, Ratio>()
  for Amount { coefficient, constant } in amounts {
    if constant is :log(ratio) {
      add_log(edit logs, Log { coefficient, of: ratio.top })
      add_log(edit logs, Log { coefficient: coefficient.neg(), of: ratio.bottom })
    } else {
      edit total = totals.get_or_insert(constant, Ratio.of(0))
      total = total.add(coefficient)
    }
  }

  collected =
    combine_logs(logs) + totals.map((constant, coefficient) => Amount { coefficient, constant })
  nonzero = collected.filter(amount => not amount.coefficient.is_zero())
  Exact { amounts: nonzero.sorted_by(amount => place(amount.constant)) }
}

table place(constant: Constant) -> Int {
  :unit            => 0
  :log(_)          => 1
  :log_ratio(_, _) => 2
  :arctan(_, _)    => 3
  :pi(_)           => 4
}

pub fn Exact.is_whole(self) -> Bool {
  @amounts.all(amount => amount.constant is :unit and amount.coefficient.is_whole())
}

pub fn Exact.sub(self, other: Exact) -> Exact {
  Exact(
    @amounts
      + other.amounts.map(amount => Amount { ..amount, coefficient: amount.coefficient.neg() })
  )
}

// A multiple of the logarithm of a positive integer.
data Log { coefficient: Ratio, of: Integer }

// Keeps the integers free of common factors, so that logarithms which can cancel always do.
fn add_log(edit logs: List<Log>, take added: Log) {
  var pending: List<Log> = [added]
  while pending.pop() is some(log) {
    if log.of == one or log.coefficient.is_zero() { continue }
    at = logs.find_where(other => integers.gcd(other.of, log.of) != one) else {
      logs.push(log)
      continue
    }

    other = logs.remove(at)
    common = integers.gcd(other.of, log.of)
    pending.push(Log { coefficient: log.coefficient, of: exact_quotient(log.of, common) })
    pending.push(Log { coefficient: other.coefficient, of: exact_quotient(other.of, common) })
    pending.push(Log { coefficient: log.coefficient.add(other.coefficient), of: common })
  }
}

// Joins logarithms whose coefficients have the same size, so that ln(3) - ln(2) is ln(3/2).
fn combine_logs(logs: [Log]) -> List<Amount> {
  var products = Map<Ratio, Ratio>()
  for log in logs {
    edit product = products.get_or_insert(log.coefficient.abs(), Ratio.of(1))
    product =
      product.mul(if log.coefficient.sign() > 0 { Ratio.whole(log.of) } else { Ratio(one, log.of) })
  }

  products.map((size, product) => if product.top.compare(product.bottom) > 0 {
    Amount { coefficient: size, constant: :log(product) }
  } else {
    Amount { coefficient: size.neg(), constant: :log(Ratio.of(1).div(product)) }
  })
}

// The limit mustn't be a pole, and if it's infinite, the function has to converge there.
pub fn value_at(function: Antiderivative, limit: Limit) -> Exact {
  var amounts = function.terms.filter_map(term => term_at(term, limit))
  if limit is :finite(x) {
    for fraction in function.fractions {
      amounts.push(Amount { coefficient: fraction_at(fraction, x), constant: :unit })
    }
  }

  Exact(amounts)
}

fn fraction_at(fraction: Piece, x: Ratio) -> Ratio {
  var value = fraction.top.value_at(x)
  for factor in fraction.factors { value = value.div(factor.base.value_at(x).pow(factor.power)) }
  value
}

// Returns none for 0.
fn term_at(term: Term, limit: Limit) -> Amount? {
  amount = try match (term.function, limit) {
    (:log(p), :finite(x)) => signed(1, :log(p.value_at(x).abs()))
    // As the sum converges, the multiples of ln|x| cancel, which leaves the leading coefficients.
    (:log(p), _) => signed(1, :log(Ratio.whole(p.leading())))
    (:log_ratio(Square { u, d }), :finite(x)) =>
      signed(u.value_at(x).sign(), :log_ratio(u.value_at(x).abs(), d))
    (:log_ratio(_), _) => none
    (:arctan(Square { u, d }), :finite(x)) => arctan_at(u.value_at(x), d)
    (:arctan(Square { u, d }), _) => Amount {
      coefficient: Ratio.of(zeros.sign_at(u.top, limit), 2),
      constant: :pi(d),
    }
  }

  Amount { ..amount, coefficient: amount.coefficient.mul(term.coefficient) }
}

// The functions of u are odd, so the sign of u comes outside them.
fn signed(sign: Int, take constant: Constant) -> Amount? {
  if sign == 0 { none } else { Amount { coefficient: Ratio.of(sign), constant } }
}

fn arctan_at(u: Ratio, d: Integer) -> Amount? {
  tangent_squared = u.mul(u).div(Ratio.whole(d))
  for (known, part_of_pi) in [(Ratio.of(1, 3), 6), (Ratio.of(1), 4), (Ratio.of(3), 3)] {
    if tangent_squared == known {
      return Amount { coefficient: Ratio.of(u.sign(), part_of_pi), constant: :pi(d) }
    }
  }

  signed(u.sign(), :arctan(u.abs(), d))
}
