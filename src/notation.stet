// Writes algebra on one line. Whatever follows a / is one number, power or group, so it reads one
// way only. A negative term starts with its minus sign.
import big { Integer }
import ./antiderivative { Antiderivative, Square, Term }
import ./exact { Amount, Exact }
import ./factor { Factor }
import ./fraction { Fraction }
import ./integers { one }
import ./piece { Piece }
import ./poly { Poly }
import ./ratio { Ratio }
import ./ratio_poly { RatioPoly }
import ./zeros { has_real_zero }

pub data Notation { variable: Text }

// Joins terms with their signs, and leaves out any that are 0.
pub fn sum(terms: [Text]) -> Text {
  // A second term that isn't negative or 0 is kept whole.
  claim if terms is [first, second] and second is not "" | "0" and not second.starts_with("-") {
    result == if first is "" | "0" { second } else { first + " + " + second }
  }

  var text = ""
  for term in terms {
    if term == "0" { continue }
    if text.is_empty() {
      text.add(term)
    } else if term.strip_prefix("-") is some(size) {
      text.add(" - {size}")
    } else {
      text.add(" + {term}")
    }
  }

  if text.is_empty() { "0" } else { text }
}

// Writes a coefficient before `rest`, as in -(3/2)A. An empty `rest` stands for 1.
pub fn multiple(coefficient: Ratio, rest: Str, gap: Str = "") -> Text {
  if coefficient.is_zero() or rest.is_empty() { return "{coefficient}" }
  size = coefficient.abs()
  before = if not size.is_whole() {
    "({size}){gap}"
  } else if size.top == one {
    ""
  } else {
    "{size}{gap}"
  }

  "{minus(coefficient.sign())}{before}{rest}"
}

// Writes a coefficient around `rest`, as in -3x^2/2.
pub fn monomial(coefficient: Ratio, rest: Str) -> Text {
  top = multiple(Ratio.whole(coefficient.top), rest)
  if coefficient.is_whole() { top } else { "{top}/{coefficient.bottom}" }
}

pub fn minus(sign: Int) -> Str {
  if sign < 0 { "-" } else { "" }
}

pub fn raised(base: Str, exponent: Int) -> Text {
  match exponent {
    0 => ""
    1 => base
    else => "{base}^{exponent}"
  }
}

// Puts parentheses around a sum, so that it can be multiplied or divided.
pub fn grouped(text: Str) -> Text {
  if text.contains(" + ") or text.contains(" - ") { "({text})" } else { text }
}

pub fn Notation.poly(self, poly: Poly) -> Text { @ratio_poly(RatioPoly(poly)) }

pub fn Notation.ratio_poly(self, poly: RatioPoly) -> Text {
  var terms = List<Text>()
  for power in reverse 0..=poly.degree() {
    terms.push(monomial(poly.coefficient(power), raised(@variable, power)))
  }

  sum(terms)
}

pub fn Notation.fraction(self, fraction: Fraction) -> Text {
  Fraction { top, bottom } = fraction
  if bottom.degree() == 0 { return @ratio_poly(RatioPoly(top, bottom.leading())) }
  is_bare_power = bottom.leading() == one and bottom.coefficients.count(n => not n.is_zero()) == 1
  "{@numerator(top)}/{if is_bare_power { @poly(bottom) } else { "({@poly(bottom)})" }}"
}

pub fn Notation.piece(self, piece: Piece) -> Text {
  if piece.top.is_zero() or piece.factors.is_empty() { return @ratio_poly(piece.top) }
  "{@numerator(piece.top.top)}/{@denominator(piece.top.bottom, piece.factors)}"
}

pub fn Notation.denominator(self, constant: Integer, factors: [Factor]) -> Text {
  product = multiple(Ratio.whole(constant), @factors(factors))
  if constant == one and factors.size == 1 { product } else { "({product})" }
}

// Writes the factors side by side, as in x^2(x - 1). With none, the text is empty.
pub fn Notation.factors(self, factors: [Factor]) -> Text {
  factors.map(factor => raised(grouped(@poly(factor.base)), factor.power)).join("")
}

// Brings any leading minus outside, as in -(x - 1).
fn Notation.numerator(self, top: Poly) -> Text {
  sign = top.leading().sign()
  "{minus(sign)}{grouped(@poly(top.scale(Integer.from_int(sign))))}"
}

pub fn Notation.antiderivative(self, function: Antiderivative) -> Text {
  sum(
    function.fractions.map(fraction => @piece(fraction)) + function.terms.map(term => @term(term))
  )
}

fn Notation.term(self, term: Term) -> Text {
  match term.function {
    :log(p) => {
      is_positive = not has_real_zero(p)
      multiple(term.coefficient, if is_positive { "ln({@poly(p)})" } else { "ln|{@poly(p)}|" }, " ")
    }
    :arctan(Square { u, d }) =>
      root_multiple(term.coefficient, d, arctan(@poly(u.top), u.bottom, d))
    :log_ratio(Square { u, d }) => {
      root_multiple(term.coefficient, d, log_ratio(@poly(u.top), u.bottom, d))
    }
  }
}

pub fn exact_value(value: Exact) -> Text { sum(value.amounts.map(each => amount(each))) }

fn amount(amount: Amount) -> Text {
  coefficient = amount.coefficient
  match amount.constant {
    :unit => "{coefficient}"
    :log(ratio) => multiple(coefficient, "ln({ratio})", " ")
    :log_ratio(u, d) => root_multiple(coefficient, d, log_ratio("{u.top}", u.bottom, d))
    :arctan(u, d) => root_multiple(coefficient, d, arctan("{u.top}", u.bottom, d))
    :pi(d) => monomial(coefficient, "π{root(d)}")
  }
}

// Writes one root of a quadratic with irrational roots, as in 1/2 - √5/2.
pub fn quadratic_root(quadratic: Poly, is_larger: Bool) -> Text {
  (s, d) = integers.simplify_root(quadratic.discriminant())
  offset = Ratio(if is_larger { s } else { s.neg() }, quadratic.leading().mul_int(2))
  sum(["{quadratic.derivative().root()}", monomial(offset, root(d))])
}

// Writes √d, which is empty if d is 1.
fn root(d: Integer) -> Text {
  if d == one { "" } else { "√{d}" }
}

// Writes a coefficient and √d before a function, as in -(2√3/3) arctan(2).
fn root_multiple(coefficient: Ratio, d: Integer, function: Str) -> Text {
  if d == one { return multiple(coefficient, function, " ") }
  size = monomial(coefficient.abs(), root(d))
  "{minus(coefficient.sign())}{if coefficient.is_whole() { size } else { "({size})" }} {function}"
}

// Writes arctan(u/√d), where u is top/bottom.
fn arctan(top: Str, bottom: Integer, d: Integer) -> Text {
  if bottom == one and d == one { return "arctan({top})" }
  divisor = multiple(Ratio.whole(bottom), root(d))
  "arctan({grouped(top)}/{if bottom == one or d == one { divisor } else { "({divisor})" }})"
}

// Writes ln|(u - √d)/(u + √d)|, where u is top/bottom.
fn log_ratio(top: Str, bottom: Integer, d: Integer) -> Text {
  offset = multiple(Ratio.whole(bottom), root(d))
  "ln|({top} - {offset})/({top} + {offset})|"
}
