// Reads a fraction as a person would type it, such as (3x^2 + 1)/(x(x - 1)^2).
//
// Each rule of this grammar has a method, and each refusal has a function in parse/refusals.stet.
//
//   sum          = product, and then any more that each start with + or -
//   product      = signed_power {("*" | "·" | "×" | "/") signed_power | power}
//   signed_power = {"+" | "-"} power
//   power        = atom [("^" | "**") exponent]
//   exponent     = {"+" | "-"} digits, with or without parentheses
//   atom         = "(" sum ")" | "[" sum "]" | number | letter
part parse/refusals

import big { Integer }
import scan
import system
import ./fraction { Fraction }
import ./poly { Poly }
import ./ratio { Ratio }
import ./size { Exponent, TooLarge }

// The variable is none if the text had only numbers.
pub data Formula { fraction: Fraction, variable: Text? }

// The column counts characters, from 1.
pub data Mistake { message: Text, column: Int }

// What a text was typed as.
pub type Role = fraction | limit

type Parser { input: scan.Scanner, role: Role, variable: Text? = none }

const digits = ascii_set("0123456789")

// Each line end has only blank space before it, or only blank space after it.
spec fn is_on_one_line(text: Str) -> Bool {
  every at in 0..text.size {
    if text[at] is '\n' | '\r' {
      (every i in 0..at { text[i].is_space() }) or (every i in at..text.size { text[i].is_space() })
    }
  }
}

pub fn formula(text: Str, role: Role = :fraction) -> Formula {
  // It's within the size limits, as is each sum, product, power and number that it's made from.
  claim if succeeds { size.fits(result.fraction) }
  claim if succeeds { is_on_one_line(text) }

  check_one_line(text)
  check_points(text)

  // Text that's pasted from a document has this minus. It stays one character, for the columns.
  plain = text.replace("−", "-")
  var parser = Parser { input: scan.new(plain), role }
  fraction = parser.sum() catch TooDeep(_) { fail parser.too_deep() }
  if parser.input.skip_to_token() is not none { fail parser.unexpected("an operator") }
  Formula { fraction, variable: parser.variable }
}

fn Parser.sum(edit self) -> Fraction {
  max_depth 1000  // This keeps the stack from overflowing.
  claim if succeeds { size.fits(result) }

  var total = @product()
  while @input.skip_to_token() is some('+' | '-') {
    invariant size.fits(total)  // The limits apply to each partial sum too.

    start = @input.offset()
    term = @product()
    total = size.sum(total, term) catch e { fail @too_large(start, e) }
  }

  total
}

fn Parser.product(edit self) -> Fraction {
  claim if succeeds { size.fits(result) }

  var total = @signed_power(), follows_division = false
  loop {
    invariant size.fits(total)  // The limits apply to each partial product too.

    next = @input.skip_to_token() else return total
    start = @input.offset()
    factor = if @input.eat("*") or @input.eat("·") or @input.eat("×") {
      follows_division = false
      @signed_power()
    } else if @input.eat("/") {
      follows_division = true
      divisor_start = @token_start()
      @reciprocal(@signed_power(), divisor_start)
    } else if next is '(' | '[' | 'a'..='z' {
      @check_side_by_side(follows_division)
      @power()
    } else {
      return total
    }

    total = size.product(total, factor) catch e { fail @too_large(start, e) }
  }
}

fn Parser.signed_power(edit self) -> Fraction {
  claim if succeeds { size.fits(result) }

  if @eat_signs() { @power().neg() } else { @power() }
}

// Returns true if the signs come to a minus.
fn Parser.eat_signs(edit self) -> Bool {
  var is_negative = false
  loop {
    if @input.eat_token("-") {
      is_negative = not is_negative
    } else if not @input.eat_token("+") {
      return is_negative
    }
  }
}

fn Parser.power(edit self) -> Fraction {
  claim if succeeds { size.fits(result) }

  start = @token_start()
  base = @atom()
  if not (@input.eat_token("^") or @input.eat_token("**")) { return base }

  (is_negative, exponent) = @exponent()
  factor = if is_negative { @reciprocal(base, start) } else { base }
  size.raised(factor, exponent) catch e { fail @too_large(start, e) }
}

// Returns whether the exponent is negative, and its size.
fn Parser.exponent(edit self) -> (Bool, Exponent) {
  is_enclosed = @input.eat_token("(")
  is_negative = @eat_signs()
  start = @token_start()
  written = @input.eat_word(digits)
  has_more = @input.rest.starts_with(".") or (is_enclosed and not @input.eat_token(")"))
  if written.is_empty() or has_more { fail @exponent_not_integer(start) }

  exponent = read_exponent(written) else fail @too_large(start, :exponent)
  if not is_enclosed { @check_not_root(exponent, start) }
  (is_negative, exponent)
}

fn read_exponent(written: Str) -> Exponent? { Exponent.of(try written.to_int()) }

fn Parser.atom(edit self) -> Fraction {
  claim if succeeds { size.fits(result) }

  start = @token_start()
  found = match @input.peek_byte() {
    some('(') => @group("(", ")")
    some('[') => @group("[", "]")
    some('0'..='9' | '.') => Fraction.constant(@number())
    some('a'..='z') => @letter()
    else => fail @unexpected("a number, a lowercase letter or (")
  }

  size.checked(found) catch e { fail @too_large(start, e) }
}

fn Parser.group(edit self, open: Str, close: Str) -> Fraction {
  _ = @input.eat(open)
  inside = @sum()
  if not @input.eat_token(close) { fail @unexpected("an operator or {close}") }
  inside
}

// A decimal is read exactly, so 0.1 is 1/10.
fn Parser.number(edit self) -> Ratio {
  start = @input.offset()
  whole = @input.eat_while(digits)
  has_point = @input.eat(".")
  places = @input.eat_while(digits)
  if has_point { @check_not_repeating(start) }

  top = Integer.parse_decimal(whole + places, system.no_limit)
    else fail bare_point(@input.text, start)
  Ratio(top, Integer.from_int(10).pow(places.size))
}

fn Parser.letter(edit self) -> Fraction {
  letter: Text = @input.rest.first_bytes(1)
  @check_letter(letter)
  _ = @input.eat(letter)
  @variable = letter
  Fraction(Poly.x(), Poly.of([1]))
}

fn Parser.reciprocal(self, divisor: Fraction, start: Size) -> Fraction {
  divisor.reciprocal() else fail @divides_by_zero(start)
}

fn Parser.token_start(edit self) -> Size {
  _ = @input.skip_to_token()
  @input.offset()
}
