// Reads a fraction as a person would type it, such as (3x^2 + 1)/(x(x - 1)^2).
import big { Integer }
import scan
import system
import ./fraction { Fraction }
import ./poly { Poly }
import ./ratio { Ratio }
import ./size { Exponent, TooLarge }

// The variable is none if the text had only numbers.
pub data Formula { fraction: Fraction, variable: Text? }

// The column counts characters, from 1.
pub data Mistake { message: Text, column: Int }

// What a text was typed as.
pub type Role = fraction | limit

type Parser { input: scan.Scanner, role: Role, variable: Text? = none }

const digits = ascii_set("0123456789")
const line_ends = ascii_set("\n\r")

// Each line end has only blank space before it, or only blank space after it.
spec fn is_on_one_line(text: Str) -> Bool {
  every at in 0..text.size {
    if text[at] is '\n' | '\r' {
      (every i in 0..at { text[i].is_space() }) or (every i in at..text.size { text[i].is_space() })
    }
  }
}

pub fn formula(text: Str, role: Role = :fraction) -> Formula {
  // It's within the size limits, as is each sum, product, power and number that it's made from.
  claim if succeeds { size.fits(result.fraction) }
  claim if succeeds { is_on_one_line(text) }

  check_one_line(text)
  check_points(text)

  // Text that's pasted from a document has this minus. It stays one character, for the columns.
  plain = text.replace("−", "-")
  var parser = Parser { input: scan.new(plain), role }
  fraction = parser.sum() catch TooDeep(_) { fail parser.mistake("this is nested too deeply") }
  if parser.input.skip_to_token() is not none { fail parser.unexpected("an operator") }
  Formula { fraction, variable: parser.variable }
}

// The lines of a stacked fraction would be multiplied, or its bar read as minus signs.
fn check_one_line(text: Str) {
  claim succeeds == is_on_one_line(text)

  start = text.size - text.trim_start().size
  if text.trim().bytes.find_in(line_ends) is some(at) {
    fail mistake_in(
      text,
      start + at,
      "the text goes on after a line break. Type it on one line, with a fraction as (top)/(bottom)",
    )
  }
}

// On a sheet, 2. may be an exercise's number, and 2·5 may be a decimal.
fn check_points(text: Str) {
  var input = scan.new(text), has_digit_before = false
  while input.next() is some(mark) {
    start = input.offset() - mark.utf8_size()
    has_digit_after = input.peek_byte() is some('0'..='9')

    // Parser.number has a better message for 0.(3).
    if mark == '.' and not has_digit_after and not starts_with_enclosed_digits(input.rest) {
      fail mistake_in(
        text,
        start,
        "a decimal point needs a digit right after it. Write a number as 2 or 2.0, and leave out "
          + "an exercise's number",
      )
    }

    if mark == '·' and has_digit_before and has_digit_after {
      fail mistake_in(
        text,
        start,
        "between digits, · may be a decimal point. Write . for a decimal, or * to multiply",
      )
    }

    has_digit_before = mark.is_digit()
  }
}

fn Parser.sum(edit self) -> Fraction {
  max_depth 1000  // This keeps the stack from overflowing.
  claim if succeeds { size.fits(result) }

  var total = @product()
  while @input.skip_to_token() is some('+' | '-') {
    invariant size.fits(total)  // The limits apply to each partial sum too.

    start = @input.offset()
    term = @product()
    total = size.sum(total, term) catch e { fail @mistake_at(start, e.message()) }
  }

  total
}

fn Parser.product(edit self) -> Fraction {
  claim if succeeds { size.fits(result) }

  var total = @signed_power(), follows_division = false
  loop {
    invariant size.fits(total)  // The limits apply to each partial product too.

    next = @input.skip_to_token() else return total
    start = @input.offset()
    factor = if @input.eat("*") or @input.eat("·") or @input.eat("×") {
      follows_division = false
      @signed_power()
    } else if @input.eat("/") {
      follows_division = true
      divisor_start = @token_start()
      @reciprocal(@signed_power(), divisor_start)
    } else if next is '(' | '[' | 'a'..='z' {
      // As a limit, 1 (1/2) may be one and a half.
      if @role == :limit {
        fail @mistake(
          "a product in a limit needs a sign. Write * to multiply, or a mixed number as a "
            + "fraction, such as 3/2"
        )
      }

      // People disagree about whether 1/2x is x/2 or 1/(2x), so neither is assumed.
      if follows_division {
        fail @mistake(
          "is this part of the denominator? Put the whole denominator in parentheses, "
            + "or write * before this"
        )
      }

      @power()
    } else {
      return total
    }

    total = size.product(total, factor) catch e { fail @mistake_at(start, e.message()) }
  }
}

fn Parser.signed_power(edit self) -> Fraction {
  claim if succeeds { size.fits(result) }

  if @eat_signs() { @power().neg() } else { @power() }
}

// Returns true if the signs come to a minus.
fn Parser.eat_signs(edit self) -> Bool {
  var is_negative = false
  loop {
    if @input.eat_token("-") {
      is_negative = not is_negative
    } else if not @input.eat_token("+") {
      return is_negative
    }
  }
}

fn Parser.power(edit self) -> Fraction {
  claim if succeeds { size.fits(result) }

  start = @token_start()
  base = @atom()
  if not (@input.eat_token("^") or @input.eat_token("**")) { return base }

  is_enclosed = @input.eat_token("(")
  is_negative = @eat_signs()
  exponent_start = @token_start()
  written = @input.eat_word(digits)
  has_more = @input.rest.starts_with(".") or (is_enclosed and not @input.eat_token(")"))
  if written.is_empty() or has_more {
    fail @mistake_at(exponent_start, "an exponent has to be an integer")
  }

  exponent =
    read_exponent(written) else fail @mistake_at(exponent_start, TooLarge.exponent.message())

  // x^3/2 is half of x^3, as in the answers, but nobody writes x^1/2 for half of x.
  if exponent == 1 and not is_enclosed and starts_with_division_by_number(@input.rest) {
    fail @mistake_at(
      exponent_start,
      "this looks like a root, which can't be used. To divide, put the exponent in "
        + "parentheses, as in ^(1)/2",
    )
  }

  factor = if is_negative { @reciprocal(base, start) } else { base }
  size.raised(factor, exponent) catch e { fail @mistake_at(start, e.message()) }
}

fn read_exponent(written: Str) -> Exponent? { Exponent.of(try written.to_int()) }

fn starts_with_division_by_number(text: Str) -> Bool {
  var ahead = scan.new(text)
  ahead.eat_token("/") and ahead.skip_to_token() is some('0'..='9' | '.')
}

fn Parser.atom(edit self) -> Fraction {
  claim if succeeds { size.fits(result) }

  start = @token_start()
  found = match @input.peek_byte() {
    some('(') => @group("(", ")")
    some('[') => @group("[", "]")
    some('0'..='9' | '.') => Fraction.constant(@number())
    some('a'..='z') => @letter()
    else => fail @unexpected("a number, a lowercase letter or (")
  }

  size.checked(found) catch e { fail @mistake_at(start, e.message()) }
}

fn Parser.group(edit self, open: Str, close: Str) -> Fraction {
  _ = @input.eat(open)
  inside = @sum()
  if not @input.eat_token(close) { fail @unexpected("an operator or {close}") }
  inside
}

// A decimal is read exactly, so 0.1 is 1/10.
fn Parser.number(edit self) -> Ratio {
  start = @input.offset()
  whole = @input.eat_while(digits)
  has_point = @input.eat(".")
  places = @input.eat_while(digits)
  if has_point and starts_with_enclosed_digits(@input.rest) {
    fail @mistake_at(
      start,
      "this looks like a repeating decimal. Write a fraction, or a * before the ( to multiply",
    )
  }

  top = Integer.parse_decimal(whole + places, system.no_limit)
    else panic("check_points refuses a point on its own")
  Ratio(top, Integer.from_int(10).pow(places.size))
}

fn starts_with_enclosed_digits(text: Str) -> Bool {
  var ahead = scan.new(text)
  ahead.eat("(") and not ahead.eat_while(digits).is_empty() and ahead.eat(")")
}

fn Parser.letter(edit self) -> Fraction {
  letter: Text = @input.rest.first_bytes(1)

  // Whoever writes e means 2.718… or a power of ten, as in 1e-3.
  if letter == "e" {
    fail @mistake("only a ratio of polynomials is accepted, so e can't be used")
  }

  if @variable is some(variable) and variable != letter {
    fail @mistake(
      "only a ratio of polynomials in one variable is accepted, but this has both "
        + "{variable} and {letter}"
    )
  }

  _ = @input.eat(letter)
  @variable = letter
  Fraction(Poly.of([1, 0]), Poly.of([1]))
}

fn Parser.reciprocal(self, divisor: Fraction, start: Size) -> Fraction {
  divisor.reciprocal() else fail @mistake_at(start, "this divides by zero")
}

fn Parser.token_start(edit self) -> Size {
  _ = @input.skip_to_token()
  @input.offset()
}

fn Parser.unexpected(self, wanted: Str) -> Mistake {
  found = if @input.peek() is some(next) { "found {next}" } else { "the text ended" }
  @mistake("expected {wanted}, but {found}")
}

fn Parser.mistake(self, message: Str) -> Mistake { @mistake_at(@input.offset(), message) }

fn Parser.mistake_at(self, offset: Size, message: Str) -> Mistake {
  mistake_in(@input.text, offset, message)
}

fn mistake_in(text: Str, offset: Size, message: Str) -> Mistake {
  Mistake { message, column: text.first_bytes(offset).char_count() + 1 }
}
