// Every way that a text can be refused, with its reason and its message.
//
// Only the first mistake that's found is reported. `check_one_line` and `check_points` look at the
// whole text before it's parsed, and the grammar meets the others from left to right.
part of parse

const line_ends = ascii_set("\n\r")

// The lines of a stacked fraction would be multiplied, or its bar read as minus signs.
fn check_one_line(text: Str) {
  claim succeeds == is_on_one_line(text)

  start = text.size - text.trim_start().size
  if text.trim().bytes.find_in(line_ends) is some(at) {
    fail mistake_in(
      text,
      start + at,
      "the text goes on after a line break. Type it on one line, with a fraction as (top)/(bottom)",
    )
  }
}

fn check_points(text: Str) {
  var input = scan.new(text), has_digit_before = false
  while input.next() is some(mark) {
    start = input.offset() - mark.utf8_size()
    is_between_digits = has_digit_before and input.peek_byte() is some('0'..='9')
    if mark == '.' and not starts_with_places(input.rest) { fail bare_point(text, start) }
    if mark == '·' and is_between_digits { fail raised_point(text, start) }
    has_digit_before = mark.is_digit()
  }
}

// People write a decimal's places as in 0.5, or as in 0.(3) if they repeat.
fn starts_with_places(text: Str) -> Bool {
  text.get(0) is some('0'..='9') or starts_with_repeating_places(text)
}

fn starts_with_repeating_places(text: Str) -> Bool {
  var ahead = scan.new(text)
  ahead.eat("(") and not ahead.eat_while(digits).is_empty() and ahead.eat(")")
}

// A point with no places after it may end an exercise's number, as in 2. x/(x + 1).
fn bare_point(text: Str, offset: Size) -> Mistake {
  mistake_in(
    text,
    offset,
    "a decimal point needs a digit right after it. Write a number as 2 or 2.0, and leave out "
      + "an exercise's number",
  )
}

// On a sheet, 2·5 may be a decimal.
fn raised_point(text: Str, offset: Size) -> Mistake {
  mistake_in(
    text,
    offset,
    "between digits, · may be a decimal point. Write . for a decimal, or * to multiply",
  )
}

// 0.1(6) would be read as a product, but may mean 1/6. The decimal that was just read is at
// `start`.
fn Parser.check_not_repeating(self, start: Size) {
  if starts_with_repeating_places(@input.rest) {
    fail @mistake_at(
      start,
      "this looks like a repeating decimal. Write a fraction, or a * before the ( to multiply",
    )
  }
}

// The next factor has no sign before it, as in 2x.
fn Parser.check_side_by_side(self, follows_division: Bool) {
  // As a limit, 1 (1/2) may be one and a half.
  if @role == :limit {
    fail @mistake(
      "a product in a limit needs a sign. Write * to multiply, or a mixed number as a "
        + "fraction, such as 3/2"
    )
  }

  // People disagree about whether 1/2x is x/2 or 1/(2x), so neither is assumed.
  if follows_division {
    fail @mistake(
      "is this part of the denominator? Put the whole denominator in parentheses, "
        + "or write * before this"
    )
  }
}

// x^3/2 is half of x^3, as in the answers, but nobody writes x^1/2 for half of x.
fn Parser.check_not_root(self, exponent: Exponent, start: Size) {
  if exponent == 1 and starts_with_division_by_number(@input.rest) {
    fail @mistake_at(
      start,
      "this looks like a root, which can't be used. To divide, put the exponent in "
        + "parentheses, as in ^(1)/2",
    )
  }
}

fn starts_with_division_by_number(text: Str) -> Bool {
  var ahead = scan.new(text)
  ahead.eat_token("/") and ahead.skip_to_token() is some('0'..='9' | '.')
}

fn Parser.check_letter(self, letter: Str) {
  // Whoever writes e means 2.718… or a power of ten, as in 1e-3.
  if letter == "e" {
    fail @mistake("only a ratio of polynomials is accepted, so e can't be used")
  }

  if @variable is some(variable) and variable != letter {
    fail @mistake(
      "only a ratio of polynomials in one variable is accepted, but this has both "
        + "{variable} and {letter}"
    )
  }
}

// A power such as x^0.5 or 2^x isn't a ratio of polynomials.
fn Parser.exponent_not_integer(self, start: Size) -> Mistake {
  @mistake_at(start, "an exponent has to be an integer")
}

fn Parser.divides_by_zero(self, start: Size) -> Mistake {
  @mistake_at(start, "this divides by zero")
}

// Multiplying it out could take far too long, or all of the memory.
fn Parser.too_large(self, start: Size, passed: TooLarge) -> Mistake {
  @mistake_at(start, passed.message())
}

// Going any deeper could overflow the stack.
fn Parser.too_deep(self) -> Mistake { @mistake("this is nested too deeply") }

// The text doesn't follow the grammar.
fn Parser.unexpected(self, wanted: Str) -> Mistake {
  found = if @input.peek() is some(next) { "found {next}" } else { "the text ended" }
  @mistake("expected {wanted}, but {found}")
}

fn Parser.mistake(self, message: Str) -> Mistake { @mistake_at(@input.offset(), message) }

fn Parser.mistake_at(self, offset: Size, message: Str) -> Mistake {
  mistake_in(@input.text, offset, message)
}

fn mistake_in(text: Str, offset: Size, message: Str) -> Mistake {
  Mistake { message, column: text.first_bytes(offset).char_count() + 1 }
}
