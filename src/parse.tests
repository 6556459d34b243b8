import sim

fn reads_as(text: Str, top: [Int], bottom: [Int]) -> Bool {
  formula(text).fraction == Fraction(Poly.of(top), Poly.of(bottom))
}

fn refusal(text: Str) -> Text {
  _ = formula(text) catch e { return "{e.column}: {e.message}" }
  "accepted"
}

test "the usual notation is read" {
  expect reads_as("(3x^2 + 1)/(x(x - 1)^2)", [3, 0, 1], [1, -2, 1, 0])
  expect reads_as("1/[(x-1)(x+1)]", [1], [1, 0, -1])
  expect reads_as("2*x**2 − 3·x", [2, -3, 0], [1])
  expect reads_as("0.1x + .25", [2, 5], [20])
  expect reads_as("x^-2 + x^(-1)", [1, 1], [1, 0, 0])
  expect formula("1/(t + 1)").variable == "t"
  expect formula("1/2").variable is none
}

test "operators bind as they do in algebra" {
  expect reads_as("-x^2", [-1, 0, 0], [1])
  expect reads_as("x - 1 - 2", [1, -3], [1])
  expect reads_as("x - -2x + +1", [3, 1], [1])
  expect reads_as("x + 1/x - 1", [1, -1, 1], [1, 0])
  expect reads_as("1/x/2", [1], [2, 0])
  expect reads_as("1/2*x", [1, 0], [2])
  expect reads_as("3x^2/-2", [-3, 0, 0], [2])
}

test "text that could mean two things is refused" {
  expect refusal("1/2x").starts_with("4: is this part of the denominator?")
  expect refusal("1/(x-1)(x+1)").starts_with("8: is this part of the denominator?")
  expect refusal("x2") == "2: expected an operator, but found 2"
  expect refusal("1 000") == "3: expected an operator, but found 0"
  expect refusal("x^2^3") == "4: expected an operator, but found ^"
  expect refusal("1e-3") == "2: only a ratio of polynomials is accepted, so e can't be used"
}

test "a doubled times sign isn't a power" {
  expect refusal("x××2") == "3: expected a number, a lowercase letter or (, but found ×"
}

test "only a sign can follow an operator, however each is spelled" {
  first = each("+", "-", "−", "*", "·", "×", "/", "^", "**")
  second = each("+", "-", "−", "*", "·", "×", "/", "^", "**")
  text = "x{first}{each("", " ")}{second}2"
  expect (refusal(text) == "accepted") == (second is "+" | "-" | "−" or text == "x**2")
}

test "a number and a group are a product, unless they look like a repeating decimal" {
  before = each("", "−", "x + 2*", "(1/x)·")
  number = each("2", "10", "0.", "12.", ".5", "0.1", "3.250")
  group = each("(3)", "(0)", "(142857)", " (3)", "( 3)", "[3]", "(2x)", "(-3)", "(.3)", "(1+2)")
  after = each("", "x", "^2", "/x")
  text = before + number + group + after
  if number.contains(".") and group is "(3)" | "(0)" | "(142857)" {
    expect refusal(text).starts_with("{before.char_count() + 1}: this looks like a repeating")
  } else if number.strip_suffix(".") is some(whole) {
    expect_refused(before + whole, ".{group}{after}", "point")
  } else {
    expect formula(text) == formula("{before}{number}*{group}{after}")
  }
}

test "what isn't a ratio of polynomials is refused" {
  expect refusal("") == "1: expected a number, a lowercase letter or (, but the text ended"
  expect refusal("(x + 1]") == "7: expected an operator or ), but found ]"
  expect refusal("1/(x − x)") == "3: this divides by zero"
  expect refusal("1 + 0^-1") == "5: this divides by zero"
  expect refusal("x + .")
    == "5: a decimal point needs a digit right after it. Write a number as 2 or 2.0, and leave out "
      + "an exercise's number"
  expect refusal("x^0.5") == "3: an exponent has to be an integer"
  expect refusal("x^(1/2)") == "4: an exponent has to be an integer"
  expect refusal("2^x") == "3: an exponent has to be an integer"
  expect refusal("x^99999999999999999999")
    == "3: this is too large: an exponent has to be from -10,000 to 10,000"
  expect refusal("sin(x)").ends_with("this has both s and i")
  expect refusal("(".repeat(5000)).ends_with("this is nested too deeply")
}

test "line breaks are reported first, then points, and then the rest from left to right" {
  expect_refused("2. x", "\n+ 1", "line")
  expect_refused("0.(3) + 2", ". x", "point")
  expect_refused("1/0 + 2", "·5 + 2.", "point")
  expect_refused("1/", "0 + 0.(3)", "zero")
  expect_refused("", ".(3) + 1/0", "repeating")
  expect_refused("x", ".(3)", "expected an operator")
  expect_refused("x^", "2.(3)", "integer")
}

table Token | text: Str {
  x         | "x"
  y         | "y"
  zero      | "0 "
  two       | "2 "
  point     | "."
  plus      | "+"
  minus     | "−"
  times     | "*"
  over      | "/"
  power     | "^"
  open      | "("
  close     | ")"
  other     | "√"
}

test "any text is either read or refused at one of its columns" (tokens: List<Token>) {
  text = tokens.map(token => token.text).join("")
  _ = formula(text) catch e { expect 1 <= e.column <= text.char_count() + 1 }
}

// How tightly a text holds together, from the loosest.
type Binding = sum | product | signed | power | atom

// A text as a person might type it, and its value at one x, which is none if it divides by zero.
// The value is worked out from numbers alone, with no polynomials.
data Typed { text: Text, binding: Binding, value: Ratio?, ends_with_divisor: Bool = false }

// Adds parentheses only if algebra needs them.
fn Typed.at_least(self, binding: Binding) -> Typed {
  if Int(@binding) >= Int(binding) { return self }
  @enclosed()
}

fn Typed.enclosed(self) -> Typed {
  text = if Sim.below(4) == 0 { "[{@text}]" } else { "({@text})" }
  Typed { text, binding: :atom, value: @value }
}

fn spelled(ways: [Str]) -> Text { ways[Sim.below(ways.size)] }

fn combined(a: Ratio?, operator: Char, b: Ratio?) -> Ratio? {
  left = try a
  right = try b
  match operator {
    '+' => left.add(right)
    '-' => left.sub(right)
    '*' => left.mul(right)
    else => if right.is_zero() { none } else { left.div(right) }
  }
}

fn draw_number() -> Typed {
  whole = Sim.below(13)
  places = Sim.below(1000)
  (text, value) = match Sim.below(6) {
    0 => ("{whole}.{places.zero_pad(3)}", Ratio.of(whole * 1000 + places, 1000))
    1 => (".{places % 10}", Ratio.of(places % 10, 10))
    2 => ("0{whole}.0", Ratio.of(whole))
    else => ("{whole}", Ratio.of(whole))
  }

  Typed { text, binding: :atom, value }
}

fn draw_power(base: Typed) -> Typed {
  exponent = Sim.below(7) - 3
  var value: Ratio? = base.value.map(_ => Ratio.of(1))
  for _ in 0..exponent.abs() {
    value = combined(value, if exponent < 0 { '/' } else { '*' }, base.value)
  }

  written = spelled(["{exponent}", "({exponent})", " {exponent}"])
  Typed { text: base.at_least(:atom).text + spelled(["^", "**"]) + written, binding: :power, value }
}

fn draw_sum(left: Typed, operator: Char, right: Typed) -> Typed {
  sign = spelled(if operator == '+' { ["+", " + "] } else { ["-", " - ", " − "] })
  value = combined(left.value, operator, right.value)
  Typed { text: left.text + sign + right.at_least(:product).text, binding: :sum, value }
}

// Returns true if the two would look like a root or a decimal where they join.
fn is_ambiguous(before: Str, factor: Str) -> Bool {
  plain = before.replace(" ", "").replace("**", "^")
  if plain.ends_with("^1/") or plain.ends_with("^-1/") { return factor[0] is '0'..='9' | '.' }
  before.strip_suffix("·") is some(left) and left[left.size - 1].is_digit() and factor[0].is_digit()
}

fn draw_product(left: Typed, operator: Char, right: Typed) -> Typed {
  sign = spelled(if operator == '/' { ["/", " / "] } else { ["*", " * ", "·", " × "] })
  before = left.at_least(:product).text + sign
  factor = right.at_least(:signed)
  Typed {
    text: before
      + (if is_ambiguous(before, factor.text) { factor.enclosed() } else { factor }).text,
    binding: :product,
    value: combined(left.value, operator, right.value),
    ends_with_divisor: operator == '/',
  }
}

// Adds another factor with no sign between them, as in 2x or x(x + 1)^2.
fn Typed.followed_by(self, next: Typed) -> Text {
  factor = next.at_least(:power)
  written = if factor.text[0] is 'x' | '(' | '[' { factor.text } else { factor.enclosed().text }
  needs_space = without_digits(@text).ends_with(".") and without_digits(written).starts_with("()")
  @text + (if needs_space { " " } else { spelled(["", " "]) }) + written
}

fn without_digits(text: Str) -> List<u8> { text.bytes.filter(byte => not byte.is_digit()) }

fn draw_side_by_side(left: Typed, right: Typed) -> Typed {
  first = if left.ends_with_divisor { left.enclosed() } else { left.at_least(:product) }
  value = combined(left.value, '*', right.value)
  Typed { text: first.followed_by(right), binding: :product, value }
}

fn draw(x: Ratio, depth: Int) -> Typed {
  if depth == 0 or Sim.below(8) == 0 {
    return if Sim.below(2) == 0 {
      Typed { text: "x", binding: :atom, value: x }
    } else {
      draw_number()
    }
  }

  first = draw(x, depth - 1)
  match Sim.below(9) {
    0 => draw_sum(first, '+', draw(x, depth - 1))
    1 => draw_sum(first, '-', draw(x, depth - 1))
    2 => draw_product(first, '*', draw(x, depth - 1))
    3 | 4 => draw_product(first, '/', draw(x, depth - 1))
    5 => draw_side_by_side(first, draw(x, depth - 1))
    6 => draw_power(first)
    7 => Typed {
      text: "-" + first.at_least(:signed).text,
      binding: :signed,
      value: first.value.map(value => value.neg()),
    }
    else => first.enclosed()
  }
}

test "what's read has the value of the text that was typed" (top: i8, bottom: u8) {
  x = Ratio.of(top, Int(bottom) + 1)
  for depth in [1, 2, 2, 3, 3, 3, 4, 4, 4, 4] {
    typed = draw(x, depth)
    value = typed.value else {
      expect refusal(typed.text) == "accepted" or refusal(typed.text).ends_with("divides by zero")
      continue
    }

    Fraction { top: above, bottom: below } = formula(typed.text).fraction
    expect (typed.text, combined(above.value_at(x), '/', below.value_at(x))) == (typed.text, value)
  }
}

test "a factor beside any divisor is refused, and never guessed at" (x: i8) {
  at = Ratio.of(x)
  quotient = draw_product(draw(at, 2), '/', draw(at, 2))
  if quotient.value is none { return }
  expect refusal(quotient.followed_by(draw(at, 2))).contains("is this part of the denominator?")
}

// Returns a text that's accepted.
fn draw_text(depth: Int) -> Text {
  loop {
    typed = draw(Ratio.of(17), depth)
    if typed.value is not none { return typed.text }
  }
}

// Returns every way to cut the text in two, with the ends included.
fn cuts(text: Str) -> List<(Text, Text)> {
  var halves: List<(Text, Text)> = [("", text)], at = 0
  for char in text.chars {
    at += char.utf8_size()
    halves.push((text[..at], text[at..]))
  }

  halves
}

// Expects a refusal at the first column of `rest`.
fn expect_refused(before: Str, rest: Str, word: Str) {
  text = before + rest
  expect refusal(text).starts_with("{before.char_count() + 1}: ")
  expect refusal(text).contains(word)
}

test "a line end is refused anywhere within a text, and changes nothing around it" (_: u8) {
  blanks = ["", " ", "\t", " \u{c} "]
  text = spelled(blanks) + draw_text(3) + spelled(blanks)
  for (before, after) in cuts(text) {
    rest = spelled(["\n", "\r", "\r\n", "\n \n"]) + after
    if before.is_blank() or after.is_blank() {
      expect formula(before + rest) == formula(text)
    } else {
      expect_refused(before, rest, "line")
    }
  }
}

test "a power is read as if it had parentheses, unless it looks like a root" (_: u8) {
  (open, close) = sim.one_of([("", ""), ("(", ")"), ("3[x − ", "]^2"), ("1/", " + 1")])
  base = spelled(["x", "2", "0.5", "(x + 1)"]) + spelled(["^", "**", " ^ "])
  sign = spelled(["", "+", "-", "−", "- ", "--"])
  operator = spelled(["/", " /", "/ ", " \t/  ", "*", " - "])
  numbers = ["2", "1", "03", "2.5", ".5", "2^2"]
  for exponent in ["1", "001", "0", "3", "10", "11"] {
    for next in [spelled(numbers), spelled(["x", "(2)", "[x + 1]", "-2"])] {
      after = operator + next + close
      meant = formula("{open}({base}{sign}{exponent}){after}")
      expect formula("{open}{base}({sign}{exponent}){after}") == meant
      if exponent.to_int() == 1 and operator.trim() == "/" and numbers.has(next) {
        expect_refused(open + base + sign, exponent + after, "root")
      } else {
        expect formula(open + base + sign + exponent + after) == meant
      }
    }
  }
}

test "a point with no digit right after it is refused anywhere in a text" (_: u8) {
  for (before, after) in cuts(draw_text(3)) {
    if after.get(0) is some('0'..='9') { continue }
    if without_digits(after).starts_with("()") {
      // Where a number can stand, this gets the message about a repeating decimal.
      expect refusal("{before}.{after}") != "accepted"
    } else {
      expect_refused(before, ".{after}", "point")
    }
  }
}

test "· between any two texts is read as *, unless a digit touches it on both sides" (_: u8) {
  first = draw_text(2)
  second = draw_text(2)
  for before in [first, "{first} "] {
    for after in [second, " {second}"] {
      if before[before.size - 1].is_digit() and after[0].is_digit() {
        expect_refused(before, "·{after}", "point")
      } else {
        expect formula("{before}·{after}") == formula("{before}*{after}")
      }
    }
  }
}
