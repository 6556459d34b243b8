import ./samples { Sample, at, fraction_of }

fn exercise_of(text: Str, take limits: Limits?, may_substitute: Bool) -> Exercise {
  Exercise {
    given: fraction_of(text),
    notation: Notation { variable: "x" },
    limits,
    may_substitute,
  }
}

fn shown(text: Str, limits: Limits? = none, may_substitute: Bool = false) -> Text {
  exercise = exercise_of(text, limits, may_substitute)
  full(exercise, exercise.finding())
}

test "the working divides, factors and solves for the numerators" {
  expect shown("(x^4 - 2x^2 + 4x + 1)/(x^3 - x^2 - x + 1)").starts_with("""
    ∫ (x^4 - 2x^2 + 4x + 1)/(x^3 - x^2 - x + 1) dx

    1. Divide out the whole part
       (x^4 - 2x^2 + 4x + 1)/(x^3 - x^2 - x + 1) = x + 1 + 4x/(x^3 - x^2 - x + 1)

    2. Factor the denominator
       x^3 - x^2 - x + 1 = (x - 1)^2(x + 1)

    3. Give each power of each factor a fraction
       4x/((x - 1)^2(x + 1)) = A/(x - 1) + B/(x - 1)^2 + C/(x + 1)
       Multiply through by the denominator:
          4x = A(x - 1)(x + 1) + B(x + 1) + C(x - 1)^2

    4. Solve for the numerators
       Put x = 1: 4 = 2B, so B = 2.
       Put x = -1: -4 = 4C, so C = -1.
       Match the coefficients of each power of x:
          x^2: 0 = A + C
          x:   4 = B - 2C
          1:   0 = -A + B + C
       These give A = 1.

    5. Write out the pieces, which add back to the fraction exactly
       (x^4 - 2x^2 + 4x + 1)/(x^3 - x^2 - x + 1)
       = x + 1 + 1/(x - 1) + 2/(x - 1)^2 - 1/(x + 1)
    """)
}

test "a number in the denominator is cleared along with the factors" {
  working = shown("1/(2x^3 + 2x)")
  expect working.contains("1/(2x(x^2 + 1)) = A/x + (Bx + C)/(x^2 + 1)\n")
  expect working.contains("1 = 2A(x^2 + 1) + 2(Bx + C)x\n")
}

test "a fraction that's already simple isn't solved for" {
  expect not shown("3/(x + 1)^2").contains("Solve")
  expect not shown("x/(x^2 + 1)").contains("Solve")
}

test "the denominator isn't factored if that would only repeat it" {
  expect shown("1/x^2")
    == "∫ 1/x^2 dx\n\n1. Integrate each piece\n   ∫ 1/x^2 dx = -1/x\n\nAnswer\n   ∫ 1/x^2 dx = -1/x + C\n"
  expect not shown(each("1/(5x^2)", "(x^4 + x + 1)/(-2x^3)", "1/(2x + 4)")).contains("Factor")
  expect shown(each("1/(x + 1)^2", "1/(x^2 + 1)", "1/(x^3 + x^2)")).contains("1. Factor")
}

test "unknowns are numbered when the letters run out" {
  expect shown("1/(x^20(x + 1))").contains("A_20/x^20 + A_21/(x + 1)")
}

fn answer(text: Str) -> Text { shown(text).cut_text("\nAnswer\n   ").1 else "no answer" }

test "the working for a repeated quadratic names each rule that it uses" {
  expect shown("(3x + 1)/(x^2 + x + 1)^2").contains("""
    2. Integrate each piece
       For (3x + 1)/(x^2 + x + 1)^2:
          Bring out the derivative of x^2 + x + 1: 3x + 1 = (3/2)(2x + 1) - 1/2
          By substitution, ∫ (2x + 1)/(x^2 + x + 1)^2 dx = -1/(x^2 + x + 1)
          By the reduction formula, ∫ 1/(x^2 + x + 1)^2 dx = (2x + 1)/(3(x^2 + x + 1)) + (2/3) ∫ 1/(x^2 + x + 1) dx
          Complete the square: x^2 + x + 1 = (x + 1/2)^2 + 3/4
          By the standard form, ∫ 1/(x^2 + x + 1) dx = (2√3/3) arctan((2x + 1)/√3)
          So ∫ (3x + 1)/(x^2 + x + 1)^2 dx = -(x + 5)/(3(x^2 + x + 1)) - (2√3/9) arctan((2x + 1)/√3)
    """)
}

test "answers match a table of integrals" {
  expect answer("0") == "∫ 0 dx = C\n"
  expect answer("x^2/2 + 1") == "∫ (x^2/2 + 1) dx = x^3/6 + x + C\n"
  expect answer("1/(3 - 2x)") == "∫ -1/(2x - 3) dx = -(1/2) ln|2x - 3| + C\n"
  expect answer("1/x^3") == "∫ 1/x^3 dx = -1/(2x^2) + C\n"
  expect answer("x/(x^2 + 1)") == "∫ x/(x^2 + 1) dx = (1/2) ln(x^2 + 1) + C\n"
  expect answer("1/(4x^2 + 9)") == "∫ 1/(4x^2 + 9) dx = (1/6) arctan(2x/3) + C\n"
  expect answer("1/(x^2 + 8)") == "∫ 1/(x^2 + 8) dx = (√2/4) arctan(x/(2√2)) + C\n"
  expect answer("1/(x^2 - 2)") == "∫ 1/(x^2 - 2) dx = (√2/4) ln|(x - √2)/(x + √2)| + C\n"
}

test "the constant of integration is K if C was an unknown" {
  expect answer("(1 - x + 2x^2 - x^3)/(x(x^2 + 1)^2)")
    .ends_with(" = -1/(2(x^2 + 1)) + ln|x| - (1/2) ln(x^2 + 1) - arctan(x) + K\n")
}

test "a denominator that can't be split stays visibly unsolved" {
  expect answer("1/(x(x^3 + 2))") == """
    ∫ 1/(x^4 + 2x) dx = (1/2) ln|x| + ∫ -x^2/(2(x^3 + 2)) dx + K
       UNSOLVED: an integral remains, because x^3 + 2 couldn't be split.
       A substitution would solve it: add --substitute.

    """
}

// Lists the capital letters that aren't part of a word.
fn capitals(text: Str) -> List<Text> {
  text.split_in(not_in_a_name)
    .filter(word => word.size == 1 and word[0] is 'A'..='Z')
    .map(word => "{word}")
}

const not_in_a_name = ascii_set_where(c => c is not 'A'..='Z' | 'a'..='z' | '_')

test "a letter that was an unknown never stands for anything else" {
  count = each(2..=25)
  fraction = "1/(x^{count - 1}(x + 1))"
  limits = Limits { from: at(1), to: :infinity }
  for working in [shown(fraction), shown(fraction, limits)] {
    (solving, integrating) = working.cut_text("Integrate each piece")
    later = capitals(integrating else "")
    expect later.size > 0
    expect capitals(solving).filter(letter => later.has(letter)) == []
  }
}

fn substituted(text: Str) -> Text { shown(text, may_substitute: true) }

test "a substitution for the whole fraction comes after canceling, in place of splitting" {
  expect substituted("(2x^4 + x)/(x^2(x^3 + 2))") == """
    ∫ (2x^4 + x)/(x^5 + 2x^2) dx

    1. Cancel the common factor x
       (2x^4 + x)/(x^5 + 2x^2) = (2x^3 + 1)/(x^4 + 2x)

    2. Substitute u = x^4 + 2x
       du = (4x^3 + 2) dx, so ∫ (2x^3 + 1)/(x^4 + 2x) dx = ∫ 1/(2u) du

    3. Integrate each piece
       ∫ 1/(2u) du = (1/2) ln|u|

    4. Put back u = x^4 + 2x
       ∫ (2x^3 + 1)/(x^4 + 2x) dx = (1/2) ln|x^4 + 2x|

    Answer
       ∫ (2x^4 + x)/(x^5 + 2x^2) dx = (1/2) ln|x^4 + 2x| + C

    """
}

test "a substitution for the piece follows the other pieces, and the answer has them all" {
  working = substituted("1 + x^2/(x^3 + 2)^2")
  expect working.contains("""
    3. Integrate each piece
       ∫ 1 dx = x
       ∫ x^2/(x^3 + 2)^2 dx needs a substitution.

    4. Substitute u = x^3 + 2
       du = 3x^2 dx, so ∫ x^2/(x^3 + 2)^2 dx = ∫ 1/(3u^2) du
    """)
  expect working.ends_with(" dx = x - 1/(3(x^3 + 2)) + C\n")
}

test "the constant is K if C was an unknown in either variable" {
  // Here it's one in x, and the later unknowns in u start again from A and stop short of it.
  in_x = substituted("1/(x + 1) + x^2/((x^3 + 2)(x^3 + 3))")
  expect in_x.contains(" = A/(u + 2) + B/(u + 3)\n") and in_x.ends_with(" + K\n")

  expect substituted("1/(x(x^4 + 1)^2)").ends_with(" + K\n")

  // Splitting this in x would have used C, but isn't shown.
  expect substituted("1/(x(x^4 + 1))").ends_with(" dx = ln|x| - (1/4) ln(x^4 + 1) + C\n")
}

fn substituted_between(text: Str, take from: Limit, take to: Limit) -> Text {
  shown(text, Limits { from, to }, may_substitute: true)
}

test "after a substitution, limits may be reversed, negative or infinite" {
  expect substituted_between("x/(x^4 + 1)", at(0), at(-1)).ends_with(" = π/8 ≈ 0.3926990817\n")
  expect substituted_between("x/(x^4 + 1)", :minus_infinity, :infinity).ends_with(" dx = 0\n")
  expect substituted_between("x^2/(x^6 + 1)", :infinity, :minus_infinity)
    .ends_with(" dx = -π/3 ≈ -1.0471975512\n")
  expect substituted_between("1/(x(x^3 + 2))", :minus_infinity, at(-2))
    .ends_with(" dx = (1/3) ln(2) - (1/6) ln(3) ≈ 0.0479470121\n")
  expect substituted_between("x/(x^4 - 2)", at(-2), :minus_infinity)
    .ends_with(" dx = -(√2/8) ln|(4 - √2)/(4 + √2)| ≈ 0.1306376143\n")
}

test "the antiderivative is I if F was an unknown in either variable" {
  in_x = substituted_between("1/(x + 1) + x^2/((x^3 + 2)(x^3 + 3))", at(0), at(1))
  in_u = substituted_between("1/(x(x^4 + 1)^5)", at(1), at(2))
  expect in_x.contains("\n   I(1) - I(0) = ") and in_u.contains("\n   I(2) - I(1) = ")
}

test "a brief result is one line with no indent" (
  sample: Sample,
  from: i8,
  to: i8?,
  may_substitute: Bool,
) {
  limits = Limits { from: at(from), to: to.map(x => at(x)) else :infinity }
  for exercise in [
    exercise_of(sample.text(), none, may_substitute),
    exercise_of(sample.text(), limits, may_substitute),
  ] {
    (line, rest) = brief(exercise, exercise.finding()).cut('\n')
    expect not line.is_empty() and line == line.trim() and rest == ""
  }
}
