// These tests run the real main on a simulated machine.
import server/scenarios { CommandResult, run_command }

fn with_tool(scene: fn()) { scenarios.run(main, autostart: false, scene) }

fn refused(message: Str) -> CommandResult {
  CommandResult { exit_code: 2, stderr: "partfrac: {message}\n" }
}

test "a fraction may start with a minus, and use any letter" with scenarios {
  with_tool(() => {
    expect run_command("-t/t^2").stdout
      .starts_with("∫ -t/t^2 dt\n\n1. Cancel the common factor t\n   -t/t^2 = -1/t\n")
  })
}

test "-h asks for help, and (-h) is a fraction" with scenarios {
  with_tool(() => {
    expect run_command("-h --brief").stdout.contains("usage")
    expect only_line("(-h) --brief") == "-h^2/2 + C"
  })
}

test "a mistake is reported with its column, and nothing is printed" with scenarios {
  with_tool(() => {
    expect run_command("1/(x-x)") == refused("the fraction, column 3: this divides by zero")
    expect run_command("").exit_code == 2
    expect run_command("--help").stdout.contains("usage")
  })
}

test "a definite integral is checked first, and then worked out" with scenarios {
  with_tool(() => {
    expect run_command("1/(x^2-1) --from 2 --to 3") == CommandResult {
      stdout: """
        ∫ from 2 to 3 of 1/(x^2 - 1) dx

        1. Check whether the denominator reaches zero between the limits
           x^2 - 1 is zero only at x = -1 and x = 1.
           So it's never zero from 2 to 3.

        2. Factor the denominator
           x^2 - 1 = (x - 1)(x + 1)

        3. Give each power of each factor a fraction
           1/((x - 1)(x + 1)) = A/(x - 1) + B/(x + 1)
           Multiply through by the denominator:
              1 = A(x + 1) + B(x - 1)

        4. Solve for the numerators
           Put x = 1: 1 = 2A, so A = 1/2.
           Put x = -1: 1 = -2B, so B = -1/2.

        5. Write out the pieces, which add back to the fraction exactly
           1/(x^2 - 1)
           = 1/(2(x - 1)) - 1/(2(x + 1))

        6. Integrate each piece
           ∫ 1/(2(x - 1)) dx = (1/2) ln|x - 1|
           ∫ -1/(2(x + 1)) dx = -(1/2) ln|x + 1|

        7. Evaluate at the limits
           F(x) = (1/2) ln|x - 1| - (1/2) ln|x + 1|
           F(3) = -(1/2) ln(2)
           F(2) = -(1/2) ln(3)
           F(3) - F(2) = (1/2) ln(3/2)

        Answer
           ∫ from 2 to 3 of 1/(x^2 - 1) dx = (1/2) ln(3/2) ≈ 0.2027325541

        """,
    }
  })
}

fn answer(arguments: Str) -> Text {
  result = run_command(arguments)
  expect result.exit_code == 0 and result.stderr == ""
  (result.stdout.cut_text("\nAnswer\n   ").1 else "no answer").trim_end()
}

test "an integral across a pole is reported as divergent, and gets no value" with scenarios {
  with_tool(() => {
    expect answer("1/x^2 --from -1 --to 1")
      == "∫ from -1 to 1 of 1/x^2 dx DIVERGES: the function blows up at x = 0."
    expect not run_command("1/x^2 --from -1 --to 1").stdout.contains("F(")
    expect answer("1/(x(x^2-x-1)(x^3-2)) --from 2 --to -2")
      .ends_with("blows up at x = 1/2 - √5/2, x = 0, x ≈ 1.2599210499 and x = 1/2 + √5/2.")
    expect answer("x/(x^2+1) --from -inf --to inf")
      .ends_with("DIVERGES: the function doesn't die away fast enough at infinity.")
  })
}

test "a pole's last decimal place is right, even close to halfway" with scenarios {
  with_tool(() => {
    // These cube roots are 66.4622432511500002 and 70.0545153560499999.
    expect answer("1/(x^3-293579) --from 0 --to inf").ends_with(" x ≈ 66.4622432512.")
    expect answer("1/(x^3-343802) --from 0 --to inf").ends_with(" x ≈ 70.0545153560.")
  })
}

test "a tiny value or zero shows six significant digits, up to the 30th place" with scenarios {
  with_tool(() => {
    expect answer("1/(x^2+1)^4 --from 100 --to inf").ends_with(" ≈ 0.00000000000000142813")
    expect answer("1/(x^2+1) --from 1000001 --to 1000000")
      .ends_with(" = arctan(1000000) - arctan(1000001) ≈ -0.000000000000999999")
    expect answer("1/(10^18x^3-2) --from -1 --to 1").ends_with(" blows up at x ≈ 0.00000125992.")
    expect answer("1 --from 0 --to 2*10^-6").ends_with(" ≈ 0.00000200000")
    expect answer("1 --from 0 --to -10^-31").ends_with(" ≈ 0.{"0".repeat(30)}")
    expect answer("1/(10^99x^3+2) --from -1 --to 1").ends_with(" x ≈ 0.{"0".repeat(30)}.")
  })
}

test "a value's last decimal place is right, even close to halfway" with scenarios {
  with_tool(() => {
    // These are 1.000005 * 10^-25, minus or plus about 3 * 10^-76.
    zeros = "0".repeat(24)
    expect answer("1/(1+x^2) --from 0 --to 1.000005*10^-25").ends_with(" ≈ 0.{zeros}100000")
    expect answer("1/(1-x^2) --from 0 --to 1.000005*10^-25").ends_with(" ≈ 0.{zeros}100001")
  })
}

test "poles are listed from left to right, however close they are" with scenarios {
  with_tool(() => {
    expect answer("1/((x-10^-20)(x-2*10^-20)) --from -1 --to 1")
      .ends_with(" at x = 1/100000000000000000000 and x = 1/50000000000000000000.")
  })
}

test "a hole is pointed out, and doesn't stop the integral" with scenarios {
  with_tool(() => {
    output = run_command("(x^2-1)/(x-1) --from 0 --to 2").stdout
    expect output.contains("The canceled factor is zero at x = 1,")
      and output.ends_with(" dx = 4\n")
  })
}

test "the antiderivative isn't called F if F was an unknown" with scenarios {
  with_tool(() => {
    output = run_command("1/(x^6-1) --from 2 --to 3").stdout
    expect output.contains(", F = -1/3.\n")
    expect not output.contains("F(3)") and output.contains("\n   I(3) - I(2) = ")
  })
}

test "limits may be decimals, fractions or infinite, and in either order" with scenarios {
  with_tool(() => {
    expect answer("x --from -1/2 --to -.25").ends_with(" dx = -3/32 ≈ -0.0937500000")
    expect answer("1/(x^2+1) --from ∞ --to 0").ends_with(" dx = -π/2 ≈ -1.5707963268")
    expect answer("1/x --from 0.5 --to 1/2").ends_with(" dx = 0, because the limits are equal.")
  })
}

test "a definite integral keeps its unsolved part, and gets no decimal value" with scenarios {
  with_tool(() => {
    note = "\n   UNSOLVED: an integral remains, because x^3 + 2 couldn't be split."
      + "\n   A substitution would solve it: add --substitute."
    expect answer("1/(x(x^3+2)) --from 1 --to 2")
      .ends_with(" dx = (1/2) ln(2) + ∫ from 1 to 2 of -x^2/(2(x^3 + 2)) dx{note}")
    expect answer("1/(x(x^3+2)) --from 1 --to inf").ends_with(
      " dx converges, but its solved and unsolved pieces don't converge separately.{note}"
    )
  })
}

test "a missing or unreadable limit is refused" with scenarios {
  with_tool(() => {
    expect run_command("x --from 0") == refused("a definite integral needs both --from and --to")
    expect run_command("x --to 0") == refused("a definite integral needs both --from and --to")
    expect run_command("x --from 0 --to pi")
      == refused("--to has to be a rational number, inf or -inf")
    expect run_command("x --from 1/0 --to 1") == refused("--from, column 3: this divides by zero")
  })
}

test "a repeating decimal is refused, in the fraction or in a limit" with scenarios {
  with_tool(() => {
    why = "this looks like a repeating decimal. Write a fraction, or a * before the ( to multiply"
    expect run_command("1/(3x-1) --from -1 --to 0.(3)") == refused("--to, column 1: {why}")
    expect run_command("x --from -0.(3) --to 1") == refused("--from, column 2: {why}")
    expect run_command("0.1(6)/x") == refused("the fraction, column 1: {why}")
    expect answer("0.5(2x)+0.1*(6)+2(3)") == "∫ (x + 33/5) dx = x^2/2 + 33x/5 + C"
  })
}

test "a stacked fraction is refused" with scenarios {
  with_tool(() => {
    why =
      "the text goes on after a line break. Type it on one line, with a fraction as (top)/(bottom)"
    expect run_command("'1\nx^2+1' --brief") == refused("the fraction, column 2: {why}")
    expect run_command("'x+1\n---\nx-1'") == refused("the fraction, column 4: {why}")
    expect run_command("x --from '1\r-\r2' --to 1") == refused("--from, column 2: {why}")
    expect run_command("x --from 0 --to '\n1 \r\n2' --substitute")
      == refused("--to, column 4: {why}")
    expect only_line("'\n x\r\n' --from '\n0' --to '2 \n\n' --brief") == "2"
  })
}

test "a root without parentheses is refused" with scenarios {
  with_tool(() => {
    why = "this looks like a root, which can't be used. To divide, put the exponent in "
      + "parentheses, as in ^(1)/2"
    expect run_command("1/x^1/2 --from 0 --to 1 --brief")
      == refused("the fraction, column 5: {why}")
    expect run_command("1/(2x^2-1) --from '2^-1 / 2' --to 0") == refused("--from, column 4: {why}")
    expect run_command("x --from 0 --to 2^1/2") == refused("--to, column 3: {why}")
    expect only_line("x^3/2+x^(1)/2 --brief") == "x^4/8 + x^2/4 + C"
    expect only_line("x^1/(x+1) --brief") == "x - ln|x + 1| + C"
  })
}

test "an exercise's number is refused, by its point" with scenarios {
  with_tool(() => {
    why = "a decimal point needs a digit right after it. Write a number as 2 or 2.0, and leave out "
      + "an exercise's number"
    expect run_command("'2. x/(x+1)'") == refused("the fraction, column 2: {why}")
    expect run_command("'12.(x+1)/x' --brief") == refused("the fraction, column 3: {why}")
    expect run_command("x --from '3. -1' --to 1") == refused("--from, column 2: {why}")
    expect run_command("x --from 0 --to 2.") == refused("--to, column 2: {why}")
    expect only_line(".5 --from 0 --to 2.0 --brief") == "1"
  })
}

test "a mixed number is refused as a limit" with scenarios {
  with_tool(() => {
    why = "a product in a limit needs a sign. Write * to multiply, or a mixed number as a "
      + "fraction, such as 3/2"
    expect run_command("1/(x-1) --from 0 --to '1 (1/2)' --brief")
      == refused("--to, column 3: {why}")
    expect run_command("x --from (2)(3) --to 1") == refused("--from, column 4: {why}")
    expect run_command("x --from 0 --to 0.1[6]") == refused("--to, column 4: {why}")
    expect only_line("1/(x-1) --from 0 --to 1+1/2 --brief") == "DIVERGES"
    expect only_line("x^1/(x^3) --from 10^-1 --to 2*(1+1/2) --brief") == "29/3 ≈ 9.6666666667"
    expect only_line("(2)(3) --from 0 --to 1 --brief") == "6"
  })
}

fn limit_refusal(text: Str) -> Text {
  _ = read_limit("--to", text) catch e { return e.message }
  "accepted"
}

test "any two factors in a limit need a sign between them, though not in the fraction" {
  (open, close) = each(("", ""), ("-", " + 1"), ("2*", "/3"), ("1/[7 − (", ")]^2"))
  left = open + each("1", "1 ", "0.5 ", "(2)", "[1 + 2]\t", "2^3", "2^(-1)")
  right = each("(1/2)", "(3)", "[6]", "(-2)^2") + close
  expect limit_refusal(left + right).starts_with("--to, column {left.char_count() + 1}: a product")

  product = read_formula("the fraction", left + right, :fraction).fraction
  value = Ratio(product.top.coefficient(0), product.bottom.coefficient(0))
  for sign in ["*", "·", "×"] {
    expect read_limit("--to", left + sign + right) == :finite(value)
  }
}

test "a raised decimal point is refused" with scenarios {
  with_tool(() => {
    why = "between digits, · may be a decimal point. Write . for a decimal, or * to multiply"
    expect run_command("1/(x-3) --from 0 --to 2·5 --brief") == refused("--to, column 2: {why}")
    expect run_command("x --from −0·5 --to 1") == refused("--from, column 3: {why}")
    expect run_command("2·x/(x+1·5)") == refused("the fraction, column 9: {why}")
    expect only_line("'\nx^3/2 + .5·x + 2 · 3 + (2)x + x^(1)/2\r\n' --brief")
      == "x^4/8 + 3x^2/2 + 6x + C"
  })
}

test "other text from a sheet is plain arithmetic" with scenarios {
  with_tool(() => {
    expect only_line("'(3) x/(x+1)' --brief") == "3x - 3 ln|x + 1| + C"
    expect only_line("'1 x^2+1' --brief") == "x^3/3 + x + C"
    expect only_line("x^3/2 --brief") == "x^4/8 + C"
    expect only_line("2 --from 0 --to 1-1/2 --brief") == "1"
  })
}

test "a limit that's given twice is refused, even with the same value" with scenarios {
  option = each("--from", "--to")
  again = option + each(" ", "=") + each("-1", "2", "1")
  arguments = each("1/x^2 --from -1 --to 2 {again}", "{again} 1/x^2 --from -1 --to 2")
  with_tool(() => {
    result = run_command(arguments)
    expect result.exit_code == 2 and result.stdout == ""
    expect result.stderr.contains("{option} was given twice")
  })
}

test "input that's too large is refused, with its column and the limit" with scenarios {
  with_tool(() => {
    exponent = "this is too large: an exponent has to be from -10,000 to 10,000"
    degree = "this is too large: a numerator or denominator can't have a degree above 1,000"
    digits = "this is too large: a coefficient can't have more than 10,000 digits"
    expect run_command("x^1001/x") == refused("the fraction, column 1: {degree}")
    expect run_command("2+(x^100)^100") == refused("the fraction, column 3: {degree}")
    expect run_command("1/(x^600*x^401)") == refused("the fraction, column 9: {degree}")
    expect run_command("x^1000+1/x") == refused("the fraction, column 7: {degree}")
    expect run_command("x^100000000") == refused("the fraction, column 3: {exponent}")
    expect run_command("(10^9999x+1)^1000") == refused("the fraction, column 1: {digits}")
    expect run_command("x --from 1^-10001 --to 2") == refused("--from, column 4: {exponent}")
    expect run_command("x --from 0 --to 10^10000") == refused("--to, column 1: {digits}")
    expect answer("x^1000") == "∫ x^1000 dx = x^1001/1001 + C"
  })
}

test "u = g leaves its power unexpanded, and is called w if the variable is u" with scenarios {
  with_tool(() => {
    expect run_command("(u^4+1)/(u^5+5u+1)^2 --substitute") == CommandResult {
      stdout: """
        ∫ (u^4 + 1)/(u^10 + 10u^6 + 2u^5 + 25u^2 + 10u + 1) du

        1. Substitute w = u^5 + 5u + 1
           dw = (5u^4 + 5) du, so ∫ (u^4 + 1)/(u^5 + 5u + 1)^2 du = ∫ 1/(5w^2) dw

        2. Integrate each piece
           ∫ 1/(5w^2) dw = -1/(5w)

        3. Put back w = u^5 + 5u + 1
           ∫ (u^4 + 1)/(u^5 + 5u + 1)^2 du = -1/(5(u^5 + 5u + 1))

        Answer
           ∫ (u^4 + 1)/(u^10 + 10u^6 + 2u^5 + 25u^2 + 10u + 1) du = -1/(5(u^5 + 5u + 1)) + C

        """,
    }
  })
}

test "u = x^k is put back before a limit of -∞ is taken" with scenarios {
  with_tool(() => {
    expect run_command("x/(x^4+1) --from -inf --to 1 --substitute") == CommandResult {
      stdout: """
        ∫ from -∞ to 1 of x/(x^4 + 1) dx

        1. Check whether the denominator reaches zero between the limits
           x^4 + 1 has no real zeros.

        2. Check how fast the function dies away at infinity
           The numerator has degree 1, and the denominator has degree 4.
           The denominator's is higher by at least 2, so the integral converges.

        3. Substitute u = x^2
           du = 2x dx, so ∫ x/(x^4 + 1) dx = ∫ 1/(2u^2 + 2) du

        4. Factor the denominator
           2u^2 + 2 = 2(u^2 + 1)
           u^2 + 1 has no real roots (its discriminant is -4), so it's kept whole.

        5. Integrate each piece
           For 1/(2(u^2 + 1)):
              By the standard form, ∫ 1/(u^2 + 1) du = arctan(u)
              So ∫ 1/(2(u^2 + 1)) du = (1/2) arctan(u)

        6. Put back u = x^2
           ∫ x/(x^4 + 1) dx = (1/2) arctan(x^2)

        7. Evaluate at the limits
           F(x) = (1/2) arctan(x^2)
           F(1) = π/8
           F(-∞) = π/4, taking the limit as x → -∞
           F(1) - F(-∞) = -π/8

        Answer
           ∫ from -∞ to 1 of x/(x^4 + 1) dx = -π/8 ≈ -0.3926990817

        """,
    }
  })
}

test "the fraction in u is split with the usual steps, numbered on" with scenarios {
  with_tool(() => {
    expect run_command("--substitute 1/(x(x^4+1)) --from 1 --to inf") == CommandResult {
      stdout: """
        ∫ from 1 to ∞ of 1/(x^5 + x) dx

        1. Check whether the denominator reaches zero between the limits
           x^5 + x is zero only at x = 0.
           So it's never zero from 1 to ∞.

        2. Check how fast the function dies away at infinity
           The numerator has degree 0, and the denominator has degree 5.
           The denominator's is higher by at least 2, so the integral converges.

        3. Substitute u = x^4
           du = 4x^3 dx, so ∫ 1/(x^5 + x) dx = ∫ 1/(4u^2 + 4u) du

        4. Factor the denominator
           4u^2 + 4u = 4u(u + 1)

        5. Give each power of each factor a fraction
           1/(4u(u + 1)) = A/u + B/(u + 1)
           Multiply through by the denominator:
              1 = 4A(u + 1) + 4Bu

        6. Solve for the numerators
           Put u = 0: 1 = 4A, so A = 1/4.
           Put u = -1: 1 = -4B, so B = -1/4.

        7. Write out the pieces, which add back to the fraction exactly
           1/(4u^2 + 4u)
           = 1/(4u) - 1/(4(u + 1))

        8. Integrate each piece
           ∫ 1/(4u) du = (1/4) ln|u|
           ∫ -1/(4(u + 1)) du = -(1/4) ln|u + 1|

        9. Put back u = x^4
           ∫ 1/(x^5 + x) dx = ln|x| - (1/4) ln(x^4 + 1)

        10. Evaluate at the limits
           F(x) = ln|x| - (1/4) ln(x^4 + 1)
           F(∞) = 0, taking the limit as x → ∞
           F(1) = -(1/4) ln(2)
           F(∞) - F(1) = (1/4) ln(2)

        Answer
           ∫ from 1 to ∞ of 1/(x^5 + x) dx = (1/4) ln(2) ≈ 0.1732867951

        """,
    }
  })
}

test "a substitution finishes pieces that only converge together" with scenarios {
  with_tool(() => {
    expect run_command("(2-x^2)/((x+1)(x^3+2)) --from 0 --to inf --substitute") == CommandResult {
      stdout: """
        ∫ from 0 to ∞ of -(x^2 - 2)/(x^4 + x^3 + 2x + 2) dx

        1. Check whether the denominator reaches zero between the limits
           x^4 + x^3 + 2x + 2 is zero only at x ≈ -1.2599210499 and x = -1.
           So it's never zero from 0 to ∞.

        2. Check how fast the function dies away at infinity
           The numerator has degree 2, and the denominator has degree 4.
           The denominator's is higher by at least 2, so the integral converges.

        3. Factor the denominator
           x^4 + x^3 + 2x + 2 = (x + 1)(x^3 + 2)
           x^3 + 2 can't be split: it has no linear or quadratic factor with rational coefficients.

        4. Give each power of each factor a fraction
           -(x^2 - 2)/((x + 1)(x^3 + 2)) = A/(x + 1) + (Bx^2 + Cx + D)/(x^3 + 2)
           Multiply through by the denominator:
              -x^2 + 2 = A(x^3 + 2) + (Bx^2 + Cx + D)(x + 1)

        5. Solve for the numerators
           Put x = -1: 1 = A, so A = 1.
           Match the coefficients of each power of x:
              x^3: 0 = A + B
              x^2: -1 = B + C
              x:   0 = C + D
              1:   2 = 2A + D
           These give B = -1, C = 0, D = 0.

        6. Write out the pieces, which add back to the fraction exactly
           -(x^2 - 2)/(x^4 + x^3 + 2x + 2)
           = 1/(x + 1) - x^2/(x^3 + 2)

        7. Integrate each piece
           ∫ 1/(x + 1) dx = ln|x + 1|
           ∫ -x^2/(x^3 + 2) dx needs a substitution.

        8. Substitute u = x^3 + 2
           du = 3x^2 dx, so ∫ -x^2/(x^3 + 2) dx = ∫ -1/(3u) du

        9. Integrate each piece
           ∫ -1/(3u) du = -(1/3) ln|u|

        10. Put back u = x^3 + 2
           ∫ -x^2/(x^3 + 2) dx = -(1/3) ln|x^3 + 2|

        11. Evaluate at the limits
           F(x) = ln|x + 1| - (1/3) ln|x^3 + 2|
           F(∞) = 0, taking the limit as x → ∞
           F(0) = -(1/3) ln(2)
           F(∞) - F(0) = (1/3) ln(2)

        Answer
           ∫ from 0 to ∞ of -(x^2 - 2)/(x^4 + x^3 + 2x + 2) dx = (1/3) ln(2) ≈ 0.2310490602

        """,
    }
  })
}

test "an integral that diverges gets no substitution" with scenarios {
  with_tool(() => {
    expect run_command("x/(x^4-2) --from -2 --to 2 --substitute") == CommandResult {
      stdout: """
        ∫ from -2 to 2 of x/(x^4 - 2) dx

        1. Check whether the denominator reaches zero between the limits
           It does: x^4 - 2 is zero at x ≈ -1.1892071150 and x ≈ 1.1892071150.
           The numerator isn't zero there, so the function blows up, and the area is unbounded.
           Subtracting the values of an antiderivative at the limits would give a wrong answer.

        Answer
           ∫ from -2 to 2 of x/(x^4 - 2) dx DIVERGES: the function blows up at x ≈ -1.1892071150 and x ≈ 1.1892071150.

        """,
    }
  })
}

test "a denominator that can't be split in u either stays unsolved" with scenarios {
  with_tool(() => {
    expect run_command("x/(x^6+2) --substitute") == CommandResult {
      stdout: """
        ∫ x/(x^6 + 2) dx

        1. Factor the denominator
           x^6 + 2 can't be split: it has no linear or quadratic factor with rational coefficients.

        Answer
           ∫ x/(x^6 + 2) dx = ∫ x/(x^6 + 2) dx + C
           UNSOLVED: an integral remains, because x^6 + 2 couldn't be split.

        """,
    }
  })
}

test "the option is in the help, and leaves a solved integral alone" with scenarios {
  with_tool(() => {
    expect run_command("--help").stdout.contains("--substitute")
    solved = each("1/x^2", "x/(x^4-1)", "x/(x^2+1) --from 0 --to 1", "-s/s^2")
    expect run_command("{solved} --substitute")
      == CommandResult { stdout: run_command(solved).stdout }
  })
}

test "the size limits don't apply to the fraction in u" with scenarios {
  with_tool(() => {
    // The denominator in u has a coefficient of 10,001 digits.
    expect answer("x/(x^4+6*10^9999) --substitute")
      .ends_with(" arctan(x^2/(2{"0".repeat(4999)}√15)) + C")
  })
}

test "without the option, an answer that it would solve gets a hint" with scenarios {
  with_tool(() => {
    expect run_command("x^2/(x^3+2)") == CommandResult {
      stdout: """
        ∫ x^2/(x^3 + 2) dx

        1. Factor the denominator
           x^3 + 2 can't be split: it has no linear or quadratic factor with rational coefficients.

        Answer
           ∫ x^2/(x^3 + 2) dx = ∫ x^2/(x^3 + 2) dx + C
           UNSOLVED: an integral remains, because x^3 + 2 couldn't be split.
           A substitution would solve it: add --substitute.

        """,
    }
  })
}

test "where the option wouldn't help, there's no hint and it changes nothing" with scenarios {
  arguments = each(
    "x/(x^6+2)",
    "1/(x^4+1) --from 0 --to 1",
    "1/(x+1)-(x^2+1)/(x^3+2) --from 0 --to inf",
    "x^2/(x^3+2) --from -2 --to 0",
    "x^2/(x^3+2) --from 0 --to inf",
    "x^2/(x^3+2) --from 1 --to 1",
  )
  with_tool(() => {
    without = run_command(arguments)
    expect without.exit_code == 0 and not without.stdout.contains("--substitute")
    expect run_command("{arguments} --substitute") == without
  })
}

// Returns the one line that's printed.
fn only_line(arguments: Str) -> Text {
  result = run_command(arguments)
  (line, rest) = result.stdout.cut('\n')
  expect result.exit_code == 0 and result.stderr == "" and rest == ""
  line
}

test "--brief gives the terms, and the constant is always C" with scenarios {
  with_tool(() => {
    expect only_line("(x^5+3)/(x^3-1) --brief")
      == "x^3/3 + (4/3) ln|x - 1| - (1/6) ln(x^2 + x + 1) - √3 arctan((2x + 1)/√3) + C"
    expect only_line("t/(t^4+1) --brief --substitute") == "(1/2) arctan(t^2) + C"
    expect only_line("--brief -b/b^2") == "-ln|b| + C"
    expect only_line("0 --brief") == "C"
  })
}

test "--brief gives the value, with a decimal unless it's an integer" with scenarios {
  with_tool(() => {
    expect only_line("--brief 1/(x^2-1) --from 2 --to 3") == "(1/2) ln(3/2) ≈ 0.2027325541"
    expect only_line("(x^2-1)/(x-1) --from 2 --brief --to 0") == "-4"
    expect only_line("x --from 0 --to 1 --brief") == "1/2 ≈ 0.5000000000"
    expect only_line("x --from -1 --to 1 --brief") == "0"
    expect only_line("1/(x(x^4+1)) --from 1 --to inf --substitute --brief")
      == "(1/4) ln(2) ≈ 0.1732867951"
  })
}

test "--brief gives 0 for equal limits, even at a pole or with an unsplit factor" with scenarios {
  with_tool(() => {
    expect only_line("1/(x+1) --from 3 --to 3 --brief") == "0"
    expect only_line("1/(x(x^3+2)) --from 0 --to 0 --brief") == "0"
  })
}

test "--brief gives one word for a divergent integral" with scenarios {
  with_tool(() => {
    expect only_line("1/x^2 --from -1 --to 1 --brief") == "DIVERGES"
    expect only_line("x/(x^2+1) --from 0 --to inf --brief") == "DIVERGES"
    expect only_line("x^2/(x^3-2) --from 0 --to 2 --brief") == "DIVERGES"
  })
}

test "--brief keeps an unsolved integral on its line, and marks it" with scenarios {
  with_tool(() => {
    expect only_line("1/(x^4+1) --brief") == "∫ 1/(x^4 + 1) dx + C (UNSOLVED)"
    expect only_line("1+1/(x^4+1) --brief --substitute") == "x + ∫ 1/(x^4 + 1) dx + C (UNSOLVED)"
    expect only_line("1/(x^4+1) --from 0 --to 1 --brief")
      == "∫ from 0 to 1 of 1/(x^4 + 1) dx (UNSOLVED)"
  })
}

test "--brief keeps the hint on its line" with scenarios {
  with_tool(() => {
    tag = "(UNSOLVED: add --substitute)"
    expect only_line("1/(x(x^3+2)) --brief") == "(1/2) ln|x| + ∫ -x^2/(2(x^3 + 2)) dx + C {tag}"
    expect only_line("1/(x(x^3+2)) --from 1 --to 2 --brief")
      == "(1/2) ln(2) + ∫ from 1 to 2 of -x^2/(2(x^3 + 2)) dx {tag}"

    // These pieces only converge together, so all of the integral remains.
    expect only_line("1/(x(x^3+2)) --from 1 --to inf --brief")
      == "∫ from 1 to ∞ of 1/(x^4 + 2x) dx {tag}"
  })
}

test "--brief is in the help, and changes no refusal" with scenarios {
  arguments = each("1/2x", "x^1001", "x --from 0", "x --from 0 --to pi", "x --to 1 --to 1")
  with_tool(() => {
    expect run_command("--help").stdout.contains("--brief")
    expect run_command("1/2x --brief").stderr.contains("denominator")
    expect run_command("{arguments} --brief")
      == CommandResult { exit_code: 2, stderr: run_command(arguments).stderr }
  })
}
