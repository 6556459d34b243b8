// The option --substitute, and the hint to add it.
import server/scenarios { CommandResult, run_command }
import ./running { answer, with_tool }

test "u = g leaves its power unexpanded, and is called w if the variable is u" with scenarios {
  with_tool(() => {
    expect run_command("(u^4+1)/(u^5+5u+1)^2 --substitute") == CommandResult {
      stdout: """
        ∫ (u^4 + 1)/(u^10 + 10u^6 + 2u^5 + 25u^2 + 10u + 1) du

        1. Substitute w = u^5 + 5u + 1
           dw = (5u^4 + 5) du, so ∫ (u^4 + 1)/(u^5 + 5u + 1)^2 du = ∫ 1/(5w^2) dw

        2. Integrate each piece
           ∫ 1/(5w^2) dw = -1/(5w)

        3. Put back w = u^5 + 5u + 1
           ∫ (u^4 + 1)/(u^5 + 5u + 1)^2 du = -1/(5(u^5 + 5u + 1))

        Answer
           ∫ (u^4 + 1)/(u^10 + 10u^6 + 2u^5 + 25u^2 + 10u + 1) du = -1/(5(u^5 + 5u + 1)) + C

        """,
    }
  })
}

test "u = x^k is put back before a limit of -∞ is taken" with scenarios {
  with_tool(() => {
    expect run_command("x/(x^4+1) --from -inf --to 1 --substitute") == CommandResult {
      stdout: """
        ∫ from -∞ to 1 of x/(x^4 + 1) dx

        1. Check whether the denominator reaches zero between the limits
           x^4 + 1 has no real zeros.

        2. Check how fast the function dies away at infinity
           The numerator has degree 1, and the denominator has degree 4.
           The denominator's is higher by at least 2, so the integral converges.

        3. Substitute u = x^2
           du = 2x dx, so ∫ x/(x^4 + 1) dx = ∫ 1/(2u^2 + 2) du

        4. Factor the denominator
           2u^2 + 2 = 2(u^2 + 1)
           u^2 + 1 has no real roots (its discriminant is -4), so it's kept whole.

        5. Integrate each piece
           For 1/(2(u^2 + 1)):
              By the standard form, ∫ 1/(u^2 + 1) du = arctan(u)
              So ∫ 1/(2(u^2 + 1)) du = (1/2) arctan(u)

        6. Put back u = x^2
           ∫ x/(x^4 + 1) dx = (1/2) arctan(x^2)

        7. Evaluate at the limits
           F(x) = (1/2) arctan(x^2)
           F(1) = π/8
           F(-∞) = π/4, taking the limit as x → -∞
           F(1) - F(-∞) = -π/8

        Answer
           ∫ from -∞ to 1 of x/(x^4 + 1) dx = -π/8 ≈ -0.3926990817

        """,
    }
  })
}

test "the fraction in u is split with the usual steps, numbered on" with scenarios {
  with_tool(() => {
    expect run_command("--substitute 1/(x(x^4+1)) --from 1 --to inf") == CommandResult {
      stdout: """
        ∫ from 1 to ∞ of 1/(x^5 + x) dx

        1. Check whether the denominator reaches zero between the limits
           x^5 + x is zero only at x = 0.
           So it's never zero from 1 to ∞.

        2. Check how fast the function dies away at infinity
           The numerator has degree 0, and the denominator has degree 5.
           The denominator's is higher by at least 2, so the integral converges.

        3. Substitute u = x^4
           du = 4x^3 dx, so ∫ 1/(x^5 + x) dx = ∫ 1/(4u^2 + 4u) du

        4. Factor the denominator
           4u^2 + 4u = 4u(u + 1)

        5. Give each power of each factor a fraction
           1/(4u(u + 1)) = A/u + B/(u + 1)
           Multiply through by the denominator:
              1 = 4A(u + 1) + 4Bu

        6. Solve for the numerators
           Put u = 0: 1 = 4A, so A = 1/4.
           Put u = -1: 1 = -4B, so B = -1/4.

        7. Write out the pieces, which add back to the fraction exactly
           1/(4u^2 + 4u)
           = 1/(4u) - 1/(4(u + 1))

        8. Integrate each piece
           ∫ 1/(4u) du = (1/4) ln|u|
           ∫ -1/(4(u + 1)) du = -(1/4) ln|u + 1|

        9. Put back u = x^4
           ∫ 1/(x^5 + x) dx = ln|x| - (1/4) ln(x^4 + 1)

        10. Evaluate at the limits
           F(x) = ln|x| - (1/4) ln(x^4 + 1)
           F(∞) = 0, taking the limit as x → ∞
           F(1) = -(1/4) ln(2)
           F(∞) - F(1) = (1/4) ln(2)

        Answer
           ∫ from 1 to ∞ of 1/(x^5 + x) dx = (1/4) ln(2) ≈ 0.1732867951

        """,
    }
  })
}

test "a substitution finishes pieces that only converge together" with scenarios {
  with_tool(() => {
    expect run_command("(2-x^2)/((x+1)(x^3+2)) --from 0 --to inf --substitute") == CommandResult {
      stdout: """
        ∫ from 0 to ∞ of -(x^2 - 2)/(x^4 + x^3 + 2x + 2) dx

        1. Check whether the denominator reaches zero between the limits
           x^4 + x^3 + 2x + 2 is zero only at x ≈ -1.2599210499 and x = -1.
           So it's never zero from 0 to ∞.

        2. Check how fast the function dies away at infinity
           The numerator has degree 2, and the denominator has degree 4.
           The denominator's is higher by at least 2, so the integral converges.

        3. Factor the denominator
           x^4 + x^3 + 2x + 2 = (x + 1)(x^3 + 2)
           x^3 + 2 can't be split: it has no linear or quadratic factor with rational coefficients.

        4. Give each power of each factor a fraction
           -(x^2 - 2)/((x + 1)(x^3 + 2)) = A/(x + 1) + (Bx^2 + Cx + D)/(x^3 + 2)
           Multiply through by the denominator:
              -x^2 + 2 = A(x^3 + 2) + (Bx^2 + Cx + D)(x + 1)

        5. Solve for the numerators
           Put x = -1: 1 = A, so A = 1.
           Match the coefficients of each power of x:
              x^3: 0 = A + B
              x^2: -1 = B + C
              x:   0 = C + D
              1:   2 = 2A + D
           These give B = -1, C = 0, D = 0.

        6. Write out the pieces, which add back to the fraction exactly
           -(x^2 - 2)/(x^4 + x^3 + 2x + 2)
           = 1/(x + 1) - x^2/(x^3 + 2)

        7. Integrate each piece
           ∫ 1/(x + 1) dx = ln|x + 1|
           ∫ -x^2/(x^3 + 2) dx needs a substitution.

        8. Substitute u = x^3 + 2
           du = 3x^2 dx, so ∫ -x^2/(x^3 + 2) dx = ∫ -1/(3u) du

        9. Integrate each piece
           ∫ -1/(3u) du = -(1/3) ln|u|

        10. Put back u = x^3 + 2
           ∫ -x^2/(x^3 + 2) dx = -(1/3) ln|x^3 + 2|

        11. Evaluate at the limits
           F(x) = ln|x + 1| - (1/3) ln|x^3 + 2|
           F(∞) = 0, taking the limit as x → ∞
           F(0) = -(1/3) ln(2)
           F(∞) - F(0) = (1/3) ln(2)

        Answer
           ∫ from 0 to ∞ of -(x^2 - 2)/(x^4 + x^3 + 2x + 2) dx = (1/3) ln(2) ≈ 0.2310490602

        """,
    }
  })
}

test "an integral that diverges gets no substitution" with scenarios {
  with_tool(() => {
    expect run_command("x/(x^4-2) --from -2 --to 2 --substitute") == CommandResult {
      stdout: """
        ∫ from -2 to 2 of x/(x^4 - 2) dx

        1. Check whether the denominator reaches zero between the limits
           It does: x^4 - 2 is zero at x ≈ -1.1892071150 and x ≈ 1.1892071150.
           The numerator isn't zero there, so the function blows up, and the area is unbounded.
           Subtracting the values of an antiderivative at the limits would give a wrong answer.

        Answer
           ∫ from -2 to 2 of x/(x^4 - 2) dx DIVERGES: the function blows up at x ≈ -1.1892071150 and x ≈ 1.1892071150.

        """,
    }
  })
}

test "a denominator that can't be split in u either stays unsolved" with scenarios {
  with_tool(() => {
    expect run_command("x/(x^6+2) --substitute") == CommandResult {
      stdout: """
        ∫ x/(x^6 + 2) dx

        1. Factor the denominator
           x^6 + 2 can't be split: it has no linear or quadratic factor with rational coefficients.

        Answer
           ∫ x/(x^6 + 2) dx = ∫ x/(x^6 + 2) dx + C
           UNSOLVED: an integral remains, because x^6 + 2 couldn't be split.

        """,
    }
  })
}

test "the option is in the help, and leaves a solved integral alone" with scenarios {
  with_tool(() => {
    expect run_command("--help").stdout.contains("--substitute")
    solved = each("1/x^2", "x/(x^4-1)", "x/(x^2+1) --from 0 --to 1", "-s/s^2")
    expect run_command("{solved} --substitute")
      == CommandResult { stdout: run_command(solved).stdout }
  })
}

test "the size limits don't apply to the fraction in u" with scenarios {
  with_tool(() => {
    // The denominator in u has a coefficient of 10,001 digits.
    expect answer("x/(x^4+6*10^9999) --substitute")
      .ends_with(" arctan(x^2/(2{"0".repeat(4999)}√15)) + C")
  })
}

test "without the option, an answer that it would solve gets a hint" with scenarios {
  with_tool(() => {
    expect run_command("x^2/(x^3+2)") == CommandResult {
      stdout: """
        ∫ x^2/(x^3 + 2) dx

        1. Factor the denominator
           x^3 + 2 can't be split: it has no linear or quadratic factor with rational coefficients.

        Answer
           ∫ x^2/(x^3 + 2) dx = ∫ x^2/(x^3 + 2) dx + C
           UNSOLVED: an integral remains, because x^3 + 2 couldn't be split.
           A substitution would solve it: add --substitute.

        """,
    }
  })
}

test "where the option wouldn't help, there's no hint and it changes nothing" with scenarios {
  arguments = each(
    "x/(x^6+2)",
    "1/(x^4+1) --from 0 --to 1",
    "1/(x+1)-(x^2+1)/(x^3+2) --from 0 --to inf",
    "x^2/(x^3+2) --from -2 --to 0",
    "x^2/(x^3+2) --from 0 --to inf",
    "x^2/(x^3+2) --from 1 --to 1",
  )
  with_tool(() => {
    without = run_command(arguments)
    expect without.exit_code == 0 and not without.stdout.contains("--substitute")
    expect run_command("{arguments} --substitute") == without
  })
}
