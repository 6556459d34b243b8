// Definite integrals, with their poles and holes.
import server/scenarios { CommandResult, run_command }
import ./running { answer, with_tool }

test "a definite integral is checked first, and then worked out" with scenarios {
  with_tool(() => {
    expect run_command("1/(x^2-1) --from 2 --to 3") == CommandResult {
      stdout: """
        ∫ from 2 to 3 of 1/(x^2 - 1) dx

        1. Check whether the denominator reaches zero between the limits
           x^2 - 1 is zero only at x = -1 and x = 1.
           So it's never zero from 2 to 3.

        2. Factor the denominator
           x^2 - 1 = (x - 1)(x + 1)

        3. Give each power of each factor a fraction
           1/((x - 1)(x + 1)) = A/(x - 1) + B/(x + 1)
           Multiply through by the denominator:
              1 = A(x + 1) + B(x - 1)

        4. Solve for the numerators
           Put x = 1: 1 = 2A, so A = 1/2.
           Put x = -1: 1 = -2B, so B = -1/2.

        5. Write out the pieces, which add back to the fraction exactly
           1/(x^2 - 1)
           = 1/(2(x - 1)) - 1/(2(x + 1))

        6. Integrate each piece
           ∫ 1/(2(x - 1)) dx = (1/2) ln|x - 1|
           ∫ -1/(2(x + 1)) dx = -(1/2) ln|x + 1|

        7. Evaluate at the limits
           F(x) = (1/2) ln|x - 1| - (1/2) ln|x + 1|
           F(3) = -(1/2) ln(2)
           F(2) = -(1/2) ln(3)
           F(3) - F(2) = (1/2) ln(3/2)

        Answer
           ∫ from 2 to 3 of 1/(x^2 - 1) dx = (1/2) ln(3/2) ≈ 0.2027325541

        """,
    }
  })
}

test "an integral across a pole is reported as divergent, and gets no value" with scenarios {
  with_tool(() => {
    expect answer("1/x^2 --from -1 --to 1")
      == "∫ from -1 to 1 of 1/x^2 dx DIVERGES: the function blows up at x = 0."
    expect not run_command("1/x^2 --from -1 --to 1").stdout.contains("F(")
    expect answer("1/(x(x^2-x-1)(x^3-2)) --from 2 --to -2")
      .ends_with("blows up at x = 1/2 - √5/2, x = 0, x ≈ 1.2599210499 and x = 1/2 + √5/2.")
    expect answer("x/(x^2+1) --from -inf --to inf")
      .ends_with("DIVERGES: the function doesn't die away fast enough at infinity.")
  })
}

test "the working stops at a pole, even where the sign doesn't change" with scenarios {
  with_tool(() => {
    expect run_command("1/(x^2-3)^2 --from 0 --to 2") == CommandResult {
      stdout: """
        ∫ from 0 to 2 of 1/(x^4 - 6x^2 + 9) dx

        1. Check whether the denominator reaches zero between the limits
           It does: x^4 - 6x^2 + 9 is zero at x = √3.
           The numerator isn't zero there, so the function blows up, and the area is unbounded.
           Subtracting the values of an antiderivative at the limits would give a wrong answer.

        Answer
           ∫ from 0 to 2 of 1/(x^4 - 6x^2 + 9) dx DIVERGES: the function blows up at x = √3.

        """,
    }
  })
}

test "poles are listed from left to right, however close they are" with scenarios {
  with_tool(() => {
    expect answer("1/((x-10^-20)(x-2*10^-20)) --from -1 --to 1")
      .ends_with(" at x = 1/100000000000000000000 and x = 1/50000000000000000000.")
  })
}

test "a hole is pointed out, and doesn't stop the integral" with scenarios {
  with_tool(() => {
    output = run_command("(x^2-1)/(x-1) --from 0 --to 2").stdout
    expect output.contains("The canceled factor is zero at x = 1,")
      and output.ends_with(" dx = 4\n")
  })
}

test "a hole's factor is canceled before the check for poles" with scenarios {
  with_tool(() => {
    expect run_command("(x-1)/((x-1)(x+2)) --from 0 --to 2") == CommandResult {
      stdout: """
        ∫ from 0 to 2 of (x - 1)/(x^2 + x - 2) dx

        1. Cancel the common factor x - 1
           (x - 1)/(x^2 + x - 2) = 1/(x + 2)

        2. Check whether the denominator reaches zero between the limits
           x + 2 is zero only at x = -2.
           So it's never zero from 0 to 2.
           The canceled factor is zero at x = 1, but a hole doesn't change the integral.

        3. Integrate each piece
           ∫ 1/(x + 2) dx = ln|x + 2|

        4. Evaluate at the limits
           F(x) = ln|x + 2|
           F(2) = ln(4)
           F(0) = ln(2)
           F(2) - F(0) = ln(2)

        Answer
           ∫ from 0 to 2 of (x - 1)/(x^2 + x - 2) dx = ln(2) ≈ 0.6931471806

        """,
    }
  })
}

test "the antiderivative isn't called F if F was an unknown" with scenarios {
  with_tool(() => {
    output = run_command("1/(x^6-1) --from 2 --to 3").stdout
    expect output.contains(", F = -1/3.\n")
    expect not output.contains("F(3)") and output.contains("\n   I(3) - I(2) = ")
  })
}

test "a definite integral keeps its unsolved part, and gets no decimal value" with scenarios {
  with_tool(() => {
    note = "\n   UNSOLVED: an integral remains, because x^3 + 2 couldn't be split."
      + "\n   A substitution would solve it: add --substitute."
    expect answer("1/(x(x^3+2)) --from 1 --to 2")
      .ends_with(" dx = (1/2) ln(2) + ∫ from 1 to 2 of -x^2/(2(x^3 + 2)) dx{note}")
    expect answer("1/(x(x^3+2)) --from 1 --to inf").ends_with(
      " dx converges, but its solved and unsolved pieces don't converge separately.{note}"
    )
  })
}
