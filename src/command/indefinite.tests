// The whole working of indefinite integrals.
import server/scenarios { CommandResult, run_command }
import ./running { with_tool }

test "a fraction is divided, factored, split and integrated" with scenarios {
  with_tool(() => {
    expect run_command("(x^3+1)/(x(x-1)^2)") == CommandResult {
      stdout: """
        ∫ (x^3 + 1)/(x^3 - 2x^2 + x) dx

        1. Divide out the whole part
           (x^3 + 1)/(x^3 - 2x^2 + x) = 1 + (2x^2 - x + 1)/(x^3 - 2x^2 + x)

        2. Factor the denominator
           x^3 - 2x^2 + x = x(x - 1)^2

        3. Give each power of each factor a fraction
           (2x^2 - x + 1)/(x(x - 1)^2) = A/x + B/(x - 1) + C/(x - 1)^2
           Multiply through by the denominator:
              2x^2 - x + 1 = A(x - 1)^2 + Bx(x - 1) + Cx

        4. Solve for the numerators
           Put x = 0: 1 = A, so A = 1.
           Put x = 1: 2 = C, so C = 2.
           Match the coefficients of each power of x:
              x^2: 2 = A + B
              x:   -1 = -2A - B + C
              1:   1 = A
           These give B = 1.

        5. Write out the pieces, which add back to the fraction exactly
           (x^3 + 1)/(x^3 - 2x^2 + x)
           = 1 + 1/x + 1/(x - 1) + 2/(x - 1)^2

        6. Integrate each piece
           ∫ 1 dx = x
           ∫ 1/x dx = ln|x|
           ∫ 1/(x - 1) dx = ln|x - 1|
           ∫ 2/(x - 1)^2 dx = -2/(x - 1)

        Answer
           ∫ (x^3 + 1)/(x^3 - 2x^2 + x) dx = x - 2/(x - 1) + ln|x| + ln|x - 1| + K

        """,
    }
  })
}

test "a power of a quadratic is reduced to the standard form" with scenarios {
  with_tool(() => {
    expect run_command("1/(x^2+2x+5)^2") == CommandResult {
      stdout: """
        ∫ 1/(x^4 + 4x^3 + 14x^2 + 20x + 25) dx

        1. Factor the denominator
           x^4 + 4x^3 + 14x^2 + 20x + 25 = (x^2 + 2x + 5)^2
           x^2 + 2x + 5 has no real roots (its discriminant is -16), so it's kept whole.

        2. Integrate each piece
           For 1/(x^2 + 2x + 5)^2:
              By the reduction formula, ∫ 1/(x^2 + 2x + 5)^2 dx = (x + 1)/(8(x^2 + 2x + 5)) + (1/8) ∫ 1/(x^2 + 2x + 5) dx
              Complete the square: x^2 + 2x + 5 = (x + 1)^2 + 4
              By the standard form, ∫ 1/(x^2 + 2x + 5) dx = (1/2) arctan((x + 1)/2)
              So ∫ 1/(x^2 + 2x + 5)^2 dx = (x + 1)/(8(x^2 + 2x + 5)) + (1/16) arctan((x + 1)/2)

        Answer
           ∫ 1/(x^4 + 4x^3 + 14x^2 + 20x + 25) dx = (x + 1)/(8(x^2 + 2x + 5)) + (1/16) arctan((x + 1)/2) + C

        """,
    }
  })
}
