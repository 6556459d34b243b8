# Notes

## Rules that must always hold
Each of these holds with any options.
1. The pieces add back to exactly the fraction that I typed.
2. The derivative of the answer is exactly the fraction that I typed.
3. An integral across a point where the function blows up is reported as divergent, and never gets
   a number, even if that point lies in a factor that can't be split.
4. An integral that converges is never called divergent, and its value is right.
5. A denominator that can't be split, in my variable or after a substitution, stays visibly unsolved
   in the answer. A linear or quadratic factor with rational coefficients is never left unsolved.
6. Neither the fraction nor a limit that I type is silently read as something else. Text from a
   sheet is refused in each of the ways that README.md lists, wherever in the text it comes. There
   are no further guesses: other text is read as plain arithmetic.
7. Input within the size limits is never refused as too large, and input beyond them is always refused.
8. Every decimal is the true number, correctly rounded to the places shown.
9. `--substitute` never changes whether an integral diverges, and the hint to add it appears exactly
   when that would solve the integral.
10. With `--brief`, every exercise that's accepted prints exactly one line, whose terms and value are
    the same as in the full working.

## Other rules
### Reading what I type
- Only round parentheses with nothing but digits in them make a repeating decimal. `0.1[6]`,
  `0.1( 6 )` and `0.1 (6)` are products.
- In refusing a root, an exponent counts as 1 or -1 by its value, and the number after the `/` has to
  start with a digit or a point. So `x**+01/2` is refused, while `x^1/-2` and `x^1/(2)` are divisions.
- A shared number doesn't count towards the size limits. Each step is measured as the first line
  would show it, over one denominator. So a number that divides every coefficient is canceled first,
  and a sum is taken over its lowest common denominator. `10^9999/7*(14/3)` and
  `1/x^1000 + 1/x^1000` are accepted, as is 0.5 with any number of zeros after it.
- The column for a refused exponent is where its digits start. For a number or a power that's too
  large, it's where that starts. For a product, quotient or sum, it's where the two parts join.
- Parentheses nested about 1,000 deep are refused, so that the stack can't overflow.

### Splitting
- Factors have integer coefficients, as in `2x - 1`, with a positive leading one.
- A quadratic with irrational real roots, such as `x^2 - 2`, stays one piece, and integrates to the
  logarithm of a ratio.
- All the factors that can't be split share one unsolved piece, and those with the same power are
  multiplied together, even if they were typed apart.

### Definite integrals
- A zero of the denominator that the numerator cancels is a hole, and doesn't make an integral
  diverge. The working points it out, unless it vanishes as the fraction is read, as in `1/(1/x)`.
- Limits may be in either order, and reversing them changes the sign of the value. Equal limits give
  0 even at a pole.
- A divergent integral stops after the check, with no pieces and no principal value.
- An answer that's left with an unsolved piece gets no decimal. If the solved and unsolved pieces
  only converge at infinity when taken together, it says that the integral converges.

### Substitution
- A substitution comes after canceling, and after the checks for poles and at infinity. Its steps
  run from "Substitute" to "Put back". For the whole fraction they replace the splitting in my
  variable. For the unsolved piece they follow "Integrate each piece", which says that it "needs a
  substitution".
- The step "Substitute" leaves g unexpanded even when n is 1, so it shows `x^2/(2x^3 + 4)` as
  `x^2/(2(x^3 + 2))`. An unsolved piece is shown there as it was in the step before.
- The size limits don't apply to the fraction in u.
- Putting back turns ln|x^k| into k ln|x|, and 1/u^n into one power of x. Nothing is factored again.

### Writing it out
- The step "Factor the denominator" is left out if it would only repeat itself, as in `x^2 = x^2`.
- An answer lists its fractions before its logarithms and inverse tangents, whichever piece they
  came from.
- The logarithm of a polynomial has bars only if the polynomial has a real zero. The logarithm of a
  ratio keeps them even if it's always positive, as in `ln|(2x^2 + 3 - √5)/(2x^2 + 3 + √5)|`.
- The working's constant of integration is C, or K if C was one of the unknowns. Likewise, the
  antiderivative is F(x) or I(x). With more than 20 unknowns, they're named A_1, A_2 and so on. The
  unknowns start again from A after a substitution, and those of both variables count for K and I.
- A square root is simplified by taking out the squares of primes below 10,000, and what's left if
  that's a square. It's exact either way.
- Inverse tangents of the standard angles become multiples of π. Others aren't combined.
