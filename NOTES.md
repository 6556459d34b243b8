# Notes

## Open questions about the spec
- **Is `x^1/-2` a root?** An exponent of 1 or -1 is refused if "`/` and a number" follow it. A number
  is taken to start with a digit or a point, since there are to be no further guesses. So `x^1/-2` and
  `x^1/(2)` are divisions.

## Rules that must always hold
1. The pieces add back to exactly the fraction that I typed.
2. The derivative of the answer is exactly the fraction that I typed, with a substitution too.
3. An integral across a point where the function blows up is reported as divergent, and never gets
   a number, even if that point lies in a factor that can't be split.
4. An integral that converges is never called divergent, and its value is right, with a
   substitution too.
5. A denominator that can't be split, in my variable or after a substitution, stays visibly unsolved
   in the answer. A linear or quadratic factor with rational coefficients is never left unsolved.
6. Neither the fraction nor a limit that I type is silently read as something else. Text from a
   sheet is refused in each of the ways that README.md lists, wherever in the text it comes, and with
   any options. There are no further guesses: other text is read as plain arithmetic.
7. Input within the size limits is never refused as too large, and input beyond them is always refused.
8. Every decimal is the true number, correctly rounded to the places shown.
9. `--substitute` never changes whether an integral diverges.
10. The hint to add `--substitute` appears exactly when that would solve the integral.
11. With `--brief`, every exercise that's accepted prints exactly one line.
12. The terms and the value on that line are the same as in the full working.

## Other rules
- A denominator is split into linear and quadratic factors with rational coefficients. So `x^4 + 4`
  is split, while `x^4 + 1` and `x^3 - 2` stay unsolved, unless `--substitute` finishes them.
- A zero of the denominator that the numerator cancels is a hole. The working points it out, and it
  doesn't make an integral diverge.
- A pole right at a limit makes the integral diverge. But equal limits give 0, even at a pole.
- A quadratic with irrational real roots, such as `x^2 - 2`, stays one piece, and integrates to the
  logarithm of a ratio.
- All the factors that can't be split share one unsolved piece, and those with the same power are
  multiplied together, even if they were typed apart. An answer that's left with such a piece gets no
  decimal value, but it's still checked for poles.
- If the solved and unsolved pieces only converge at infinity when taken together, the answer says
  that the integral converges, and leaves all of it unsolved, unless `--substitute` finishes it.
- A substitution comes after canceling, and after the checks for poles and at infinity. Its steps
  are "Substitute", the usual ones for the fraction in u, and "Put back". For the whole fraction they
  replace the splitting in my variable. For the unsolved piece they follow "Integrate each piece",
  which says that it "needs a substitution".
- The step "Substitute" leaves g unexpanded even when n is 1, so it shows `x^2/(2x^3 + 4)` as
  `x^2/(2(x^3 + 2))`. An unsolved piece is shown there as it was in the step before.
- The new variable is u, or w if mine is u. A definite integral is still evaluated in mine, at the
  limits that I typed. The size limits don't apply to the fraction in u.
- Putting back turns ln|x^k| into k ln|x|, and 1/u^n into one power of x. Nothing is factored again.
  The logarithm of a polynomial has bars only if the polynomial has a real zero. The logarithm of a
  ratio keeps them even if it's always positive, as in `ln|(2x^2 + 3 - √5)/(2x^2 + 3 + √5)|`.
- An answer lists its fractions before its logarithms and inverse tangents, whichever piece they
  came from.
- The step "Factor the denominator" is left out if it would only repeat itself, as in `x^2 = x^2`.
- A divergent integral stops after the check, with no pieces and no principal value.
- Limits may be in either order. Reversing them changes the sign of the value.
- The first line shows the fraction as it was read, multiplied out. A hole that vanishes in
  rearranging it, as in `1/(1/x)`, isn't mentioned.
- Factors have integer coefficients, as in `2x - 1`, with a positive leading one.
- The constant of integration is C, or K if C was one of the unknowns. Likewise, the antiderivative
  is F(x) or I(x). With more than 20 unknowns, they're named A_1, A_2 and so on. The unknowns
  start again from A after a substitution, and those of both variables count for K and I. With
  `--brief`, no unknowns are shown, so the constant is always C.
- A square root is simplified by taking out the squares of primes below 10,000, and what's left if
  that's a square. It's exact either way.
- Inverse tangents of the standard angles become multiples of π. Others aren't combined.
- Only round parentheses with nothing but digits in them make a repeating decimal. `0.1[6]`,
  `0.1( 6 )` and `0.1 (6)` are products in the fraction, and are refused as products in a limit.
- An exponent counts as 1 or -1 by its value, so `x**+01/2` is refused as a root. The column is where
  its digits start.
- A tiny number's true size decides its places, even if it rounds up to a power of ten. So
  0.0000009999996 is rounded at its 12th place, to 0.000001000000.
- A shared number doesn't count towards the size limits, though a shared x does. Each step is
  measured as the first line would show it, over one denominator. So a number that divides every
  coefficient is canceled first, and a sum is taken over its lowest common denominator.
  `10^9999/7*(14/3)` and `1/x^1000 + 1/x^1000` are accepted, as is 0.5 with any number of zeros
  after it.
- The column for "too large" is where the number, the exponent's digits or the power starts. For a
  product, quotient or sum, it's where the two parts join.
- Parentheses nested about 1,000 deep are refused, so that the stack can't overflow.
