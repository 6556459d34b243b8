# Notes

## Open questions about the spec
- **Does a shared number count towards the size limits, as a shared x does?** No. Each step is
  measured as the first line would show it, over one denominator. So a number that divides every
  coefficient is canceled first, and a sum is taken over its lowest common denominator.
  `10^9999/7*(14/3)` and `1/x^1000 + 1/x^1000` are accepted, as is 0.5 with any number of zeros
  after it.
- **Should `0.1[6]` and `0.1( 6 )` be refused as repeating decimals too?** They're products, as
  `0.1 (6)` is. Only round parentheses with nothing but digits in them are refused.
- **How many places does a tiny number get if it rounds up to a power of ten?** Its true size
  decides. So 0.0000009999996 is rounded at its 12th place, to 0.000001000000.

## Rules that must always hold
1. The pieces add back to exactly the fraction that I typed.
2. The derivative of the answer is exactly the fraction that I typed.
3. An integral across a point where the function blows up is reported as divergent, and never gets
   a number, even if that point lies in a factor that can't be split.
4. An integral that converges is never called divergent, and its value is right.
5. A denominator that can't be split stays visibly unsolved in the answer, and one that has a linear
   or quadratic factor with rational coefficients always has it split off.
6. Neither the fraction nor a limit that I type is silently read as something else.
7. Input within the size limits is never refused as too large, and input beyond them is always refused.
8. Every decimal is the true number, correctly rounded to the places shown.

## Other rules
- A denominator is split into linear and quadratic factors with rational coefficients. So `x^4 + 4`
  is split, while `x^4 + 1` and `x^3 - 2` stay unsolved, even where a substitution would work.
- A zero of the denominator that the numerator cancels is a hole. The working points it out, and it
  doesn't make an integral diverge.
- A pole right at a limit makes the integral diverge. But equal limits give 0, even at a pole.
- A quadratic with irrational real roots, such as `x^2 - 2`, stays one piece, and integrates to the
  logarithm of a ratio.
- All the factors that can't be split share one unsolved piece, and those with the same power are
  multiplied together, even if they were typed apart. An answer that has such a piece gets no decimal
  value, but it's still checked for poles.
- If the solved and unsolved pieces only converge at infinity when taken together, the answer says
  that the integral converges, and leaves all of it unsolved.
- A divergent integral stops after the check, with no pieces and no principal value.
- Limits may be in either order. Reversing them changes the sign of the value.
- The first line shows the fraction as it was read, multiplied out. A hole that vanishes in
  rearranging it, as in `1/(1/x)`, isn't mentioned.
- Factors have integer coefficients, as in `2x - 1`, with a positive leading one.
- The constant of integration is C, or K if C was one of the unknowns. Likewise, the antiderivative
  is F(x) or I(x). With more than 20 unknowns, they're named A_1, A_2 and so on.
- A square root is simplified by taking out the squares of primes below 10,000, and what's left if
  that's a square. It's exact either way.
- Inverse tangents of the standard angles become multiples of π. Others aren't combined.
- The column for "too large" is where the number, the exponent's digits or the power starts. For a
  product, quotient or sum, it's where the two parts join.
- Parentheses nested about 1,000 deep are refused, so that the stack can't overflow.
