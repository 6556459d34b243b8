# Notes

## Open questions about the spec
- **How far should a denominator be split?** It's split into every linear and quadratic factor that
  has rational coefficients. So `x^4 + 4` is split, while `x^4 + 1` and `x^3 - 2`, whose factors
  need roots as coefficients, stay unsolved. They stay so even where a substitution would work.
- **Does a zero of the denominator count if the numerator cancels it?** No. The function doesn't
  blow up there, so the working points out the hole and the integral has a value.
- **Does a pole right at a limit count as crossed?** Yes, since that integral diverges too. But if
  the two limits are equal, nothing is crossed, and the integral is 0 even at a pole.

## Rules that must always hold
1. The pieces add back to exactly the fraction that I typed.
2. The derivative of the answer is exactly the fraction that I typed.
3. An integral across a point where the function blows up is reported as divergent, and never gets
   a number, even if that point lies in a factor that can't be split.
4. An integral that converges is never called divergent, and its value is right.
5. A denominator that can't be split stays visibly unsolved in the answer, and one that has a linear
   or quadratic factor with rational coefficients always has it split off.
6. What I type is never silently read as some other fraction.
