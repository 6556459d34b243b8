# Reviews
The owner has settled every point from the reviews of 2027-01-07 and 2027-01-08. README.md says what
holds today.

## 2027-01-07, at 1d1925d
**No bug found.**

### What I tried
- 2,994 random exercises, with repeated and unsplit factors, and with reversed, equal and infinite
  limits. Each ran with and without `--brief` and `--substitute`. SymPy and mpmath agreed on
  divergence, on what can't be split, on the derivative of each printed answer, on each value to 25
  places, and on every digit of its decimal. The brief line and the hint always matched.
- About 140 inputs by hand: ambiguous and pasted text, misplaced options, both sides of each size
  limit, deep nesting, holes, zeros 10^-100 apart, a limit 10^-50 from a pole, ties in rounding,
  inverse tangents that cancel at a tie, and a full disk.
- About 40 large inputs, up to degree 1,000 and 10,000 digits. None panicked.

### For the owner to decide
None of these counts as a bug, since each could be wanted, or needs input far beyond an exercise.
1. **`--brief` hides how a limit was read.** The working's first line would show these two slips,
   but the key just gets a number. Should such limits be refused?
   - `"1/(x-1)" --from 0 --to "1 (1/2)" --brief` prints `-ln(2) ≈ -0.6931471806`, since the limit
     is read as the product 1/2. If one and a half was meant, the integral diverges. `1 1/2` is refused.
   - `"1/(3x-1)" --from -1 --to "0.[3]" --brief` prints `-(1/3) ln(4) ≈ -0.4620981204`, since the
     limit is read as the product 0, by a rule in NOTES.md. If 1/3 was meant, the integral diverges.
2. **The key can get out of line with the sheet.** A refused exercise, such as `1/2x`, prints no
   line, as README.md warns. And the fraction `-h` is taken as the option, so `-h --brief` prints
   eight lines of help and exits 0, which a loop wouldn't catch. `-x`, `-h^2` and `(-h)` all work.
3. **An unsolved line departs from the ticket,** which asks for no integral signs or remarks.
   `"1/(x^4+1)" --brief` prints `∫ 1/(x^4 + 1) dx + C (UNSOLVED)`. This is open in NOTES.md. I'd keep
   it, since SPEC.md says that such a denominator stays visibly unsolved.
4. **An integer can look like an approximation,** since inverse tangents aren't combined.
   `"(1-x^2)/((x^2+4)(4x^2+1))" --from 1/2 --to 2 --brief` is exactly 0, but prints a sum of inverse
   tangents and π, and then a decimal with 30 zeros. A tiny value that isn't 0 gets that decimal too.
5. **Some slow input is unlike README.md's examples.** With `--brief`, and other runs on the machine,
   `"1/(x^2-1)^500" --from 0 --to 2` took a minute to say DIVERGES.
   `"1/(x^250-2(10x-1)^2)" --from 2 --to 3`, which has two very close zeros outside the limits, took
   three minutes to say UNSOLVED. With 100 for the large exponent, each takes under two seconds.

## 2027-01-08, at d5820d9
**No bug found.** The code is as it was for the review above, whose five points still stand. That
one mostly checked answers, so this one checked the steps, and text that's copied from a sheet.

### What I tried
- The full working of 1,500 random exercises, with any allowed letter as the variable. About 250 had
  a substitution, and 70 had more than 20 unknowns. SymPy and mpmath agreed with the equations in the
  steps, the matched coefficients, the discriminants, the degrees, the listed zeros and holes, and
  the value at each limit. No constant or antiderivative took the name of an unknown.
- Feeding the program its own output: both sides of about 2,250 printed equations, from canceling,
  dividing, factoring and writing out the pieces. Each pair gave the same integral, except that a
  bare number is integrated in x.
- 85 integrals from familiar families, with `--brief` and then in full with `--substitute`. They
  included beta integrals, the integral for 22/7 - π and its higher powers, Chebyshev, Legendre and
  Taylor polynomials, loans of up to 360 months, and 17-digit coefficients. I looked for panics and
  delays in these, and didn't check the values. None panicked. Two took 25 to 45 seconds (a sum over
  100 quadratics, and a product of 30 with long coefficients), and the rest under five.
- About 130 inputs by hand: numbered exercises, roots written as powers, Windows line ends, a
  byte-order mark, invalid UTF-8, zero numerators, huge limits, and an empty environment.

### For the owner to decide
None of these counts as a bug. The first two follow the usual rules of algebra, the third has the
right value, and the last is far beyond an exercise.
1. **A root that's typed without parentheses is read as a division.** `x^(3/2)` is refused, but
   `x^3/2` is half of x^3, as it is in the program's own answers. With `--brief`, nothing shows that.
   I'd keep this in the fraction and warn of it in README.md, but refuse it in a limit.
   - `"1/x^1/2" --from 0 --to 1 --brief` prints `DIVERGES`. If 1/√x was meant, the value is 2.
   - `"1/(x^2-2)" --from 0 --to "2^1/2" --brief` prints a value of about -0.62, since the limit is
     read as 1. If √2 was meant, the integral diverges.
2. **A sheet's layout can be read as arithmetic.** Each of these exits 0, and puts a wrong line in
   the key. Should a point with no digit after it, a line break within the text, or `·` between
   digits be refused? That would catch all but `(3)`.
   - An exercise's number multiplies it: `"2. x/(x+1)" --brief` prints `2x - 2 ln|x + 1| + C`, and
     `(3) x/(x+1)` is tripled. But `2. 1/(x+1)` is refused.
   - A fraction that's stacked on three lines, as `x+1`, `---` and `x-1`, is read as 0, and gives `C`.
   - A raised decimal point multiplies: `"1/(x-3)" --from 0 --to "2·5" --brief` prints `DIVERGES`,
     since the limit is read as 10. With `2.5`, the value is -ln(6).
3. **Logarithms can hide an integer too,** as inverse tangents do in point 4 above.
   `"(1-x^2)/((x^2-5)(5x^2-1))+2" --from 1/2 --to 2 --brief` is exactly 3, but prints 3, four
   logarithms with √5, and `≈ 3.0000000000`. README.md says that an integer has no decimal, and
   NOTES.md only says that inverse tangents aren't combined.
4. **Long limits can be slow,** though README.md's slow examples are all large fractions.
   `"1/(x^3+1)" --from "10^-9999" --to "10^9999" --brief` took four minutes. With 1000 for 9999, it
   takes under a second.
