# Reviews

## 2027-01-07, at 1d1925d
**No bug found.**

### What I tried
- 2,994 random exercises, with repeated and unsplit factors, and with reversed, equal and infinite
  limits. Each ran with and without `--brief` and `--substitute`. SymPy and mpmath agreed on
  divergence, on what can't be split, on the derivative of each printed answer, on each value to 25
  places, and on every digit of its decimal. The brief line and the hint always matched.
- About 140 inputs by hand: ambiguous and pasted text, misplaced options, both sides of each size
  limit, deep nesting, holes, zeros 10^-100 apart, a limit 10^-50 from a pole, ties in rounding,
  inverse tangents that cancel at a tie, and a full disk.
- About 40 large inputs, up to degree 1,000 and 10,000 digits. None panicked.

### For the owner to decide
None of these counts as a bug, since each could be wanted, or needs input far beyond an exercise.
1. **`--brief` hides how a limit was read.** The working's first line would show these two slips,
   but the key just gets a number. Should such limits be refused?
   - `"1/(x-1)" --from 0 --to "1 (1/2)" --brief` prints `-ln(2) ≈ -0.6931471806`, since the limit
     is read as the product 1/2. If one and a half was meant, the integral diverges. `1 1/2` is refused.
   - `"1/(3x-1)" --from -1 --to "0.[3]" --brief` prints `-(1/3) ln(4) ≈ -0.4620981204`, since the
     limit is read as the product 0, by a rule in NOTES.md. If 1/3 was meant, the integral diverges.
2. **The key can get out of line with the sheet.** A refused exercise, such as `1/2x`, prints no
   line, as README.md warns. And the fraction `-h` is taken as the option, so `-h --brief` prints
   eight lines of help and exits 0, which a loop wouldn't catch. `-x`, `-h^2` and `(-h)` all work.
3. **An unsolved line departs from the ticket,** which asks for no integral signs or remarks.
   `"1/(x^4+1)" --brief` prints `∫ 1/(x^4 + 1) dx + C (UNSOLVED)`. This is open in NOTES.md. I'd keep
   it, since SPEC.md says that such a denominator stays visibly unsolved.
4. **An integer can look like an approximation,** since inverse tangents aren't combined.
   `"(1-x^2)/((x^2+4)(4x^2+1))" --from 1/2 --to 2 --brief` is exactly 0, but prints a sum of inverse
   tangents and π, and then a decimal with 30 zeros. A tiny value that isn't 0 gets that decimal too.
5. **Some slow input is unlike README.md's examples.** With `--brief`, and other runs on the machine,
   `"1/(x^2-1)^500" --from 0 --to 2` took a minute to say DIVERGES.
   `"1/(x^250-2(10x-1)^2)" --from 2 --to 3`, which has two very close zeros outside the limits, took
   three minutes to say UNSOLVED. With 100 for the large exponent, each takes under two seconds.
