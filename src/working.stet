// Sets out a solution in numbered steps. The mathematics is done elsewhere.
part working/splitting, working/integrating, working/evaluating

import ./decimal
import ./decompose { Decomposition, Simple }
import ./definite { Convergent, Limits, Zero, ZeroCheck, examine }
import ./exact { Exact }
import ./factor { Factor, product }
import ./fraction { Fraction }
import ./integers { one }
import ./integrate { Integral, Reduction, Step, integrate }
import ./limit { Limit }
import ./notation { Notation, exact_value, grouped, multiple, raised, sum }
import ./piece { Piece }
import ./poly { Poly }
import ./ratio { Ratio }
import ./ratio_poly { RatioPoly }
import ./zeros

type Working {
  notation: Notation,
  text: Text = "",
  steps: Int = 0,
  letters: List<Text> = [],  // These have been used for unknowns.
}

pub fn indefinite(given: Fraction, variable: Str) -> Text {
  var working = Working { notation: Notation { variable } }
  problem = working.integral(working.notation.fraction(given))
  working.text.add("{problem}\n")
  working.cancel(given)

  integral = integrate(given)
  working.split(given.in_lowest_terms(), integral.parts)
  working.integrate(integral)

  constant = if working.letters.has("C") { "K" } else { "C" }
  working.answer("{problem} = {sum([working.solved_and_unsolved(integral), constant])}")
  working.note_unsolved(integral.parts)
  working.text
}

pub fn definite(given: Fraction, variable: Str, limits: Limits) -> Text {
  var working = Working { notation: Notation { variable } }
  problem = working.integral(working.notation.fraction(given), limits)
  working.text.add("{problem}\n")
  working.cancel(given)

  fraction = given.in_lowest_terms()
  match examine(given, limits) {
    :no_length => working.answer("{problem} = 0, because the limits are equal.")
    :diverges_at(poles) => {
      working.check_finds_poles(fraction, poles)
      working.answer("{problem} DIVERGES: the function blows up at {working.places(poles)}.")
    }
    :diverges_at_infinity(zero_check) => {
      working.check_passes(fraction, zero_check, limits)
      working.check_infinity(fraction, converges: false)
      working.answer("{problem} DIVERGES: the function doesn't die away fast enough at infinity.")
    }
    :converges(found) => {
      working.check_passes(fraction, found.zero_check, limits)
      if not limits.are_finite() { working.check_infinity(fraction, converges: true) }
      working.split(fraction, found.integral.parts)
      working.integrate(found.integral)
      working.conclude(problem, found, limits)
    }
  }

  working.text
}

fn Working.step(edit self, title: Str) {
  @steps += 1
  @text.add("\n{@steps}. {title}\n")
}

fn Working.line(edit self, line: Str, depth: Size = 1) {
  @text.add("{"   ".repeat(depth)}{line}\n")
}

fn Working.answer(edit self, line: Str) {
  @text.add("\nAnswer\n")
  @line(line)
}

fn Working.integral(self, integrand: Str, limits: Limits? = none) -> Text {
  range = if limits is some(both) { "from {both.from} to {both.to} of " } else { "" }

  // A sum needs parentheses, but a fraction doesn't.
  is_fraction = integrand.contains("(")
  "∫ {range}{if is_fraction { integrand } else { grouped(integrand) }} d{@notation.variable}"
}

fn Working.cancel(edit self, given: Fraction) {
  common = given.common_factor()
  if common.degree() == 0 { return }
  @step("Cancel the common factor {@notation.poly(common)}")
  @line("{@notation.fraction(given)} = {@notation.fraction(given.in_lowest_terms())}")
}

fn listed(items: [Text]) -> Text {
  if items.size <= 1 { return items.join("") }
  "{items[..items.size - 1].join(", ")} and {items[items.size - 1]}"
}
