// Sets out a solution in numbered steps. The mathematics is done elsewhere.
part working/splitting, working/integrating

import ./decompose { Decomposition, Simple }
import ./factor { Factor, product }
import ./fraction { Fraction }
import ./integers { one }
import ./integrate { Integral, Reduction, Step, integrate }
import ./notation { Notation, grouped, multiple, raised, sum }
import ./piece { Piece }
import ./poly { Poly }
import ./ratio { Ratio }
import ./ratio_poly { RatioPoly }

type Working {
  notation: Notation,
  text: Text = "",
  steps: Int = 0,
  letters: List<Text> = [],  // These have been used for unknowns.
}

pub fn show(given: Fraction, variable: Str) -> Text {
  var working = Working { notation: Notation { variable } }
  problem = working.integral(working.notation.fraction(given))
  working.text.add("{problem}\n")
  working.cancel(given)

  integral = integrate(given)
  working.split(given.in_lowest_terms(), integral.parts)
  working.integrate(integral)

  constant = if working.letters.has("C") { "K" } else { "C" }
  working.answer("{problem} = {sum([working.solved_and_unsolved(integral), constant])}")
  working.note_unsolved(integral.parts)
  working.text
}

fn Working.step(edit self, title: Str) {
  @steps += 1
  @text.add("\n{@steps}. {title}\n")
}

fn Working.line(edit self, line: Str, depth: Size = 1) {
  @text.add("{"   ".repeat(depth)}{line}\n")
}

fn Working.answer(edit self, line: Str) {
  @text.add("\nAnswer\n")
  @line(line)
}

fn Working.integral(self, integrand: Str) -> Text {
  // A sum needs parentheses, but a fraction doesn't.
  is_fraction = integrand.contains("(")
  "∫ {if is_fraction { integrand } else { grouped(integrand) }} d{@notation.variable}"
}

fn Working.cancel(edit self, given: Fraction) {
  common = given.common_factor()
  if common.degree() == 0 { return }
  @step("Cancel the common factor {@notation.poly(common)}")
  @line("{@notation.fraction(given)} = {@notation.fraction(given.in_lowest_terms())}")
}
