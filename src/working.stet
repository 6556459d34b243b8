// Sets out a solution in numbered steps. The mathematics is done elsewhere.
part working/splitting

import ./decompose { Decomposition, decompose }
import ./factor { Factor, product }
import ./fraction { Fraction }
import ./integers { one }
import ./notation { Notation, grouped, multiple, raised, sum }
import ./piece { Piece }
import ./poly { Poly }
import ./ratio { Ratio }

pub type Working { notation: Notation, text: Text = "", steps: Int = 0 }

pub fn show(given: Fraction, variable: Str) -> Text {
  var working = Working { notation: Notation { variable } }
  working.text.add("{working.integral(working.notation.fraction(given))}\n")
  working.cancel(given)
  working.split(given.in_lowest_terms(), decompose(given))
  working.text
}

fn Working.step(edit self, title: Str) {
  @steps += 1
  @text.add("\n{@steps}. {title}\n")
}

fn Working.line(edit self, line: Str, depth: Size = 1) {
  @text.add("{"   ".repeat(depth)}{line}\n")
}

fn Working.integral(self, integrand: Str) -> Text { "∫ {integrand} d{@notation.variable}" }

fn Working.cancel(edit self, given: Fraction) {
  common = given.common_factor()
  if common.degree() == 0 { return }
  @step("Cancel the common factor {@notation.poly(common)}")
  @line("{@notation.fraction(given)} = {@notation.fraction(given.in_lowest_terms())}")
}
