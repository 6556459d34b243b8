// Writes out an exercise's result, in numbered steps or on one line. The mathematics is done
// elsewhere.
part working/splitting
part working/integrating
part working/substituting
part working/evaluating
part working/answer
part working/brief

import ./decimal
import ./decompose { Decomposition, Simple }
import ./definite { Convergent, Limits, Outcome, Zero, ZeroCheck }
import ./exact { Exact }
import ./exercise { Exercise, Finding }
import ./factor { Factor, product }
import ./fraction { Fraction }
import ./integers { one }
import ./integrate { Breakdown, Reduction, Step }
import ./limit { Limit }
import ./notation { Notation, exact_value, grouped, multiple, quadratic_root, raised, sum }
import ./piece { Piece }
import ./poly { Poly }
import ./ratio { Ratio }
import ./ratio_poly { RatioPoly }
import ./solution { Solution, Substituted }
import ./substitution { Substitution }
import ./zeros

type Working {
  notation: Notation,
  text: Text,
  steps: Int = 0,
  letters: List<Text> = [],  // These have been used for unknowns, in either variable.
}

pub fn full(exercise: Exercise, finding: Finding) -> Text {
  // The working ends with the answer for what was found.
  claim {
    Exercise { given, notation, .. } = exercise
    problem = problem_text(given, notation, exercise.limits)
    match finding {
      :indefinite(found) => ["C", "K"].any(
        constant => result.ends_with(
          heading + indefinite_answer(problem, found, notation, constant) + "\n"
        )
      )
      :definite(limits, outcome) =>
        result.ends_with(heading + definite_answer(problem, outcome, notation, limits) + "\n")
    }
  }

  Exercise { given, notation, .. } = exercise
  problem = problem_text(given, notation, exercise.limits)
  var working = Working { notation, text: "{problem}\n" }
  working.cancel(given)

  fraction = given.in_lowest_terms()
  answer = match finding {
    :indefinite(found) => {
      working.work_out(fraction, found)
      constant = if working.letters.has("C") { "K" } else { "C" }
      indefinite_answer(problem, found, notation, constant)
    }
    :definite(limits, outcome) => {
      working.work_out_definite(fraction, outcome, limits)
      definite_answer(problem, outcome, notation, limits)
    }
  }

  "{working.text}{heading}{answer}\n"
}

fn Working.work_out_definite(edit self, fraction: Fraction, outcome: Outcome, limits: Limits) {
  match outcome {
    :no_length => {}
    :diverges_at(poles) => @check_finds_poles(fraction, poles)
    :diverges_at_infinity(zero_check) => {
      @check_passes(fraction, zero_check, limits)
      @check_infinity(fraction, converges: false)
    }
    :converges(found) => {
      @check_passes(fraction, found.zero_check, limits)
      if not limits.are_finite() { @check_infinity(fraction, converges: true) }
      @work_out(fraction, found.solution)
      @evaluate(found, limits)
    }
  }
}

fn Working.work_out(edit self, fraction: Fraction, found: Solution) {
  if found.substituted?.substitution.scope != :whole {
    @split(fraction, found.integral.breakdown.parts)
    @integrate(found.integral.breakdown, will_substitute: found.substituted is not none)
  }

  if found.substituted is some(substituted) { @substitute(substituted) }
}

fn Working.step(edit self, title: Str) {
  @steps += 1
  @text.add("\n{@steps}. {title}\n")
}

fn Working.line(edit self, line: Str, depth: Size = 1) {
  @text.add("{"   ".repeat(depth)}{line}\n")
}

fn problem_text(given: Fraction, notation: Notation, limits: Limits?) -> Text {
  integral_of(notation.fraction(given), notation, limits)
}

fn Working.integral(self, integrand: Str) -> Text { integral_of(integrand, @notation, none) }

fn integral_of(integrand: Str, notation: Notation, limits: Limits?) -> Text {
  range = if limits is some(both) { "from {both.from} to {both.to} of " } else { "" }

  // A sum needs parentheses, but a fraction doesn't.
  is_fraction = integrand.contains("(")
  "∫ {range}{if is_fraction { integrand } else { grouped(integrand) }} d{notation.variable}"
}

fn Working.cancel(edit self, given: Fraction) {
  common = given.common_factor()
  if common.degree() == 0 { return }
  @step("Cancel the common factor {@notation.poly(common)}")
  @line("{@notation.fraction(given)} = {@notation.fraction(given.in_lowest_terms())}")
}

fn listed(items: [Text]) -> Text {
  if items.size <= 1 { return items.join("") }
  "{items[..items.size - 1].join(", ")} and {items[items.size - 1]}"
}
