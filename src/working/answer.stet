// The answer that ends the working. It's kept apart from the steps, so that the claims can say
// just what it holds.
part of working

const heading = "\nAnswer\n   "

// This follows an answer that has an unsolved piece.
spec fn mark(piece: Piece, notation: Notation, needs_option: Bool) -> [u8] {
  "\n   UNSOLVED: an integral remains, because "
    + bases_of(piece, notation)
    + " couldn't be split."
    + if needs_option { "\n   A substitution would solve it: add --substitute." } else { "" }
}

// This is how a sum starts. A first term of 0 is left out.
spec fn leading(term: Str) -> [u8] {
  if term is "" | "0" { "" } else { term + " + " }
}

fn indefinite_answer(problem: Str, found: Solution, notation: Notation, constant: Str) -> Text {
  require constant is "C" | "K"

  // It gives the antiderivative that was checked. An unsolved piece stays after that as an
  // integral, and is marked.
  claim {
    checked = notation.antiderivative(found.integral.solved)
    result
      == problem + " = " + leading(checked) + match found.integral.unsolved {
        none => constant
        some(piece) => remaining(piece, notation, none)
          + " + "
          + constant
          + mark(piece, notation, found.needs_option)
      }
  }

  "{problem} = {terms_text(found, notation, constant)}{unsolved_note(found, notation)}"
}

fn terms_text(found: Solution, notation: Notation, constant: Str) -> Text {
  solved = notation.antiderivative(found.integral.solved)
  piece = found.integral.unsolved else return sum([solved, constant])
  "{sum([solved, remaining(piece, notation, none)])} + {constant}"
}

fn definite_answer(problem: Str, outcome: Outcome, notation: Notation, limits: Limits) -> Text {
  // A divergent integral is reported as one, where it would have had a value.
  claim if outcome is :diverges_at(_) | :diverges_at_infinity(_) {
    result.starts_with(problem + " DIVERGES: ")
  }

  claim if outcome is :no_length { result.starts_with(problem + " = 0, ") }

  // An unsolved piece is marked. It stays as an integral, after the value of the rest and with no
  // decimal, unless the whole problem does.
  claim if outcome is :converges(found) and found.solution.integral.unsolved is some(piece) {
    result == match found.evaluation {
      none => problem + not_separately + mark(piece, notation, found.solution.needs_option)
      some(evaluation) => problem
        + " = "
        + leading(exact_value(evaluation.difference))
        + remaining(piece, notation, limits)
        + mark(piece, notation, found.solution.needs_option)
    }
  }

  // Otherwise it gives the value that was checked.
  claim if outcome is :converges(found)
      and found.solution.integral.unsolved is none
      and found.evaluation is some(evaluation) {
    exactly = problem + " = " + exact_value(evaluation.difference)
    result == exactly or result == exactly + " ≈ " + decimal.of_ratio(evaluation.approximation)
  }

  match outcome {
    :no_length => "{problem} = 0, because the limits are equal."
    :diverges_at(poles) => "{problem} DIVERGES: the function blows up at {places(poles, notation)}."
    :diverges_at_infinity(_) =>
      "{problem} DIVERGES: the function doesn't die away fast enough at infinity."
    :converges(found) => convergent_answer(problem, found, notation, limits)
  }
}

const not_separately = " converges, but its solved and unsolved pieces don't converge separately."

fn convergent_answer(problem: Str, found: Convergent, notation: Notation, limits: Limits) -> Text {
  note = unsolved_note(found.solution, notation)
  value = value_text(found, notation, limits) else return "{problem}{not_separately}{note}"
  "{problem} = {value}{note}"
}

// Returns none if the solved and unsolved pieces don't converge separately.
fn value_text(found: Convergent, notation: Notation, limits: Limits) -> Text? {
  evaluation = try found.evaluation
  value = exact_value(evaluation.difference)
  if found.solution.integral.unsolved is some(piece) {
    sum([value, remaining(piece, notation, limits)])
  } else if evaluation.difference.is_whole() {
    value
  } else {
    "{value} ≈ {decimal.of_ratio(evaluation.approximation)}"
  }
}

fn remaining(unsolved: Piece, notation: Notation, limits: Limits?) -> Text {
  claim result.starts_with("∫ ")

  integral_of(notation.piece(unsolved), notation, limits)
}

fn unsolved_note(found: Solution, notation: Notation) -> Text {
  unsolved = found.integral.unsolved else return ""
  bases = bases_of(unsolved, notation)
  hint = if found.needs_option {
    "\n   A substitution would solve it: add --substitute."
  } else {
    ""
  }

  "\n   UNSOLVED: an integral remains, because {bases} couldn't be split.{hint}"
}

fn bases_of(piece: Piece, notation: Notation) -> Text {
  listed(piece.factors.map(factor => notation.poly(factor.base)))
}
