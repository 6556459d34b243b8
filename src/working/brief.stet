// Just the result, on one line, for an answer key.
part of working

// This follows the result.
spec fn line_end(found: Solution) -> [u8] {
  match (found.integral.unsolved, found.needs_option) {
    (none, _) => "\n"
    (some(_), false) => " (UNSOLVED)\n"
    (some(_), true) => " (UNSOLVED: add --substitute)\n"
  }
}

pub fn brief_indefinite(given: Fraction, notation: Notation, may_substitute: Bool) -> Text {
  // It gives the antiderivative that was checked. An unsolved piece stays after that as an
  // integral, and is marked.
  claim if solve(given, may_substitute) returns found {
    checked = notation.antiderivative(found.integral.solved)
    result
      == leading(checked) + match found.integral.unsolved {
        none => "C\n"
        some(piece) => remaining(piece, notation, none) + " + C" + line_end(found)
      }
  }

  found = solve(given, may_substitute)
  "{terms_text(found, notation, "C")}{unsolved_tag(found)}\n"
}

pub fn brief_definite(
  given: Fraction,
  notation: Notation,
  limits: Limits,
  may_substitute: Bool,
) -> Text {
  // A divergent integral gets no value, and an unsolved one is marked.
  claim if examine(given, limits, may_substitute) returns outcome {
    match outcome {
      :no_length => result == "0\n"
      :diverges_at(_) | :diverges_at_infinity(_) => result == "DIVERGES\n"
      :converges(found) => match value_text(found, notation, limits) {
        none => result == problem_text(given, notation, limits) + line_end(found.solution)
        some(value) => result == value + line_end(found.solution)
      }
    }
  }

  // The line of a solved integral is all that follows the equals sign in the full answer.
  claim if examine(given, limits, may_substitute) returns outcome {
    if outcome is :converges(found) and found.solution.integral.unsolved is none {
      if problem_text(given, notation, limits) returns problem {
        if definite_answer(problem, outcome, notation, limits) returns full {
          full + "\n" == problem + " = " + result
        }
      }
    }
  }

  match examine(given, limits, may_substitute) {
    :no_length => "0\n"
    :diverges_at(_) | :diverges_at_infinity(_) => "DIVERGES\n"
    :converges(found) => {
      // If the pieces only converge together, the whole integral remains.
      value = value_text(found, notation, limits) else problem_text(given, notation, limits)
      "{value}{unsolved_tag(found.solution)}\n"
    }
  }
}

// This remark is kept, so that a key never passes off part of an answer as all of it.
fn unsolved_tag(found: Solution) -> Str {
  if found.integral.unsolved is none { return "" }
  if found.needs_option { " (UNSOLVED: add --substitute)" } else { " (UNSOLVED)" }
}
