// Just the result, on one line, for an answer key.
part of working

// This follows the result.
spec fn line_end(found: Solution) -> [u8] {
  match (found.integral.unsolved, found.needs_option) {
    (none, _) => "\n"
    (some(_), false) => " (UNSOLVED)\n"
    (some(_), true) => " (UNSOLVED: add --substitute)\n"
  }
}

pub fn brief(exercise: Exercise, finding: Finding) -> Text {
  // It gives the antiderivative that was checked. An unsolved piece stays after that as an
  // integral, and is marked.
  claim if finding is :indefinite(found) {
    checked = exercise.notation.antiderivative(found.integral.solved)
    result
      == leading(checked) + match found.integral.unsolved {
        none => "C\n"
        some(piece) => remaining(piece, exercise.notation, none) + " + C" + line_end(found)
      }
  }

  // A divergent integral gets no value, and an unsolved one is marked.
  claim if finding is :definite(limits, outcome) {
    match outcome {
      :no_length => result == "0\n"
      :diverges_at(_) | :diverges_at_infinity(_) => result == "DIVERGES\n"
      :converges(found) => match value_text(found, exercise.notation, limits) {
        none => result
          == problem_text(exercise.given, exercise.notation, limits) + line_end(found.solution)
        some(value) => result == value + line_end(found.solution)
      }
    }
  }

  Exercise { given, notation, .. } = exercise
  match finding {
    :indefinite(found) => "{terms_text(found, notation, "C")}{unsolved_tag(found)}\n"
    :definite(_, :no_length) => "0\n"
    :definite(_, :diverges_at(_) | :diverges_at_infinity(_)) => "DIVERGES\n"
    :definite(limits, :converges(found)) => {
      // If the pieces only converge together, the whole integral remains.
      value = value_text(found, notation, limits) else problem_text(given, notation, limits)
      "{value}{unsolved_tag(found.solution)}\n"
    }
  }
}

pub proof fn brief_value_is_the_full_one(exercise: Exercise) {
  // The line of a solved integral is all that follows the equals sign in the full answer.
  claim if exercise.finding() returns finding {
    if finding is :definite(limits, outcome)
        and outcome is :converges(found)
        and found.solution.integral.unsolved is none {
      if problem_text(exercise.given, exercise.notation, limits) returns problem {
        if definite_answer(problem, outcome, exercise.notation, limits) returns answer {
          answer + "\n" == problem + " = " + brief(exercise, finding)
        }
      }
    }
  }
}

// This remark is kept, so that a key never passes off part of an answer as all of it.
fn unsolved_tag(found: Solution) -> Str {
  if found.integral.unsolved is none { return "" }
  if found.needs_option { " (UNSOLVED: add --substitute)" } else { " (UNSOLVED)" }
}
