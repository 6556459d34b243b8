// Just the result, on one line, for an answer key.
part of working

pub fn brief_indefinite(given: Fraction, variable: Str, may_substitute: Bool) -> Text {
  found = solve(given, may_substitute)
  "{terms_text(found, variable, "C")}{unsolved_tag(found)}\n"
}

pub fn brief_definite(
  given: Fraction,
  variable: Str,
  limits: Limits,
  may_substitute: Bool,
) -> Text {
  match examine(given, limits, may_substitute) {
    :no_length => "0\n"
    :diverges_at(_) | :diverges_at_infinity(_) => "DIVERGES\n"
    :converges(found) => {
      // If the pieces only converge together, the whole integral remains.
      value = value_text(found, variable, limits) else problem_text(given, variable, limits)
      "{value}{unsolved_tag(found.solution)}\n"
    }
  }
}

// This is the one remark that's kept, so that a key never passes off part of an answer as all of
// it.
fn unsolved_tag(found: Solution) -> Str {
  if found.unsolved is none { return "" }
  if found.needs_option { " (UNSOLVED: add --substitute)" } else { " (UNSOLVED)" }
}
