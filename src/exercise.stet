// An exercise and its one result, which can then be written out in full or in brief.
import ./definite { Limits, Outcome, examine }
import ./fraction { Fraction }
import ./notation { Notation }
import ./solution { Solution, solve }

pub data Exercise {
  given: Fraction,
  notation: Notation,
  limits: Limits?,  // This is none for an indefinite integral.
  may_substitute: Bool,
}

pub type Finding = indefinite(Solution) | definite(Limits, Outcome)

pub fn Exercise.finding(self) -> Finding {
  // It's what passed the checks of `solve` or `examine`, for just this exercise.
  claim match result {
    :indefinite(found) => @limits is none and found == solve(@given, @may_substitute)
    :definite(limits, outcome) =>
      @limits == limits and outcome == examine(@given, limits, @may_substitute)
  }

  match @limits {
    none => :indefinite(solve(@given, @may_substitute))
    some(limits) => :definite(limits, examine(@given, limits, @may_substitute))
  }
}
