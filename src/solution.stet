// Finishes an integral by substitution, where that's needed, allowed and works.
import ./antiderivative { Antiderivative }
import ./fraction { Fraction }
import ./integrate { Integral, integrate }
import ./piece { adds_up, is_sum_of }
import ./substitution { Substitution }

pub data Substituted {
  substitution: Substitution,
  integral: Integral,        // This is in u.
  put_back: Antiderivative,  // This is the same in x.
}

pub type Solution {
  pub readonly integral: Integral,  // This is in x, with any substitution put back.
  pub readonly substituted: Substituted? = none,
  pub readonly needs_option: Bool = false,  // A substitution would solve it, but wasn't allowed.
}

pub fn solve(given: Fraction, may_substitute: Bool) -> Solution {
  claim is_sum_of(given, result.integral.breakdown.parts.pieces())
    and result.integral.breakdown.parts.is_fully_split()
  claim is_sum_of(given, result.integral.derivative())

  // The fraction in u passes the same checks.
  claim if result.substituted is some(used) {
    is_sum_of(used.substitution.in_u, used.integral.breakdown.parts.pieces())
      and used.integral.breakdown.parts.is_fully_split()
      and is_sum_of(used.substitution.in_u, used.integral.derivative())
  }

  finish(given, integrate(given), may_substitute)
}

// This is the second half of `solve`, for a caller that has `integrate(given)` already.
pub fn finish(given: Fraction, take integral: Integral, may_substitute: Bool) -> Solution {
  claim result.integral.breakdown == (old integral).breakdown
  claim if is_sum_of(given, (old integral).derivative()) {
    is_sum_of(given, result.integral.derivative())
  }

  // An unsolved piece only goes away by a substitution that was asked for, and that left nothing
  // unsolved in u.
  claim match result.substituted {
    none => result.integral == old integral
    some(used) =>
      may_substitute and result.integral.unsolved is none and used.integral.unsolved is none
  }

  chosen = substitution.find(integral.breakdown.parts) else return Solution { integral }
  if not may_substitute { return Solution { integral, needs_option: true } }

  substituted = carry_out(chosen)
  var solved = match substituted.substitution.scope {
    :whole => Antiderivative()
    :piece => copy integral.solved
  }

  solved.add(substituted.put_back)
  finished = integral.solved_as(solved)
  if not adds_up(finished.derivative(), given) { panic("putting back keeps the derivative") }
  Solution { integral: finished, substituted }
}

fn carry_out(take chosen: Substitution) -> Substituted {
  integral = integrate(chosen.in_u)
  if integral.unsolved is not none { panic("the fraction in u splits completely") }
  Substituted { put_back: integral.solved.compose(chosen.u), substitution: chosen, integral }
}

pub proof fn hint_is_true(given: Fraction) {
  // The option is suggested just when it turns an unsolved answer into a solved one. Where it
  // isn't suggested, it changes nothing.
  claim if solve(given, may_substitute: false) returns without {
    if solve(given, may_substitute: true) returns allowed {
      without.needs_option
          == (without.integral.unsolved is not none and allowed.integral.unsolved is none)
        and not allowed.needs_option
        and (without.needs_option or allowed == without)
    }
  }
}
