// Finishes an integral by substitution, where that's needed, allowed and works.
import ./antiderivative { Antiderivative }
import ./fraction { Fraction }
import ./integrate { Integral, integrate }
import ./piece { Piece, adds_up, is_sum_of }
import ./substitution { Substitution }

pub data Substituted {
  substitution: Substitution,
  integral: Integral,        // This is in u.
  put_back: Antiderivative,  // This is the same in x.
}

// The answer is `solved`, plus the integral of any unsolved piece.
pub type Solution {
  pub readonly integral: Integral,  // This is as far as splitting gets in x.
  pub readonly substituted: Substituted? = none,
  pub readonly solved: Antiderivative,
  pub readonly unsolved: Piece? = none,
  pub readonly needs_option: Bool = false,  // A substitution would solve it, but wasn't allowed.
}

pub fn Solution.derivative(self) -> List<Piece> {
  var pieces = @solved.derivative()
  if @unsolved is some(unsolved) { pieces.push(unsolved) }
  pieces
}

pub fn solve(given: Fraction, may_substitute: Bool) -> Solution {
  claim is_sum_of(given, result.integral.parts.pieces()) and result.integral.parts.is_fully_split()
  claim is_sum_of(given, result.derivative())

  // The fraction in u passes the same checks.
  claim if result.substituted is some(used) {
    is_sum_of(used.substitution.in_u, used.integral.parts.pieces())
      and used.integral.parts.is_fully_split()
      and is_sum_of(used.substitution.in_u, used.integral.derivative())
  }

  finish(given, integrate(given), may_substitute)
}

// Takes the integral of `given`, as far as splitting got.
pub fn finish(given: Fraction, take integral: Integral, may_substitute: Bool) -> Solution {
  claim result.integral == old integral
  claim if is_sum_of(given, (old integral).derivative()) { is_sum_of(given, result.derivative()) }

  // An unsolved piece only goes away by a substitution that was asked for, and that left nothing
  // unsolved in u.
  claim match result.substituted {
    none => result.unsolved == result.integral.parts.unsolved
    some(used) =>
      may_substitute and result.unsolved is none and used.integral.parts.unsolved is none
  }

  found = substitution.find(integral.parts)
  needs_option = found is not none and not may_substitute
  chosen = (if may_substitute { found } else { none }) else {
    unsolved = integral.parts.unsolved
    return Solution { solved: integral.solved, unsolved, needs_option, integral }
  }

  substituted = carry_out(chosen)
  var solved = match substituted.substitution.scope {
    :whole => Antiderivative()
    :piece => copy integral.solved
  }

  solved.add(substituted.put_back)
  solution = Solution { integral, substituted, solved }
  if not adds_up(solution.derivative(), given) { panic("putting back keeps the derivative") }
  solution
}

fn carry_out(take chosen: Substitution) -> Substituted {
  integral = integrate(chosen.in_u)
  if integral.parts.unsolved is not none { panic("the fraction in u splits completely") }
  Substituted { put_back: integral.solved.compose(chosen.u), substitution: chosen, integral }
}

pub proof fn hint_is_true(given: Fraction) {
  // The option is suggested just when it turns an unsolved answer into a solved one. Where it
  // isn't suggested, it changes nothing.
  claim if solve(given, may_substitute: false) returns without {
    if solve(given, may_substitute: true) returns allowed {
      without.needs_option == (without.unsolved is not none and allowed.unsolved is none)
        and not allowed.needs_option
        and (without.needs_option or allowed == without)
    }
  }
}
