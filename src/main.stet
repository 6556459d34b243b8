// The command line: reads the arguments, and prints the working or what's wrong with them.
import cli
import io
import system
import ./definite { Limits }
import ./exercise { Exercise }
import ./limit { Limit }
import ./notation { Notation }
import ./parse
import ./ratio { Ratio }
import ./working

// Splits a ratio of polynomials into partial fractions and integrates it, showing each step.
data Options {
  fraction: cli.AnyText,  // in quotes, such as "(3x + 1)/(x(x - 1)^2)"
  from: cli.AnyText?,     // where a definite integral starts, such as 2, -0.5, 1/3 or -inf
  to: cli.AnyText?,       // where it ends
  substitute: Bool,       // try to finish an UNSOLVED integral: u = g for g'/g^n, or else u = x^k
  brief: Bool,            // print only the result, on one line, for an answer key
}

Options is cli.Cli {
  fraction as "FRACTION", from as "--from LIMIT", to as "--to LIMIT"
}

// Says what's wrong with the command line.
data Refusal { message: Text }

fn read_formula(name: Str, text: Str, role: parse.Role) -> parse.Formula {
  parse.formula(text, role) catch e {
    fail Refusal { message: "{name}, column {e.column}: {e.message}" }
  }
}

fn read_limit(name: Str, text: Str) -> Limit {
  if text is "inf" | "+inf" | "∞" | "+∞" { return :infinity }
  if text is "-inf" | "-∞" | "−∞" { return :minus_infinity }
  if text.bytes.any(byte => byte.is_letter()) {
    fail Refusal { message: "{name} has to be a rational number, inf or -inf" }
  }

  value = read_formula(name, text, :limit).fraction
  :finite(Ratio(value.top.coefficient(0), value.bottom.coefficient(0)))
}

fn read_exercise(options: Options) -> Exercise {
  // A limit or an option that was given is never ignored.
  claim if succeeds {
    (result.limits is none) == (options.from is none)
      and (result.limits is none) == (options.to is none)
      and result.may_substitute == options.substitute
  }

  formula = read_formula("the fraction", options.fraction.text(), :fraction)
  limits: Limits? = match (options.from, options.to) {
    (none, none) => none
    (some(from), some(to)) => Limits {
      from: read_limit("--from", from.text()),
      to: read_limit("--to", to.text()),
    }
    else => fail Refusal { message: "a definite integral needs both --from and --to" }
  }

  Exercise {
    given: formula.fraction,
    notation: Notation { variable: formula.variable else "x" },
    limits,
    may_substitute: options.substitute,
  }
}

// Returns all that's to be printed.
fn respond(options: Options) -> Text {
  claim succeeds == (read_exercise(options) succeeds)

  // --brief only chooses how the exercise's result is written.
  claim if succeeds {
    if read_exercise(options) returns exercise {
      if exercise.finding() returns finding {
        result
          == if options.brief {
            working.brief(exercise, finding)
          } else {
            working.full(exercise, finding)
          }
      }
    }
  }

  exercise = read_exercise(options)
  finding = exercise.finding()
  if options.brief { working.brief(exercise, finding) } else { working.full(exercise, finding) }
}

pub fn main() -> u8 {
  // The working is printed whole and unchanged.
  claim before io.write_stdout(output) { respond returned output }
  claim after respond returned _ { io.write_stdout called }

  options = cli.read<Options>("partfrac", reject_repeats: true) catch e { return cli.report(e) }
  output = respond(options) catch e {
    return io.report(2, "partfrac: {system.unquoted_line(e.message)}")
  }

  io.write_stdout(output) catch e {
    return io.report(1, "partfrac: the output is incomplete: {e}")
  }

  0
}
