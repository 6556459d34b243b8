// The command line: reads the arguments, and prints the working or what's wrong with them.
import cli
import io
import system
import ./parse
import ./working

// Splits a ratio of polynomials into partial fractions and integrates it, showing each step.
data Options {
  fraction: cli.AnyText,  // in quotes, such as "(3x + 1)/(x(x - 1)^2)"
}

Options is cli.Cli { fraction as "FRACTION" }

// Says what's wrong with the command line.
data Refusal { message: Text }

fn read_formula(name: Str, text: Str) -> parse.Formula {
  parse.formula(text) catch e {
    fail Refusal { message: "{name}, column {e.column}: {e.message}" }
  }
}

fn solve(options: Options) -> Text {
  formula = read_formula("the fraction", options.fraction.text())
  working.show(formula.fraction, formula.variable else "x")
}

fn main() -> u8 {
  options = cli.read<Options>("partfrac") catch e { return cli.report(e) }
  output = solve(options) catch e {
    return io.report(2, "partfrac: {system.unquoted_line(e.message)}")
  }

  io.write_stdout(output) catch e {
    return io.report(1, "partfrac: the output is incomplete: {e}")
  }

  0
}
