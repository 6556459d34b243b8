// The option --brief.
import server/scenarios { CommandResult, run_command }
import ./running { only_line, with_tool }

test "--brief gives the terms, and the constant is always C" with scenarios {
  with_tool(() => {
    expect only_line("(x^5+3)/(x^3-1) --brief")
      == "x^3/3 + (4/3) ln|x - 1| - (1/6) ln(x^2 + x + 1) - √3 arctan((2x + 1)/√3) + C"
    expect only_line("t/(t^4+1) --brief --substitute") == "(1/2) arctan(t^2) + C"
    expect only_line("--brief -b/b^2") == "-ln|b| + C"
    expect only_line("0 --brief") == "C"
  })
}

test "--brief gives the value, with a decimal unless it's an integer" with scenarios {
  with_tool(() => {
    expect only_line("--brief 1/(x^2-1) --from 2 --to 3") == "(1/2) ln(3/2) ≈ 0.2027325541"
    expect only_line("(x^2-1)/(x-1) --from 2 --brief --to 0") == "-4"
    expect only_line("x --from 0 --to 1 --brief") == "1/2 ≈ 0.5000000000"
    expect only_line("x --from -1 --to 1 --brief") == "0"
    expect only_line("1/(x^2-3) --from 2 --to inf --brief")
      == "-(√3/6) ln|(2 - √3)/(2 + √3)| ≈ 0.7603459963"
    expect only_line("1/(x(x^4+1)) --from 1 --to inf --substitute --brief")
      == "(1/4) ln(2) ≈ 0.1732867951"
  })
}

test "--brief gives 0 for equal limits, even at a pole or with an unsplit factor" with scenarios {
  with_tool(() => {
    expect only_line("1/(x+1) --from 3 --to 3 --brief") == "0"
    expect only_line("1/(x(x^3+2)) --from 0 --to 0 --brief") == "0"
  })
}

test "--brief gives one word for a divergent integral" with scenarios {
  with_tool(() => {
    expect only_line("1/x^2 --from -1 --to 1 --brief") == "DIVERGES"
    expect only_line("x/(x^2+1) --from 0 --to inf --brief") == "DIVERGES"
    expect only_line("x^2/(x^3-2) --from 0 --to 2 --brief") == "DIVERGES"
  })
}

test "--brief keeps an unsolved integral on its line, and marks it" with scenarios {
  with_tool(() => {
    expect only_line("1/(x^4+1) --brief") == "∫ 1/(x^4 + 1) dx + C (UNSOLVED)"
    expect only_line("1+1/(x^4+1) --brief --substitute") == "x + ∫ 1/(x^4 + 1) dx + C (UNSOLVED)"
    expect only_line("1/(x^4+1) --from 0 --to 1 --brief")
      == "∫ from 0 to 1 of 1/(x^4 + 1) dx (UNSOLVED)"
  })
}

test "--brief keeps the hint on its line" with scenarios {
  with_tool(() => {
    tag = "(UNSOLVED: add --substitute)"
    expect only_line("1/(x(x^3+2)) --brief") == "(1/2) ln|x| + ∫ -x^2/(2(x^3 + 2)) dx + C {tag}"
    expect only_line("1/(x(x^3+2)) --from 1 --to 2 --brief")
      == "(1/2) ln(2) + ∫ from 1 to 2 of -x^2/(2(x^3 + 2)) dx {tag}"

    // These pieces only converge together, so all of the integral remains.
    expect only_line("1/(x(x^3+2)) --from 1 --to inf --brief")
      == "∫ from 1 to ∞ of 1/(x^4 + 2x) dx {tag}"
    expect only_line("1/(x(x^3+5)) --from 1 --to inf --brief")
      == "∫ from 1 to ∞ of 1/(x^4 + 5x) dx {tag}"
  })
}

test "--brief is in the help, and changes no refusal" with scenarios {
  arguments = each("1/2x", "x^1001", "x --from 0", "x --from 0 --to pi", "x --to 1 --to 1")
  with_tool(() => {
    expect run_command("--help").stdout.contains("--brief")
    expect run_command("1/2x --brief").stderr.contains("denominator")
    expect run_command("{arguments} --brief")
      == CommandResult { exit_code: 2, stderr: run_command(arguments).stderr }
  })
}
