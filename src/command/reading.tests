// What the command line accepts, and how it's read.
import server/scenarios { run_command }
import ./running { answer, only_line, with_tool }

test "a fraction may start with a minus, and use any letter" with scenarios {
  with_tool(() => {
    expect run_command("-t/t^2").stdout
      .starts_with("∫ -t/t^2 dt\n\n1. Cancel the common factor t\n   -t/t^2 = -1/t\n")
  })
}

test "-h asks for help, and (-h) is a fraction" with scenarios {
  with_tool(() => {
    expect run_command("-h --brief").stdout.contains("usage")
    expect only_line("(-h) --brief") == "-h^2/2 + C"
  })
}

test "limits may be decimals, fractions or infinite, and in either order" with scenarios {
  with_tool(() => {
    expect answer("x --from -1/2 --to -.25").ends_with(" dx = -3/32 ≈ -0.0937500000")
    expect answer("1/(x^2+1) --from ∞ --to 0").ends_with(" dx = -π/2 ≈ -1.5707963268")
    expect answer("1/x --from 0.5 --to 1/2").ends_with(" dx = 0, because the limits are equal.")
  })
}

test "other text from a sheet is plain arithmetic" with scenarios {
  with_tool(() => {
    expect only_line("'(3) x/(x+1)' --brief") == "3x - 3 ln|x + 1| + C"
    expect only_line("'1 x^2+1' --brief") == "x^3/3 + x + C"
    expect only_line("x^3/2 --brief") == "x^4/8 + C"
    expect only_line("2 --from 0 --to 1-1/2 --brief") == "1"
  })
}

test "x^1/ is a division if a sign or a parenthesis follows" with scenarios {
  with_tool(() => {
    expect only_line("'x^1/-2 + x^1/(4)' --brief") == "-x^2/8 + C"
  })
}
