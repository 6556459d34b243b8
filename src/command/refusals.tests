// What the command line refuses, with each message and column.
import server/scenarios { run_command }
import ./running { answer, only_line, refused, with_tool }

test "a mistake is reported with its column, and nothing is printed" with scenarios {
  with_tool(() => {
    expect run_command("1/(x-x)") == refused("the fraction, column 3: this divides by zero")
    expect run_command("").exit_code == 2
    expect run_command("--help").stdout.contains("usage")
  })
}

test "a missing or unreadable limit is refused" with scenarios {
  with_tool(() => {
    expect run_command("x --from 0") == refused("a definite integral needs both --from and --to")
    expect run_command("1/x --from 1") == refused("a definite integral needs both --from and --to")
    expect run_command("x --to 0") == refused("a definite integral needs both --from and --to")
    expect run_command("x --from 0 --to pi")
      == refused("--to has to be a rational number, inf or -inf")
    expect run_command("x --from 1/0 --to 1") == refused("--from, column 3: this divides by zero")
  })
}

test "a repeating decimal is refused, in the fraction or in a limit" with scenarios {
  with_tool(() => {
    why = "this looks like a repeating decimal. Write a fraction, or a * before the ( to multiply"
    expect run_command("1/(3x-1) --from -1 --to 0.(3)") == refused("--to, column 1: {why}")
    expect run_command("x --from -0.(3) --to 1") == refused("--from, column 2: {why}")
    expect run_command("0.1(6)/x") == refused("the fraction, column 1: {why}")
    expect answer("0.5(2x)+0.1*(6)+2(3)") == "∫ (x + 33/5) dx = x^2/2 + 33x/5 + C"
  })
}

test "a stacked fraction is refused" with scenarios {
  with_tool(() => {
    why =
      "the text goes on after a line break. Type it on one line, with a fraction as (top)/(bottom)"
    expect run_command("'1\nx^2+1' --brief") == refused("the fraction, column 2: {why}")
    expect run_command("'x+1\n---\nx-1'") == refused("the fraction, column 4: {why}")
    expect run_command("x --from '1\r-\r2' --to 1") == refused("--from, column 2: {why}")
    expect run_command("x --from 0 --to '\n1 \r\n2' --substitute")
      == refused("--to, column 4: {why}")
    expect only_line("'\n x\r\n' --from '\n0' --to '2 \n\n' --brief") == "2"
  })
}

test "a root without parentheses is refused" with scenarios {
  with_tool(() => {
    why = "this looks like a root, which can't be used. To divide, put the exponent in "
      + "parentheses, as in ^(1)/2"
    expect run_command("1/x^1/2 --from 0 --to 1 --brief")
      == refused("the fraction, column 5: {why}")
    expect run_command("1/(2x^2-1) --from '2^-1 / 2' --to 0") == refused("--from, column 4: {why}")
    expect run_command("x --from 0 --to 2^1/2") == refused("--to, column 3: {why}")
    expect only_line("x^3/2+x^(1)/2 --brief") == "x^4/8 + x^2/4 + C"
    expect only_line("x^1/(x+1) --brief") == "x - ln|x + 1| + C"
  })
}

test "an exercise's number is refused, by its point" with scenarios {
  with_tool(() => {
    why = "a decimal point needs a digit right after it. Write a number as 2 or 2.0, and leave out "
      + "an exercise's number"
    expect run_command("'2. x/(x+1)'") == refused("the fraction, column 2: {why}")
    expect run_command("'12.(x+1)/x' --brief") == refused("the fraction, column 3: {why}")
    expect run_command("x --from '3. -1' --to 1") == refused("--from, column 2: {why}")
    expect run_command("x --from 0 --to 2.") == refused("--to, column 2: {why}")
    expect only_line(".5 --from 0 --to 2.0 --brief") == "1"
  })
}

test "a mixed number is refused as a limit" with scenarios {
  with_tool(() => {
    why = "a product in a limit needs a sign. Write * to multiply, or a mixed number as a "
      + "fraction, such as 3/2"
    expect run_command("1/(x-1) --from 0 --to '1 (1/2)' --brief")
      == refused("--to, column 3: {why}")
    expect run_command("x --from (2)(3) --to 1") == refused("--from, column 4: {why}")
    expect run_command("x --from 0 --to 0.1[6]") == refused("--to, column 4: {why}")
    expect only_line("1/(x-1) --from 0 --to 1+1/2 --brief") == "DIVERGES"
    expect only_line("x^1/(x^3) --from 10^-1 --to 2*(1+1/2) --brief") == "29/3 ≈ 9.6666666667"
    expect only_line("(2)(3) --from 0 --to 1 --brief") == "6"
  })
}

test "a raised decimal point is refused" with scenarios {
  with_tool(() => {
    why = "between digits, · may be a decimal point. Write . for a decimal, or * to multiply"
    expect run_command("1/(x-3) --from 0 --to 2·5 --brief") == refused("--to, column 2: {why}")
    expect run_command("x --from −0·5 --to 1") == refused("--from, column 3: {why}")
    expect run_command("2·x/(x+1·5)") == refused("the fraction, column 9: {why}")
    expect only_line("'\nx^3/2 + .5·x + 2 · 3 + (2)x + x^(1)/2\r\n' --brief")
      == "x^4/8 + 3x^2/2 + 6x + C"
  })
}

test "a limit that's given twice is refused, even with the same value" with scenarios {
  option = each("--from", "--to")
  again = option + each(" ", "=") + each("-1", "2", "1")
  arguments = each("1/x^2 --from -1 --to 2 {again}", "{again} 1/x^2 --from -1 --to 2")
  with_tool(() => {
    result = run_command(arguments)
    expect result.exit_code == 2 and result.stdout == ""
    expect result.stderr.contains("{option} was given twice")
  })
}

test "input that's too large is refused, with its column and the limit" with scenarios {
  with_tool(() => {
    exponent = "this is too large: an exponent has to be from -10,000 to 10,000"
    degree = "this is too large: a numerator or denominator can't have a degree above 1,000"
    digits = "this is too large: a coefficient can't have more than 10,000 digits"
    expect run_command("x^1001/x") == refused("the fraction, column 1: {degree}")
    expect run_command("2+(x^100)^100") == refused("the fraction, column 3: {degree}")
    expect run_command("1/(x^600*x^401)") == refused("the fraction, column 9: {degree}")
    expect run_command("x^1000+1/x") == refused("the fraction, column 7: {degree}")
    expect run_command("x^100000000") == refused("the fraction, column 3: {exponent}")
    expect run_command("(10^9999x+1)^1000") == refused("the fraction, column 1: {digits}")
    expect run_command("x --from 1^-10001 --to 2") == refused("--from, column 4: {exponent}")
    expect run_command("x --from 0 --to 10^10000") == refused("--to, column 1: {digits}")
    expect answer("x^1000") == "∫ x^1000 dx = x^1001/1001 + C"
  })
}
