#!/bin/sh
# Runs the built program, $PROGRAM, on fractions that are far larger than any exercise.
set -eu

# Takes the text that the last lines have to contain, and then the program's arguments.
expect_answer() {
  expected=$1
  shift
  "$PROGRAM" "$@" > out
  tail -n 2 out | grep -qF -- "$expected" || { echo "expected '$expected' for: $*"; exit 1; }
  "$PROGRAM" "$@" --brief > out
  [ "$(wc -l < out)" -eq 1 ] || { echo "expected one line for: $* --brief"; exit 1; }
}

linear=$(seq 1 100 | sed 's/.*/(x-&)/' | tr -d '\n')
quadratic=$(seq 1 50 | sed 's/.*/(x^2+&)/' | tr -d '\n')
cubic=$(seq 28 63 | sed 's/.*/(x^3-&)/' | tr -d '\n')

expect_answer 'ln|x - 100| + C' "1/($linear)"
expect_answer 'blows up at x = 99 and x = 100.' "1/($linear)" --from 98.5 --to inf
expect_answer 'arctan(x/(5√2)) + C' "1/($quadratic)"
expect_answer 'blows up at x ≈ 50.0000000000.' "1/($linear + 1)" --from 49.5 --to 50.5
expect_answer '= 1/999' '1/x^1000' --from 1 --to inf
expect_answer 'UNSOLVED' '1/(x^1000 + x + 1)' --from 0 --to 1
expect_answer 'UNSOLVED' "1/($cubic)"
expect_answer 'UNSOLVED' '1/(x^1000 + x - 3)'
expect_answer '≈ 3.1415926536' '10^1000/(x^2 + 10^2000)' --from -inf --to inf

expect_answer 'arctan(x^2) + C' 'x/(x^4 + 1)^250' --substitute
expect_answer '= ln(x^1000 + x + 1) + C' '(1000x^999 + 1)/(x^1000 + x + 1)' --substitute
expect_answer '= -π/1000 ≈' 'x^499/(x^1000 + 1)' --from -inf --to 0 --substitute
expect_answer 'add --substitute' "x^2/($cubic)"
expect_answer 'ln|x^3 - 63| + C' "x^2/($cubic)" --substitute

# The terms of this answer are huge, and all but cancel.
expect_answer '≈ 0.9999200035' '10^480/(x^40(x + 1)^40)' --from 1000000 --to 1000001

# Multiplying any of these out would take far too long, or all of the memory.
expect_too_large() {
  status=0
  timeout 30 "$PROGRAM" "$1" > out 2> error || status=$?
  [ $status = 2 ] && [ ! -s out ] && grep -q 'too large' error || { echo "not refused: $1"; exit 1; }
}

expect_too_large 'x^100000000'
expect_too_large '((x + 1)^100)^100'
expect_too_large '(10^9999)^10000'
expect_too_large '(10^9999x + 1)^1000'
expect_too_large '(x^2 + 10^9999x + 1)^-500'
expect_too_large '(10^9000(x + 1)^1000)(10^9000(x + 1)^1000)'
expect_too_large '1/(x^2 + 1)^300 + 1/(x - 3)^500'
expect_too_large 'x^600/(x^2 + 1)^250 + 1/(x - 3)^500'
