// The decimals that are printed for values and zeros.
import server/scenarios
import ./running { answer, with_tool }

test "a pole's last decimal place is right, even close to halfway" with scenarios {
  with_tool(() => {
    // These cube roots are 66.4622432511500002 and 70.0545153560499999.
    expect answer("1/(x^3-293579) --from 0 --to inf").ends_with(" x ≈ 66.4622432512.")
    expect answer("1/(x^3-343802) --from 0 --to inf").ends_with(" x ≈ 70.0545153560.")
  })
}

test "a tiny value or zero shows six significant digits, up to the 30th place" with scenarios {
  with_tool(() => {
    expect answer("1/(x^2+1)^4 --from 100 --to inf").ends_with(" ≈ 0.00000000000000142813")
    expect answer("1/(x^2+1) --from 1000001 --to 1000000")
      .ends_with(" = arctan(1000000) - arctan(1000001) ≈ -0.000000000000999999")
    expect answer("1/(10^18x^3-2) --from -1 --to 1").ends_with(" blows up at x ≈ 0.00000125992.")
    expect answer("1 --from 0 --to 2*10^-6").ends_with(" ≈ 0.00000200000")
    expect answer("1 --from 0 --to -10^-31").ends_with(" ≈ 0.{"0".repeat(30)}")
    expect answer("1/(10^99x^3+2) --from -1 --to 1").ends_with(" x ≈ 0.{"0".repeat(30)}.")
  })
}

test "a value's last decimal place is right, even close to halfway" with scenarios {
  with_tool(() => {
    // These are 1.000005 * 10^-25, minus or plus about 3 * 10^-76.
    zeros = "0".repeat(24)
    expect answer("1/(1+x^2) --from 0 --to 1.000005*10^-25").ends_with(" ≈ 0.{zeros}100000")
    expect answer("1/(1-x^2) --from 0 --to 1.000005*10^-25").ends_with(" ≈ 0.{zeros}100001")
  })
}
