import ./exact { Amount }

fn times(coefficient: Ratio, take constant: Constant) -> Text {
  of_ratio(approximate(Exact([Amount { coefficient, constant }])))
}

expect of_ratio(Ratio.of(-2, 3)) == "-0.6666666667"
expect of_ratio(Ratio.of(1234)) == "1234.0000000000"
expect of_ratio(Ratio.of(-1, 1_000_000_000_000)) == "-0.00000000000100000"

fn shifted(digits: Int, places: Size) -> Text {
  of_ratio(Ratio.of(digits).mul(Ratio.of(1, 10).pow(places)))
}

test "the size before rounding sets the number of places" {
  expect shifted(1, 5) == "0.0000100000"
  expect shifted(9_999_994, 12) == "0.00000999999"
  expect shifted(9_999_996, 12) == "0.00001000000"
}

test "a tie goes to the even digit, and zero has no sign" {
  expect shifted(1_000_005, 11) == "0.0000100000" and shifted(1_000_015, 11) == "0.0000100002"
  expect shifted(1_000_005, 12) == "0.00000100000" and shifted(1_000_015, 12) == "0.00000100002"
  expect shifted(-5, 31) == "0.{"0".repeat(30)}" and shifted(-6, 31) == "-0.{"0".repeat(29)}1"
}

test "every digit is right, even after a large coefficient" {
  large = Ratio.of(10).pow(50)
  expect times(large, :pi(one)) == "314159265358979323846264338327950288419716939937510.5820974945"
  expect times(large, :log(Ratio.of(2)))
    == "69314718055994530941723212145817656807550013436025.5254120680"
}

test "each constant agrees with floats" (top: u16, bottom: u8) {
  u = Ratio.of(Int(top) + 1, Int(bottom) + 1)
  float = (F64(top) + 1.0) / (F64(bottom) + 1.0)
  d = each(2, 3, 35)
  root = F64(d).sqrt()
  cases: List<(Constant, F64)> = [
    (:log(u), float.ln()),
    (:arctan(u, Integer.from_int(d)), root * (float / root).atan()),
    (:log_ratio(u, Integer.from_int(d)), root * ((float - root) / (float + root)).abs().ln()),
  ]
  for (constant, expected) in cases {
    found = times(Ratio.of(1), constant).to_float() else panic("it's a number")
    expect (found - expected).abs() < 1e-9
  }
}
