import ./exact { Amount }

fn times(coefficient: Ratio, take constant: Constant) -> Text {
  of_ratio(approximate(Exact([Amount { coefficient, constant }])))
}

expect of_ratio(Ratio.of(-2, 3)) == "-0.6666666667"
expect of_ratio(Ratio.of(1234)) == "1234.0000000000"
expect of_ratio(Ratio.of(-1, 1_000_000_000_000)) == "0.0000000000"

test "every digit is right, even after a large coefficient" {
  large = Ratio.of(10).pow(50)
  expect times(large, :pi(one)) == "314159265358979323846264338327950288419716939937510.5820974945"
  expect times(large, :log(Ratio.of(2)))
    == "69314718055994530941723212145817656807550013436025.5254120680"
}

test "each constant agrees with floats" (top: u16, bottom: u8) {
  u = Ratio.of(Int(top) + 1, Int(bottom) + 1)
  float = (F64(top) + 1.0) / (F64(bottom) + 1.0)
  d = each(2, 3, 35)
  root = F64(d).sqrt()
  cases: List<(Constant, F64)> = [
    (:log(u), float.ln()),
    (:arctan(u, Integer.from_int(d)), root * (float / root).atan()),
    (:log_ratio(u, Integer.from_int(d)), root * ((float - root) / (float + root)).abs().ln()),
  ]
  for (constant, expected) in cases {
    found = times(Ratio.of(1), constant).to_float() else panic("it's a number")
    expect (found - expected).abs() < 1e-9
  }
}
