import ./samples { Base, Sample, at, fraction_of }

fn outcome(text: Str, from: Limit, to: Limit) -> Outcome {
  examine(fraction_of(text), Limits { from, to }, may_substitute: false)
}

test "a pole makes the integral diverge, wherever it hides" {
  expect outcome("1/x^2", at(-1), at(1)) is :diverges_at([_])
  expect outcome("1/x", at(1), at(-1)) is :diverges_at([_])
  expect outcome("1/x", at(0), at(1)) is :diverges_at([_])
  expect outcome("1/(x^2 - 2)^2", at(-2), at(2)) is :diverges_at([_, _])
  expect outcome("1/(x^3 - 2)^2", at(1), at(2)) is :diverges_at([_])
  expect outcome("(x - 1)/(x - 1)^2", at(0), at(2)) is :diverges_at([_])
}

test "a hole or a near miss doesn't" {
  expect outcome("(x^2 - 1)/(x - 1)", at(0), at(2)) is :converges(found)
    and found.zero_check.holes.size == 1
  expect outcome("1/(x^2 + 10^-40)", at(-1), at(1)) is :converges(near)
    and near.zero_check.holes.is_empty()
  expect outcome("1/(x^2 - 2)", at(0), at(141421356237309504, 100000000000000000)) is :converges(_)
  expect outcome("1/(x^2 - 2)", at(0), at(141421356237309505, 100000000000000000))
    is :diverges_at(_)
}

test "equal limits cross nothing" { expect outcome("1/x", at(0), at(0)) is :no_length }

test "an infinite limit needs a function that dies away" {
  expect outcome("x/(x^2 + 1)", :minus_infinity, :infinity) is :diverges_at_infinity(_)
  expect outcome("1 + 1/x^2", at(1), :infinity) is :diverges_at_infinity(_)
  expect outcome("1/x^2", at(1), :infinity) is :converges(Convergent { evaluation: some(_), .. })
  expect outcome("(x - 1)/(x^3 - x^2)", :infinity, at(1)) is :converges(_)
  expect outcome("(x - 1)/(x^2 - x)", at(-1), :minus_infinity) is :diverges_at_infinity(_)
  expect outcome("0", at(1), :infinity) is :converges(_)
  expect outcome("1/(x^4 + 1)", at(1), :infinity)
    is :converges(Convergent { evaluation: some(_), .. })
  expect outcome("1/(x(x^3 + 2))", at(1), :infinity)
    is :converges(Convergent { evaluation: none, .. })
}

type Halves = Int where -6 <= it <= 6

test "it diverges just when a root that isn't canceled is within the limits" (
  sample: Sample,
  from: Halves,
  to: Halves,
) {
  if from == to { return }

  // This numerator has no factor but `above`.
  chosen = Sample { ..sample, top: [0, 0, 0, 7] }
  has_pole = Base.all.any(base => {
    below =
      chosen.below.sum(each => if each is some((used, power)) and used == base { power } else { 0 })
    above = if chosen.above == base { 1 } else { 0 }
    below > above and base.roots.any(root => F64(min(from, to)) <= root * 2.0 <= F64(max(from, to)))
  })

  found = outcome(chosen.text(), at(from, 2), at(to, 2))
  expect if has_pole { found is :diverges_at(_) } else { found is :converges(_) }
}

// A limit is a multiple of 1/8 times a power of ten, or else infinite.
type End = minus_infinity | infinity | near(i8) | far(i8, Digits)
type Digits = Int where 1 <= it <= 40

fn End.limit(self) -> Limit {
  match self {
    :minus_infinity => :minus_infinity
    :infinity => :infinity
    :near(eighths) => at(eighths, 8)
    :far(eighths, digits) => :finite(Ratio.of(eighths, 8).mul(Ratio.of(10).pow(digits)))
  }
}

fn value(sample: Sample, from: End, to: End) -> Ratio? {
  limits = Limits { from: from.limit(), to: to.limit() }
  :converges(found) = examine(sample.fraction(), limits, may_substitute: false) else return none
  found.evaluation?.approximation
}

test "values pass their check, and add up across neighboring intervals" (
  sample: Sample,
  ends: [End; 3],
) {
  [a, b, c] = ends
  first = value(sample, a, b) else return
  second = value(sample, b, c) else return
  if a.limit() == c.limit() { return }
  both = value(sample, a, c) else panic("each part converges")
  expect first.add(second).sub(both).abs().sub(Ratio.of(1, 10).pow(30)).sign() < 0
}

test "a substitution doesn't change whether it diverges" (sample: Sample, from: End, to: End) {
  limits = Limits { from: from.limit(), to: to.limit() }
  without = examine(sample.fraction(), limits, may_substitute: false)
  allowed = examine(sample.fraction(), limits, may_substitute: true)
  expect if without is :converges(_) { allowed is :converges(_) } else { allowed == without }
}
