import ./notation { Notation }
import ./samples { Sample, fraction_of }

// Lists the whole part, and then each numerator.
fn tops(text: Str) -> Text {
  notation = Notation { variable: "x" }
  decompose(fraction_of(text)).pieces().map(piece => notation.ratio_poly(piece.top)).join(", ")
}

test "textbook fractions get the textbook's numerators" {
  expect tops("(x^2 + 2x - 1)/(2x^3 + 3x^2 - 2x)") == "0, 1/2, 1/5, -1/10"
  expect tops("(x^4 - 2x^2 + 4x + 1)/(x^3 - x^2 - x + 1)") == "x + 1, 1, 2, -1"
  expect tops("(1 - x + 2x^2 - x^3)/(x(x^2 + 1)^2)") == "0, 1, -x - 1, x"
  expect tops("1/(x^3 - 1)") == "0, 1/3, -x/3 - 2/3"
}

test "a polynomial is all whole part" {
  expect tops("(x^2 - 1)/(2x - 2)") == "x/2 + 1/2"
  expect tops("0/(x^3 - 2)") == "0"
}

test "simple fractions are taken out from beside a factor that can't be split" {
  expect tops("1/(x(x^3 + 2))") == "0, 1/2, -x^2/2"
}

test "every piece is as simple as it can be" (sample: Sample) {
  found = decompose(sample.fraction())
  expect adds_up([Piece { top: found.whole }, copy found.proper], sample.fraction())
  for simple in found.simple {
    expect simple.top.degree() < simple.factor.base.degree() <= 2
  }

  if found.unsolved is some(unsolved) {
    expect 0 <= unsolved.top.degree() < product(unsolved.factors).degree()
    expect unsolved.factors.all(factor => factor.base.degree() >= 3)
  }
}

fn over(top: Str, base: Str, power: Size = 1) -> Simple {
  Simple {
    top: RatioPoly(fraction_of(top).top),
    factor: Factor { base: fraction_of(base).top, power },
  }
}

test "the check refuses a simple piece that could be split further" {
  expect over("3", "2x - 1", 4).is_irreducible() and over("x + 1", "x^2 - 2").is_irreducible()
  expect not over("x", "x - 1", 2).is_irreducible()
  expect not over("x^2", "x^2 + 1", 2).is_irreducible()
  expect not over("1", "4x^2 - 1").is_irreducible()
  expect not over("1", "x^2 - 2x + 1").is_irreducible()
  expect not over("1", "x^3 - 2").is_irreducible()
  expect not over("1", "x", 0).is_irreducible()
}

fn may_stay_unsolved(top: Str, base: Str) -> Bool {
  piece = over(top, base).piece()
  Decomposition {
    fraction: piece.fraction(),
    whole: RatioPoly(Poly.of([])),
    proper: piece,
    simple: [],
    unsolved: piece,
  }.has_simple_pieces()
}

test "the check refuses an unsolved piece that needn't be" {
  expect may_stay_unsolved("x^2", "x^3 - 2")
  expect not may_stay_unsolved("x^3", "x^3 - 2")
  expect not may_stay_unsolved("0", "x^3 - 2")
  expect not may_stay_unsolved("1", "x^2 + 1")
  expect not may_stay_unsolved("1", "x^3 - 8")
  expect not may_stay_unsolved("1", "x^4 + 4")
}
