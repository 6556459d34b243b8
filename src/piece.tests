import ./samples { fraction_of }

fn over(top: Int, bottom: Int, base: [Int], power: Size = 1) -> Piece {
  Piece {
    top: RatioPoly(Poly.of([top]), Integer.from_int(bottom)),
    factors: [Factor { base: Poly.of(base), power }],
  }
}

test "the check accepts the right pieces, and refuses wrong or missing ones" {
  fraction = fraction_of("1/(x^2 - 1)")
  expect adds_up([over(1, 2, [1, -1]), over(-1, 2, [1, 1])], fraction)
  expect not adds_up([over(1, 2, [1, -1]), over(1, 2, [1, 1])], fraction)
  expect not adds_up([over(1, 2, [1, -1]), over(-1, 2, [1, 1], 2)], fraction)
  expect not adds_up([over(1, 2, [1, -1])], fraction)
  expect not adds_up([], fraction)
}

test "the check refuses pieces that blow up where the fraction doesn't" {
  expect not adds_up([over(1, 1, [1, 0]), over(-1, 1, [1, 0])], fraction_of("0"))
}
