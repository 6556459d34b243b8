// Exact rational numbers of any size.
import big { Integer }
import ./integers { exact_quotient, gcd, one }

// It's kept in lowest terms, so `==` compares values.
pub type Ratio { pub readonly top: Integer, pub readonly bottom: Integer } where bottom.sign() > 0

// A rational number for claims. It has no limit on its size, and needn't be in lowest terms.
pub spec data Value { top: Int, bottom: Int }

// Is the value defined, and equal to top/bottom?
pub spec fn Value.equals(self, top: Int, bottom: Int) -> Bool {
  @bottom != 0 and @top * bottom == top * @bottom
}

// Both bottoms have to be positive.
pub spec fn is_at_most(a: Value, b: Value) -> Bool { a.top * b.bottom <= b.top * a.bottom }

pub spec fn Ratio.value(self) -> Value { Value { top: @top.value(), bottom: @bottom.value() } }

pub fn Ratio.new(top: Integer, bottom: Integer) -> Ratio {
  require not bottom.is_zero()
  claim result.value().equals(top.value(), bottom.value())

  common = gcd(top, bottom).mul_int(bottom.sign())
  Ratio { top: exact_quotient(top, common), bottom: exact_quotient(bottom, common) }
}

pub fn Ratio.whole(n: Integer) -> Ratio { Ratio { top: n, bottom: one } }

pub fn Ratio.of(top: Int, bottom: Int = 1) -> Ratio {
  Ratio(Integer.from_int(top), Integer.from_int(bottom))
}

pub fn Ratio.is_zero(self) -> Bool { @top.is_zero() }
pub fn Ratio.is_whole(self) -> Bool { @bottom == one }
pub fn Ratio.sign(self) -> Int { @top.sign() }
pub fn Ratio.neg(self) -> Ratio { Ratio { top: @top.neg(), bottom: @bottom } }
pub fn Ratio.abs(self) -> Ratio { Ratio { top: @top.abs(), bottom: @bottom } }

pub fn Ratio.add(self, other: Ratio) -> Ratio {
  Ratio(@top.mul(other.bottom).add(other.top.mul(@bottom)), @bottom.mul(other.bottom))
}

pub fn Ratio.sub(self, other: Ratio) -> Ratio { @add(other.neg()) }

pub fn Ratio.mul(self, other: Ratio) -> Ratio {
  Ratio(@top.mul(other.top), @bottom.mul(other.bottom))
}

pub fn Ratio.div(self, other: Ratio) -> Ratio {
  require not other.is_zero()

  Ratio(@top.mul(other.bottom), @bottom.mul(other.top))
}

pub fn Ratio.pow(self, exponent: Size) -> Ratio {
  Ratio { top: @top.pow(exponent), bottom: @bottom.pow(exponent) }
}

pub fn Ratio.midpoint(self, other: Ratio) -> Ratio {
  claim if not is_at_most(other.value(), @value()) {
    not is_at_most(result.value(), @value()) and not is_at_most(other.value(), result.value())
  }

  top = @top.mul(other.bottom).add(other.top.mul(@bottom))
  bottom = @bottom.mul(other.bottom).mul_int(2)
  middle = Ratio(top, bottom)
  proof reducing_keeps_order(middle.value(), top.value(), bottom.value(), @value())
  proof reducing_keeps_order(middle.value(), top.value(), bottom.value(), other.value())
  middle
}

proof fn reducing_keeps_order(reduced: Value, top: Int, bottom: Int, other: Value) {
  require reduced.equals(top, bottom), reduced.bottom > 0, bottom > 0
  claim is_at_most(reduced, other) == is_at_most(Value { top, bottom }, other)
  claim is_at_most(other, reduced) == is_at_most(other, Value { top, bottom })
}

// Returns x + |x| + 1.
pub fn Ratio.well_above(self) -> Ratio {
  claim not is_at_most(result.value(), @value())

  Ratio(@top.add(@top.abs()).add(@bottom), @bottom)
}

Ratio is Shown {
  fn text(self) -> Text {
    if @is_whole() { "{@top}" } else { "{@top}/{@bottom}" }
  }
}

expect "{Ratio.of(6, -4)}" == "-3/2"
expect "{Ratio.of(0, -4)}" == "0"
expect Ratio.of(1, 2).add(Ratio.of(1, 3)) == Ratio.of(5, 6)
expect Ratio.of(-2, 3).pow(3) == Ratio.of(-8, 27)

test "subtracting undoes adding, and dividing undoes multiplying" (a: Int, b: u8, c: Int, d: u8) {
  x = Ratio.of(a, Int(b) + 1)
  y = Ratio.of(c, Int(d) + 1)
  expect x.add(y).sub(y) == x
  if c != 0 { expect x.mul(y).div(y) == x }
}
