// Fractions and limits for the tests. A generated fraction is built from factors whose real roots
// are known.
import ./fraction { Fraction }
import ./limit { Limit }
import ./parse
import ./ratio { Ratio }

pub table Base | text: Str       | roots: [F64] {
  x            | "x"             | [0.0]
  one          | "x - 1"         | [1.0]
  minus_two    | "x + 2"         | [-2.0]
  half         | "2x - 1"        | [0.5]
  unit_circle  | "x^2 + 1"       | []
  shifted      | "3x^2 + 2x + 5" | []
  root_two     | "x^2 - 2"       | [-1.4142135623730951, 1.4142135623730951]
  golden       | "4x^2 - 2x - 1" | [-0.30901699437494745, 0.8090169943749475]
  cube_root    | "x^3 - 2"       | [1.2599210498948732]
  quartic      | "x^4 + 1"       | []
}

pub type Power = Int where 1 <= it <= 3

// A numerator, and factors of either part. They may cancel.
pub data Sample { top: [i8; 4], above: Base?, below: [(Base, Power)?; 3], divisor: Power }

pub fn Sample.text(self) -> Text {
  [a, b, c, d] = @top
  above = if @above is some(base) { "({base.text})" } else { "" }
  below = @below.filter_map(each => each.map(((base, power)) => "({base.text})^{power}"))
  "({a}x^3 + {b}x^2 + {c}x + {d}){above}/({@divisor}{below.join("")})"
}

pub fn Sample.fraction(self) -> Fraction { fraction_of(@text()) }

pub fn fraction_of(text: Str) -> Fraction {
  parse.formula(text).fraction catch e { panic("{text}: {e.message}") }
}

pub fn at(top: Int, bottom: Int = 1) -> Limit { :finite(Ratio.of(top, bottom)) }
