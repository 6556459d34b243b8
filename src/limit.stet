// The ends of an interval.
import big { Integer }
import ./integers { one, zero }
import ./ratio { Ratio, Value, is_at_most }

pub type Limit = minus_infinity | finite(Ratio) | infinity

pub spec fn is_between(low: Limit, x: Value, high: Limit) -> Bool {
  is_above = match low {
    :minus_infinity => true
    :finite(a) => is_at_most(a.value(), x)
    :infinity => false
  }

  is_below = match high {
    :minus_infinity => false
    :finite(b) => is_at_most(x, b.value())
    :infinity => true
  }

  x.bottom > 0 and is_above and is_below
}

pub spec fn is_in_order(low: Limit, high: Limit) -> Bool {
  match (low, high) {
    (:minus_infinity, _) | (_, :infinity) => true
    (:finite(a), :finite(b)) => is_at_most(a.value(), b.value())
    else => false
  }
}

// As fractions, the infinite limits are -1/0 and 1/0.
pub fn Limit.top(self) -> Integer {
  match self {
    :minus_infinity => one.neg()
    :finite(x) => x.top
    :infinity => one
  }
}

pub fn Limit.bottom(self) -> Integer {
  if self is :finite(x) { x.bottom } else { zero }
}

pub fn Limit.is_finite(self) -> Bool { self is :finite(_) }

pub fn Limit.is_before(self, other: Limit) -> Bool {
  claim result == not is_in_order(other, self)

  match (self, other) {
    (:finite(a), :finite(b)) => a.top.mul(b.bottom).compare(b.top.mul(a.bottom)) < 0
    (:infinity, _) | (_, :minus_infinity) => false
    else => true
  }
}

pub proof fn nothing_is_between_reversed(low: Limit, high: Limit) {
  require low.is_before(high)
  claim every x: Value { not is_between(high, x, low) }
}

pub proof fn order_is_transitive(a: Limit, b: Limit, c: Limit) {
  claim if is_in_order(a, b) and is_in_order(b, c) { is_in_order(a, c) }
}

// Returns a number strictly between the two. Towards an infinite limit, each is over twice the
// last.
pub fn split_point(low: Limit, high: Limit) -> Ratio {
  claim if not is_in_order(high, low) {
    not is_in_order(:finite(result), low) and not is_in_order(high, :finite(result))
  }

  match (low, high) {
    (:finite(a), :finite(b)) => a.midpoint(b)
    (:finite(a), _) => a.well_above()
    (_, :finite(b)) => b.neg().well_above().neg()
    else => Ratio.of(0)
  }
}

Limit is Shown {
  fn text(self) -> Text {
    match self {
      :minus_infinity => "-∞"
      :finite(x) => "{x}"
      :infinity => "∞"
    }
  }
}

test "limits are in order, with a split point between any two" {
  limits: List<Limit> = [
    :minus_infinity,
    :finite(Ratio.of(-7, 2)),
    :finite(Ratio.of(0)),
    :finite(Ratio.of(1, 3)),
    :infinity,
  ]
  i = each(0..5)
  j = each(0..5)
  expect limits[i].is_before(limits[j]) == (i < j)
  middle = Limit.finite(split_point(limits[i], limits[j]))
  if i < j {
    expect limits[i].is_before(middle) and middle.is_before(limits[j])
  }
}
