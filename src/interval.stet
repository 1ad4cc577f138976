// Intervals of exact values. One describes what a result allows, and another what a limit accepts.
import big { Integer }
import ./fraction { Fraction }

pub data End { value: Fraction, is_included: Bool }

// An interval has no bound on a side whose end is none.
pub data Interval { low: End?, high: End? }

pub fn Interval.point(value: Fraction) -> Interval {
  end = End { value, is_included: true }
  Interval { low: end, high: end }
}

spec fn is_in_order(low: Fraction, high: Fraction, may_be_equal: Bool) -> Bool {
  if may_be_equal { not high.is_below(low) } else { low.is_below(high) }
}

pub spec fn meets_low(value: Fraction, low: End?) -> Bool {
  if low is some(end) { is_in_order(end.value, value, end.is_included) } else { true }
}

pub spec fn meets_high(value: Fraction, high: End?) -> Bool {
  if high is some(end) { is_in_order(value, end.value, end.is_included) } else { true }
}

pub spec fn Interval.has(self, value: Fraction) -> Bool {
  meets_low(value, @low) and meets_high(value, @high)
}

fn precedes(low: Fraction, high: Fraction, may_be_equal: Bool) -> Bool {
  order = low.compare(high)
  order < 0 or (order == 0 and may_be_equal)
}

// Returns true if no value is both under the high end and over the low one.
fn leaves_no_room(low: End?, high: End?) -> Bool {
  (some(from), some(to)) = (low, high) else return false
  not precedes(from.value, to.value, from.is_included and to.is_included)
}

pub fn Interval.is_empty(self) -> Bool { leaves_no_room(@low, @high) }

pub fn Interval.without_negatives(take self) -> Interval {
  zero = Fraction.whole(Integer.from_int(0))
  if @low is some(low) and low.value.compare(zero) >= 0 { return self }
  Interval { low: End { value: zero, is_included: true }, high: @high }
}

pub fn Interval.is_apart_from(self, other: Interval) -> Bool {
  leaves_no_room(@low, other.high) or leaves_no_room(other.low, @high)
}

pub fn Interval.is_within(self, outer: Interval) -> Bool {
  if outer.low is some(edge) {
    end = @low else return false
    if not precedes(edge.value, end.value, edge.is_included or not end.is_included) { return false }
  }

  if outer.high is some(edge) {
    end = @high else return false
    if not precedes(end.value, edge.value, edge.is_included or not end.is_included) { return false }
  }

  true
}

pub proof fn point_is_inside_or_apart(values: Interval, value: Fraction) {
  claim values.has(value) == not values.is_apart_from(Interval.point(value))
}

pub proof fn comparisons_cover_every_value(inner: Interval, outer: Interval, value: Fraction) {
  require inner.has(value)
  claim if inner.is_within(outer) { outer.has(value) }
  claim if inner.is_apart_from(outer) { not outer.has(value) }
}
