// Reads a supplier's own numeric limit, and works out which values it allows. Suppliers round
// before they compare, so that's more than the limit says.
import big { Integer, is_rounded_quotient, power }
import ./amount { Amount, Bounds, Edge }
import ./finding
import ./fraction { Fraction }
import ./interval { Interval, comparisons_cover_every_value, point_is_inside_or_apart }
import ./number { DecimalMark }
import ./numeric { NumericLimit, excess, stated_values }
import ./reported { Reported }
import ./units { Unit }

// Reads a limit that's a bound or a range. Unless it gives a unit it has the result's,
// which is tried first so that "98.0 min" isn't taken for minutes beside "99.2 %".
pub fn read(theirs: Reported, result_unit: Unit, mark: DecimalMark) -> (Bounds, Unit)? {
  for unit in [result_unit.written[..], theirs.unit[..]] {
    :measured(stated) = finding.read(Reported { result: theirs.result, unit }, mark) else continue
    if stated.extent is :bounded(bounds) { return (bounds, stated.unit) }
  }

  none
}

// The direction in which an edge gives way.
table Side | outward: Int {
  low      | -1
  high     | 1
}

// Whether a difference from the edge is on the side that it accepts.
spec fn is_accepted(difference: Int, edge: Edge, side: Side) -> Bool {
  (difference == 0 and edge.is_included)
    or if side is :low { difference > 0 } else { difference < 0 }
}

// Whether `rounded` is the value, rounded half up and counted in the edge's last digit. Here and
// below, the edge is multiplied by ten to `shift` to be counted as the value is.
spec fn rounds_to(value: Fraction, edge: Edge, shift: Int, rounded: Int) -> Bool {
  last_digit = edge.number.exponent + shift
  is_rounded_quotient(
    rounded,
    value.numerator.value() * power(10, -last_digit),
    value.denominator.value() * power(10, last_digit),
    :half_up,
  )
}

spec fn meets_as_written(value: Fraction, edge: Edge, side: Side, shift: Int) -> Bool {
  is_accepted(excess(value, edge.number, shift), edge, side)
}

// Whether the value meets the edge, either as written or once it's rounded.
spec fn meets(value: Fraction, edge: Edge, side: Side, shift: Int) -> Bool {
  meets_as_written(value, edge, side, shift) or any rounded: Integer {
    rounds_to(value, edge, shift, rounded.value())
      and is_accepted(rounded.value() - edge.number.digits.value(), edge, side)
  }
}

// Whether the supplier's limit allows the value.
pub spec fn allows(written: Bounds, shift: Int, may_be_negative: Bool, value: Fraction) -> Bool {
  (may_be_negative or value.numerator.value() >= 0)
    and (if written.low is some(edge) { meets(value, edge, :low, shift) })
    and (if written.high is some(edge) { meets(value, edge, :high, shift) })
}

// Adds the values that round half up to the edge. Rounding adds nothing to a strict edge.
fn widened(edge: Edge, side: Side) -> Edge {
  if not edge.is_included { return edge }

  // A tie rounds away from zero, so it only reaches the edge from the side that zero is on.
  Edge {
    number: edge.number.plus_halves(side.outward),
    is_included: edge.number.digits.sign() == -side.outward,
  }
}

// Whether the quotient is less than half a digit beyond the edge, or a tie that rounds to it.
spec fn is_near(dividend: Int, divisor: Int, digits: Int, side: Side) -> Bool {
  twice = 2 * (dividend - digits * divisor)
  if side is :low {
    twice > -divisor or (twice == -divisor and digits > 0)
  } else {
    twice < divisor or (twice == divisor and digits < 0)
  }
}

proof fn widened_is_exact(edge: Edge, side: Side, shift: Int, value: Fraction) {
  claim meets_as_written(value, widened(edge, side), side, shift) == meets(value, edge, side, shift)

  last_digit = edge.number.exponent + shift
  dividend = value.numerator.value() * power(10, -last_digit)
  divisor = value.denominator.value() * power(10, last_digit)
  digits = edge.number.digits.value()
  if last_digit > 0 {
    prove power(10, last_digit) == 10 * power(10, last_digit - 1)
    prove power(10, -last_digit) == 1 and power(10, 1 - last_digit) == 1
  } else {
    prove power(10, 1 - last_digit) == 10 * power(10, -last_digit)
    prove power(10, last_digit) == 1 and power(10, last_digit - 1) == 1
  }

  prove if edge.is_included {
    meets_as_written(value, widened(edge, side), side, shift)
      == is_near(dividend, divisor, digits, side)
  }

  // Whatever rounds to an accepted number is near enough.
  prove every rounded: Integer {
    if rounds_to(value, edge, shift, rounded.value())
        and is_accepted(rounded.value() - digits, edge, side) {
      meets_as_written(value, widened(edge, side), side, shift)
    }
  }

  // Any value that only the wider edge accepts rounds to the edge itself.
  prove if meets_as_written(value, widened(edge, side), side, shift)
      and not meets_as_written(value, edge, side, shift) {
    rounds_to(value, edge, shift, digits)
  }
}

// Returns the exact bounds of the values that the limit allows.
fn allowed_by(written: Bounds, may_be_negative: Bool) -> Bounds {
  Bounds {
    low: written.low.map(edge => {
      if may_be_negative or edge.number.digits.sign() > 0 { widened(edge, :low) } else { edge }
    }),
    high: written.high.map(edge => widened(edge, :high)),
  }
}

proof fn allowed_by_is_exact(written: Bounds, shift: Int, may_be_negative: Bool, value: Fraction) {
  claim allows(written, shift, may_be_negative, value)
    == ((may_be_negative or value.numerator.value() >= 0)
      and numeric.states(:bounded(allowed_by(written, may_be_negative)), shift, value))

  if written.low is some(edge) { widened_is_exact(edge, :low, shift, value) }
  if written.high is some(edge) { widened_is_exact(edge, :high, shift, value) }
}

// Returns the result that's known from compliance with the supplier's limit, for judging by ours.
pub fn as_result(written: Bounds, unit: Unit, ours: NumericLimit) -> Amount {
  claim result.unit == unit
  claim every value: Fraction {
    if allows(written, unit.power - ours.unit.power + ours.places, ours.may_be_negative(), value) {
      ours.allows(result, value)
    }
  } by {
    allowed_by_is_exact(
      written,
      unit.power - ours.unit.power + ours.places,
      ours.may_be_negative(),
      value,
    )
  }

  Amount { extent: :bounded(allowed_by(written, ours.may_be_negative())), unit }
}

// Returns true if the result shares no value with what the supplier's limit allows. A number is
// taken as written, however coarse it is. Returns false if their units don't convert.
pub fn rules_out(written: Bounds, unit: Unit, stated: Amount, may_be_negative: Bool) -> Bool {
  spec gap = stated.unit.power - unit.power

  // Nothing is ruled out if the supplier's limit allows one of its values.
  claim if result { stated.unit.kind == unit.kind }
  claim every value: Fraction {
    if result and allows(written, 0, may_be_negative, value) {
      match stated.extent {
        :single(number) => excess(value, number, gap) != 0
        :bounded(_) => not numeric.states(stated.extent, gap, value)
      }
    }
  }

  // A number that their limit doesn't allow is always ruled out.
  claim if stated.unit.kind == unit.kind and stated.extent is :single(number) and not result {
    allows(written, 0, may_be_negative, number.times_ten_to(gap).fraction())
  }

  shift = stated.unit.shift_to(unit) else return false
  found = match stated.extent {
    :single(number) => Interval.point(number.times_ten_to(shift).fraction())
    :bounded(_) => stated_values(stated.extent, shift)
  }

  var allowed = stated_values(:bounded(allowed_by(written, may_be_negative)), 0)
  if not may_be_negative { allowed = allowed.without_negatives() }
  prove every value: Fraction {
    allows(written, 0, may_be_negative, value) == allowed.has(value)
  } by {
    allowed_by_is_exact(written, 0, may_be_negative, value)
  }

  prove every value: Fraction {
    if allowed.has(value) {
      not allowed.is_empty() and not (allowed.is_apart_from(found) and found.has(value))
    }
  } by {
    if allowed.has(value) {
      comparisons_cover_every_value(allowed, found, value)
      comparisons_cover_every_value(allowed, allowed, value)
    }
  }

  if stated.extent is :single(number) {
    proof point_is_inside_or_apart(allowed, number.times_ten_to(shift).fraction())
  }

  allowed.is_empty() or allowed.is_apart_from(found)
}
