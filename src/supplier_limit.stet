// Works out which values a supplier's own numeric limit allows. Suppliers round before they
// compare, so that's more than the limit says.
import ./amount { Amount, Bounds, Edge }
import ./interval { Interval }
import ./numeric { NumericLimit, stated_values }
import ./units { Unit }

// The direction in which an edge gives way.
table Side | outward: Int {
  low      | -1
  high     | 1
}

// Adds the values that round half up to the edge. Rounding adds nothing to a strict edge.
fn widened(edge: Edge, side: Side) -> Edge {
  if not edge.is_included { return edge }

  // A tie rounds away from zero, so it only reaches the edge from the side that zero is on.
  Edge {
    number: edge.number.plus_halves(side.outward),
    is_included: edge.number.digits.sign() == -side.outward,
  }
}

// Returns the exact bounds of the values that the limit allows.
fn allowed_by(written: Bounds, may_be_negative: Bool) -> Bounds {
  Bounds {
    low: written.low.map(edge => {
      if may_be_negative or edge.number.digits.sign() > 0 { widened(edge, :low) } else { edge }
    }),
    high: written.high.map(edge => widened(edge, :high)),
  }
}

// Returns the result that's known from compliance with the supplier's limit, for judging by ours.
pub fn as_result(written: Bounds, unit: Unit, ours: NumericLimit) -> Amount {
  Amount { extent: :bounded(allowed_by(written, ours.may_be_negative())), unit }
}

// Returns true if the result shares no value with what the supplier's limit allows. A number is
// taken as written, however coarse it is. Returns false if their units don't convert.
pub fn rules_out(written: Bounds, unit: Unit, stated: Amount, may_be_negative: Bool) -> Bool {
  shift = stated.unit.shift_to(unit) else return false
  found = match stated.extent {
    :single(number) => Interval.point(number.times_ten_to(shift).fraction())
    :bounded(_) => stated_values(stated.extent, shift)
  }

  var allowed = stated_values(:bounded(allowed_by(written, may_be_negative)), 0)
  if not may_be_negative { allowed = allowed.without_negatives() }
  allowed.is_empty() or allowed.is_apart_from(found)
}
