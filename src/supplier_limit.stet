// Works out which values a supplier's own numeric limit allows. Suppliers round before they
// compare, so that's more than the limit says.
import ./amount { Amount, Bounds, Edge }
import ./numeric { NumericLimit }
import ./units { Unit }

// The direction in which an edge gives way.
table Side | outward: Int {
  low      | -1
  high     | 1
}

// Adds the values that round half up to the edge. Rounding adds nothing to a strict edge.
fn widened(edge: Edge, side: Side) -> Edge {
  if not edge.is_included { return edge }

  // A tie rounds away from zero, so it only reaches the edge from the side that zero is on.
  Edge {
    number: edge.number.plus_halves(side.outward),
    is_included: edge.number.digits.sign() == -side.outward,
  }
}

// Returns the exact bounds of the values that the limit allows.
fn allowed_by(written: Bounds, may_be_negative: Bool) -> Bounds {
  Bounds {
    low: written.low.map(edge => {
      if may_be_negative or edge.number.digits.sign() > 0 { widened(edge, :low) } else { edge }
    }),
    high: written.high.map(edge => widened(edge, :high)),
  }
}

// Returns the result that's known from compliance with the supplier's limit, for judging by ours.
pub fn as_result(written: Bounds, unit: Unit, ours: NumericLimit) -> Amount {
  Amount { extent: :bounded(allowed_by(written, ours.may_be_negative())), unit }
}
