import big { Integer }
import ./amount { Extent }
import ./limit { Fit }
import ./number { Number }
import ./numeric { Assessment }

fn stated(text: Str) -> Amount { amount.read(text, :point) else panic("it's an amount") }

fn bounds(text: Str) -> Bounds {
  :bounded(written) = stated(text).extent else panic("it's a bound")
  written
}

fn fit(theirs: Str, ours: Str, rounding: Round? = :half_up) -> Fit? {
  rule = NumericLimit(bounds(ours), stated(ours).unit, rounding, none)
  :compared(found) =
    rule.assess(as_result(bounds(theirs), stated(theirs).unit, rule)) else return none
  found
}

test "a limit allows what rounds to its edge, but a strict one only what it says" {
  expect fit("NMT 10", "< 10.5", none) == :inside
  expect fit("NMT 10", "NMT 10.49", none) == :straddling
  expect fit("NLT 98.0", "NLT 97.95", none) == :inside
  expect fit("NLT 98.0", "> 97.95", none) == :straddling
  expect fit("< 10", "< 10", none) == :inside
  expect fit("< 10", "NMT 9.99", none) == :straddling
}

test "each edge gives way by half of its own last digit" {
  expect fit("4 to 7.00", "3.500 to 7.005", none) == :inside
  expect fit("4 to 7.00", each("3.501 to 7.005", "3.500 to 7.004"), none) == :straddling
  expect fit("NMT 1000 CFU/g", "NMT 1000 CFU/g") == :inside
  expect fit("NMT 1.0 x 10^3 CFU/g", "NMT 1000 CFU/g") == :straddling
  expect fit("NMT 0.001 %", "NMT 10 ppm") == :straddling
}

test "rounding adds negative values only to a quantity that may have them" {
  expect fit("0 to 5 %", "0.0 to 9.0 %") == :inside
  expect fit("0 to 5", "0.0 to 9.0") == :straddling
  expect fit("0 to 5 %", "-0.1 to 9.0 %") == :straddling
  expect fit(each("-1 to 5 %", "NMT -1 %", "7.0 to 4.0 %"), "NMT 9 %") is none
}

// The model below counts in thousandths, and rounds each value as a supplier would.
type Digits = Int where -12 <= it <= 12
type Places = Int where 0 <= it <= 1
data SmallEdge { digits: Digits, places: Places, is_included: Bool }

fn SmallEdge.real(self) -> Edge {
  number = Number { digits: Integer.from_int(@digits), exponent: -@places }
  Edge { number, is_included: @is_included }
}

fn SmallEdge.is_met(self, value: Int, sign: Int) -> Bool {
  step = 10.pow(3 - @places)
  rounded = step * (value.mul_div(1, step, :half_up) else panic("it's small"))
  [value, rounded].any(it => {
    (it - @digits * step).sign() == sign or (@is_included and it == @digits * step)
  })
}

fn model_allows(low: SmallEdge?, high: SmallEdge?, value: Int) -> Bool {
  (low.map(edge => edge.is_met(value, 1)) else true)
    and (high.map(edge => edge.is_met(value, -1)) else true)
}

// Edges and ties lie on twentieths, so these reach each of them, and every gap between two.
fn model_values(may_be_negative: Bool) -> List<Int> {
  List.filled_by(1041, at => 25 * at - 13_000).filter(value => may_be_negative or value >= 0)
}

test "a limit meets ours just when each value that a supplier would accept does" (
  low: SmallEdge?,
  high: SmallEdge?,
  rounding: Round?,
) {
  (unit, top) = (each("", "%"), each(5, 12))
  rule = NumericLimit(bounds("0 to {top}"), stated("0 {unit}").unit, rounding, none)
  allowed = model_values(unit == "").filter(value => model_allows(low, high, value))
  passing = allowed.count(value => {
    mode = rounding else return 0 <= value <= 1000 * top
    0 <= (value.mul_div(1, 1000, mode) else panic("it's small")) <= top
  })

  expected: Assessment = if allowed.is_empty() or (unit == "%" and (low?.digits else 0) < 0) {
    :no_such_value
  } else if passing == allowed.size {
    :compared(:inside)
  } else {
    :compared(if passing == 0 { :outside } else { :straddling })
  }

  written = Bounds { low: low?.real(), high: high?.real() }
  expect rule.assess(as_result(written, rule.unit, rule)) == expected
}

test "a result is ruled out just when a supplier would accept none of its values" (
  low: SmallEdge?,
  high: SmallEdge?,
  edge: SmallEdge,
  may_be_negative: Bool,
) {
  // A result that's negative when it can't be has already been held.
  if edge.digits <= 0 and not may_be_negative { return }
  (real, at) = (edge.real(), edge.digits * 10.pow(3 - edge.places))
  (extent, sign) = each(
    (Extent.single(real.number), 0),
    (Extent.bounded(Bounds { low: real, high: none }), 1),
    (Extent.bounded(Bounds { low: none, high: real }), -1),
  )

  is_shared = model_values(may_be_negative).any(value => {
    model_allows(low, high, value)
      and ((value - at).sign() == sign or (edge.is_included and value == at))
  })

  (written, unit) = (Bounds { low: low?.real(), high: high?.real() }, stated("0 %").unit)
  expect rules_out(written, unit, Amount { extent, unit }, may_be_negative) == not is_shared
}
