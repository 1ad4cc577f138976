// A figure is a limit that a laboratory gives for its method. It can't see anything below its limit
// of detection (LOD), and can't measure anything below its limit of quantitation (LOQ).
import big { power }
import ./amount { Amount, Bounds, Edge, after_phrase }
import ./arithmetic { below_is_transitive, shared_powers_cancel }
import ./fraction { Fraction }
import ./names
import ./number { DecimalMark, Number }
import ./numeric { NumericLimit }
import ./sheet
import ./units { Unit }

pub table FigureKind | label: Str {
  lod                | "LOD"
  loq                | "LOQ"
}

// A line's cell in a column of figures. The column's heading gives the `kind`.
pub data FigureCell { kind: FigureKind, text: Text }

// The names for a figure, in a heading or in a cell. A cell may have several, in this order.
pub const labels: List<(Text, FigureKind)> = [
  ("detection limit", :lod),
  ("lod", :lod),
  ("loq", :loq),
  ("dl", :lod),
]

pub fn kind_called(key: Str) -> FigureKind? { labels.first_where(((label, _)) => label == key)?.1 }

// Returns the kind of figure that the text's first words name.
fn kind_at_start(text: Str) -> FigureKind? {
  lower = text.lower_ascii()
  labels.first_where(((label, _)) => lower.starts_with(label))?.1
}

fn without_brackets(text: Str) -> Text {
  names.tidy(text.strip_prefix("(")?.strip_suffix(")") else text)
}

// A number that merely follows a result's words may be a count, a footnote or the end of a range.
pub fn is_labeled(detail: Str) -> Bool {
  text = without_brackets(detail)
  text.starts_with("<") or kind_at_start(text) is not none
}

pub fn is_bracketed(detail: Str, mark: DecimalMark) -> Bool {
  detail.strip_prefix("(")?.strip_suffix(")") is some(inside)
    and amount.read_single(inside, mark) is not none
}

fn gives_none(cell: Str) -> Bool { sheet.is_placeholder(cell.trim().lower_ascii()) }

// Returns true if a cell that may have an LOQ has a figure, and doesn't call it a detection limit.
fn may_be_loq(cell: Str) -> Bool {
  if gives_none(cell) { return false }
  text = without_brackets(cell)
  kind_at_start(after_phrase(text, "loq") else text) is not :lod
}

pub data Figure { number: Number, unit: Unit }

// Reads a figure such as "(LOD 0.1 ppm)", "(< 0.1 ppm)" or "0.1".
pub fn read(text: Str, unit_column: Str, mark: DecimalMark) -> Figure? {
  var rest = without_brackets(text)
  for (label, _) in labels { rest = after_phrase(rest, label) else continue }
  for sign in [":", "=", "<"] { rest = after_phrase(rest, sign) else continue }

  (number, unit) = try amount.read_single(rest, mark)
  if number.digits.sign() <= 0 { return none }
  stated = try amount.with_unit_column(Amount { extent: :single(number), unit }, unit_column)
  Figure { number, unit: stated.unit }
}

// Returns "less than" the figure.
pub fn Figure.bound(self) -> Amount {
  high = Edge { number: @number, is_included: false }
  Amount { extent: :bounded(Bounds { low: none, high }), unit: @unit }
}

// Returns that bound if the amount is a number, or has an upper edge, that's below the figure. A
// figure with no unit has the amount's, and one that doesn't convert is over nothing.
pub fn Figure.bound_over(take self, stated: Amount) -> Amount? {
  if @unit.kind is :plain_number { @unit = stated.unit }
  level = @number.times_ten_to(try @unit.shift_to(stated.unit))
  top = match stated.extent {
    :single(number) => number
    :bounded(bounds) => (try bounds.high).number
  }

  if top.fraction().compare(level.fraction()) < 0 { @bound() } else { none }
}

// Returns none if their units don't convert.
fn higher(first: Figure, second: Figure) -> Figure? {
  claim if result is some(top) {
    (top == first or top == second)
      and first.is_at_most(top.number, top.unit)
      and second.is_at_most(top.number, top.unit)
  }

  claim every lower: Figure {
    if result is some(top) and lower.is_at_most(first.number, first.unit) {
      lower.is_at_most(top.number, top.unit)
    }
  } by {
    order_is_transitive(lower, first, second)
  }

  if first.unit.kind != second.unit.kind { return none }
  in_base_unit = second.number.times_ten_to(second.unit.power).fraction()
  if in_base_unit.compare(first.number.times_ten_to(first.unit.power).fraction()) > 0 {
    second
  } else {
    first
  }
}

// Where a line may give a figure. `own` is what follows the words in the result's own cell.
pub data Sources { own: Str, columns: [FigureCell], unit: Str, mark: DecimalMark }

pub fn Sources.are_blank(self) -> Bool {
  gives_none(@own) and @columns.all(cell => gives_none(cell.text))
}

pub fn Sources.gives_loq(self) -> Bool {
  may_be_loq(@own) or @columns.any(cell => cell.kind is :loq and may_be_loq(cell.text))
}

// Returns none if there's no figure, or one that can't be read or converted.
pub fn Sources.highest(self) -> Figure? {
  claim if result is some(top) { @has_figure_of(top.bound()) }
  claim if result is some(top) {
    @is_reached(@own, top) and every cell in @columns { @is_reached(cell.text, top) }
  }

  var highest: Figure? = none
  if not gives_none(@own) { highest = try read(@own, @unit, @mark) }
  for at, cell in @columns {
    invariant @is_reached(@own, highest)
    invariant every done in @columns[..at] { @is_reached(done.text, highest) }

    if gives_none(cell.text) { continue }
    next = try read(cell.text, @unit, @mark)
    highest = if highest is some(so_far) { try higher(so_far, next) } else { next }
  }

  highest
}

// The rest is only for claims.

// Whether it's no higher than this number, once both are in the base unit of their kind.
spec fn Figure.is_at_most(self, number: Number, unit: Unit) -> Bool {
  (own, other) = (@number.exponent + @unit.power, number.exponent + unit.power)
  @unit.kind == unit.kind
    and @number.digits.value() * power(10, own) * power(10, -other)
      <= number.digits.value() * power(10, other) * power(10, -own)
}

proof fn order_is_transitive(low: Figure, middle: Figure, high: Figure) {
  claim if low.is_at_most(middle.number, middle.unit)
      and middle.is_at_most(high.number, high.unit) {
    low.is_at_most(high.number, high.unit)
  }
}

// Whether the bound is "less than" a figure that's no lower than this one.
pub spec fn Figure.is_within(self, bound: Amount) -> Bool {
  bound.extent is :bounded(bounds)
    and bounds.low is none
    and bounds.high is some(edge)
    and @is_at_most(edge.number, bound.unit)
}

pub proof fn higher_bound_allows_more(
  rule: NumericLimit,
  loq: Figure,
  bound: Amount,
  value: Fraction,
) {
  require loq.is_within(bound)
  claim if rule.allows(loq.bound(), value) { rule.allows(bound, value) }

  if bound.extent is :bounded(bounds) and bounds.high is some(edge) {
    (low, m) = (loq.number.digits.value(), loq.number.exponent + loq.unit.power)
    (high, n) = (edge.number.digits.value(), edge.number.exponent + bound.unit.power)
    steps = rule.places - rule.unit.power
    shared_powers_cancel(high, n, low, m)
    shared_powers_cancel(high, n + steps, low, m + steps)
    below_is_transitive(
      value.numerator.value(),
      value.denominator.value(),
      low * power(10, m + steps),
      power(10, -(m + steps)),
      high * power(10, n + steps),
      power(10, -(n + steps)),
    )
  }
}

// Whether the cell gives no figure, or one that converts to the highest one's unit and is no
// higher.
spec fn Sources.is_reached(self, cell: Str, highest: Figure?) -> Bool {
  gives_none(cell)
    or (highest is some(top)
      and read(cell, @unit, @mark) is some(given)
      and given.is_at_most(top.number, top.unit))
}

// Whether the bound is "less than" the figure in this cell.
spec fn Sources.is_figure_of(self, cell: Str, bound: Amount) -> Bool {
  read(cell, @unit, @mark) is some(given)
    and bound.unit == given.unit
    and bound.extent is :bounded(bounds)
    and bounds.low is none
    and bounds.high == Edge { number: given.number, is_included: false }
}

// Whether it's "less than" a figure in any of these places.
pub spec fn Sources.has_figure_of(self, bound: Amount) -> Bool {
  @is_figure_of(@own, bound) or any cell in @columns { @is_figure_of(cell.text, bound) }
}

spec fn Sources.loq_in(self, cell: Str) -> Figure? {
  if may_be_loq(cell) { read(cell, @unit, @mark) } else { none }
}

// Whether an LOQ is read from the result's own cell, or from a column that's headed LOQ.
pub spec fn Sources.has_loq(self) -> Bool {
  @loq_in(@own) is not none
    or any cell in @columns { cell.kind is :loq and @loq_in(cell.text) is not none }
}

// Whether this is such an LOQ.
pub spec fn Sources.has_as_loq(self, loq: Figure) -> Bool {
  @loq_in(@own) == loq or any cell in @columns { cell.kind is :loq and @loq_in(cell.text) == loq }
}

// Whether there's an LOQ, and the bound takes in each one.
pub spec fn Sources.has_loqs_within(self, bound: Amount) -> Bool {
  @has_loq() and every loq: Figure {
    if @has_as_loq(loq) { loq.is_within(bound) }
  }
}
