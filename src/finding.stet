// Reads what a result line says, without regard to any specification.
import big { power }
import ./amount { Amount, Bounds, Edge, after_phrase }
import ./figure { FigureCell, FigureKind }
import ./names
import ./number { DecimalMark, Number }
import ./units { Unit }

// The cells of a line that make up its result. All but the first may be blank. `figures` starts
// with the first column for an LOD or an LOQ.
pub data Reported { result: Text, unit: Text = "", figures: List<FigureCell> = [] }

// Every result but "<LOQ" takes this cell as its detection limit, even if it's headed LOQ, and
// reads no later one.
pub fn Reported.first_figure(self) -> Str {
  if @figures.is_empty() { "" } else { @figures[0].text }
}

// Returns the figures that are shown with "<LOQ", which are the first and any LOQ after it.
fn Reported.figures_shown_with_loq(self) -> List<FigureCell> {
  var shown = List<FigureCell>()
  for at, cell in @figures {
    if at == 0 or cell.kind is :loq { shown.push(cell) }
  }

  shown
}

// Returns the cells as one phrase. It calls the first figure an LOD, since that's how it's used. A
// `text:` limit is compared with this, so the column's heading doesn't decide whether it's met.
pub fn Reported.text(self) -> Text { @phrase([(FigureKind.lod, @first_figure())]) }

// Returns that phrase for the report. Only an LOQ lets "<LOQ" pass, so beside those words the
// reader needs each figure's own label.
pub fn Reported.shown(self) -> Text {
  if below_limit_wording(names.tidy(@result))?.kind is not :loq { return @text() }
  figures = @figures_shown_with_loq()
  @phrase(figures.map(cell => (cell.kind, cell.text[..])))
}

// Leaves out the cells that are blank, a dash or a repeated unit.
fn Reported.phrase(self, figures: [(FigureKind, Str)]) -> Text {
  var text = copy @result
  if not is_blank(@unit) and not text.ends_with(" {@unit}") { text.add(" {@unit}") }
  for (kind, cell) in figures {
    if not is_blank(cell) { text.add(" ({kind.label} {cell})") }
  }

  names.tidy(text)
}

pub fn is_blank(cell: Str) -> Bool { cell.trim() is "" | "-" | "–" }

// How much material a test for absence used, such as 25 g.
pub data Sample { size: Number, unit: Unit }

pub type Finding =
  | measured(Amount)
  | below_detection(Amount)     // "Not detected" or "BDL", with the bound that its figure sets.
  | below_loq(Amount)           // "<LOQ" or the like, with the bound that its highest figure sets.
  | below_unstated_loq(Amount)  // The same, but each of its figures is only a detection limit.
  | below_unstated_limit        // "<LOQ", "BDL" or the like, with no figure.
  | not_detected
  | absent_in(Sample)
  | detected
  | complies
  | does_not_comply
  | not_reported
  | bare_nd  // This may mean "not detected" or "not determined".
  | unreadable

table plain_wording(key: Str) -> Finding? {
  "detected" or "present" or "positive" => :detected
  "complies" or "conforms" or "pass" or "passes" or "passed" or "passes test" => :complies
  "does not comply" or "does not conform" or "fail" or "fails" or "failed" => :does_not_comply
  "" or "-" or "–" or "n/a" or "na" or "nt" or "pending" => :not_reported
  "not tested" or "not determined"      => :not_reported
  else                                  => none
}

// Returns what the result's own cell says, if it's just a word such as "Complies" or "n/a".
pub fn Reported.word(self) -> Finding? { plain_wording(names.tidy(@result).lower_ascii()) }

const absence_phrases: List<(Text, Finding)> = [
  ("not detected", :not_detected),
  ("none detected", :not_detected),
  ("absent", :not_detected),
  ("negative", :not_detected),
  ("nd", :bare_nd),
  ("n.d.", :bare_nd),
]

const below_phrases: List<Text> = ["< ", "<", "less than ", "below "]
const below_abbreviations: List<(Text, FigureKind)> = [("blq", :loq), ("bql", :loq), ("bdl", :lod)]

// Words such as "<LOQ" or "BDL", which name a `kind` of figure. `detail` is whatever follows them.
data BelowLimit { kind: FigureKind, detail: Str }

// Reads those words from the start of tidy text.
fn below_limit_wording(text: Str) -> BelowLimit? {
  lower = text.lower_ascii()
  start = below_phrases.first_where(phrase => lower.starts_with(phrase))?.size else 0
  for (name, kind) in if start == 0 { below_abbreviations } else { figure.labels } {
    if not lower[start..].starts_with(name) { continue }
    rest = text[start + name.size..]
    if rest.is_empty() or not rest[0].is_letter() {
      return BelowLimit { kind, detail: rest.trim() }
    }
  }

  none
}

// The unit may be beside the number or in a column of its own. If it's in both, they must agree.
fn with_unit_column(take stated: Amount, column: Str) -> Amount? {
  unit = try units.read(column)
  if stated.unit.kind is :plain_number { return Amount { ..stated, unit } }
  if unit.kind is :plain_number or unit.is_same_as(stated.unit) { stated } else { none }
}

// Reads a sample such as "in 25 g", "per 10 mL" or "/g".
fn read_sample(text: Str, mark: DecimalMark) -> Sample? {
  rest =
    try (after_phrase(text, "in ") else after_phrase(text, "per ") else after_phrase(text, "/"))
  (size, unit) = try (amount.read_single(rest, mark) else amount.read_single("1 {rest}", mark))
  if size.digits.sign() > 0 and unit.kind is :simple(:mass | :volume) {
    Sample { size, unit }
  } else {
    none
  }
}

fn without_brackets(text: Str) -> Text {
  names.tidy(text.strip_prefix("(")?.strip_suffix(")") else text)
}

// A number that merely follows the words may be a count, a footnote or the end of a range.
fn is_labeled_limit(detail: Str) -> Bool {
  text = without_brackets(detail)
  text.starts_with("<") or figure.kind_at_start(text) is not none
}

fn is_bracketed_figure(detail: Str, mark: DecimalMark) -> Bool {
  detail.strip_prefix("(")?.strip_suffix(")") is some(inside)
    and amount.read_single(inside, mark) is not none
}

pub data DetectionLimit { number: Number, unit: Unit }

pub fn DetectionLimit.bound(self) -> Amount {
  high = Edge { number: @number, is_included: false }
  Amount { extent: :bounded(Bounds { low: none, high }), unit: @unit }
}

// Whether it's no higher than this number, once both are in the base unit of their kind.
spec fn DetectionLimit.is_at_most(self, number: Number, unit: Unit) -> Bool {
  (own, other) = (@number.exponent + @unit.power, number.exponent + unit.power)
  @unit.kind == unit.kind
    and @number.digits.value() * power(10, own) * power(10, -other)
      <= number.digits.value() * power(10, other) * power(10, -own)
}

proof fn order_is_transitive(low: DetectionLimit, middle: DetectionLimit, high: DetectionLimit) {
  claim if low.is_at_most(middle.number, middle.unit)
      and middle.is_at_most(high.number, high.unit) {
    low.is_at_most(high.number, high.unit)
  }
}

// Returns none if their units don't convert.
fn higher(first: DetectionLimit, second: DetectionLimit) -> DetectionLimit? {
  claim if result is some(top) {
    (top == first or top == second)
      and first.is_at_most(top.number, top.unit)
      and second.is_at_most(top.number, top.unit)
  }

  claim every lower: DetectionLimit {
    if result is some(top) and lower.is_at_most(first.number, first.unit) {
      lower.is_at_most(top.number, top.unit)
    }
  } by {
    order_is_transitive(lower, first, second)
  }

  if first.unit.kind != second.unit.kind { return none }
  in_base_unit = second.number.times_ten_to(second.unit.power).fraction()
  if in_base_unit.compare(first.number.times_ten_to(first.unit.power).fraction()) > 0 {
    second
  } else {
    first
  }
}

// Reads a detection limit such as "(LOD 0.1 ppm)", "(< 0.1 ppm)" or "0.1".
fn read_detection_limit(text: Str, unit_column: Str, mark: DecimalMark) -> DetectionLimit? {
  var rest = without_brackets(text)
  for (label, _) in figure.labels { rest = after_phrase(rest, label) else continue }
  for sign in [":", "=", "<"] { rest = after_phrase(rest, sign) else continue }

  (number, unit) = try amount.read_single(rest, mark)
  if number.digits.sign() <= 0 { return none }
  stated = try with_unit_column(Amount { extent: :single(number), unit }, unit_column)
  DetectionLimit { number, unit: stated.unit }
}

fn gives_no_limit(column: Str) -> Bool {
  plain_wording(column.trim().lower_ascii()) is :not_reported
}

// Whether the cell gives no figure, or one that converts to this one's unit and is no higher.
spec fn DetectionLimit.reaches(self, cell: Str, unit_column: Str, mark: DecimalMark) -> Bool {
  gives_no_limit(cell)
    or (read_detection_limit(cell, unit_column, mark) is some(other)
      and other.is_at_most(@number, @unit))
}

// `own` is the part of the result's own cell that may have a figure. Returns none if there's no
// figure, or one that can't be read or converted.
fn highest_figure(
  own: Str,
  cells: [FigureCell],
  unit_column: Str,
  mark: DecimalMark,
) -> DetectionLimit? {
  claim if result is some(top) {
    is_less_than(top.bound(), own, unit_column, mark)
      or any cell in cells { is_less_than(top.bound(), cell.text, unit_column, mark) }
  }

  claim if result is some(top) {
    top.reaches(own, unit_column, mark)
      and every cell in cells { top.reaches(cell.text, unit_column, mark) }
  }

  var highest: DetectionLimit? = none
  if not gives_no_limit(own) { highest = try read_detection_limit(own, unit_column, mark) }
  for at, cell in cells {
    invariant if highest is some(top) {
      is_less_than(top.bound(), own, unit_column, mark)
        or any done in cells[..at] { is_less_than(top.bound(), done.text, unit_column, mark) }
    }

    invariant gives_no_limit(own) or (highest is some(top) and top.reaches(own, unit_column, mark))
    invariant every done in cells[..at] {
      gives_no_limit(done.text)
        or (highest is some(top) and top.reaches(done.text, unit_column, mark))
    }

    if gives_no_limit(cell.text) { continue }
    next = try read_detection_limit(cell.text, unit_column, mark)
    highest = if highest is some(so_far) { try higher(so_far, next) } else { next }
  }

  highest
}

// Beside a result in words, anything in the unit's cell but a unit may change what the words mean.
fn is_plain_unit(column: Str) -> Bool {
  units.read(column) is some(unit) and unit.kind is not :other(_)
}

// A result that has slipped into the unit's cell isn't missing, which an optional test would allow.
fn may_be_result(unit_column: Str) -> Bool {
  units.read(unit_column) is none
    or plain_wording(unit_column.lower_ascii()) is :detected | :does_not_comply
}

// `detail` is whatever follows the words that say that nothing was found.
fn read_absence(bare: Finding, detail: Str, reported: Reported, mark: DecimalMark) -> Finding? {
  if bare is :not_detected
      and read_sample("{detail} {reported.unit}".trim(), mark) is some(sample) {
    return :absent_in(sample)
  }

  if not is_blank(detail) and not is_labeled_limit(detail) { return none }
  if is_blank(if detail.is_empty() { reported.first_figure() } else { detail }) {
    return if is_plain_unit(reported.unit) { bare } else { none }
  }

  highest = try highest_figure(detail, reported.figures.first_items(1), reported.unit, mark)
  :below_detection(highest.bound())
}

// Returns true if a cell that may have an LOQ has a figure, and doesn't call it a detection limit.
fn gives_loq(cell: Str) -> Bool {
  if gives_no_limit(cell) { return false }
  text = without_brackets(cell)
  figure.kind_at_start(after_phrase(text, "loq") else text) is not :lod
}

fn read_below_limit(
  words: BelowLimit,
  figures: [FigureCell],
  unit: Str,
  mark: DecimalMark,
) -> Finding? {
  claim if result
      is some(:below_detection(bound) | :below_loq(bound) | :below_unstated_loq(bound)) {
    words.is_below_own_figure(bound, figures, unit, mark)
  }

  claim if words.kind is :loq { result is not some(:below_detection(_)) }
  claim if result is some(:below_loq(bound)) { words.has_loqs_within(bound, figures, unit, mark) }

  own = words.detail
  if not (own.is_empty() or is_labeled_limit(own) or is_bracketed_figure(own, mark)) { return none }

  cells = if words.kind is :loq { figures } else { figures.first_items(1) }
  if gives_no_limit(own) and cells.all(cell => gives_no_limit(cell.text)) {
    return if units.read(unit) is none { none } else { :below_unstated_limit }
  }

  bound = (try highest_figure(own, cells, unit, mark)).bound()
  if words.kind is :lod { return :below_detection(bound) }
  has_loq = gives_loq(own) or cells.any(cell => cell.kind is :loq and gives_loq(cell.text))
  if has_loq { :below_loq(bound) } else { :below_unstated_loq(bound) }
}

// Whether the result's cell starts with words such as "<LOQ" or "BDL".
pub spec fn Reported.says_below_limit(self) -> Bool {
  @word() is none and below_limit_wording(names.tidy(@result)) is not none
}

// Whether those words are about the limit of quantitation, as "<LOQ", "BLQ" and "BQL" are.
pub spec fn Reported.says_below_loq(self) -> Bool {
  @word() is none and below_limit_wording(names.tidy(@result)) is some(words) and words.kind is :loq
}

spec fn is_less_than(bound: Amount, cell: Str, unit_column: Str, mark: DecimalMark) -> Bool {
  read_detection_limit(cell, unit_column, mark) is some(given)
    and bound.unit == given.unit
    and bound.extent is :bounded(bounds)
    and bounds.low is none
    and bounds.high == Edge { number: given.number, is_included: false }
}

// Whether the bound is "less than" a figure that's after these words, or in a column for one.
spec fn BelowLimit.is_below_own_figure(
  self,
  bound: Amount,
  figures: [FigureCell],
  unit: Str,
  mark: DecimalMark,
) -> Bool {
  is_less_than(bound, @detail, unit, mark)
    or any cell in figures { is_less_than(bound, cell.text, unit, mark) }
}

spec fn loq_in(cell: Str, unit: Str, mark: DecimalMark) -> DetectionLimit? {
  if gives_loq(cell) { read_detection_limit(cell, unit, mark) } else { none }
}

// Whether an LOQ is read after these words, or in a column that's headed LOQ.
spec fn BelowLimit.has_loq(self, figures: [FigureCell], unit: Str, mark: DecimalMark) -> Bool {
  loq_in(@detail, unit, mark) is not none or any cell in figures {
    cell.kind is :loq and loq_in(cell.text, unit, mark) is not none
  }
}

// Whether this is such an LOQ.
spec fn BelowLimit.has_as_loq(
  self,
  loq: DetectionLimit,
  figures: [FigureCell],
  unit: Str,
  mark: DecimalMark,
) -> Bool {
  loq_in(@detail, unit, mark) == loq
    or any cell in figures { cell.kind is :loq and loq_in(cell.text, unit, mark) == loq }
}

// Whether the result is "<LOQ" or the like, and its line has an LOQ.
pub spec fn Reported.has_loq(self, mark: DecimalMark) -> Bool {
  below_limit_wording(names.tidy(@result)) is some(words) and words.has_loq(@figures, @unit, mark)
}

// Whether this is one of that line's LOQs.
pub spec fn Reported.has_as_loq(self, loq: DetectionLimit, mark: DecimalMark) -> Bool {
  below_limit_wording(names.tidy(@result)) is some(words)
    and words.has_as_loq(loq, @figures, @unit, mark)
}

// Whether the bound is "less than" a figure that's no lower than this one.
pub spec fn DetectionLimit.is_within(self, bound: Amount) -> Bool {
  bound.extent is :bounded(bounds)
    and bounds.low is none
    and bounds.high is some(edge)
    and @is_at_most(edge.number, bound.unit)
}

// Whether the line has an LOQ, and the bound takes in each one that it has.
spec fn BelowLimit.has_loqs_within(
  self,
  bound: Amount,
  figures: [FigureCell],
  unit: Str,
  mark: DecimalMark,
) -> Bool {
  @has_loq(figures, unit, mark) and every loq: DetectionLimit {
    if @has_as_loq(loq, figures, unit, mark) { loq.is_within(bound) }
  }
}

pub fn read(reported: Reported, mark: DecimalMark) -> Finding {
  claim if reported.word() is :complies { result is :complies | :unreadable }

  // Words such as "<LOQ" are less than a figure on their line, or else they say nothing.
  claim if reported.says_below_limit() {
    match result {
      :below_detection(bound) | :below_loq(bound) | :below_unstated_loq(bound) => {
        below_limit_wording(names.tidy(reported.result)) is some(words)
          and words.is_below_own_figure(bound, reported.figures, reported.unit, mark)
      }
      else => result is :below_unstated_limit | :unreadable
    }
  }

  // "<LOQ" is never taken for an absence. It's a bound only by its line's LOQ.
  claim if reported.says_below_loq() {
    result is :below_loq(_) | :below_unstated_loq(_) | :below_unstated_limit | :unreadable
  }

  claim if reported.says_below_loq() and result is :below_loq(bound) {
    below_limit_wording(names.tidy(reported.result)) is some(words)
      and words.has_loqs_within(bound, reported.figures, reported.unit, mark)
  }

  text = names.tidy(reported.result)
  if plain_wording(text.lower_ascii()) is some(finding) {
    return match finding {
      :complies if not is_plain_unit(reported.unit) => :unreadable
      :not_reported if may_be_result(reported.unit) => :unreadable
      else => finding
    }
  }

  if below_limit_wording(text) is some(words) {
    return read_below_limit(words, reported.figures, reported.unit, mark) else :unreadable
  }

  for (phrase, bare) in absence_phrases {
    detail = after_phrase(text, phrase) else continue
    return read_absence(bare, detail, reported, mark) else :unreadable
  }

  stated = amount.read_trailing_bound(text, reported.unit, mark)
    else amount.read(text, mark)
    else return :unreadable
  :measured(with_unit_column(stated, reported.unit) else return :unreadable)
}

// Returns the values that the result allows, going by the figures that the report shows with it.
pub fn amount_as_shown(reported: Reported, mark: DecimalMark) -> Amount? {
  text = names.tidy(reported.result)
  found = if below_limit_wording(text) is some(words) and words.kind is :loq {
    try read_below_limit(words, reported.figures_shown_with_loq(), reported.unit, mark)
  } else {
    read(reported, mark)
  }

  :measured(stated) | :below_detection(stated) | :below_loq(stated) | :below_unstated_loq(stated) =
    found else return none
  stated
}

// Returns true if the cell would be read as a result, with either decimal mark.
pub fn is_result(cell: Str) -> Bool {
  read(Reported { result: cell.replace(",", ".") }, :point) is not :unreadable | :not_reported
}

// Reads a supplier's limit that's a bound or a range. Unless it gives a unit it has the result's,
// which is tried first so that "98.0 min" isn't taken for minutes beside "99.2 %".
pub fn read_numeric_limit(
  theirs: Reported,
  result_unit: Unit,
  mark: DecimalMark,
) -> (Bounds, Unit)? {
  for unit in [result_unit.written[..], theirs.unit[..]] {
    :measured(stated) = read(Reported { result: theirs.result, unit }, mark) else continue
    if stated.extent is :bounded(bounds) { return (bounds, stated.unit) }
  }

  none
}

// Returns "less than" the line's detection limit, if its result is a number, or has an upper edge,
// that's below that limit. Returns none if the limit can't be read or converted.
pub fn detection_bound_over(reported: Reported, mark: DecimalMark) -> Amount? {
  if is_blank(reported.first_figure()) { return none }

  // The limit may have a unit of its own, which needn't be the one in the unit's cell.
  var limit = try read_detection_limit(reported.first_figure(), "", mark)
  :measured(stated) = read(reported, mark) else return none
  if limit.unit.kind is :plain_number { limit.unit = stated.unit }
  level = limit.number.times_ten_to(try limit.unit.shift_to(stated.unit))
  top = match stated.extent {
    :single(number) => number
    :bounded(bounds) => (try bounds.high).number
  }

  if top.fraction().compare(level.fraction()) < 0 { limit.bound() } else { none }
}
