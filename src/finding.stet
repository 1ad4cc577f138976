// Reads what a result line says, without regard to any specification.
import big { power }
import ./amount { Amount, Bounds, Edge, after_phrase }
import ./names
import ./number { DecimalMark, Number }
import ./units { Unit }

// The cells of a line that make up its result. All but the first may be blank. `detection_limit` is
// in the first column for an LOD or an LOQ. Only "<LOQ" asks which that is, or reads a later one.
pub data Reported {
  result: Text,
  unit: Text = "",
  detection_limit: Text = "",
  is_loq_first: Bool = false,
  later_lod: Text = "",
  later_loq: Text = "",
}

// Returns the cells as one phrase, leaving out those that are blank, a dash or a repeated unit.
pub fn Reported.text(self) -> Text { @with_limits([("LOD", @detection_limit)]) }

// Returns that phrase for the report, where words such as "<LOQ" have their LOQ too.
pub fn Reported.shown(self) -> Text {
  if not (below_limit_wording(names.tidy(@result))?.names_loq else false) { return @text() }
  @with_limits([(if @is_loq_first { "LOQ" } else { "LOD" }, @detection_limit), ("LOQ", @later_loq)])
}

fn Reported.with_limits(self, limits: [(Str, Str)]) -> Text {
  var text = copy @result
  if not is_blank(@unit) and not text.ends_with(" {@unit}") { text.add(" {@unit}") }
  for (label, cell) in limits {
    if not is_blank(cell) { text.add(" ({label} {cell})") }
  }

  names.tidy(text)
}

pub fn is_blank(cell: Str) -> Bool { cell.trim() is "" | "-" | "–" }

// How much material a test for absence used, such as 25 g.
pub data Sample { size: Number, unit: Unit }

pub type Finding =
  | measured(Amount)
  | below_detection(Amount)     // "Not detected" or "BDL", with the bound that its figure sets.
  | below_loq(Amount)           // "<LOQ" or the like, with the bound that its highest figure sets.
  | below_unstated_loq(Amount)  // The same, but each of its figures is only a detection limit.
  | below_unstated_limit        // "<LOQ", "BDL" or the like, with no figure.
  | not_detected
  | absent_in(Sample)
  | detected
  | complies
  | does_not_comply
  | not_reported
  | bare_nd  // This may mean "not detected" or "not determined".
  | unreadable

table plain_wording(key: Str) -> Finding? {
  "detected" or "present" or "positive" => :detected
  "complies" or "conforms" or "pass" or "passes" or "passed" or "passes test" => :complies
  "does not comply" or "does not conform" or "fail" or "fails" or "failed" => :does_not_comply
  "" or "-" or "–" or "n/a" or "na" or "nt" or "pending" => :not_reported
  "not tested" or "not determined"      => :not_reported
  else                                  => none
}

// Returns what the result's own cell says, if it's just a word such as "Complies" or "n/a".
pub fn Reported.word(self) -> Finding? { plain_wording(names.tidy(@result).lower_ascii()) }

// What another cell, such as a status, says against a line's result.
pub table Caveat | reason: Str {
  failed         | "another cell says that it failed"
  untested       | "another cell says that it wasn't tested"
}

table caveat_wording(key: Str) -> Caveat? {
  "fail" or "fails" or "failed" or "failure" or "reject" or "rejected" or "tntc" => :failed
  "doesnotcomply" or "noncompliant" or "notcompliant" => :failed
  "doesnotconform" or "nonconforming" or "notconforming" => :failed
  "oos" or "outofspec" or "doesnotmeetspec" or "doesnotconformtospec" => :failed
  "nottested" or "notdetermined" or "pending" => :untested
  else                                        => none
}

fn is_filler(char: Char) -> Bool {
  char is ' ' | '-' | '\u{ad}' | '\u{2010}'..='\u{2015}' or names.is_footnote_mark(char)
}

// Reads the whole of a tidy cell, without its hyphens, spaces and footnote marks.
pub fn read_caveat(cell: Str) -> Caveat? {
  // Most cells are blank or have a digit, and this spares copying them.
  if cell.is_empty() or cell.bytes.any(byte => byte.is_digit()) { return none }
  var key = ""
  for char in cell.chars {
    if not is_filler(char) { key.push_char(char.lower_ascii()) }
  }

  if key.contains("spec") {
    key = key.replace("specification", "spec").replace("specs", "spec")
  }

  caveat_wording(key.trim_suffix("."))
}

const absence_phrases: List<(Text, Finding)> = [
  ("not detected", :not_detected),
  ("none detected", :not_detected),
  ("absent", :not_detected),
  ("negative", :not_detected),
  ("nd", :bare_nd),
  ("n.d.", :bare_nd),
]

const below_phrases: List<Text> = ["< ", "<", "less than ", "below "]
const limit_names: List<Text> = ["detection limit", "lod", "loq", "dl"]
const below_abbreviations: List<Text> = ["blq", "bql", "bdl"]

// Words such as "<LOQ" or "BDL". `detail` is whatever follows them.
data BelowLimit { names_loq: Bool, detail: Str }

// Reads those words from the start of tidy text.
fn below_limit_wording(text: Str) -> BelowLimit? {
  lower = text.lower_ascii()
  start = below_phrases.first_where(phrase => lower.starts_with(phrase))?.size else 0
  for name in if start == 0 { below_abbreviations } else { limit_names } {
    if not lower[start..].starts_with(name) { continue }
    rest = text[start + name.size..]
    if rest.is_empty() or not rest[0].is_letter() {
      return BelowLimit { names_loq: name is "loq" | "blq" | "bql", detail: rest.trim() }
    }
  }

  none
}

// The unit may be beside the number or in a column of its own. If it's in both, they must agree.
fn with_unit_column(take stated: Amount, column: Str) -> Amount? {
  unit = try units.read(column)
  if stated.unit.kind is :plain_number { return Amount { ..stated, unit } }
  if unit.kind is :plain_number or unit.is_same_as(stated.unit) { stated } else { none }
}

// Reads a sample such as "in 25 g", "per 10 mL" or "/g".
fn read_sample(text: Str, mark: DecimalMark) -> Sample? {
  rest =
    try (after_phrase(text, "in ") else after_phrase(text, "per ") else after_phrase(text, "/"))
  (size, unit) = try (amount.read_single(rest, mark) else amount.read_single("1 {rest}", mark))
  if size.digits.sign() > 0 and unit.kind is :simple(:mass | :volume) {
    Sample { size, unit }
  } else {
    none
  }
}

const limit_labels: List<Text> = ["detection limit", "lod", "loq", "dl", "<"]

fn without_brackets(text: Str) -> Text {
  names.tidy(text.strip_prefix("(")?.strip_suffix(")") else text)
}

// A number that merely follows the words may be a count, a footnote or the end of a range.
fn is_labeled_limit(detail: Str) -> Bool {
  text = without_brackets(detail)
  limit_labels.any(label => after_phrase(text, label) is not none)
}

fn is_bracketed_figure(detail: Str, mark: DecimalMark) -> Bool {
  detail.strip_prefix("(")?.strip_suffix(")") is some(inside)
    and amount.read_single(inside, mark) is not none
}

pub data DetectionLimit { number: Number, unit: Unit }

pub fn DetectionLimit.bound(self) -> Amount {
  high = Edge { number: @number, is_included: false }
  Amount { extent: :bounded(Bounds { low: none, high }), unit: @unit }
}

// Whether it's no higher than this number, once both are in the base unit of their kind.
spec fn DetectionLimit.is_at_most(self, number: Number, unit: Unit) -> Bool {
  (own, other) = (@number.exponent + @unit.power, number.exponent + unit.power)
  @unit.kind == unit.kind
    and @number.digits.value() * power(10, own) * power(10, -other)
      <= number.digits.value() * power(10, other) * power(10, -own)
}

proof fn order_is_transitive(low: DetectionLimit, middle: DetectionLimit, high: DetectionLimit) {
  claim if low.is_at_most(middle.number, middle.unit)
      and middle.is_at_most(high.number, high.unit) {
    low.is_at_most(high.number, high.unit)
  }
}

// Returns none if their units don't convert.
fn higher(first: DetectionLimit, second: DetectionLimit) -> DetectionLimit? {
  claim if result is some(top) {
    (top == first or top == second)
      and first.is_at_most(top.number, top.unit)
      and second.is_at_most(top.number, top.unit)
  }

  if first.unit.kind != second.unit.kind { return none }
  in_base_unit = second.number.times_ten_to(second.unit.power).fraction()
  if in_base_unit.compare(first.number.times_ten_to(first.unit.power).fraction()) > 0 {
    second
  } else {
    first
  }
}

// Reads a detection limit such as "(LOD 0.1 ppm)", "(< 0.1 ppm)" or "0.1".
fn read_detection_limit(text: Str, unit_column: Str, mark: DecimalMark) -> DetectionLimit? {
  var rest = without_brackets(text)
  for label in ["detection limit", "lod", "loq", "dl", ":", "=", "<"] {
    rest = after_phrase(rest, label) else continue
  }

  (number, unit) = try amount.read_single(rest, mark)
  if number.digits.sign() <= 0 { return none }
  stated = try with_unit_column(Amount { extent: :single(number), unit }, unit_column)
  DetectionLimit { number, unit: stated.unit }
}

fn gives_no_limit(column: Str) -> Bool {
  plain_wording(column.trim().lower_ascii()) is :not_reported
}

// Whether the cell has a figure that converts to this one's unit, and is no higher.
spec fn DetectionLimit.reaches(self, cell: Str, unit_column: Str, mark: DecimalMark) -> Bool {
  read_detection_limit(cell, unit_column, mark) is some(figure)
    and figure.is_at_most(@number, @unit)
}

// Returns none if the cells give no figure, or one that can't be read or converted.
fn highest_figure(cells: [Str], unit_column: Str, mark: DecimalMark) -> DetectionLimit? {
  claim if result is some(top) {
    (any cell in cells { read_detection_limit(cell, unit_column, mark) == top })
      and every cell in cells { gives_no_limit(cell) or top.reaches(cell, unit_column, mark) }
  }

  var highest: DetectionLimit? = none
  for at, cell in cells {
    invariant if highest is some(top) {
      any done in cells[..at] { read_detection_limit(done, unit_column, mark) == top }
    }

    invariant every done in cells[..at] {
      gives_no_limit(done) or (highest is some(top) and top.reaches(done, unit_column, mark))
    }

    if gives_no_limit(cell) { continue }
    figure = try read_detection_limit(cell, unit_column, mark)
    raised = if highest is some(so_far) { try higher(so_far, figure) } else { figure }
    prove every done in cells[..at] {
      gives_no_limit(done) or raised.reaches(done, unit_column, mark)
    } by {
      if highest is some(so_far) and read_detection_limit(done, unit_column, mark) is some(lower) {
        order_is_transitive(lower, so_far, raised)
      }
    }

    highest = raised
  }

  highest
}

// Beside a result in words, anything in the unit's cell but a unit may change what the words mean.
fn is_plain_unit(column: Str) -> Bool {
  units.read(column) is some(unit) and unit.kind is not :other(_)
}

// A result that has slipped into the unit's cell isn't missing, which an optional test would allow.
fn may_be_result(unit_column: Str) -> Bool {
  units.read(unit_column) is none
    or plain_wording(unit_column.lower_ascii()) is :detected | :does_not_comply
}

// `detail` is whatever follows the words that say that nothing was found.
fn read_absence(bare: Finding, detail: Str, reported: Reported, mark: DecimalMark) -> Finding? {
  if bare is :not_detected
      and read_sample("{detail} {reported.unit}".trim(), mark) is some(sample) {
    return :absent_in(sample)
  }

  if not is_blank(detail) and not is_labeled_limit(detail) { return none }
  if is_blank(if detail.is_empty() { reported.detection_limit } else { detail }) {
    return if is_plain_unit(reported.unit) { bare } else { none }
  }

  :below_detection(
    (try highest_figure([detail, reported.detection_limit], reported.unit, mark)).bound()
  )
}

// Returns true if a cell that may have an LOQ has a figure, and doesn't call it a detection limit.
fn gives_loq(cell: Str) -> Bool {
  if gives_no_limit(cell) { return false }
  text = without_brackets(cell)
  rest = after_phrase(text, "loq") else text
  ["detection limit", "lod", "dl"].all(label => after_phrase(rest, label) is none)
}

// Returns the cells that may have a figure for these words.
fn Reported.figure_cells(self, words: BelowLimit) -> List<Str> {
  if not words.names_loq { return [words.detail, @detection_limit] }
  [words.detail, @detection_limit, @later_lod, @later_loq]
}

fn read_below_limit(words: BelowLimit, reported: Reported, mark: DecimalMark) -> Finding? {
  claim if result
      is some(:below_detection(bound) | :below_loq(bound) | :below_unstated_loq(bound)) {
    reported.gives_figure_of(words, bound, mark)
  }

  claim if words.names_loq { result is not some(:below_detection(_)) }
  claim if result is some(:below_loq(bound)) { reported.has_loqs_within(words, bound, mark) }

  detail = words.detail
  if not (detail.is_empty() or is_labeled_limit(detail) or is_bracketed_figure(detail, mark)) {
    return none
  }

  cells = reported.figure_cells(words)
  if cells.all(cell => gives_no_limit(cell)) {
    return if units.read(reported.unit) is none { none } else { :below_unstated_limit }
  }

  highest = try highest_figure(cells, reported.unit, mark)
  bound = highest.bound()
  if not words.names_loq { return :below_detection(bound) }

  // The highest figure reaches each cell that may have an LOQ, and so each of those was read.
  prove cells[0] == detail
    and cells[1] == reported.detection_limit
    and cells[3] == reported.later_loq
  prove if gives_loq(detail) { highest.reaches(detail, reported.unit, mark) }
  prove if gives_loq(reported.detection_limit) {
    highest.reaches(reported.detection_limit, reported.unit, mark)
  }

  prove if gives_loq(reported.later_loq) {
    highest.reaches(reported.later_loq, reported.unit, mark)
  }

  prove if gives_loq(detail) { reported.loq_after(words, :own_cell, mark) is not none }
  prove if reported.is_loq_first and gives_loq(reported.detection_limit) {
    reported.loq_after(words, :first_column, mark) is not none
  }

  prove if gives_loq(reported.later_loq) {
    reported.loq_after(words, :later_column, mark) is not none
  }

  has_loq = gives_loq(detail)
    or (reported.is_loq_first and gives_loq(reported.detection_limit))
    or gives_loq(reported.later_loq)
  if has_loq { :below_loq(bound) } else { :below_unstated_loq(bound) }
}

// Whether the result's cell starts with words such as "<LOQ" or "BDL".
pub spec fn Reported.says_below_limit(self) -> Bool {
  @word() is none and below_limit_wording(names.tidy(@result)) is not none
}

// Whether those words are about the limit of quantitation, as "<LOQ", "BLQ" and "BQL" are.
pub spec fn Reported.says_below_loq(self) -> Bool {
  @word() is none and below_limit_wording(names.tidy(@result)) is some(words) and words.names_loq
}

spec fn is_less_than(bound: Amount, cell: Str, unit_column: Str, mark: DecimalMark) -> Bool {
  read_detection_limit(cell, unit_column, mark) is some(figure)
    and bound.unit == figure.unit
    and bound.extent is :bounded(bounds)
    and bounds.low is none
    and bounds.high == Edge { number: figure.number, is_included: false }
}

// Whether the bound is "less than" a figure that's after those words, or in a column for one.
spec fn Reported.gives_figure_of(
  self,
  words: BelowLimit,
  bound: Amount,
  mark: DecimalMark,
) -> Bool {
  is_less_than(bound, words.detail, @unit, mark)
    or is_less_than(bound, @detection_limit, @unit, mark)
    or is_less_than(bound, @later_lod, @unit, mark)
    or is_less_than(bound, @later_loq, @unit, mark)
}

pub type LoqPlace = own_cell | first_column | later_column

spec fn Reported.loq_after(
  self,
  words: BelowLimit,
  place: LoqPlace,
  mark: DecimalMark,
) -> DetectionLimit? {
  cell: Str = match place {
    :own_cell => words.detail
    :first_column => if @is_loq_first { @detection_limit } else { return none }
    :later_column => @later_loq
  }

  if gives_loq(cell) { read_detection_limit(cell, @unit, mark) } else { none }
}

// The LOQ that's in this place, on a line whose result is "<LOQ" or the like.
pub spec fn Reported.loq_in(self, place: LoqPlace, mark: DecimalMark) -> DetectionLimit? {
  @loq_after(try below_limit_wording(names.tidy(@result)), place, mark)
}

// Whether the bound is "less than" a figure that's no lower than this one.
pub spec fn DetectionLimit.is_within(self, bound: Amount) -> Bool {
  bound.extent is :bounded(bounds)
    and bounds.low is none
    and bounds.high is some(edge)
    and @is_at_most(edge.number, bound.unit)
}

// Whether the line has an LOQ, and the bound takes in each one that it has.
spec fn Reported.has_loqs_within(
  self,
  words: BelowLimit,
  bound: Amount,
  mark: DecimalMark,
) -> Bool {
  (any place: LoqPlace { @loq_after(words, place, mark) is not none }) and every place: LoqPlace {
    if @loq_after(words, place, mark) is some(loq) { loq.is_within(bound) }
  }
}

pub fn read(reported: Reported, mark: DecimalMark) -> Finding {
  claim if reported.word() is :complies { result is :complies | :unreadable }

  // Words such as "<LOQ" are less than a figure on their line, or else they say nothing.
  claim if reported.says_below_limit() {
    match result {
      :below_detection(bound) | :below_loq(bound) | :below_unstated_loq(bound) => {
        below_limit_wording(names.tidy(reported.result)) is some(words)
          and reported.gives_figure_of(words, bound, mark)
      }
      else => result is :below_unstated_limit | :unreadable
    }
  }

  // "<LOQ" is never taken for an absence. It's a bound only by its line's LOQ.
  claim if reported.says_below_loq() {
    result is :below_loq(_) | :below_unstated_loq(_) | :below_unstated_limit | :unreadable
  }

  claim if reported.says_below_loq() and result is :below_loq(bound) {
    below_limit_wording(names.tidy(reported.result)) is some(words)
      and reported.has_loqs_within(words, bound, mark)
  }

  text = names.tidy(reported.result)
  if plain_wording(text.lower_ascii()) is some(finding) {
    return match finding {
      :complies if not is_plain_unit(reported.unit) => :unreadable
      :not_reported if may_be_result(reported.unit) => :unreadable
      else => finding
    }
  }

  if below_limit_wording(text) is some(words) {
    return read_below_limit(words, reported, mark) else :unreadable
  }

  for (phrase, bare) in absence_phrases {
    detail = after_phrase(text, phrase) else continue
    return read_absence(bare, detail, reported, mark) else :unreadable
  }

  stated = amount.read_trailing_bound(text, reported.unit, mark)
    else amount.read(text, mark)
    else return :unreadable
  :measured(with_unit_column(stated, reported.unit) else return :unreadable)
}

// Returns true if the cell would be read as a result, with either decimal mark.
pub fn is_result(cell: Str) -> Bool {
  read(Reported { result: cell.replace(",", ".") }, :point) is not :unreadable | :not_reported
}

// Reads a supplier's limit that's a bound or a range. Unless it gives a unit it has the result's,
// which is tried first so that "98.0 min" isn't taken for minutes beside "99.2 %".
pub fn read_numeric_limit(
  theirs: Reported,
  result_unit: Unit,
  mark: DecimalMark,
) -> (Bounds, Unit)? {
  for unit in [result_unit.written[..], theirs.unit[..]] {
    :measured(stated) = read(Reported { ..theirs, unit }, mark) else continue
    if stated.extent is :bounded(bounds) { return (bounds, stated.unit) }
  }

  none
}

// Returns "less than" the line's detection limit, if its result is a number, or has an upper edge,
// that's below that limit. Returns none if the limit can't be read or converted.
pub fn detection_bound_over(reported: Reported, mark: DecimalMark) -> Amount? {
  if is_blank(reported.detection_limit) { return none }

  // The limit may have a unit of its own, which needn't be the one in the unit's cell.
  var limit = try read_detection_limit(reported.detection_limit, "", mark)
  :measured(stated) = read(reported, mark) else return none
  if limit.unit.kind is :plain_number { limit.unit = stated.unit }
  level = limit.number.times_ten_to(try limit.unit.shift_to(stated.unit))
  top = match stated.extent {
    :single(number) => number
    :bounded(bounds) => (try bounds.high).number
  }

  if top.fraction().compare(level.fraction()) < 0 { limit.bound() } else { none }
}
