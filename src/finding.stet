// Reads what a result line says, without regard to any specification.
import ./amount { Amount, Bounds, after_phrase }
import ./figure { Figure, FigureCell, FigureKind, Sources }
import ./names
import ./number { DecimalMark, Number }
import ./units { Unit }
import ./sheet

// The cells of a line that make up its result. All but the first may be blank. `figures` starts
// with the first column for an LOD or an LOQ.
pub data Reported { result: Text, unit: Text = "", figures: List<FigureCell> = [] }

// Every result but "<LOQ" takes this cell as its detection limit, even if it's headed LOQ, and
// reads no later one.
pub fn Reported.first_figure(self) -> Str {
  if @figures.is_empty() { "" } else { @figures[0].text }
}

// Returns the figures that are shown with "<LOQ", which are the first and any LOQ after it.
fn Reported.figures_shown_with_loq(self) -> List<FigureCell> {
  var shown = List<FigureCell>()
  for at, cell in @figures {
    if at == 0 or cell.kind is :loq { shown.push(cell) }
  }

  shown
}

// Returns the cells as one phrase. It calls the first figure an LOD, since that's how it's used. A
// `text:` limit is compared with this, so the column's heading doesn't decide whether it's met.
pub fn Reported.text(self) -> Text { @phrase([(FigureKind.lod, @first_figure())]) }

// Returns that phrase for the report. Only an LOQ lets "<LOQ" pass, so beside those words the
// reader needs each figure's own label.
pub fn Reported.shown(self) -> Text {
  if below_limit_wording(names.tidy(@result))?.kind is not :loq { return @text() }
  figures = @figures_shown_with_loq()
  @phrase(figures.map(cell => (cell.kind, cell.text[..])))
}

// Leaves out the cells that are blank, a dash or a repeated unit.
fn Reported.phrase(self, figures: [(FigureKind, Str)]) -> Text {
  var text = copy @result
  if not sheet.is_blank(@unit) and not text.ends_with(" {@unit}") { text.add(" {@unit}") }
  for (kind, cell) in figures {
    if not sheet.is_blank(cell) { text.add(" ({kind.label} {cell})") }
  }

  names.tidy(text)
}

// How much material a test for absence used, such as 25 g.
pub data Sample { size: Number, unit: Unit }

pub type Finding =
  | measured(Amount)
  | below_detection(Amount)     // "Not detected" or "BDL", with the bound that its figure sets.
  | below_loq(Amount)           // "<LOQ" or the like, with the bound that its highest figure sets.
  | below_unstated_loq(Amount)  // The same, but each of its figures is only a detection limit.
  | below_unstated_limit        // "<LOQ", "BDL" or the like, with no figure.
  | not_detected
  | absent_in(Sample)
  | detected
  | complies
  | does_not_comply
  | not_reported
  | bare_nd  // This may mean "not detected" or "not determined".
  | unreadable

table plain_wording(key: Str) -> Finding? {
  "detected" or "present" or "positive" => :detected
  "complies" or "conforms" or "pass" or "passes" or "passed" or "passes test" => :complies
  "does not comply" or "does not conform" or "fail" or "fails" or "failed" => :does_not_comply
  else                                  => if sheet.is_placeholder(key) { :not_reported } else { none }
}

// Returns what the result's own cell says, if it's just a word such as "Complies" or "n/a".
pub fn Reported.word(self) -> Finding? { plain_wording(names.tidy(@result).lower_ascii()) }

const absence_phrases: List<(Text, Finding)> = [
  ("not detected", :not_detected),
  ("none detected", :not_detected),
  ("absent", :not_detected),
  ("negative", :not_detected),
  ("nd", :bare_nd),
  ("n.d.", :bare_nd),
]

const below_phrases: List<Text> = ["< ", "<", "less than ", "below "]
const below_abbreviations: List<(Text, FigureKind)> = [("blq", :loq), ("bql", :loq), ("bdl", :lod)]

// Words such as "<LOQ" or "BDL", which name a `kind` of figure. `detail` is whatever follows them.
data BelowLimit { kind: FigureKind, detail: Str }

// Reads those words from the start of tidy text.
fn below_limit_wording(text: Str) -> BelowLimit? {
  lower = text.lower_ascii()
  start = below_phrases.first_where(phrase => lower.starts_with(phrase))?.size else 0
  for (name, kind) in if start == 0 { below_abbreviations } else { figure.labels } {
    if not lower[start..].starts_with(name) { continue }
    rest = text[start + name.size..]
    if rest.is_empty() or not rest[0].is_letter() {
      return BelowLimit { kind, detail: rest.trim() }
    }
  }

  none
}

// Reads a sample such as "in 25 g", "per 10 mL" or "/g".
fn read_sample(text: Str, mark: DecimalMark) -> Sample? {
  rest =
    try (after_phrase(text, "in ") else after_phrase(text, "per ") else after_phrase(text, "/"))
  (size, unit) = try (amount.read_single(rest, mark) else amount.read_single("1 {rest}", mark))
  if size.digits.sign() > 0 and unit.kind is :simple(:mass | :volume) {
    Sample { size, unit }
  } else {
    none
  }
}

// Beside a result in words, anything in the unit's cell but a unit may change what the words mean.
fn is_plain_unit(column: Str) -> Bool {
  units.read(column) is some(unit) and unit.kind is not :other(_)
}

// A result that has slipped into the unit's cell isn't missing, which an optional test would allow.
fn may_be_result(unit_column: Str) -> Bool {
  units.read(unit_column) is none
    or plain_wording(unit_column.lower_ascii()) is :detected | :does_not_comply
}

// `detail` is whatever follows the words that say that nothing was found.
fn read_absence(bare: Finding, detail: Str, reported: Reported, mark: DecimalMark) -> Finding? {
  if bare is :not_detected
      and read_sample("{detail} {reported.unit}".trim(), mark) is some(sample) {
    return :absent_in(sample)
  }

  if not sheet.is_blank(detail) and not figure.is_labeled(detail) { return none }
  if sheet.is_blank(if detail.is_empty() { reported.first_figure() } else { detail }) {
    return if is_plain_unit(reported.unit) { bare } else { none }
  }

  columns = reported.figures.first_items(1)
  sources = Sources { own: detail, columns, unit: reported.unit, mark }
  :below_detection((try sources.highest()).bound())
}

// Returns every place on the line that may give these words a figure.
spec fn BelowLimit.sources(self, figures: [FigureCell], unit: Str, mark: DecimalMark) -> Sources {
  Sources { own: @detail, columns: figures, unit, mark }
}

fn read_below_limit(
  words: BelowLimit,
  figures: [FigureCell],
  unit: Str,
  mark: DecimalMark,
) -> Finding? {
  spec line = words.sources(figures, unit, mark)
  claim if result
      is some(:below_detection(bound) | :below_loq(bound) | :below_unstated_loq(bound)) {
    line.has_figure_of(bound)
  }

  claim if words.kind is :loq { result is not some(:below_detection(_)) }
  claim if result is some(:below_loq(bound)) { line.has_loqs_within(bound) }

  own = words.detail
  if not (own.is_empty() or figure.is_labeled(own) or figure.is_bracketed(own, mark)) {
    return none
  }

  columns = if words.kind is :loq { figures } else { figures.first_items(1) }
  sources = Sources { own, columns, unit, mark }
  if sources.are_blank() {
    return if units.read(unit) is none { none } else { :below_unstated_limit }
  }

  bound = (try sources.highest()).bound()
  if words.kind is :lod { return :below_detection(bound) }
  if sources.gives_loq() { :below_loq(bound) } else { :below_unstated_loq(bound) }
}

// Whether the result's cell starts with words such as "<LOQ" or "BDL".
pub spec fn Reported.says_below_limit(self) -> Bool {
  @word() is none and below_limit_wording(names.tidy(@result)) is not none
}

// Whether those words are about the limit of quantitation, as "<LOQ", "BLQ" and "BQL" are.
pub spec fn Reported.says_below_loq(self) -> Bool {
  @word() is none and below_limit_wording(names.tidy(@result)) is some(words) and words.kind is :loq
}

// Whether the result is "<LOQ" or the like, and its line has an LOQ.
pub spec fn Reported.has_loq(self, mark: DecimalMark) -> Bool {
  below_limit_wording(names.tidy(@result)) is some(words)
    and words.sources(@figures, @unit, mark).has_loq()
}

// Whether this is one of that line's LOQs.
pub spec fn Reported.has_as_loq(self, loq: Figure, mark: DecimalMark) -> Bool {
  below_limit_wording(names.tidy(@result)) is some(words)
    and words.sources(@figures, @unit, mark).has_as_loq(loq)
}

pub fn read(reported: Reported, mark: DecimalMark) -> Finding {
  claim if reported.word() is :complies { result is :complies | :unreadable }

  // Words such as "<LOQ" are less than a figure on their line, or else they say nothing.
  claim if reported.says_below_limit() {
    match result {
      :below_detection(bound) | :below_loq(bound) | :below_unstated_loq(bound) => {
        below_limit_wording(names.tidy(reported.result)) is some(words)
          and words.sources(reported.figures, reported.unit, mark).has_figure_of(bound)
      }
      else => result is :below_unstated_limit | :unreadable
    }
  }

  // "<LOQ" is never taken for an absence. It's a bound only by its line's LOQ.
  claim if reported.says_below_loq() {
    result is :below_loq(_) | :below_unstated_loq(_) | :below_unstated_limit | :unreadable
  }

  claim if reported.says_below_loq() and result is :below_loq(bound) {
    below_limit_wording(names.tidy(reported.result)) is some(words)
      and words.sources(reported.figures, reported.unit, mark).has_loqs_within(bound)
  }

  text = names.tidy(reported.result)
  if plain_wording(text.lower_ascii()) is some(finding) {
    return match finding {
      :complies if not is_plain_unit(reported.unit) => :unreadable
      :not_reported if may_be_result(reported.unit) => :unreadable
      else => finding
    }
  }

  if below_limit_wording(text) is some(words) {
    return read_below_limit(words, reported.figures, reported.unit, mark) else :unreadable
  }

  for (phrase, bare) in absence_phrases {
    detail = after_phrase(text, phrase) else continue
    return read_absence(bare, detail, reported, mark) else :unreadable
  }

  stated = amount.read_trailing_bound(text, reported.unit, mark)
    else amount.read(text, mark)
    else return :unreadable
  :measured(amount.with_unit_column(stated, reported.unit) else return :unreadable)
}

// Returns the values that the result allows, going by the figures that the report shows with it.
pub fn amount_as_shown(reported: Reported, mark: DecimalMark) -> Amount? {
  text = names.tidy(reported.result)
  found = if below_limit_wording(text) is some(words) and words.kind is :loq {
    try read_below_limit(words, reported.figures_shown_with_loq(), reported.unit, mark)
  } else {
    read(reported, mark)
  }

  :measured(stated) | :below_detection(stated) | :below_loq(stated) | :below_unstated_loq(stated) =
    found else return none
  stated
}

// Returns true if the cell would be read as a result, with either decimal mark.
pub fn is_result(cell: Str) -> Bool {
  read(Reported { result: cell.replace(",", ".") }, :point) is not :unreadable | :not_reported
}

// Reads a supplier's limit that's a bound or a range. Unless it gives a unit it has the result's,
// which is tried first so that "98.0 min" isn't taken for minutes beside "99.2 %".
pub fn read_numeric_limit(
  theirs: Reported,
  result_unit: Unit,
  mark: DecimalMark,
) -> (Bounds, Unit)? {
  for unit in [result_unit.written[..], theirs.unit[..]] {
    :measured(stated) = read(Reported { result: theirs.result, unit }, mark) else continue
    if stated.extent is :bounded(bounds) { return (bounds, stated.unit) }
  }

  none
}
