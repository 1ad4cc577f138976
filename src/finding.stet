// Reads what a result line says, without regard to any specification.
import ./amount { Amount, after_phrase }
import ./below_limit { BelowLimit }
import ./figure { Figure, FigureCell, Sources }
import ./names
import ./number { DecimalMark }
import ./reported { Reported }
import ./sample { Sample, read_sample }
import ./sheet
import ./units

pub type Finding =
  | measured(Amount)
  | below_detection(Amount)     // "Not detected" or "BDL", with the bound that its figure sets.
  | below_loq(Amount)           // "<LOQ" or the like, with the bound that its highest figure sets.
  | below_unstated_loq(Amount)  // The same, but each of its figures is only a detection limit.
  | below_unstated_limit        // "<LOQ", "BDL" or the like, with no figure.
  | not_detected
  | absent_in(Sample)
  | detected
  | complies
  | does_not_comply
  | not_reported
  | bare_nd  // This may mean "not detected" or "not determined".
  | unreadable

table verdict_wording(key: Str) -> Finding? {
  "detected" or "present" or "positive" => :detected
  "complies" or "conforms" or "pass" or "passes" or "passed" or "passes test" => :complies
  "does not comply" or "does not conform" or "fail" or "fails" or "failed" => :does_not_comply
  else                                  => none
}

fn plain_wording(key: Str) -> Finding? {
  if sheet.is_placeholder(key) { :not_reported } else { verdict_wording(key) }
}

// Returns what the result's own cell says, if it's just a word such as "Complies" or "n/a".
pub fn word_of(reported: Reported) -> Finding? {
  plain_wording(names.tidy(reported.result).lower_ascii())
}

const absence_phrases: List<(Text, Finding)> = [
  ("not detected", :not_detected),
  ("none detected", :not_detected),
  ("absent", :not_detected),
  ("negative", :not_detected),
  ("nd", :bare_nd),
  ("n.d.", :bare_nd),
]

// Beside a result in words, anything in the unit's cell but a unit may change what the words mean.
fn is_plain_unit(column: Str) -> Bool {
  units.read(column) is some(unit) and unit.kind is not :other(_)
}

// A result that has slipped into the unit's cell isn't missing, which an optional test would allow.
fn may_be_result(unit_column: Str) -> Bool {
  units.read(unit_column) is none
    or plain_wording(unit_column.lower_ascii()) is :detected | :does_not_comply
}

// `detail` is whatever follows the words that say that nothing was found.
fn read_absence(bare: Finding, detail: Str, reported: Reported, mark: DecimalMark) -> Finding? {
  if bare is :not_detected
      and read_sample("{detail} {reported.unit}".trim(), mark) is some(sample) {
    return :absent_in(sample)
  }

  if not sheet.is_blank(detail) and not figure.is_labeled(detail) { return none }
  if sheet.is_blank(if detail.is_empty() { reported.first_figure() } else { detail }) {
    return if is_plain_unit(reported.unit) { bare } else { none }
  }

  columns = reported.figures.first_items(1)
  sources = Sources { own: detail, columns, unit: reported.unit, mark }
  :below_detection((try sources.highest()).bound())
}

fn read_below_limit(
  words: BelowLimit,
  figures: [FigureCell],
  unit: Str,
  mark: DecimalMark,
) -> Finding? {
  spec line = words.sources(figures, unit, mark)
  claim if result
      is some(:below_detection(bound) | :below_loq(bound) | :below_unstated_loq(bound)) {
    line.has_figure_of(bound)
  }

  claim if words.kind is :loq { result is not some(:below_detection(_)) }
  claim if result is some(:below_loq(bound)) { line.has_loqs_within(bound) }

  own = words.detail
  if not (own.is_empty() or figure.is_labeled(own) or figure.is_bracketed(own, mark)) {
    return none
  }

  columns = if words.kind is :loq { figures } else { figures.first_items(1) }
  sources = Sources { own, columns, unit, mark }
  if sources.are_blank() {
    return if units.read(unit) is none { none } else { :below_unstated_limit }
  }

  bound = (try sources.highest()).bound()
  if words.kind is :lod { return :below_detection(bound) }
  if sources.gives_loq() { :below_loq(bound) } else { :below_unstated_loq(bound) }
}

pub fn read(reported: Reported, mark: DecimalMark) -> Finding {
  claim if word_of(reported) is :complies { result is :complies | :unreadable }

  // Words such as "<LOQ" are less than a figure on their line, or else they say nothing.
  claim if says_below_limit(reported) {
    match result {
      :below_detection(bound) | :below_loq(bound) | :below_unstated_loq(bound) => {
        below_limit.read(names.tidy(reported.result)) is some(words)
          and words.sources(reported.figures, reported.unit, mark).has_figure_of(bound)
      }
      else => result is :below_unstated_limit | :unreadable
    }
  }

  // "<LOQ" is never taken for an absence. It's a bound only by its line's LOQ.
  claim if says_below_loq(reported) {
    result is :below_loq(_) | :below_unstated_loq(_) | :below_unstated_limit | :unreadable
  }

  claim if says_below_loq(reported) and result is :below_loq(bound) {
    below_limit.read(names.tidy(reported.result)) is some(words)
      and words.sources(reported.figures, reported.unit, mark).has_loqs_within(bound)
  }

  text = names.tidy(reported.result)
  if plain_wording(text.lower_ascii()) is some(finding) {
    return match finding {
      :complies if not is_plain_unit(reported.unit) => :unreadable
      :not_reported if may_be_result(reported.unit) => :unreadable
      else => finding
    }
  }

  if below_limit.read(text) is some(words) {
    return read_below_limit(words, reported.figures, reported.unit, mark) else :unreadable
  }

  for (phrase, bare) in absence_phrases {
    detail = after_phrase(text, phrase) else continue
    return read_absence(bare, detail, reported, mark) else :unreadable
  }

  stated = amount.read_trailing_bound(text, reported.unit, mark)
    else amount.read(text, mark)
    else return :unreadable
  :measured(amount.with_unit_column(stated, reported.unit) else return :unreadable)
}

// Returns the values that the result allows, going by the figures that the report shows with it.
pub fn amount_as_shown(reported: Reported, mark: DecimalMark) -> Amount? {
  text = names.tidy(reported.result)
  found = if below_limit.read(text) is some(words) and words.kind is :loq {
    try read_below_limit(words, reported.figures_shown_with_loq(), reported.unit, mark)
  } else {
    read(reported, mark)
  }

  :measured(stated) | :below_detection(stated) | :below_loq(stated) | :below_unstated_loq(stated) =
    found else return none
  stated
}

// Returns true if the cell would be read as a result, with either decimal mark.
pub fn is_result(cell: Str) -> Bool {
  read(Reported { result: cell.replace(",", ".") }, :point) is not :unreadable | :not_reported
}

// The rest is only for claims.

// Whether the result's cell starts with words such as "<LOQ" or "BDL".
pub spec fn says_below_limit(reported: Reported) -> Bool {
  word_of(reported) is none and below_limit.read(names.tidy(reported.result)) is not none
}

// Whether those words are about the limit of quantitation, as "<LOQ", "BLQ" and "BQL" are.
pub spec fn says_below_loq(reported: Reported) -> Bool {
  word_of(reported) is none
    and below_limit.read(names.tidy(reported.result)) is some(words)
    and words.kind is :loq
}

// Whether the result is "<LOQ" or the like, and its line has an LOQ.
pub spec fn has_loq(reported: Reported, mark: DecimalMark) -> Bool {
  below_limit.read(names.tidy(reported.result)) is some(words)
    and words.sources(reported.figures, reported.unit, mark).has_loq()
}

// Whether this is one of that line's LOQs.
pub spec fn has_as_loq(reported: Reported, loq: Figure, mark: DecimalMark) -> Bool {
  below_limit.read(names.tidy(reported.result)) is some(words)
    and words.sources(reported.figures, reported.unit, mark).has_as_loq(loq)
}
