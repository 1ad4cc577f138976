// Reads the row of headings that says which of a certificate's columns is which.
import ./figure { FigureKind }
import ./finding
import ./lot_words { may_start_lot }
import ./names
import ./sheet { Row }

// `is_number_next` says whether the next column is one of results, limits or detection limits.
pub data LimitColumn { position: Int, is_number_next: Bool }

// The supplier's limit is either `whole` in one column, or under Min, Max or both.
pub data LimitColumns {
  whole: LimitColumn? = none,
  min: LimitColumn? = none,
  max: LimitColumn? = none,
}

pub data FigureColumn { position: Int, kind: FigureKind }

// `count` is the number of columns. `width` also counts the blank cells that end the row of
// headings, and is none if there's no such row.
//
// `figures` has the columns for an LOD or an LOQ that are read, starting with the first.
//
// A heading that spans two columns is written only over the first. So a column with no heading just
// after the result's may hold a `second_result`. `is_limit_next` says whether that column is headed
// as a limit or a detection limit, and so has numbers of its own. `is_ignored` marks each column
// after the test's that isn't for a result, its unit or any kind of limit.
pub data Columns {
  count: Int,
  width: Int? = none,
  test: Int,
  result: Int,
  unit: Int?,
  figures: List<FigureColumn> = [],
  second_result: Int? = none,
  is_limit_next: Bool = false,
  supplier_limit: LimitColumns = LimitColumns {},
  is_ignored: List<Bool> = [],
}

pub const default_columns = Columns { count: 3, test: 0, result: 1, unit: 2 }

type Heading = test_name | result_value | unit | figure(FigureKind)

table heading_of(key: Str) -> Heading? {
  "test" or "tests" or "test name" or "parameter" or "analyte" => :test_name
  "result" or "results" or "test result" or "value" or "found" => :result_value
  "unit" or "units" or "uom" => :unit
  else                       => figure.kind_called(key).map(kind => Heading.figure(kind))
}

fn meaning_of(cell: Str) -> Heading? { heading_of(names.key(cell)) }

// Returns the first column of figures, and then the last of each kind if that's another one.
fn figure_columns(meanings: [Heading?]) -> List<FigureColumn> {
  claim every column in result {
    0 <= column.position < meanings.size and meanings[column.position] == :figure(column.kind)
  }

  positions = [
    meanings.find_where(meaning => meaning is :figure(_)),
    meanings.find_last_where(meaning => meaning is :figure(:lod)),
    meanings.find_last_where(meaning => meaning is :figure(:loq)),
  ]

  var chosen = List<FigureColumn>()
  for found in positions {
    position = found else continue
    if meanings[position] is :figure(kind) { chosen.push_unique(FigureColumn { position, kind }) }
  }

  chosen
}

// An LOQ that went unread might be higher than the one that lets "<LOQ" pass.
fn has_unread_loq(meanings: [Heading?]) -> Bool {
  meanings.count(meaning => meaning is :figure(:loq))
    > figure_columns(meanings).count(column => column.kind is :loq)
}

pub const lot_in_column = "a lot needs a header line, and can't be a column"

type LimitHeading = whole | min | max | typical

table limit_heading_of(key: Str) -> LimitHeading? {
  "limit" or "specification" or "spec" or "specification limit" => :whole
  "requirement" or "acceptance criteria" or "acceptance criterion" => :whole
  "min" or "minimum"           => :min
  "max" or "maximum"           => :max
  "typical" or "typical value" => :typical
  else                         => none
}

fn limit_meaning_of(cell: Str) -> LimitHeading? {
  limit_heading_of(names.key(cell).trim_suffix(".").trim_suffix("s"))
}

fn is_limit_heading(cell: Str) -> Bool { limit_meaning_of(cell) is not none }

fn heads_any_limit(cell: Str) -> Bool { is_limit_heading(cell) or meaning_of(cell) is :figure(_) }

// Headings that offer two limits give none.
fn limit_columns(row: Row) -> LimitColumns {
  var found = LimitColumns {}
  for position, cell in row.cells {
    heading = limit_meaning_of(cell) else continue
    next = row.cell(position + 1)
    column = LimitColumn {
      position,
      is_number_next: heads_any_limit(next) or meaning_of(next) is :result_value,
    }

    match heading {
      :whole if found == LimitColumns {} => found.whole = column
      :min if found.whole is none and found.min is none => found.min = column
      :max if found.whole is none and found.max is none => found.max = column
      :whole | :min | :max => return LimitColumns {}
      :typical => {}
    }
  }

  found
}

fn is_result_word(word: Str) -> Bool {
  word is "result" | "results" | "value" | "values" | "found" | "actual" | "observed"
    | "observation" | "measured" | "retest" | "repeat" | "duplicate" | "replicate"
}

fn is_qualifier(word: Str) -> Bool {
  word.size <= 1
    or word is "st" | "nd" | "rd" | "th" | "first" | "second" | "initial" | "final" | "test"
      | "mean" | "average"
}

// A heading that starts or ends with such a word is about the results, and has none of its own.
fn is_topic_word(word: Str) -> Bool {
  limit_heading_of(word.trim_suffix("s")) is not none
    or word is "target" | "nominal" | "expected" | "reference" | "standard" | "lower" | "upper"
      | "date" | "period" | "interval" | "due" | "next" | "expiry" | "by" | "on" | "method" | "unit"
      | "units" | "status" | "type" | "comments" | "remarks" | "uncertainty" | "not" | "none"
}

const punctuation = ascii_set("0123456789 #()[].,:/-")

// Returns a heading's words, without its numbers.
fn words_of(heading: Str) -> List<Text> {
  var key = names.key(names.without_footnote_marks(heading))
  if key.contains("test") {
    key = key.replace("re-test", "retest").replace("re test", "retest")
  }

  key.split_in(punctuation).filter(word => not word.is_empty()).map(word => "{word}")
}

// Returns true for "Retest (ppm)" or "Third result", but not for "Retest date" or "Typical value".
fn heads_results(cell: Str) -> Bool {
  if not words_of(cell).any(word => is_result_word(word)) { return false }
  words = words_of(names.without_footnotes(cell))
  not is_topic_word(words.first() else "") and not is_topic_word(words.last() else "")
}

// A line that may be only a remark can also have a sentence, or a cell such as "Retest: June".
fn is_short_heading_of_results(cell: Str) -> Bool {
  (label, value) = cell.trim_suffix(":").cut(':')
  if value is not none and label.bytes.last() is some(byte) and byte.is_letter() { return false }
  if not heads_results(cell) { return false }
  words = words_of(names.without_footnotes(cell))
  words.count(word => not is_result_word(word) and not is_qualifier(word)) <= 1
}

fn has_figure(cell: Str) -> Bool {
  names.without_footnotes(cell).bytes.any(byte => byte.is_digit())
    and not is_short_heading_of_results(cell)
}

// Returns true if the row says that the results aren't in the column that we take them from.
fn moves_results(row: Row, current: Columns) -> Bool {
  in_place = row.cell(current.result)
  if is_limit_heading(names.without_footnotes(in_place)) { return true }

  // A row such as `Made,2026,Retest,2028` isn't one of headings. The first cell may be any title.
  if row.cells[1..].any(cell => has_figure(cell)) { return false }
  if is_short_heading_of_results(row.cell(current.unit)) { return true }

  for column in 1..row.cells.size {
    if column == current.test or column == current.result { continue }

    // Nor is `Odor,Complies,Observed`.
    if is_short_heading_of_results(row.cells[column]) { return not finding.is_result(in_place) }
  }

  false
}

// Returns true for a heading such as "Max", "Specification (USP)" or "Limit of quantitation".
fn is_about_limits(cell: Str) -> Bool {
  heading = names.without_footnotes(cell)
  heads_any_limit(heading) or words_of(heading).any(word => heads_any_limit(word))
}

fn is_repeated(meanings: [Heading?], heading: Heading) -> Bool {
  meanings.find(heading) != meanings.find_last_where(meaning => meaning == heading)
}

// Returns the columns, if the row has their headings. The `current` ones apply otherwise.
pub fn read_headings(row: Row, current: Columns) -> Columns? {
  // The test, the result and the unit are each in the one column that's headed so.
  claim if succeeds and result is some(columns) {
    columns.count == row.cells.size
      and columns.width == row.width
      and 0 <= columns.test < columns.count
      and 0 <= columns.result < columns.count
      and every column, cell in row.cells {
        meaning = meaning_of(cell)
        (meaning is :test_name) == (column == columns.test)
          and (meaning is :result_value) == (column == columns.result)
          and (meaning is :unit) == (column == columns.unit)
          and every taken in columns.figures {
            if taken.position == column { meaning == :figure(taken.kind) }
          }
      }
  }

  // A row that heads a column of tests is never passed over.
  claim if succeeds and result is none {
    every cell in row.cells { meaning_of(cell) is not :test_name }
  }

  meanings = row.cells.map(cell => meaning_of(cell))
  (test_column, result_column) = (meanings.find(:test_name), meanings.find(:result_value))

  // A closing line such as `Result,Approved` isn't a row of headings. But one that we don't know
  // mustn't be passed over if it puts the supplier's limits where we look for results.
  if test_column is none and result_column is none | some(0) and not moves_results(row, current) {
    return none
  }

  (some(test), some(result)) = (test_column, result_column)
    else fail row.invalid("the headings must include both Test and Result")

  if may_start_lot(row.cells) { fail row.invalid(lot_in_column) }

  if is_repeated(meanings, :test_name)
      or is_repeated(meanings, :result_value)
      or is_repeated(meanings, :unit)
      or row.cells.count(cell => heads_results(cell)) > 1
      or has_unread_loq(meanings) {
    fail row.invalid("two columns have the same meaning")
  }

  next = row.cell(result + 1)
  Columns {
    count: row.cells.size,
    width: row.width,
    test,
    result,
    unit: meanings.find(:unit),
    figures: figure_columns(meanings),
    second_result: if next.is_empty() { result + 1 } else { none },
    is_limit_next: heads_any_limit(next),
    supplier_limit: limit_columns(row),
    is_ignored: List.filled_by(row.cells.size, column => {
      column > test and meanings[column] is none and not is_about_limits(row.cells[column])
    }),
  }
}
