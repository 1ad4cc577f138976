// Splits a supplier's certificate into lots and their lines.
//
// Results from two lots must never be pooled, and the supplier's own limits must never be read as
// results. So where the layout is in doubt, this refuses the certificate.
import csv
import ./amount
import ./finding { Reported }
import ./lot_words { is_lot_label, may_name_lot }
import ./names
import ./sheet { Invalid, Row }

// `text` is the whole line. If the cells `are_clear`, nothing else on it can change its result.
pub data Line { number: Int, text: Text, test: Text, reported: Reported, are_clear: Bool }
pub data Lot { id: Text, lines: List<Line> }

// `details` has the lines before the first lot, such as the supplier's name.
pub data Certificate { details: List<Text>, lots: List<Lot> }

data Columns { count: Int, test: Int, result: Int, unit: Int?, detection_limit: Int? }

const default_columns = Columns { count: 3, test: 0, result: 1, unit: 2, detection_limit: none }

type Heading = test_name | result_value | unit | detection_limit

table heading_of(key: Str) -> Heading? {
  "test" or "tests" or "test name" or "parameter" or "analyte" => :test_name
  "result" or "results" or "test result" or "value" or "found" => :result_value
  "unit" or "units" or "uom"                  => :unit
  "lod" or "loq" or "dl" or "detection limit" => :detection_limit
  else                                        => none
}

// Returns the lot's number, if the row is a header such as `Lot,A1` or `Batch No.: A1`. Any later
// cells count as part of it, since they may be all that tells two lots apart.
fn lot_header(row: Row) -> Text? {
  (label, after_colon) = row.cell(0).cut(':')
  if not is_lot_label(label) { return none }
  var parts = copy row.cells[1..]
  if after_colon is some(rest) and not rest.is_blank() { parts.insert(0, rest.trim()) }
  if parts.is_empty() or parts[0].is_empty() {
    fail row.invalid("the lot header has no lot number")
  }

  joined(parts)
}

const lot_in_column = "a lot needs a header line, and can't be a column"

// Returns true if a cell beside a result, such as a sample's name, may put it in another lot.
fn names_own_lot(row: Row, columns: Columns) -> Bool {
  for column, cell in row.cells {
    if column != columns.test and column != columns.result and may_name_lot(cell) { return true }
  }

  false
}

fn is_limit_heading(cell: Str) -> Bool {
  names.key(cell).trim_suffix(".").trim_suffix("s") is "limit" | "specification" | "spec"
    | "specification limit" | "requirement" | "acceptance criteria" | "acceptance criterion" | "min"
    | "max" | "minimum" | "maximum" | "typical" | "typical value"
}

const numbering = ascii_set("0123456789 #()")

// Returns true for the heading of any column of results, such as "Result 2" or "Retest".
fn heads_results(cell: Str) -> Bool {
  key = names.key(cell)
  name = key.trim_chars(numbering)
  heading_of(name) is :result_value or name is "retest" | "retest result" | "repeat result"
}

// Returns the columns, if the row has their headings. The `current` ones apply otherwise.
fn read_headings(row: Row, current: Columns) -> Columns? {
  headings = row.cells.map(cell => heading_of(names.key(cell)))
  (test_column, result_column) = (headings.find(:test_name), headings.find(:result_value))

  // A closing line such as `Result,Approved` isn't a row of headings. But one that we don't know
  // mustn't be passed over if it puts the supplier's limits where we look for results.
  heads_limits = is_limit_heading(row.cell(current.result))
  if test_column is none and result_column is none | some(0) and not heads_limits { return none }
  (some(test), some(result)) = (test_column, result_column)
    else fail row.invalid("the headings must include both Test and Result")

  if row.cells.any(cell => may_name_lot(cell)) { fail row.invalid(lot_in_column) }

  if headings.count(heading => heading is :test_name) > 1
      or headings.count(heading => heading is :unit) > 1
      or row.cells.count(cell => heads_results(cell)) > 1 {
    fail row.invalid("two columns have the same meaning")
  }

  Columns {
    count: row.cells.size,
    test,
    result,
    unit: headings.find(:unit),
    detection_limit: headings.find(:detection_limit),
  }
}

fn joined(cells: [Text]) -> Text { cells.filter(cell => not cell.is_empty()).join(" | ") }

// A sign in a cell of its own would turn the result into a bound.
fn has_stray_sign(row: Row, columns: Columns) -> Bool {
  for column, cell in row.cells {
    is_minutes = column == columns.unit and cell is "min" | "min."
    if column != columns.test and not is_minutes and amount.is_bare_comparison(cell) { return true }
  }

  false
}

fn read_line(row: Row, columns: Columns) -> Line {
  Line {
    number: row.line,
    text: joined(row.cells),
    test: row.cell(columns.test),
    reported: Reported {
      result: row.cell(columns.result),
      unit: row.cell(columns.unit),
      detection_limit: row.cell(columns.detection_limit),
    },
    are_clear: row.cells.size <= columns.count and not has_stray_sign(row, columns),
  }
}

const separators: List<csv.Separator> = ['\t', ';', '|', ',']
const lines_to_sample = 200

// An address or a decimal comma can mislead a guess from the shape of the rows, so this looks for
// the separator that sets off the most test names. A comma is the likeliest to be mere punctuation,
// so it loses a tie.
fn guess_separator(text: Str, is_test: fn(Str) -> Bool) -> csv.Separator {
  sample = text.split('\n').list()
  var best = csv.guess_separator(text), most = 0
  for separator in separators {
    found = sample.first_items(lines_to_sample).count(line => {
      line.has(separator)
        and line.split(separator).any(cell => is_test(cell.trim().trim_chars("\"")))
    })

    if found > most { (best, most) = (separator, found) }
  }

  best
}

// `is_test` says whether a name is one that the specification knows. If a lot has several headers,
// as it may on a second page, all of its lines are gathered under the first.
pub fn read(bytes: [u8], separator: csv.Separator?, is_test: fn(Str) -> Bool) -> Certificate {
  var details = List<Text>(), lots = Map<Text, List<Line>>(), columns = default_columns
  var current_lot: Text? = none, doubtful_header: Row? = none
  text = sheet.as_text(bytes)
  for row in sheet.read(text, separator else guess_separator(text, is_test)) {
    line = read_line(row, columns)
    if is_test(line.test) and not is_lot_label(row.cell(0).cut(':').0) {
      if doubtful_header is some(header) {
        fail header.invalid("this may start a lot, but isn't a header such as Lot,A123")
      }

      if names_own_lot(row, columns) { fail row.invalid(lot_in_column) }
      id = current_lot else fail row.invalid("this result comes before any lot header")
      lots.get_or_insert(id, []).push(line)
    } else if read_headings(row, columns) is some(headed) {
      columns = headed
    } else if lot_header(row) is some(id) {
      _ = lots.get_or_insert(id, [])
      (current_lot, doubtful_header) = (id, none)
    } else {
      if row.cells.any(cell => may_name_lot(cell)) { doubtful_header = row }
      id = current_lot else {
        details.push(line.text)
        continue
      }

      if line.test.is_empty() and not line.reported.result.is_empty() {
        fail row.invalid("this result has no test name")
      }

      lots.get_or_insert(id, []).push(line)
    }
  }

  if lots.is_empty() {
    fail Invalid { line: none, message: "there's no lot header, such as Lot,A123" }
  }

  Certificate { details, lots: lots.map((id, lines) => Lot { id, lines }) }
}
