// Splits a supplier's certificate into lots and their lines.
//
// Results from two lots must never be pooled, and the supplier's own limits must never be read as
// results. So where the layout is in doubt, this refuses the certificate.
import csv
import ./amount
import ./finding { Reported }
import ./headings { Columns, default_columns, lot_in_column, read_headings }
import ./lot_words { is_lot_label, may_name_lot }
import ./sheet { Invalid, Row }

// `text` is the whole line. If the cells `are_clear`, nothing else on it can change its result.
pub data Line { number: Int, text: Text, test: Text, reported: Reported, are_clear: Bool }
pub data Lot { id: Text, lines: List<Line> }

// `details` has the lines before the first lot, such as the supplier's name.
pub data Certificate { details: List<Text>, lots: List<Lot> }

// Returns the lot's number, if the row is a header such as `Lot,A1` or `Batch No.: A1`. Any later
// cells count as part of it, since they may be all that tells two lots apart.
fn lot_header(row: Row) -> Text? {
  (label, after_colon) = row.cell(0).cut(':')
  if not is_lot_label(label) { return none }
  var parts = copy row.cells[1..]
  if after_colon is some(rest) and not rest.is_blank() { parts.insert(0, rest.trim()) }
  if parts.is_empty() or parts[0].is_empty() {
    fail row.invalid("the lot header has no lot number")
  }

  joined(parts)
}

// Returns true if a cell beside a result, such as a sample's name, may put it in another lot.
fn names_own_lot(row: Row, columns: Columns) -> Bool {
  for column, cell in row.cells {
    if column != columns.test and column != columns.result and may_name_lot(cell) { return true }
  }

  false
}

fn joined(cells: [Text]) -> Text { cells.filter(cell => not cell.is_empty()).join(" | ") }

// A sign in a cell of its own would turn the result into a bound.
fn has_stray_sign(row: Row, columns: Columns) -> Bool {
  for column, cell in row.cells {
    is_minutes = column == columns.unit and cell is "min" | "min."
    if column != columns.test and not is_minutes and amount.is_bare_comparison(cell) { return true }
  }

  false
}

fn read_line(row: Row, columns: Columns) -> Line {
  Line {
    number: row.line,
    text: joined(row.cells),
    test: row.cell(columns.test),
    reported: Reported {
      result: row.cell(columns.result),
      unit: row.cell(columns.unit),
      detection_limit: row.cell(columns.detection_limit),
    },
    are_clear: row.cells.size <= columns.count and not has_stray_sign(row, columns),
  }
}

const separators: List<csv.Separator> = ['\t', ';', '|', ',']
const lines_to_sample = 200

// An address or a decimal comma can mislead a guess from the shape of the rows, so this looks for
// the separator that sets off the most test names. A comma is the likeliest to be mere punctuation,
// so it loses a tie.
fn guess_separator(text: Str, is_test: fn(Str) -> Bool) -> csv.Separator {
  sample = text.split('\n').list()
  var best = csv.guess_separator(text), most = 0
  for separator in separators {
    found = sample.first_items(lines_to_sample).count(line => {
      line.has(separator)
        and line.split(separator).any(cell => is_test(cell.trim().trim_chars("\"")))
    })

    if found > most { (best, most) = (separator, found) }
  }

  best
}

// What a row turned out to be. A `remark` is a line that names no test that we know.
type Entry = header(Text) | headings(Columns) | result(Line) | remark(Line)

fn has_lot_label(row: Row) -> Bool { is_lot_label(row.cell(0).cut(':').0) }
fn may_start_lot(row: Row) -> Bool { row.cells.any(cell => may_name_lot(cell)) }

fn read_entry(row: Row, columns: Columns, is_test: fn(Str) -> Bool) -> Entry {
  line = read_line(row, columns)
  if is_test(line.test) and not has_lot_label(row) { return :result(line) }
  if read_headings(row, columns) is some(headed) { return :headings(headed) }
  if lot_header(row) is some(id) { :header(id) } else { :remark(line) }
}

// Refuses the first row that leaves a result's lot in doubt.
fn read_entries(rows: [Row], is_test: fn(Str) -> Bool) -> List<Entry> {
  var entries = List<Entry>(), columns = default_columns
  var is_in_lot = false, doubtful_header: Size? = none
  for at, row in rows {
    entry = read_entry(row, columns, is_test)
    match entry {
      :header(_) => (is_in_lot, doubtful_header) = (true, none)
      :headings(headed) => columns = headed
      :result(_) => {
        if doubtful_header is some(header) {
          fail rows[header].invalid("this may start a lot, but isn't a header such as Lot,A123")
        }

        if names_own_lot(row, columns) { fail row.invalid(lot_in_column) }
        if not is_in_lot { fail row.invalid("this result comes before any lot header") }
      }
      :remark(line) => {
        if may_start_lot(row) { doubtful_header = at }
        if is_in_lot and line.test.is_empty() and not line.reported.result.is_empty() {
          fail row.invalid("this result has no test name")
        }
      }
    }

    entries.push(entry)
  }

  entries
}

// If a lot has several headers, as it may on a second page, all of its lines go under the first.
fn gather(take entries: List<Entry>) -> Certificate {
  var details = List<Text>(), lots = Map<Text, List<Line>>(), current_lot: Text? = none
  for entry in take entries {
    match take entry {
      :header(id) => {
        _ = lots.get_or_insert(id, [])
        current_lot = id
      }
      :headings(_) => {}
      :result(line) | :remark(line) => if current_lot is some(id) {
        lots.get_or_insert(id, []).push(line)
      } else {
        details.push(line.text)
      }
    }
  }

  Certificate { details, lots: lots.map((id, lines) => Lot { id, lines }) }
}

// `is_test` says whether a name is one that the specification knows.
pub fn read(bytes: [u8], separator: csv.Separator?, is_test: fn(Str) -> Bool) -> Certificate {
  text = sheet.as_text(bytes)
  entries = read_entries(sheet.read(text, separator else guess_separator(text, is_test)), is_test)
  certificate = gather(entries)
  if certificate.lots.is_empty() {
    fail Invalid { line: none, message: "there's no lot header, such as Lot,A123" }
  }

  certificate
}
