// Splits a supplier's certificate into lots and their lines.
//
// Results from two lots must never be pooled, and the supplier's own limits must never be read as
// results. So where the layout is in doubt, this refuses the certificate.
import csv
import ./caveat { is_rejection_even_after_colon }
import ./columns { Columns, default_columns }
import ./headings { lot_in_column, read_headings }
import ./line { Line, read_line }
import ./lot_words { is_lot_label, may_be_lot_number, may_name_lot, may_start_lot }
import ./misplaced
import ./sections { Sections }
import ./separator { guess_separator }
import ./sheet { Invalid, Row }

pub data Lot { id: Text, lines: List<Line> }

// `details` has the lines before the first lot, such as the supplier's name.
pub data Certificate { details: List<Text>, lots: List<Lot> }

// Returns the lot's number, if the row is a header such as `Lot,A1` or `Batch No.: A1`. Any later
// cells count as part of it, since they may be all that tells two lots apart.
fn lot_header(row: Row) -> Text? {
  (label, after_colon) = row.cell(0).cut(':')
  if not is_lot_label(label) { return none }
  var parts = copy row.cells[1..]
  if after_colon is some(rest) and not rest.is_blank() { parts.insert(0, rest.trim()) }
  if parts.is_empty() or not may_be_lot_number(parts[0]) {
    fail row.invalid("the lot header has no lot number")
  }

  sheet.joined(parts)
}

// Returns true if a cell beside a result, such as a sample's name, may put it in another lot.
fn names_own_lot(row: Row, columns: Columns) -> Bool {
  for column, cell in row.cells {
    if column != columns.test and column != columns.result and may_name_lot(cell) { return true }
  }

  false
}

// What a row turned out to be.
type Entry =
  | header(Text)
  | headings(Columns)
  | result(Line)
  | remark(Line)    // It names no test that we know.
  | doubtful(Line)  // It isn't a header as we know them, but may be meant as one.

fn label_of(row: Row) -> Str { row.cell(0).cut(':').0 }
fn has_lot_label(row: Row) -> Bool { is_lot_label(label_of(row)) }

fn read_entry(row: Row, columns: Columns, separator: csv.Separator, names_test: Bool) -> Entry {
  // Each line is the one that its own row gives.
  claim if succeeds and result is :result(line) | :remark(line) | :doubtful(line) {
    line.is_read_from(row, columns, separator)
  }

  // No result is taken for anything else, and no mention of a lot goes unnoticed.
  claim if succeeds {
    (result is :result(_)) == (names_test and not has_lot_label(row)) and match result {
      :header(id) => lot_header(row) == id
      :headings(headed) => read_headings(row, columns) == headed and not may_start_lot(row.cells)
      :result(_) => not names_own_lot(row, columns)
      :remark(_) => not has_lot_label(row) and not may_start_lot(row.cells)
      :doubtful(_) => not has_lot_label(row)
    }
  }

  // A header never reports a failure, which would stop no lot.
  claim if succeeds and result is :header(_) {
    not row.cells.any(cell => is_rejection_even_after_colon(cell))
  }

  // No row of headings is passed over.
  claim if succeeds and result is not :result(_) | :headings(_) {
    read_headings(row, columns) is none
  }

  line = read_line(row, columns, separator)
  if names_test and not has_lot_label(row) {
    if names_own_lot(row, columns) { fail row.invalid(lot_in_column) }
    return :result(line)
  }

  if read_headings(row, columns) is some(headed) { return :headings(headed) }
  if lot_header(row) is some(id) {
    if line.has_rejection_even_after_colon {
      fail row.invalid("the supplier reports a failure in a lot header")
    }

    return :header(id)
  }

  if may_start_lot(row.cells) { :doubtful(line) } else { :remark(line) }
}

// The columns that the last headings gave.
spec fn columns_after(entries: [Entry]) -> Columns {
  last = entries.last() else return default_columns
  if last is :headings(columns) { columns } else { columns_after(entries[..entries.size - 1]) }
}

// The lot that the last header named.
spec fn lot_after(entries: [Entry]) -> Text? {
  last = entries.last() else return none
  if last is :header(id) { id } else { lot_after(entries[..entries.size - 1]) }
}

// Whether a doubtful line has come since the last header.
spec fn is_in_doubt(entries: [Entry]) -> Bool {
  last = entries.last() else return false
  last is :doubtful(_) or (last is not :header(_) and is_in_doubt(entries[..entries.size - 1]))
}

// Refuses the first row that leaves it in doubt which lot a result or a failure is for.
fn read_entries(rows: [Row], separator: csv.Separator, is_test: fn(Str) -> Bool) -> List<Entry> {
  // Each row is read by the nearest headings above it.
  claim if succeeds {
    result.size == rows.size and every at, entry in result {
      headed = columns_after(result[..at])
      read_entry(rows[at], headed, separator, is_test(rows[at].cell(headed.test))) == entry
    }
  }

  // Each result has a header above it, with nothing between them that may start another lot.
  claim if succeeds {
    every at, entry in result {
      if entry is :result(_) {
        lot_after(result[..at]) is not none and not is_in_doubt(result[..at])
      }
    }
  }

  // Each report of a failure has a header above it, or it would stop no lot.
  claim if succeeds {
    every at, entry in result {
      if entry is :remark(line) | :doubtful(line) and line.has_rejection_even_after_colon {
        lot_after(result[..at]) is not none
      }
    }
  }

  var entries = List<Entry>(), columns = default_columns
  var is_in_lot = false, doubtful_header: Size? = none
  for at, row in rows {
    invariant entries.size == at
    invariant columns == columns_after(entries)
    invariant is_in_lot == (lot_after(entries) is not none)
    invariant (doubtful_header is not none) == is_in_doubt(entries)
    invariant every done, entry in entries {
      headed = columns_after(entries[..done])
      read_entry(rows[done], headed, separator, is_test(rows[done].cell(headed.test))) == entry
    }

    entry = read_entry(row, columns, separator, is_test(row.cell(columns.test)))
    match entry {
      :header(_) => (is_in_lot, doubtful_header) = (true, none)
      :headings(headed) => columns = headed
      :result(_) => {
        if doubtful_header is some(header) {
          fail rows[header].invalid("this may start a lot, but isn't a header such as Lot,A123")
        }

        if not is_in_lot { fail row.invalid("this result comes before any lot header") }
      }
      :remark(line) | :doubtful(line) => {
        if entry is :doubtful(_) { doubtful_header = at }
        if not is_in_lot and line.has_rejection_even_after_colon {
          fail row.invalid("the supplier reports a failure before any lot header")
        }

        if is_in_lot and line.test.is_empty() and not line.reported.result.is_empty() {
          fail row.invalid("this result has no test name")
        }
      }
    }

    entries.push(entry)
  }

  entries
}

// Refuses the first result that may be for another lot with the same number.
fn check_sections(rows: [Row], entries: [Entry]) {
  var seen = Sections()
  for at, row in rows {
    match entries[at] {
      :header(id) => seen.add_header(label_of(row), id)
      :headings(_) => seen.add_headings(row)
      :result(_) => seen.add_result(row)
      :remark(_) | :doubtful(_) => seen.add_remark(row)
    }
  }
}

// Refuses the first line that has a result which no entry took.
fn check_lines(
  text: Str,
  rows: [Row],
  entries: [Entry],
  separator: csv.Separator,
  is_test: fn(Str) -> Bool,
) {
  lines = text.split('\n').list()
  for at, row in rows {
    end = if rows.get(at + 1) is some(next) { next.line - 1 } else { lines.size }
    (test, result) = match entries[at] {
      :result(line) | :remark(line) | :doubtful(line) => (line.test[..], line.reported.result[..])
      :header(_) | :headings(_) => ("", "")
    }

    below = misplaced.find(lines[row.line - 1..end], test, result, separator, is_test) else continue
    fail Invalid {
      line: row.line + below,
      message: "this looks like a result, but isn't in the columns for one",
    }
  }
}

fn checked_entries(text: Str, separator: csv.Separator, is_test: fn(Str) -> Bool) -> List<Entry> {
  rows = sheet.read(text, separator)
  entries = read_entries(rows, separator, is_test)
  check_lines(text, rows, entries, separator, is_test)
  check_sections(rows, entries)
  entries
}

// The lines whose nearest header above names this lot, in order.
spec fn lines_under(entries: [Entry], id: Text) -> [Line] {
  last = entries.last() else return []
  above = entries[..entries.size - 1]
  if last is :result(line) | :remark(line) | :doubtful(line) and lot_after(above) == id {
    lines_under(above, id) + [line]
  } else {
    lines_under(above, id)
  }
}

// If a lot has several headers, as it may on a second page, all of its lines go under the first.
fn gather(take entries: List<Entry>) -> Certificate {
  // A lot has all of the lines that are listed under it, and no others.
  claim every lot in result.lots { lot.lines == lines_under(old entries, lot.id) }

  // Every header's lot is there, and just once.
  claim every entry in old entries {
    if entry is :header(id) {
      any lot in result.lots { lot.id == id }
    }
  }

  claim every at, lot in result.lots {
    every earlier in result.lots[..at] { earlier.id != lot.id }
  }

  var details = List<Text>(), lots = Map<Text, List<Line>>(), current_lot: Text? = none
  for at, entry in take entries {
    invariant current_lot == lot_after((old entries)[..at])
    invariant every id: Text {
      (lots.get(id) else []) == lines_under((old entries)[..at], id)
    }

    invariant every earlier in (old entries)[..at] {
      if earlier is :header(id) { lots.has(id) }
    }

    match take entry {
      :header(id) => {
        _ = lots.get_or_insert(id, [])
        current_lot = id
      }
      :headings(_) => {}
      :result(line) | :remark(line) | :doubtful(line) => if current_lot is some(id) {
        lots.get_or_insert(id, []).push(line)
      } else {
        details.push(line.text)
      }
    }
  }

  Certificate { details, lots: lots.map((id, lines) => Lot { id, lines }) }
}

// `is_test` says whether a name is one that the specification knows.
pub fn read(bytes: [u8], separator: csv.Separator?, is_test: fn(Str) -> Bool) -> Certificate {
  text = sheet.as_text(bytes)
  entries = checked_entries(text, separator else guess_separator(text, is_test), is_test)
  certificate = gather(entries)
  if certificate.lots.is_empty() {
    fail Invalid { line: none, message: "there's no lot header, such as Lot,A123" }
  }

  certificate
}
