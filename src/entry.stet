// Sorts a certificate's rows into lot headers, headings, results and remarks.
import csv
import ./caveat { is_rejection_even_after_colon }
import ./columns { Columns, default_columns }
import ./headings { lot_in_column, read_headings }
import ./line { Line, read_line }
import ./lot_words { is_lot_label, may_be_lot_number, may_name_lot, may_start_lot }
import ./sheet { Row }

// What a row turned out to be.
pub type Entry =
  | header(Text)
  | headings(Columns)
  | result(Line)
  | remark(Line)    // It names no test that we know.
  | doubtful(Line)  // It isn't a header as we know them, but may be meant as one.

pub fn label_of(row: Row) -> Str { row.cell(0).cut(':').0 }
fn has_lot_label(row: Row) -> Bool { is_lot_label(label_of(row)) }

// Returns the lot's number, if the row is a header such as `Lot,A1` or `Batch No.: A1`. Any later
// cells count as part of it, since they may be all that tells two lots apart.
fn lot_header(row: Row) -> Text? {
  (label, after_colon) = row.cell(0).cut(':')
  if not is_lot_label(label) { return none }
  var parts = copy row.cells[1..]
  if after_colon is some(rest) and not rest.is_blank() { parts.insert(0, rest.trim()) }
  if parts.is_empty() or not may_be_lot_number(parts[0]) {
    fail row.invalid("the lot header has no lot number")
  }

  sheet.joined(parts)
}

// Returns true if a cell beside a result, such as a sample's name, may put it in another lot.
fn names_own_lot(row: Row, columns: Columns) -> Bool {
  for column, cell in row.cells {
    if column != columns.test and column != columns.result and may_name_lot(cell) { return true }
  }

  false
}

fn read_entry(row: Row, columns: Columns, separator: csv.Separator, names_test: Bool) -> Entry {
  // Each line is the one that its own row gives.
  claim if succeeds and result is :result(line) | :remark(line) | :doubtful(line) {
    line.is_read_from(row, columns, separator)
  }

  // No result is taken for anything else, and no mention of a lot goes unnoticed.
  claim if succeeds {
    (result is :result(_)) == (names_test and not has_lot_label(row)) and match result {
      :header(id) => lot_header(row) == id
      :headings(headed) => read_headings(row, columns) == headed and not may_start_lot(row.cells)
      :result(_) => not names_own_lot(row, columns)
      :remark(_) => not has_lot_label(row) and not may_start_lot(row.cells)
      :doubtful(_) => not has_lot_label(row)
    }
  }

  // A header never reports a failure, which would stop no lot.
  claim if succeeds and result is :header(_) {
    not row.cells.any(cell => is_rejection_even_after_colon(cell))
  }

  // No row of headings is passed over.
  claim if succeeds and result is not :result(_) | :headings(_) {
    read_headings(row, columns) is none
  }

  line = read_line(row, columns, separator)
  if names_test and not has_lot_label(row) {
    if names_own_lot(row, columns) { fail row.invalid(lot_in_column) }
    return :result(line)
  }

  if read_headings(row, columns) is some(headed) { return :headings(headed) }
  if lot_header(row) is some(id) {
    if line.has_rejection_even_after_colon {
      fail row.invalid("the supplier reports a failure in a lot header")
    }

    return :header(id)
  }

  if may_start_lot(row.cells) { :doubtful(line) } else { :remark(line) }
}

// The columns that the last headings gave.
spec fn columns_after(entries: [Entry]) -> Columns {
  last = entries.last() else return default_columns
  if last is :headings(columns) { columns } else { columns_after(entries[..entries.size - 1]) }
}

// The lot that the last header named.
pub spec fn lot_after(entries: [Entry]) -> Text? {
  last = entries.last() else return none
  if last is :header(id) { id } else { lot_after(entries[..entries.size - 1]) }
}

// Whether a doubtful line has come since the last header.
spec fn is_in_doubt(entries: [Entry]) -> Bool {
  last = entries.last() else return false
  last is :doubtful(_) or (last is not :header(_) and is_in_doubt(entries[..entries.size - 1]))
}

// Refuses the first row that leaves it in doubt which lot a result or a failure is for.
pub fn read_entries(
  rows: [Row],
  separator: csv.Separator,
  is_test: fn(Str) -> Bool,
) -> List<Entry> {
  // Each row is read by the nearest headings above it.
  claim if succeeds {
    result.size == rows.size and every at, entry in result {
      headed = columns_after(result[..at])
      read_entry(rows[at], headed, separator, is_test(rows[at].cell(headed.test))) == entry
    }
  }

  // Each result has a header above it, with nothing between them that may start another lot.
  claim if succeeds {
    every at, entry in result {
      if entry is :result(_) {
        lot_after(result[..at]) is not none and not is_in_doubt(result[..at])
      }
    }
  }

  // Each report of a failure has a header above it, or it would stop no lot.
  claim if succeeds {
    every at, entry in result {
      if entry is :remark(line) | :doubtful(line) and line.has_rejection_even_after_colon {
        lot_after(result[..at]) is not none
      }
    }
  }

  var entries = List<Entry>(), columns = default_columns
  var is_in_lot = false, doubtful_header: Size? = none
  for at, row in rows {
    invariant entries.size == at
    invariant columns == columns_after(entries)
    invariant is_in_lot == (lot_after(entries) is not none)
    invariant (doubtful_header is not none) == is_in_doubt(entries)
    invariant every done, entry in entries {
      headed = columns_after(entries[..done])
      read_entry(rows[done], headed, separator, is_test(rows[done].cell(headed.test))) == entry
    }

    entry = read_entry(row, columns, separator, is_test(row.cell(columns.test)))
    match entry {
      :header(_) => (is_in_lot, doubtful_header) = (true, none)
      :headings(headed) => columns = headed
      :result(_) => {
        if doubtful_header is some(header) {
          fail rows[header].invalid("this may start a lot, but isn't a header such as Lot,A123")
        }

        if not is_in_lot { fail row.invalid("this result comes before any lot header") }
      }
      :remark(line) | :doubtful(line) => {
        if entry is :doubtful(_) { doubtful_header = at }
        if not is_in_lot and line.has_rejection_even_after_colon {
          fail row.invalid("the supplier reports a failure before any lot header")
        }

        if is_in_lot and line.test.is_empty() and not line.reported.result.is_empty() {
          fail row.invalid("this result has no test name")
        }
      }
    }

    entries.push(entry)
  }

  entries
}
