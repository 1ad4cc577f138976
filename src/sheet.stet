// Reads a delimited file into rows of tidy cells.
import csv
import ./names

// `cells` leaves out the blank ones at the end.
pub data Row { line: Int, cells: List<Text>, count_with_blanks: Int }

// Why a file was refused. There's no line if the fault is in the file as a whole.
pub data Invalid { line: Int?, message: Text }

// A row may leave off its last cells, which are then blank, as is a column that doesn't exist.
pub fn Row.cell(self, column: Int?) -> Str {
  claim every index, cell in @cells {
    if column == index { result == cell }
  }

  claim if column is none or (column is some(index) and index >= @cells.size) { result.is_empty() }

  if column is some(index) and index < @cells.size { @cells[index] } else { "" }
}

pub fn Row.invalid(self, message: Str) -> Invalid { Invalid { line: @line, message } }

// Returns the cells as they're shown in a report.
pub fn joined(cells: [Text]) -> Text { cells.filter(cell => not cell.is_empty()).join(" | ") }

pub fn as_text(bytes: [u8]) -> Str {
  bytes.utf8() else fail Invalid { line: none, message: "the file isn't UTF-8 text" }
}

// Leaves out blank rows, and the blank cells at the end of a row, which spreadsheets add.
pub fn read(text: Str, separator: csv.Separator) -> List<Row> {
  var reader = csv.reader(text, separator), rows = List<Row>()
  loop {
    has_row = reader.next() catch e { fail Invalid { line: e.line, message: "{e.kind.message()}" } }
    if not has_row { return rows }

    last = reader.row.find_last_where(cell => not names.tidy(cell).is_empty()) else continue
    rows.push(Row {
      line: reader.line,
      cells: reader.row[..last + 1].map(cell => names.tidy(cell)),
      count_with_blanks: reader.row.size,
    })
  }
}

// The rows of one of the buyer's own files, under a row of column names.
pub type Table { columns: List<Text>, pub readonly rows: List<Row> }

// An unknown column is refused, since it's likely a misspelling of one that matters.
pub fn read_table(bytes: [u8], needed: [Str], optional: [Str]) -> Table {
  text = as_text(bytes)
  var rows = read(text, csv.guess_separator(text))
  if rows.is_empty() { fail Invalid { line: none, message: "the file is empty" } }
  heading = rows.remove(0)
  columns = heading.cells.map(cell => names.key(cell))
  for name in needed {
    if not columns.has(name) { fail heading.invalid("there's no column called \"{name}\"") }
  }

  for index, name in columns {
    if not needed.has(name) and not optional.has(name) {
      fail heading.invalid("unknown column \"{name}\"")
    }

    if columns[..index].has(name) { fail heading.invalid("two columns are called \"{name}\"") }
  }

  for row in rows {
    if row.cells.size > columns.size { fail row.invalid("there are more cells than columns") }
  }

  Table { columns, rows }
}

pub fn Table.cell(self, row: Row, column: Str) -> Str {
  from row

  row.cell(@columns.find(column))
}

pub fn is_blank(cell: Str) -> Bool { cell.trim() is "" | "-" | "–" }

// Returns true for a blank, or for words that stand where there's no value. The key is in lower
// case.
pub fn is_placeholder(key: Str) -> Bool {
  key is "" | "-" | "–" | "n/a" | "na" | "nt" | "pending" | "not tested" | "not determined"
}
