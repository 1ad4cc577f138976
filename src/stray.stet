// Notices a stray cell, which means that the result's cell may not have the result, or all of it.
import csv
import ./amount
import ./caveat { read_whole_cell }
import ./columns { Columns }
import ./finding
import ./sheet { Row }

// Returns true if the row has a stray cell of any kind.
pub fn is_on(row: Row, columns: Columns, separator: csv.Separator) -> Bool {
  // Each of these is enough, and nothing else is.
  spec is_too_long = row.cells.size > columns.count
  spec is_doubled = not sheet.is_blank(row.cell(columns.second_result))
  claim result
    == (is_too_long
      or is_doubled
      or has_lone_sign(row, columns)
      or has_slipped_result(row, columns)
      or (separator == ','
        and (has_extra_cell(row, columns, separator) or has_split_number(row, columns, separator))))

  has_extra_cell(row, columns, separator)
    or has_lone_sign(row, columns)
    or has_split_number(row, columns, separator)
    or has_second_result(row, columns)
    or has_slipped_result(row, columns)
}

// Blank cells at the end are usually a spreadsheet's padding. But an unquoted comma pushes them to
// the right too, so where commas separate the cells they mustn't outrun those of the headings.
fn has_extra_cell(row: Row, columns: Columns, separator: csv.Separator) -> Bool {
  row.cells.size > columns.count
    or (separator == ','
      and columns.count_with_blanks is some(count)
      and row.count_with_blanks > count)
}

// A sign in a cell of its own would turn the result into a bound.
fn has_lone_sign(row: Row, columns: Columns) -> Bool {
  for column, cell in row.cells {
    is_minutes = column == columns.unit and cell is "min" | "min."
    if column != columns.test and not is_minutes and amount.is_bare_comparison(cell) { return true }
  }

  false
}

// Returns true if this cell and the next may be one number, such as an unquoted 1,500. The point in
// "max. 1" isn't the number's, and digits that have a column of their own aren't either.
pub fn may_be_split(row: Row, column: Int, columns: Columns, separator: csv.Separator) -> Bool {
  if separator != ',' or columns.content_of(column + 1) is :numbers { return false }
  (first, rest) = (row.cell(column), row.cell(column + 1))
  not rest.is_empty()
    and rest.bytes.all(byte => byte.is_digit())
    and first.bytes.last() is some('0'..='9')
    and not first.replace(". ", " ").has('.')
}

// The result may be the start of such a number, or the end of one such as 1,000.
fn has_split_number(row: Row, columns: Columns, separator: csv.Separator) -> Bool {
  may_be_split(row, columns.result, columns, separator)
    or (separator == ',' and row.cell(columns.result).starts_with("000"))
}

fn has_second_result(row: Row, columns: Columns) -> Bool {
  not sheet.is_blank(row.cell(columns.second_result))
}

// Returns true if the result is blank, and a column that we ignore has one. A word of failure there
// holds the line anyway, with a note that says more.
fn has_slipped_result(row: Row, columns: Columns) -> Bool {
  if not sheet.is_blank(row.cell(columns.result)) { return false }
  for column, cell in row.cells {
    if columns.content_of(column) is not :ignored or read_whole_cell(cell) is :failed { continue }
    if finding.is_result(cell) { return true }
  }

  false
}
