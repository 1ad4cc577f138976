// Reads one row of a certificate by its columns.
import csv
import ./caveat { Caveat, is_rejection_even_after_colon, read_whole_cell }
import ./columns { Columns }
import ./figure { FigureCell }
import ./reported { Reported }
import ./sheet { Row }
import ./stray

pub data Line {
  number: Int,
  text: Text,  // All of its cells.
  test: Text,
  reported: Reported,
  supplier_limit: Text,  // This is blank if the line gives none.
  has_stray_cell: Bool,  // Something else on the line may be part of its result.

  // What the cells beside the test and its result say. This is weighed with that result.
  whole_cell_caveat: Caveat?,

  // This is for a header, or a line with no known test. Those needn't keep to the columns, so every
  // cell counts.
  has_rejection_even_after_colon: Bool,
}

// Returns the line's result with the supplier's limit in its place.
pub fn Line.limit_as_result(self) -> Reported { Reported { ..@reported, result: @supplier_limit } }

// Returns the supplier's limit as one phrase, which is blank if a comma may have cut it short.
fn supplier_limit_of(row: Row, columns: Columns, separator: csv.Separator) -> Text {
  limit = columns.supplier_limit
  for headed in [limit.whole, limit.min, limit.max] {
    if headed is some(column) and stray.may_be_split(row, column, columns, separator) { return "" }
  }

  (low, high) = (row.cell(limit.min), row.cell(limit.max))
  match (sheet.is_blank(low), sheet.is_blank(high)) {
    (true, true) => row.cell(limit.whole)
    (false, true) => "NLT {low}"
    (true, false) => "NMT {high}"
    (false, false) => "{low} to {high}"
  }
}

fn whole_cell_caveat_of(row: Row, columns: Columns) -> Caveat? {
  // No other cell's caveat is lost, and a failure comes first.
  claim every column, cell in row.cells {
    if column != columns.test and column != columns.result and read_whole_cell(cell) is some(said) {
      result == said or result is :failed
    }
  }

  var worst: Caveat? = none
  for column, cell in row.cells {
    if column == columns.test or column == columns.result or worst is :failed { continue }
    worst = read_whole_cell(cell) else worst
  }

  worst
}

pub fn read_line(row: Row, columns: Columns, separator: csv.Separator) -> Line {
  Line {
    number: row.line,
    text: sheet.joined(row.cells),
    test: row.cell(columns.test),
    reported: Reported {
      result: row.cell(columns.result),
      unit: row.cell(columns.unit),
      figures: columns.figures.map(column => FigureCell {
        kind: column.kind,
        text: row.cell(column.position),
      }),
    },
    supplier_limit: supplier_limit_of(row, columns, separator),
    has_stray_cell: stray.is_on(row, columns, separator),
    whole_cell_caveat: whole_cell_caveat_of(row, columns),
    has_rejection_even_after_colon: row.cells.any(cell => is_rejection_even_after_colon(cell)),
  }
}

// Whether the line's test and result are the cells in those columns, and nothing that the rest of
// the row says is lost.
pub spec fn Line.is_read_from(self, row: Row, columns: Columns, separator: csv.Separator) -> Bool {
  @number == row.line
    and @test == row.cell(columns.test)
    and @reported.result == row.cell(columns.result)
    and @reported.unit == row.cell(columns.unit)
    and @reported.figures.size == columns.figures.size
    and (every at, column in columns.figures {
      @reported.figures[at].kind == column.kind
        and @reported.figures[at].text == row.cell(column.position)
    })
    and @supplier_limit == supplier_limit_of(row, columns, separator)
    and @has_stray_cell == stray.is_on(row, columns, separator)
    and @whole_cell_caveat == whole_cell_caveat_of(row, columns)
    and @has_rejection_even_after_colon
      == row.cells.any(cell => is_rejection_even_after_colon(cell))
}
