// Recognizes a row of headings, and refuses it if it leaves any doubt where the results are.
import ./columns { Columns, figure_columns }
import ./finding
import ./heading_words { Heading, heads_results, is_short_heading_of_results, meaning_of }
import ./lot_words { may_start_lot }
import ./names
import ./sheet { Row }

pub const lot_in_column = "a lot needs a header line, and can't be a column"

// A digit in a heading such as "Result 2", or in brackets, doesn't count.
fn has_digit(cell: Str) -> Bool {
  names.without_footnotes(cell).bytes.any(byte => byte.is_digit())
    and not is_short_heading_of_results(cell)
}

// Returns true if the row says that the results aren't in the column that we take them from.
fn moves_results(row: Row, current: Columns) -> Bool {
  in_place = row.cell(current.result)
  if meaning_of(names.without_footnotes(in_place)) is :limit(_) { return true }

  // A row such as `Made,2026,Retest,2028` isn't one of headings. The first cell may be any title.
  if row.cells[1..].any(cell => has_digit(cell)) { return false }
  if is_short_heading_of_results(row.cell(current.unit)) { return true }

  for column in 1..row.cells.size {
    if column == current.test or column == current.result { continue }

    // Nor is `Odor,Complies,Observed`.
    if is_short_heading_of_results(row.cells[column]) { return not finding.is_result(in_place) }
  }

  false
}

// A closing line such as `Result,Approved` isn't a row of headings. But one that we don't know
// mustn't be passed over if it puts the supplier's limits where we look for results.
fn is_row_of_headings(row: Row, meanings: [Heading?], current: Columns) -> Bool {
  meanings.has(:test_name)
    or meanings.find(:result_value) is not none | some(0)
    or moves_results(row, current)
}

fn is_repeated(meanings: [Heading?], heading: Heading) -> Bool {
  meanings.find(heading) != meanings.find_last_where(meaning => meaning == heading)
}

// An LOQ that went unread might be higher than the one that lets "<LOQ" pass.
fn has_unread_loq(meanings: [Heading?]) -> Bool {
  meanings.count(meaning => meaning is :figure(:loq))
    > figure_columns(meanings).count(column => column.kind is :loq)
}

fn has_rival_columns(row: Row, meanings: [Heading?]) -> Bool {
  is_repeated(meanings, :test_name)
    or is_repeated(meanings, :result_value)
    or is_repeated(meanings, :unit)
    or row.cells.count(cell => heads_results(cell)) > 1
    or has_unread_loq(meanings)
}

// Returns the columns of the test and of its result, or refuses the headings if they're unclear.
fn check_headings(row: Row, meanings: [Heading?]) -> (Int, Int) {
  (some(test), some(result)) = (meanings.find(:test_name), meanings.find(:result_value))
    else fail row.invalid("the headings must include both Test and Result")

  if may_start_lot(row.cells) { fail row.invalid(lot_in_column) }
  if has_rival_columns(row, meanings) { fail row.invalid("two columns have the same meaning") }
  (test, result)
}

// Returns the columns, if the row has their headings. The `current` ones apply otherwise.
pub fn read_headings(row: Row, current: Columns) -> Columns? {
  // The test, the result and the unit are each in the one column that's headed so.
  claim if succeeds and result is some(columns) {
    columns.count == row.cells.size
      and columns.count_with_blanks == row.count_with_blanks
      and 0 <= columns.test < columns.count
      and 0 <= columns.result < columns.count
      and every column, cell in row.cells {
        meaning = meaning_of(cell)
        (meaning is :test_name) == (column == columns.test)
          and (meaning is :result_value) == (column == columns.result)
          and (meaning is :unit) == (column == columns.unit)
          and every taken in columns.figures {
            if taken.position == column { meaning == :figure(taken.kind) }
          }
      }
  }

  // A row that heads a column of tests is never passed over.
  claim if succeeds and result is none {
    every cell in row.cells { meaning_of(cell) is not :test_name }
  }

  meanings = row.cells.map(cell => meaning_of(cell))
  if not is_row_of_headings(row, meanings, current) { return none }
  (test, result) = check_headings(row, meanings)
  Columns(row, meanings, test, result)
}
