// Reads the row of headings that says which of a certificate's columns is which.
import ./figure { FigureKind }
import ./finding
import ./heading_words { Heading, heads_results, is_short_heading_of_results, meaning_of }
import ./lot_words { may_start_lot }
import ./names
import ./sheet { Row }

// `is_number_next` says whether the next column is one of results, limits or detection limits.
pub data LimitColumn { position: Int, is_number_next: Bool }

// The supplier's limit is either `whole` in one column, or under Min, Max or both.
pub data LimitColumns {
  whole: LimitColumn? = none,
  min: LimitColumn? = none,
  max: LimitColumn? = none,
}

pub data FigureColumn { position: Int, kind: FigureKind }

// `count` is the number of columns. `width` also counts the blank cells that end the row of
// headings, and is none if there's no such row.
//
// `figures` has the columns for an LOD or an LOQ that are read, starting with the first.
//
// A heading that spans two columns is written only over the first. So a column with no heading just
// after the result's may hold a `second_result`. `is_limit_next` says whether that column is headed
// as a limit or a detection limit, and so has numbers of its own. `is_ignored` marks each column
// after the test's that isn't for a result, its unit or any kind of limit.
pub data Columns {
  count: Int,
  width: Int? = none,
  test: Int,
  result: Int,
  unit: Int?,
  figures: List<FigureColumn> = [],
  second_result: Int? = none,
  is_limit_next: Bool = false,
  supplier_limit: LimitColumns = LimitColumns {},
  is_ignored: List<Bool> = [],
}

pub const default_columns = Columns { count: 3, test: 0, result: 1, unit: 2 }

// Returns the first column of figures, and then the last of each kind if that's another one.
fn figure_columns(meanings: [Heading?]) -> List<FigureColumn> {
  claim every column in result {
    0 <= column.position < meanings.size and meanings[column.position] == :figure(column.kind)
  }

  positions = [
    meanings.find_where(meaning => meaning is :figure(_)),
    meanings.find_last_where(meaning => meaning is :figure(:lod)),
    meanings.find_last_where(meaning => meaning is :figure(:loq)),
  ]

  var chosen = List<FigureColumn>()
  for found in positions {
    position = found else continue
    if meanings[position] is :figure(kind) { chosen.push_unique(FigureColumn { position, kind }) }
  }

  chosen
}

// An LOQ that went unread might be higher than the one that lets "<LOQ" pass.
fn has_unread_loq(meanings: [Heading?]) -> Bool {
  meanings.count(meaning => meaning is :figure(:loq))
    > figure_columns(meanings).count(column => column.kind is :loq)
}

pub const lot_in_column = "a lot needs a header line, and can't be a column"

// Headings that offer two limits give none.
fn limit_columns(row: Row) -> LimitColumns {
  var found = LimitColumns {}
  for position, cell in row.cells {
    :limit(heading) = meaning_of(cell) else continue
    column = LimitColumn {
      position,
      is_number_next: meaning_of(row.cell(position + 1)) is :limit(_) | :figure(_) | :result_value,
    }

    match heading {
      :whole if found == LimitColumns {} => found.whole = column
      :min if found.whole is none and found.min is none => found.min = column
      :max if found.whole is none and found.max is none => found.max = column
      :whole | :min | :max => return LimitColumns {}
      :typical => {}
    }
  }

  found
}

// A digit in a heading such as "Result 2", or in brackets, doesn't count.
fn has_digit(cell: Str) -> Bool {
  names.without_footnotes(cell).bytes.any(byte => byte.is_digit())
    and not is_short_heading_of_results(cell)
}

// Returns true if the row says that the results aren't in the column that we take them from.
fn moves_results(row: Row, current: Columns) -> Bool {
  in_place = row.cell(current.result)
  if meaning_of(names.without_footnotes(in_place)) is :limit(_) { return true }

  // A row such as `Made,2026,Retest,2028` isn't one of headings. The first cell may be any title.
  if row.cells[1..].any(cell => has_digit(cell)) { return false }
  if is_short_heading_of_results(row.cell(current.unit)) { return true }

  for column in 1..row.cells.size {
    if column == current.test or column == current.result { continue }

    // Nor is `Odor,Complies,Observed`.
    if is_short_heading_of_results(row.cells[column]) { return not finding.is_result(in_place) }
  }

  false
}

fn is_repeated(meanings: [Heading?], heading: Heading) -> Bool {
  meanings.find(heading) != meanings.find_last_where(meaning => meaning == heading)
}

// Returns the columns, if the row has their headings. The `current` ones apply otherwise.
pub fn read_headings(row: Row, current: Columns) -> Columns? {
  // The test, the result and the unit are each in the one column that's headed so.
  claim if succeeds and result is some(columns) {
    columns.count == row.cells.size
      and columns.width == row.width
      and 0 <= columns.test < columns.count
      and 0 <= columns.result < columns.count
      and every column, cell in row.cells {
        meaning = meaning_of(cell)
        (meaning is :test_name) == (column == columns.test)
          and (meaning is :result_value) == (column == columns.result)
          and (meaning is :unit) == (column == columns.unit)
          and every taken in columns.figures {
            if taken.position == column { meaning == :figure(taken.kind) }
          }
      }
  }

  // A row that heads a column of tests is never passed over.
  claim if succeeds and result is none {
    every cell in row.cells { meaning_of(cell) is not :test_name }
  }

  meanings = row.cells.map(cell => meaning_of(cell))
  (test_column, result_column) = (meanings.find(:test_name), meanings.find(:result_value))

  // A closing line such as `Result,Approved` isn't a row of headings. But one that we don't know
  // mustn't be passed over if it puts the supplier's limits where we look for results.
  if test_column is none and result_column is none | some(0) and not moves_results(row, current) {
    return none
  }

  (some(test), some(result)) = (test_column, result_column)
    else fail row.invalid("the headings must include both Test and Result")

  if may_start_lot(row.cells) { fail row.invalid(lot_in_column) }

  if is_repeated(meanings, :test_name)
      or is_repeated(meanings, :result_value)
      or is_repeated(meanings, :unit)
      or row.cells.count(cell => heads_results(cell)) > 1
      or has_unread_loq(meanings) {
    fail row.invalid("two columns have the same meaning")
  }

  next = row.cell(result + 1)
  Columns {
    count: row.cells.size,
    width: row.width,
    test,
    result,
    unit: meanings.find(:unit),
    figures: figure_columns(meanings),
    second_result: if next.is_empty() { result + 1 } else { none },
    is_limit_next: meaning_of(next) is :limit(_) | :figure(_),
    supplier_limit: limit_columns(row),
    is_ignored: List.filled_by(row.cells.size, column => {
      column > test
        and meanings[column] is none
        and not heading_words.mentions_limit_or_figure(row.cells[column])
    }),
  }
}
